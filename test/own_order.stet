// Keeps the caller's order in jobs of 100,000 steps, whether they share one station or need many,
// and in a crew's job of 20, which is the largest that's searched exactly.
import stations { Line, Step }

const step_count = 100_000
const total_time = 5_000_050_000

// The slowest takes about a second. This leaves room for a slow machine.
const time_limit = 30s

// In the last two, steps are listed ahead of those that they depend on.
type Links = unlinked | after_previous | after_next | first_after_all

// s1 takes 1, s2 takes 2, and so on.
fn steps_of(count: Size, links: Links) -> List<Step> {
  var steps = List.filled_by(count, at => Step { name: "s{at + 1}", time: at + 1 })
  for at in 1..count {
    match links {
      :unlinked => {}
      :after_previous => steps[at].after = ["s{at}"]
      :after_next => steps[at - 1].after = ["s{at + 1}"]
      :first_after_all => steps[0].after.push("s{at + 1}")
    }
  }

  steps
}

// Where a step belongs in its station's listing. The lowest comes first.
fn rank(step: Step, links: Links) -> Int {
  match links {
    :unlinked | :after_previous => step.time
    :after_next => -step.time
    :first_after_all => if step.time == 1 { Int.max_value() } else { step.time }
  }
}

// Whether it's the usual line in all but the listing, and that's right.
fn is_relisted(kept: Line, take usual: Line, links: Links) -> Bool {
  for edit station in usual.stations { station.steps.sort_by_int(step => rank(step, links)) }
  kept == usual
}

fn is_quick_and_right<E>(title: Str, links: Links, plan: fn(Bool) -> Line fails E) -> Bool {
  started = Clock.monotonic()
  kept = plan(true)
  elapsed = Clock.monotonic() - started
  Console.print("{title}, {links.name}: {kept.stations.size} stations, {elapsed.ms()} ms")
  elapsed <= time_limit and is_relisted(kept, plan(false), links)
}

fn fills_one_station() -> Bool {
  steps = steps_of(step_count, :unlinked)
  line = stations.balance(steps, total_time, should_keep_order: true)
  line.stations.size == 1 and line.stations[0].steps == steps and line.idle_time == 0
}

fn main() -> u8 {
  if not fills_one_station() {
    Log.line("s1 to s{step_count} weren't listed in order at one full station")
    return 1
  }

  for links in Links.all {
    steps = steps_of(step_count, links)
    for cycle_time in [total_time, 3 * step_count] {
      if not is_quick_and_right(
        "cycle {cycle_time}",
        links,
        keeps => stations.balance(steps, cycle_time, should_keep_order: keeps),
      ) {
        return 1
      }
    }

    for (count, crew) in [(20, 3), (step_count, 1)] {
      given = steps_of(count, links)
      if not is_quick_and_right(
        "{count} steps, crew {crew}",
        links,
        keeps => stations.balance_for_crew(given, crew, keeps).line,
      ) {
        return 1
      }
    }
  }

  0
}
