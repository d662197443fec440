// Plans lines for crews at the sizes that have to take seconds at most: 20 steps, where the search
// is exact, and 10,000. The times are huge, so that there are as many paces to try as there can be.
import random
import stations { CrewLine, CrewProblem, Step }

// The slowest takes about 5 s. This leaves room for a slow machine.
const time_limit = 30s

type Times = any_length | nearly_equal | long_and_short
type Links = unlinked | chain | tangle | short_chain | clashing | dense | crowd_kept_apart

fn steps_of(count: Int, times: Times, links: Links) -> List<Step> {
  var rng = random.new(1), steps = List<Step>()
  longest = Int.max_value() / count
  for number in 0..count {
    is_short = number < count / 2
    time = match times {
      :any_length => rng.below(longest)
      :nearly_equal => longest - rng.below(longest / 100)
      :long_and_short => if is_short {
        rng.below(longest / 20)
      } else {
        longest - rng.below(longest / 100)
      }
    }

    var step = Step { name: "{number}", time }
    if number > 0 {
      match links {
        :unlinked => {}
        :chain => step.after = ["{number - 1}"]
        :tangle => step.after = List.filled_by(2, _ => "{rng.below(number)}")
        :short_chain => if is_short { step.after = ["{number - 1}"] }
        :clashing => step.apart_from = List.filled_by(2, _ => "{rng.below(number)}")
        :dense => step.after = List.filled_by(100, _ => "{rng.below(number)}")
        :crowd_kept_apart => if number < 500 { step.apart_from = steps.map(other => other.name) }
      }
    }

    steps.push(step)
  }

  steps
}

// Asks again with the larger crew that a refusal gives, and returns the crew that got the line.
fn plan(steps: [Step], crew: Int) -> (CrewLine, Int) {
  result = stations.balance_for_crew(steps, crew) catch CrewProblem(problem) {
    larger = match problem {
      :no_line_exists(smallest) => smallest
      :no_line_found(enough) => enough
      else => fail problem
    }

    return (stations.balance_for_crew(steps, larger), larger)
  }

  (result, crew)
}

// How many stations asking by cycle time takes, or none if it's refused.
fn stations_at(steps: [Step], cycle_time: Int) -> Int? {
  line = stations.balance(steps, cycle_time, should_smooth: false) catch _ { return none }
  line.stations.size
}

fn is_right(result: CrewLine, steps: [Step], crew: Int) -> Bool {
  pace = result.line.pace()
  used = result.line.stations.size
  used <= crew
    and result.line.stations.sum(station => station.steps.size) == steps.size
    and (result.floor == pace or (steps.size > 20 and result.floor < pace))
    and not (stations_at(steps, pace - 1) is some(needed) and needed <= crew)
    and stations_at(steps, pace) is some(at_pace)
    and at_pace >= used
}

fn is_quick_and_right(count: Int, times: Times, links: Links, crew: Int) -> Bool {
  steps = steps_of(count, times, links)
  started = Clock.monotonic()
  (result, given) = plan(steps, crew)
  elapsed = Clock.monotonic() - started
  Console.print("{count} steps, {times.name}, {links.name}, crew {given}: {elapsed.ms()} ms")
  elapsed <= time_limit and is_right(result, steps, given)
}

fn main() -> u8 {
  small: List<(Times, Links, Int)> = [
    (:any_length, :unlinked, 3),
    (:any_length, :dense, 7),
    (:any_length, :crowd_kept_apart, 19),
    (:nearly_equal, :unlinked, 16),
    (:nearly_equal, :tangle, Int.max_value()),
    (:long_and_short, :clashing, 9),
  ]

  for (times, links, crew) in small {
    if not is_quick_and_right(20, times, links, crew) { return 1 }
  }

  // Each kind of links meets each kind of times, and each crew.
  crews = [7, 4000, Int.max_value()]
  for links in Links.all {
    for times in Times.all {
      crew = crews[(Int(links) + Int(times) + 2) % crews.size]
      if not is_quick_and_right(10_000, times, links, crew) { return 1 }
    }
  }

  0
}
