// Draws jobs in which linked short steps have to spread out among long ones, and checks that
// smoothing costs no more than some multiple of filling. That holds on a slow machine too.
// Each job is also tried with every tenth short step made a checkpoint.
import random
import stations { Step }

const step_count = 50_000
const job_count = 8
const max_slowdown = 50

type Links = chain | three_chains | nearby | chain_kept_apart | unlinked

fn add_steps(
  edit steps: List<Step>,
  count: Int,
  shortest: Int,
  longest: Int,
  links: Links,
  edit rng: random.Rng,
) {
  for at in 0..count {
    number = steps.size
    var step = Step { name: "{number}", time: shortest + rng.below(longest - shortest + 1) }
    distances: List<Int> = match links {
      :chain | :chain_kept_apart => [1]
      :three_chains => [3]
      :nearby => [1 + rng.below(5), 1 + rng.below(5)]
      :unlinked => []
    }

    step.after = distances.filter(back => back <= at).map(back => "{number - back}")
    if links == :chain_kept_apart { step.apart_from = step.after }
    steps.push(step)
  }
}

fn time_to_balance(steps: [Step], cycle_time: Int, should_smooth: Bool) -> Duration {
  started = Clock.monotonic()
  _ = stations.balance(steps, cycle_time, should_smooth)
  Clock.monotonic() - started
}

fn is_quick(label: Str, steps: [Step], cycle_time: Int) -> Bool {
  filling = time_to_balance(steps, cycle_time, should_smooth: false)
  both = time_to_balance(steps, cycle_time, should_smooth: true)
  Console.print("{label}: {filling.ms()} ms, or {both.ms()} ms smoothed")
  both <= filling * max_slowdown
}

fn main() -> u8 {
  var rng = random.new(1)
  for _ in 0..job_count {
    cycle_time = 30 + rng.below(100)
    long_count = step_count * (10 + rng.below(40)) / 100
    short_links = [Links.chain, :three_chains, :nearby][rng.below(3)]
    long_links = Links.all[rng.below(Links.all.size)]
    var steps = List<Step>()
    add_steps(edit steps, step_count - long_count, 1, 1 + rng.below(2), short_links, edit rng)
    add_steps(edit steps, long_count, cycle_time / 2, cycle_time * 3 / 4, long_links, edit rng)

    label = "{short_links.name} among {long_links.name}"
    var marked = copy steps
    for at in 0..step_count - long_count by 10 { marked[at].time = 0 }
    if not (is_quick(label, steps, cycle_time)
        and is_quick("  with checkpoints", marked, cycle_time)) {
      Log.line("smoothing took too long")
      return 1
    }
  }

  0
}
