// Balances 100,000 steps in several shapes, and checks each line. Anything that took quadratic
// memory, or recursed along a chain, wouldn't get through, and nor would minutes of smoothing.
import random
import stations { Step }
import ./rules { keeps_the_rules }

const step_count = 100_000
const middle = step_count / 2
const long_steps_start = step_count / 10 * 9
const time_limit = 60s

type Shape =
  | independent
  | chain
  | tangle
  | one_last_step
  | clashing
  | chain_and_long_steps
  | checkpoints_and_long_steps
  | chain_of_checkpoints
  | milestone
  | milestone_apart_from_first
  | milestone_apart_from_last
  | many_sign_offs

fn steps_of(shape: Shape) -> List<Step> {
  match shape {
    :independent => independent()
    :chain => chain()
    :tangle => tangle()
    :one_last_step => one_last_step()
    :clashing => clashing()
    :chain_and_long_steps => chain_and_long_steps()
    :checkpoints_and_long_steps =>
      with_checkpoints(chain_and_long_steps(), from: 10, to: long_steps_start, interval: 10)
    :chain_of_checkpoints => with_checkpoints(chain(), from: 1, to: step_count, interval: 2)
    :milestone => milestone()
    :milestone_apart_from_first => apart_from_needs(milestone(), middle, middle + 1)
    :milestone_apart_from_last => apart_from_needs(milestone(), middle + 1, step_count)
    :many_sign_offs => many_sign_offs()
  }
}

// Steps that are named by their numbers, with drawn times. Each but the first is given to `link`,
// with its number.
fn drawn(link: fn(edit Step, Size, edit random.Rng)) -> List<Step> {
  var rng = random.new(1), steps = List<Step>()
  for number in 0..step_count {
    var step = Step { name: "{number}", time: 1 + rng.below(100) }
    if number > 0 { link(edit step, number, edit rng) }
    steps.push(step)
  }

  steps
}

fn names_before(number: Size) -> List<Text> { List.filled_by(number, earlier => "{earlier}") }

fn two_names_before(number: Size, edit rng: random.Rng) -> List<Text> {
  ["{rng.below(number)}", "{rng.below(number)}"]
}

fn independent() -> List<Step> {
  drawn((_, _, _) => {})
}

fn chain() -> List<Step> {
  drawn((step, number, _) => { step.after = ["{number - 1}"] })
}

fn tangle() -> List<Step> {
  drawn((step, number, rng) => { step.after = two_names_before(number, edit rng) })
}

fn clashing() -> List<Step> {
  drawn((step, number, rng) => { step.apart_from = two_names_before(number, edit rng) })
}

fn one_last_step() -> List<Step> {
  var steps = independent()
  steps[step_count - 1].after = names_before(step_count - 1)
  steps
}

// A chain of short steps that has to spread out among long ones.
fn chain_and_long_steps() -> List<Step> {
  var steps = chain()
  for edit step in steps[1..long_steps_start] { step.time = 10 }
  for edit step in steps[long_steps_start..] {
    step.time = 60
    step.after = []
  }

  steps
}

// A checkpoint between two halves. The second half leaves room at its stations, which the first
// half's steps try for.
fn milestone() -> List<Step> {
  var steps = independent()
  steps[middle].time = 0
  steps[middle].after = names_before(middle)
  for edit step in steps[middle + 1..] {
    step.time = 60
    step.after = ["{middle}"]
  }

  steps
}

// A quarter of the steps, then a chain of as many checkpoints, and then the other half.
fn many_sign_offs() -> List<Step> {
  first = middle / 2
  var steps = with_checkpoints(independent(), from: first, to: middle, interval: 1)
  steps[first].after = names_before(first)
  for number in first + 1..middle { steps[number].after = ["{number - 1}"] }
  for edit step in steps[middle..] { step.after = ["{middle - 1}"] }
  steps
}

// Makes checkpoints of the steps in from..to, at this interval.
fn with_checkpoints(take steps: List<Step>, from: Size, to: Size, interval: Size) -> List<Step> {
  for number in from..to by interval { steps[number].time = 0 }
  steps
}

// Keeps the steps in from..to apart from those that they come after.
fn apart_from_needs(take steps: List<Step>, from: Size, to: Size) -> List<Step> {
  for edit step in steps[from..to] { step.apart_from = step.after }
  steps
}

// The search for a circle has to go down the whole chain before it finds this one.
fn refuses_long_circle() -> Bool {
  var steps = chain()
  steps[0].after = ["{step_count - 1}"]
  _ = stations.balance(steps, 100) catch problem {
    return problem is :circular(names) and names.size == step_count
  }

  false
}

fn main() -> u8 {
  if not refuses_long_circle() {
    Log.line("a circle through all the steps wasn't reported")
    return 1
  }

  for shape in Shape.all {
    steps = steps_of(shape)
    for cycle_time in [100, 30_000] {
      started = Clock.monotonic()
      line = stations.balance(steps, cycle_time)
      elapsed = Clock.monotonic() - started
      Console.print(
        "{shape.name}, cycle {cycle_time}: {line.stations.size} stations, {elapsed.ms()} ms"
      )
      if not keeps_the_rules(line, steps, cycle_time) {
        Log.line("that line breaks a rule")
        return 1
      }

      if elapsed > time_limit {
        Log.line("that took too long")
        return 1
      }
    }
  }

  0
}
