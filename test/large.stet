// Balances 100,000 steps in several shapes, and checks each line. Anything that took quadratic
// memory, or recursed along a chain, wouldn't get through, and nor would minutes of smoothing.
import random
import stations { Line, Step }

const step_count = 100_000
const middle = step_count / 2
const time_limit = 60s

type Shape =
  | independent
  | chain
  | tangle
  | one_last_step
  | clashing
  | chain_and_long_steps
  | checkpoints_and_long_steps
  | chain_of_checkpoints
  | milestone
  | milestone_apart_from_first
  | milestone_apart_from_last
  | many_sign_offs

fn steps_of(shape: Shape) -> List<Step> {
  var rng = random.new(1), steps = List<Step>()
  for number in 0..step_count {
    var step = Step { name: "{number}", time: 1 + rng.below(100) }
    if number > 0 {
      match shape {
        :independent => {}
        :chain => step.after = ["{number - 1}"]
        :tangle => step.after = ["{rng.below(number)}", "{rng.below(number)}"]
        :one_last_step => if number == step_count - 1 {
          step.after = steps.map(other => other.name)
        }
        :clashing => step.apart_from = ["{rng.below(number)}", "{rng.below(number)}"]
        :chain_and_long_steps | :checkpoints_and_long_steps => if number < step_count / 10 * 9 {
          step.time = if shape == :checkpoints_and_long_steps and number % 10 == 0 { 0 } else { 10 }
          step.after = ["{number - 1}"]
        } else {
          step.time = 60
        }
        :chain_of_checkpoints => {
          step.after = ["{number - 1}"]
          if number % 2 == 1 { step.time = 0 }
        }
        :milestone | :milestone_apart_from_first | :milestone_apart_from_last => if number
            == middle {
          step.time = 0
          step.after = steps.map(other => other.name)
          if shape == :milestone_apart_from_first { step.apart_from = step.after }
        } else if number > middle {
          // The second half leaves room at its stations, which the first half's steps try for.
          step.time = 60
          step.after = ["{middle}"]
          if shape == :milestone_apart_from_last { step.apart_from = step.after }
        }
        :many_sign_offs => if middle / 2 <= number < middle {
          step.time = 0
          step.after = if number == middle / 2 {
            steps.map(other => other.name)
          } else {
            ["{number - 1}"]
          }
        } else if number >= middle {
          step.after = ["{middle - 1}"]
        }
      }
    }

    steps.push(step)
  }

  steps
}

fn is_valid(line: Line, cycle_time: Int) -> Bool {
  var station_of = Map<Text, Int>()
  for index, station in line.stations {
    if station.steps.sum(step => step.time) > cycle_time { return false }
    for step in station.steps {
      if station_of.has(step.name) or not step.after.all(name => station_of.has(name)) {
        return false
      }

      station_of[step.name] = index
    }

    for step in station.steps {
      if step.apart_from.any(name => station_of.get(name) == index) { return false }
    }
  }

  station_of.size == step_count and line.lower_bound <= line.stations.size
}

// The search for a circle has to go down the whole chain before it finds this one.
fn refuses_long_circle() -> Bool {
  var steps = steps_of(:chain)
  steps[0].after = ["{step_count - 1}"]
  _ = stations.balance(steps, 100) catch problem {
    return problem is :circular(names) and names.size == step_count
  }

  false
}

fn main() -> u8 {
  if not refuses_long_circle() {
    Log.line("a circle through all the steps wasn't reported")
    return 1
  }

  for shape in Shape.all {
    steps = steps_of(shape)
    for cycle_time in [100, 30_000] {
      started = Clock.monotonic()
      line = stations.balance(steps, cycle_time)
      elapsed = Clock.monotonic() - started
      Console.print(
        "{shape.name}, cycle {cycle_time}: {line.stations.size} stations, {elapsed.ms()} ms"
      )
      if not is_valid(line, cycle_time) {
        Log.line("that line breaks a rule")
        return 1
      }

      if elapsed > time_limit {
        Log.line("that took too long")
        return 1
      }
    }
  }

  0
}
