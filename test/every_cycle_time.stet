// Plans lines for crews at the limits for trying every cycle time: 100 steps, whose times total
// up to 100,000. The times are so varied that most cycle times fill a line of their own.
import stations { Step }

// The slowest takes about 5 s. This leaves room for a slow machine.
const time_limit = 30s

// The steps that take time come first, and the rest are checkpoints.
table Shape             | work_count: Int {
  unlinked              | 100
  loose_checkpoints     | 25
  row_of_sign_offs      | 60
  checkpoints_all_apart | 25
}

fn steps_of(shape: Shape) -> List<Step> {
  var steps = List<Step>()
  for number in 0..shape.work_count {
    time = min(1 << min(number, 16), 100_000 / (shape.work_count - 8))
    steps.push(Step { name: "{number}", time })
  }

  for number in shape.work_count..100 {
    earlier = steps.map(step => step.name)
    var step = Step { name: "{number}", time: 0 }
    if shape != :loose_checkpoints { step.apart_from = earlier[shape.work_count..] }
    if shape == :row_of_sign_offs { step.after = earlier }
    steps.push(step)
  }

  steps
}

fn is_quick(shape: Shape, crew: Int) -> Bool {
  steps = steps_of(shape)
  total = steps.sum(step => step.time)
  started = Clock.monotonic()
  pace = stations.balance_for_crew(steps, crew).line.pace()
  elapsed = Clock.monotonic() - started
  Console.print("{shape.name}, total {total}, crew {crew}: pace {pace}, {elapsed.ms()} ms")
  total <= 100_000 and elapsed <= time_limit
}

fn main() -> u8 {
  cases: List<(Shape, Int)> = [
    (:unlinked, 2),
    (:unlinked, 60),
    (:loose_checkpoints, Int.max_value()),
    (:row_of_sign_offs, 100),
    (:checkpoints_all_apart, 100),
  ]

  if cases.all(((shape, crew)) => is_quick(shape, crew)) { 0 } else { 1 }
}
