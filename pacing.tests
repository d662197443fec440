import ./job { Step }
import ./model
import ./samples { sample }

test "six steps get the pace that filling can reach with two stations" {
  steps =
    List.filled_by(6, number => Step { name: "{number}", time: if number < 2 { 3 } else { 2 } })
  job = Job.new(steps, Int.max_value())
  expect speed_up(job, filling.fill(job), 2, 7).pace() == 8
}

test "the plain method doesn't show up the line" (seed: u64, extra: u8) {
  steps = sample(seed, 30).steps
  job = Job.new(steps, Int.max_value())
  start = filling.fill(job)
  crew = start.loads.size + extra % 10
  layout = speed_up(job, start, crew, 0)
  expect layout.loads.size <= crew
  expect not model.is_shown_up(steps, crew, layout.pace(), layout.loads.size)
}
