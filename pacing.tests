import ./helpers { numbered }
import ./model
import ./samples { sample }

test "six steps get the pace that filling can reach with two stations" {
  job = Job.new(numbered([3, 3, 2, 2, 2, 2]), Int.max_value())
  expect bisect_and_smooth(job, filling.fill(job), 2, 7).pace() == 8
}

test "plain filling can't improve on a bisected line, at its pace or at one less" (
  seed: u64,
  extra: u8,
) {
  steps = sample(seed, 30).steps
  job = Job.new(steps, Int.max_value())
  start = filling.fill(job)
  crew = start.loads.size + extra % 10
  layout = bisect_and_smooth(job, start, crew, 0)
  expect layout.loads.size <= crew
  expect not model.is_shown_up(steps, crew, layout.pace(), layout.loads.size)
}
