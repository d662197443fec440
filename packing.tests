import ./filling
import ./job { Step }

fn chain(label: Str, times: [Int]) -> List<Step> {
  var steps = List.filled_by(times.size, at => Step { name: "{label} {at}", time: times[at] })
  for at in 1..steps.size { steps[at].after.push("{label} {at - 1}") }
  steps
}

fn aims_of(steps: [Step], cycle_time: Int, longest: Int) -> List<Size> {
  job = Job.new(steps, cycle_time)
  layout = filling.fill(job)
  movable = layout.order.filter(step => job.times[step] <= longest)
  var packer = Packer.new(layout)
  packer.plan(job, layout, 0, layout.loads.size, movable)
  packer.aims
}

test "the last stations get the work that doesn't divide evenly" {
  unit = each(1, 10, Int.max_value() / 3)
  expect aims_of(chain("cut", List.filled(7, unit)), 3 * unit, unit) == [0, 0, 1, 1, 2, 2, 2]
}

test "a chain is packed around neighbors that are kept apart" {
  held = chain("fry", [1, 2, 3, 4]).map(step => Step { ..step, apart_from: step.after })
  aims = aims_of(held + chain("cut", List.filled(6, 1)), 100, 4)
  expect aims[..4] == [0, 1, 2, 3] and aims[4..] == [0, 0, 0, 1, 1, 2]
}

test "a chain skips a station that it's barred from" {
  salad = chain("salad", List.filled(4, 1))
  var meat = chain("meat", [6, 6, 6])
  meat[1].apart_from = salad.map(step => step.name)
  expect aims_of(salad + meat, 10, 1) == [0, 0, 2, 2, 0, 1, 2]
}
