import ./filling
import ./helpers { chain, numbered }
import ./job { Step }

fn aims_of(steps: [Step], cycle_time: Int, longest: Int) -> List<Size> {
  job = Job.new(steps, cycle_time)
  layout = filling.fill(job)
  movable = layout.order.filter(step => job.times[step] <= longest)
  var packer = Packer.new(layout)
  packer.plan(job, layout, Stretch { first: 0, end: layout.loads.size }, movable)
  packer.aims
}

test "the last stations get the work that doesn't divide evenly" {
  unit = each(1, 10, Int.max_value() / 3)
  expect aims_of(chain(numbered(List.filled(7, unit), "cut ")), 3 * unit, unit)
    == [0, 0, 1, 1, 2, 2, 2]
}

test "a chain is packed around neighbors that are kept apart" {
  held = chain(numbered([1, 2, 3, 4], "fry ")).map(step => Step { ..step, apart_from: step.after })
  aims = aims_of(held + chain(numbered(List.filled(6, 1), "cut ")), 100, 4)
  expect aims[..4] == [0, 1, 2, 3] and aims[4..] == [0, 0, 0, 1, 1, 2]
}

test "a chain is packed past a station where it would clash" {
  salad = chain(numbered(List.filled(4, 1), "salad "))
  var meat = chain(numbered([6, 6, 6], "meat "))
  meat[1].apart_from = salad.map(step => step.name)
  expect aims_of(salad + meat, 10, 1) == [0, 0, 2, 2, 0, 1, 2]
}
