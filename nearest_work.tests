import ./filling
import ./job { Step }

test "a window reaches through checkpoints to the nearest steps that take time" {
  steps = [
    Step { name: "first", time: 9 },
    Step { name: "second", time: 9 },
    Step { name: "half done", time: 0, after: ["first", "second"] },
    Step { name: "signed", time: 0, after: ["half done"] },
    Step { name: "third", time: 9, after: ["signed"] },
    Step { name: "fourth", time: 9, after: ["signed"] },
  ]

  job = Job.new(steps, 10)
  layout = filling.fill(job)
  expect layout.station_of == [0, 1, 1, 1, 2, 3]

  work = NearestWork.new(job, layout)
  expect work.window(job, layout, 0) == (0, 2) and work.window(job, layout, 5) == (1, 3)
}
