import ./job { Step }
import ./model
import ./samples { sample }

test "a lighter step takes the room that a heavier one doesn't fit" {
  steps = [
    Step { name: "small", time: 2 },
    Step { name: "medium", time: 5 },
    Step { name: "large", time: 8 },
  ]

  expect fill(Job.new(steps, 10))
    == Layout { order: [2, 0, 1], station_of: [0, 1, 0], loads: [10, 5] }
}

test "a step waits for all that it needs, even if it would fit" {
  steps = [
    Step { name: "last", time: 0, after: ["first", "second"] },
    Step { name: "first", time: 6 },
    Step { name: "second", time: 6 },
  ]

  expect fill(Job.new(steps, 10))
    == Layout { order: [1, 2, 0], station_of: [1, 0, 1], loads: [6, 6] }
}

test "a step that clashes waits for the next station, whichever of the two said so" {
  var steps = [
    Step { name: "fish", time: 3 },
    Step { name: "fruit", time: 2 },
    Step { name: "bread", time: 1 },
  ]

  if each(true, false) {
    steps[0].apart_from.push("fruit")
  } else {
    steps[1].apart_from.push("fish")
  }

  expect fill(Job.new(steps, 10))
    == Layout { order: [0, 2, 1], station_of: [0, 1, 0], loads: [4, 2] }
}

test "filling agrees with the plain method" (seed: u64) {
  given = sample(seed, 40)
  layout = fill(Job.new(given.steps, given.cycle_time))
  expected = model.fill(given.steps, given.cycle_time)
  expect layout.order.map(step => given.steps[step]) == expected.flat_map(station => station)
  expect layout.loads == expected.map(model.load)
  expect layout.order.all(step => expected[layout.station_of[step]].has(given.steps[step]))
}
