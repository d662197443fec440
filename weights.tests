import ./job { Step }
import ./model
import ./samples { sample }

test "a step that's reached by two paths counts once" {
  diamond = [
    Step { name: "top", time: 1 },
    Step { name: "left", time: 10, after: ["top"] },
    Step { name: "right", time: 100, after: ["top", "top"] },
    Step { name: "bottom", time: 1000, after: ["left", "right"] },
  ]

  expect positional_weights(Job.new(diamond, 1000)) == [1111, 1010, 1100, 1000]
}

test "a short step outranks a long one if more depends on it, and ties keep their order" {
  steps = [
    Step { name: "long", time: 5 },
    Step { name: "second", time: 5, after: ["first"] },
    Step { name: "first", time: 1 },
  ]

  expect heaviest_first(Job.new(steps, 5)) == [2, 0, 1]
}

test "a weight can be more than an Int holds" {
  time = Int.max_value()
  steps = [Step { name: "a", time }, Step { name: "b", time, after: ["a"] }]
  expect positional_weights(Job.new(steps, time)) == [i128(time) * 2, time]
}

test "weights agree with a plain search, across several batches" (seed: u64) {
  given = if each(false, true) { sample(seed, 200).scaled_up() } else { sample(seed, 200) }
  expected = given.steps.map(step => model.weight(given.steps, step))
  expect positional_weights(Job.new(given.steps, given.cycle_time)) == expected
}
