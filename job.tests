test "names become numbers, and links are kept in both directions" {
  job = Job.new(
    [
      Step { name: "serve", time: 1, after: ["boil", "chop"] },
      Step { name: "boil", time: 5, after: ["chop"], apart_from: ["serve"] },
      Step { name: "chop", time: 0 },
    ],
    5,
  )

  expect job.times == [1, 5, 0]
  expect job.needs == [[1, 2], [2], []]
  expect job.followers == [[], [0], [0, 1]]
  expect job.clashes == [[1], [0], []]
  expect job.dependency_order == [2, 1, 0]
}

test "the cycle time has to be positive, even with no steps" {
  expect Job.new([], each(0, -1, Int.min_value())) fails :cycle_time_not_positive
  expect Job.new([], 1).step_count() == 0
}

test "a step's time has to be from 0 to the cycle time" {
  expect Job.new([Step { name: "a", time: -1 }], 5) fails :negative_time("a")
  expect Job.new([Step { name: "a", time: 6 }], 5) fails :longer_than_cycle("a")
}

test "each name has to mean one step" {
  a = Step { name: "a", time: 1 }
  expect Job.new([a, Step { name: "b", time: 1 }, a], 5) fails :duplicate_name("a")
  expect Job.new([Step { ..a, after: ["A"] }], 5) fails :unknown_name("a", "A")
  expect Job.new([Step { ..a, apart_from: ["b"] }], 5) fails :unknown_name("a", "b")
}

test "a step can't follow itself or be kept apart from itself" {
  a = Step { name: "a", time: 1 }
  expect Job.new([Step { ..a, after: ["a"] }], 5) fails :circular(["a"])
  expect Job.new([Step { ..a, apart_from: ["a"] }], 5) fails :apart_from_itself("a")
}

test "a circle is reported without the steps that only lead to it" {
  steps = [
    Step { name: "outside", time: 1, after: ["a"] },
    Step { name: "a", time: 1, after: ["b"] },
    Step { name: "b", time: 1, after: ["c"] },
    Step { name: "c", time: 1, after: ["a"] },
  ]

  expect Job.new(steps, 5) fails :circular(["a", "b", "c"])
}

fn message(problem: Problem) -> Text { "{problem}" }

test message {
  :cycle_time_not_positive => "the cycle time has to be more than 0"
  :duplicate_name("a")     => "more than one step is named 'a'"
  :negative_time("a")      => "'a' has a negative time"
  :longer_than_cycle("a")  => "'a' takes longer than the cycle time"
  :unknown_name("a", "b")  => "'a' refers to 'b', which isn't a step"
  :apart_from_itself("a")  => "'a' can't be kept apart from itself"
  :circular(["a", "b"])    => "steps depend on each other in a circle: 'a' after 'b' after 'a'"
}
