import ./helpers { loads_of, names }
import ./job { Step }
import ./stations { balance }

// A chain with a checkpoint before its last step.
fn sewing() -> List<Step> {
  [
    Step { name: "cut", time: 5 },
    Step { name: "sew", time: 5, after: ["cut"] },
    Step { name: "check", time: 0, after: ["sew"] },
    Step { name: "pack", time: 1, after: ["check"] },
  ]
}

test "a step takes a checkpoint down the line" {
  result = balance(sewing(), 10)
  expect names(result) == ["cut", "sew, check, pack"] and loads_of(result) == [5, 6]
  expect names(balance(sewing(), 10, should_smooth: false)) == ["cut, sew, check", "pack"]
}

test "other steps follow one that has taken a checkpoint along" {
  steps = [
    Step { name: "a", time: 5 },
    Step { name: "b", time: 5, after: ["a"] },
    Step { name: "c", time: 5, after: ["b"] },
    Step { name: "d", time: 5, after: ["c"] },
    Step { name: "e", time: 5, after: ["d"] },
    Step { name: "f", time: 0, after: ["e"] },
    Step { name: "g", time: 1, after: ["f"] },
  ]

  result = balance(steps, 25)
  expect names(result) == ["a, b, c", "d, e, f, g"] and loads_of(result) == [15, 11]
}

test "a step takes along checkpoints that depend on it through others" {
  steps = [
    Step { name: "cut", time: 5 },
    Step { name: "sew", time: 5, after: ["cut"] },
    Step { name: "left", time: 0, after: ["sew"] },
    Step { name: "right", time: 0, after: ["sew"] },
    Step { name: "check", time: 0, after: ["left", "right"] },
    Step { name: "pack", time: 1, after: ["check"] },
  ]

  expect names(balance(steps, 10)) == ["cut", "sew, left, right, check, pack"]
}

test "checkpoints that aren't in the way stay" {
  steps =
    sewing() + [Step { name: "count", time: 0, after: ["cut"] }, Step { name: "sign", time: 0 }]
  expect names(balance(steps, 10)) == ["cut, count, sign", "sew, check, pack"]
}

test "a checkpoint isn't taken to a step that it's kept apart from" {
  var steps = sewing()
  steps[2].apart_from = ["pack"]
  result = balance(steps, 10)
  expect names(result) == ["cut, sew, check", "pack"] and loads_of(result) == [10, 1]
}

test "a step takes a checkpoint up the line" {
  steps = [
    Step { name: "mix", time: 4 },
    Step { name: "label", time: 1, after: ["mix"] },
    Step { name: "check", time: 0, after: ["label"] },
    Step { name: "bake", time: 6, after: ["mix"] },
    Step { name: "log", time: 1, after: ["check"] },
  ]

  expect names(balance(steps, 10, should_smooth: false)) == ["mix, bake", "label, check, log"]
  result = balance(steps, 10)
  expect names(result) == ["mix, label, check, log", "bake"] and loads_of(result) == [6, 6]
}

test "a checkpoint isn't taken to another that it's kept apart from" {
  steps = [
    Step { name: "cut", time: 5 },
    Step { name: "sew", time: 5, after: ["cut"] },
    Step { name: "check", time: 0, after: ["sew"] },
    Step { name: "stamp", time: 0, after: ["check"], apart_from: ["check"] },
    Step { name: "pack", time: 1, after: ["stamp"] },
  ]

  expect names(balance(steps, 10)) == ["cut, sew, check", "stamp, pack"]
}

test "a step takes along checkpoints from several stations" {
  steps = sewing()[..3] + [
    Step { name: "stamp", time: 0, after: ["check"], apart_from: ["cut"] },
    Step { name: "file", time: 0, apart_from: ["cut", "other"] },
    Step { name: "other", time: 0, apart_from: ["cut"] },
  ]

  expect names(balance(steps, 10, should_smooth: false))
    == ["cut, sew, check", "stamp, file", "other"]
  expect names(balance(steps, 10)) == ["cut", "file", "sew, check, stamp, other"]
}

test "a step stops at a station that it would empty by passing" {
  steps = sewing()[..3] + [
    Step { name: "stamp", time: 0, after: ["check"], apart_from: ["cut"] },
    Step { name: "file", time: 0, after: ["check"], apart_from: ["cut", "other"] },
    Step { name: "other", time: 0, apart_from: ["cut"] },
  ]

  expect names(balance(steps, 10, should_smooth: false))
    == ["cut, sew, check", "stamp, file", "other"]
  expect names(balance(steps, 10)) == ["cut", "sew, check, stamp, file", "other"]
}
