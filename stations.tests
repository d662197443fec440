import random
import ./helpers { chain, dinner, loads_of, names, unlinked }
import ./model
import ./samples { Flaw, sample }

// Jackson's line of 11 steps (1956), a standard benchmark.
fn jackson() -> List<Step> {
  [
    Step { name: "a", time: 6 },
    Step { name: "b", time: 2, after: ["a"] },
    Step { name: "c", time: 5, after: ["a"] },
    Step { name: "d", time: 7, after: ["a"] },
    Step { name: "e", time: 1, after: ["a"] },
    Step { name: "f", time: 2, after: ["b"] },
    Step { name: "g", time: 3, after: ["c", "d", "e"] },
    Step { name: "h", time: 6, after: ["f"] },
    Step { name: "i", time: 5, after: ["g"] },
    Step { name: "j", time: 5, after: ["h"] },
    Step { name: "k", time: 4, after: ["i", "j"] },
  ]
}

// The weights, worked out by hand, are a 46, b 19, c 17, d 19, e 13, f 17, g 12, h 15, i 9, j 9,
// k 4.
test "Jackson's line is filled by positional weight" {
  result = balance(jackson(), 10, should_smooth: false)
  expect names(result) == ["a, b, f", "d, e", "c, g", "h", "i, j", "k"]
  expect result.stations.map(station => station.load) == [10, 8, 8, 6, 10, 4]
  expect result.stations.map(station => station.idle_time) == [0, 2, 2, 4, 0, 6]
  expect result.idle_time == 14 and result.pace_setter == 0 and result.pace() == 10
  expect result.lower_bound == 5
}

test "smoothing takes Jackson's pace from 10 to 9" {
  result = balance(jackson(), 10)
  expect names(result) == ["a, e", "d", "b, c", "f, h", "g, i", "j, k"]
  expect result.stations.map(station => station.load) == [7, 7, 7, 8, 8, 9]
  expect result.pace_setter == 5 and result.pace() == 9 and result.idle_time == 14
}

test "the dinner needs two stations at a cycle time of 10" {
  result = balance(dinner(), 10)
  expect names(result) == ["chop, fry", "whip cream, plate"]
  expect result.stations.map(station => station.idle_time) == [1, 7] and result.lower_bound == 2
}

test "smoothing doesn't trade one step for another" {
  result = balance(unlinked([("a", 5), ("b", 5), ("c", 3), ("d", 3)]), 10)
  expect names(result) == ["a, b", "c, d"] and loads_of(result) == [10, 6]
}

test "steps that are all kept apart get a station each, which the lower bound doesn't count" {
  steps = [
    Step { name: "a", time: 1, apart_from: ["b", "c"] },
    Step { name: "b", time: 1, apart_from: ["a", "c"] },
    Step { name: "c", time: 1, apart_from: ["a", "b"] },
  ]

  result = balance(steps, 10)
  expect result.stations.size == 3 and result.idle_time == 27
  expect result.pace_setter == 0 and result.lower_bound == 1
}

test "a name may be empty, have an accent, or differ from another only in case" {
  result = balance(chain(unlinked([("Mix", 3), ("mix", 2), ("", 1), ("crème", 1)])), 4)
  expect names(result) == ["Mix", "mix, , crème"] and loads_of(result) == [3, 4]
}

test "repeating a link, or naming a pair from both sides, doesn't change the stations" {
  a = Step { name: "a", time: 2 }
  b = Step { name: "b", time: 2, after: ["a"] }
  c = Step { name: "c", time: 2, apart_from: ["b"] }
  steps = each(
    [a, b, c],
    [a, Step { ..b, after: ["a", "a"] }, Step { ..c, apart_from: ["b", "b"] }],
    [a, Step { ..b, apart_from: ["c"] }, c],
  )

  expect names(balance(steps, 6)) == ["a, b", "c"]
}

test "no steps need no stations" {
  result = balance([], 10)
  expect result.stations.is_empty() and result.idle_time == 0 and result.lower_bound == 0
  expect result.pace_setter is none and result.pace() == 0
}

test "steps that take no time still get stations" {
  steps = [Step { name: "a", time: 0 }, Step { name: "b", time: 0, apart_from: ["a"] }]
  result = balance(steps, 1)
  expect names(result) == ["a", "b"] and result.idle_time == 2 and result.pace_setter == 0
}

test "the largest times don't overflow" {
  most = Int.max_value()
  result = balance(
    [
      Step { name: "a", time: most },
      Step { name: "b", time: most, after: ["a"] },
      Step { name: "c", time: 1 },
      Step { name: "d", time: 1, apart_from: ["c"] },
    ],
    most,
  )

  expect names(result) == ["a", "b", "c", "d"]
  expect result.idle_time == 2 * (i128(most) - 1) and result.pace() == most
}

test "a refusal reaches the caller" { expect balance(jackson(), 6) fails :longer_than_cycle("d") }

// Expects a valid line if the input is acceptable, and otherwise a refusal that's true of it.
fn expect_right_answer(steps: [Step], cycle_time: Int) {
  result = balance(steps, cycle_time) catch problem {
    expect not model.is_acceptable(steps, cycle_time)
    expect model.is_true(problem, steps, cycle_time)
    return
  }

  expect model.is_acceptable(steps, cycle_time)
  expect model.is_valid(result.stations.map(station => station.steps), steps, cycle_time)
}

test "a flaw in any step is refused, and the refusal is true" (seed: u64, others: List<Flaw>) {
  var given = sample(seed, 40), rng = random.new(seed)
  if given.steps.is_empty() { return }
  given.spoil(each(Flaw.all), edit rng)
  expect not model.is_acceptable(given.steps, given.cycle_time)
  expect_right_answer(given.steps, given.cycle_time)

  // With several flaws, it may report any one.
  for flaw in others.first_items(3) { given.spoil(flaw, edit rng) }
  expect_right_answer(given.steps, given.cycle_time)
}

test "of all the ways to link four steps, just those with a circle are refused" {
  labels: List<Text> = ["a", "b", "c", "d"]
  var accepted = 0
  for links in 0..1 << 12 {
    var steps = labels.map(name => Step { name, time: 1 }), bits = links
    for edit step in steps {
      for other in labels {
        if other == step.name { continue }
        if bits % 2 == 1 { step.after.push(other) }
        bits /= 2
      }
    }

    expect_right_answer(steps, 2)
    accepted += Int(model.is_acceptable(steps, 2))
  }

  // That's the number of directed acyclic graphs on four labeled nodes.
  expect accepted == 543
}

test "any steps and cycle time get a valid line or a true refusal" (
  steps: List<Step>,
  cycle_time: Int,
) {
  expect_right_answer(steps, cycle_time)
}

test "every line keeps the rules, and its figures are its own" (seed: u64) {
  given = sample(seed, 40)
  result = balance(given.steps, given.cycle_time, should_smooth: each(false, true))
  groups = result.stations.map(station => station.steps)
  expect model.is_valid(groups, given.steps, given.cycle_time)
  expect groups.all(group => not group.is_empty())

  loads = groups.map(model.load)
  expect result.stations.map(station => station.load) == loads
  expect result.stations.all(station => station.load + station.idle_time == given.cycle_time)
  expect result.idle_time == groups.size * given.cycle_time - model.load(given.steps)
  expect result.pace() == (loads.max() else 0)
  expect result.pace_setter == loads.find(result.pace())
  expect result.lower_bound <= groups.size
  expect result.lower_bound
    == model.lower_bound(given.steps.map(step => step.time), given.cycle_time)
}

test "smoothing keeps the stations, and leaves no shift that would help" (seed: u64) {
  given = sample(seed, 25)
  filled = balance(given.steps, given.cycle_time, should_smooth: false)
  smoothed = balance(given.steps, given.cycle_time)
  expect smoothed.stations.size == filled.stations.size and smoothed.pace() <= filled.pace()
  expect not model.has_helpful_shift(smoothed.stations.map(station => station.steps))
}

test "a station lists its steps in the order that the plain method places them" (seed: u64) {
  given = sample(seed, 40)
  expected = model.fill(given.steps, given.cycle_time)
  filled = balance(given.steps, given.cycle_time, should_smooth: false)
  expect filled.stations.map(station => station.steps) == expected

  placed = expected.flat_map(station => station)
  for station in balance(given.steps, given.cycle_time).stations {
    expect station.steps == placed.filter(step => station.steps.has(step))
  }
}

test "the unit of time doesn't change the line" (seed: u64) {
  given = sample(seed, 40)
  scaled = given.scaled_up()
  expected = balance(given.steps, given.cycle_time)
  result = balance(scaled.steps, scaled.cycle_time)
  expect names(result) == names(expected) and result.lower_bound == expected.lower_bound
}

test "the model's check refuses a line that breaks any one rule" {
  a = Step { name: "a", time: 2 }
  b = Step { name: "b", time: 2, after: ["a"] }
  c = Step { name: "c", time: 0, apart_from: ["a"] }
  expect model.is_valid([[a, b], [c]], [a, b, c], 4)
  expect not model.is_valid([[a, b], [c]], [a, b, c], 3)
  expect not model.is_valid([[b, a], [c]], [a, b, c], 4)
  expect not model.is_valid([[b, c], [a]], [a, b, c], 4)
  expect not model.is_valid([[a, c], [b]], [a, b, c], 4)
  expect not model.is_valid([[a, b]], [a, b, c], 4)
  expect not model.is_valid([[a, b], [c], [c]], [a, b, c], 4)
}
