import random
import ./helpers { chain, dinner, loads_of, names, numbered, unlinked }
import ./model
import ./samples { Flaw, sample }
import ./stations { balance, balance_for_crew }

test "the dinner leaves one of a crew of four spare, and has no line for a crew of one" {
  result = balance_for_crew(dinner(), 4)
  expect names(result.line) == ["chop", "fry", "whip cream, plate"]
  expect result.line.pace() == 5 and result.floor == 5 and result.spare_crew == 1
  expect balance_for_crew(dinner(), 1) fails CrewProblem.no_line_exists(2)
}

test "a small job gets the even loads that smoothing would need a trade for" {
  result = balance_for_crew(unlinked([("a", 5), ("b", 5), ("c", 3), ("d", 3)]), 2)
  expect loads_of(result.line) == [8, 8] and result.floor == 8
}

test "a small job gets a pace that no cycle time would give it" {
  result = balance_for_crew(numbered([3, 3, 2, 2, 2, 2]), 2)
  expect loads_of(result.line) == [7, 7] and result.floor == 7
  expect result.spare_crew == 0 and result.line.idle_time == 0
}

test "a small job fits a crew that filling never would" {
  steps = [
    Step { name: "a", time: 2, apart_from: ["c"] },
    Step { name: "b", time: 2, apart_from: ["d"] },
    Step { name: "c", time: 2, apart_from: ["d"] },
    Step { name: "d", time: 2 },
  ]

  result = balance_for_crew(steps, 2)
  expect names(result.line).sorted() == ["a, d", "b, c"] and result.line.pace() == 4
}

test "a checkpoint that's kept apart can decide the pace" {
  var steps = chain(unlinked([("cut", 5), ("sew", 5), ("check", 0), ("pack", 1)]))
  steps[2].apart_from = ["sew"]
  two = balance_for_crew(steps, 2)
  expect names(two.line) == ["cut, sew", "check, pack"]
    and two.line.pace() == 10
    and two.floor == 10

  three = balance_for_crew(steps, 3)
  expect names(three.line) == ["cut", "sew", "check, pack"] and three.line.pace() == 5
}

test "a chain gets faster with more crew, until its longest step sets the pace" {
  steps = chain(unlinked([("prep", 2), ("bake", 9), ("box", 3), ("label", 1)]))
  expect balance_for_crew(steps, 1).line.pace() == 15

  two = balance_for_crew(steps, 2)
  expect names(two.line) == ["prep, bake", "box, label"] and two.line.pace() == 11

  five = balance_for_crew(steps, 5)
  expect names(five.line) == ["prep", "bake", "box, label"]
  expect five.line.pace() == 9 and five.floor == 9 and five.spare_crew == 2
  expect five.line.stations.map(station => station.idle_time) == [7, 0, 5]
  expect five.line.idle_time == 12 and five.line.pace_setter == 1 and five.line.lower_bound == 2
}

test "steps that take no time have a pace of 0" {
  steps = [Step { name: "sign", time: 0 }, Step { name: "stamp", time: 0, apart_from: ["sign"] }]
  result = balance_for_crew(steps, 3)
  expect result.line.stations.size == 2 and result.spare_crew == 1
  expect result.line.pace() == 0 and result.floor == 0 and result.line.idle_time == 0
  expect result.line.pace_setter == 0 and result.line.lower_bound == 1
}

test "no steps leave the whole crew spare" {
  result = balance_for_crew([], 3)
  expect result.line.stations.is_empty() and result.spare_crew == 3
  expect result.line.pace() == 0 and result.floor == 0 and result.line.lower_bound == 0
}

test "a chain of 10,000 steps is shared among seven" {
  result = balance_for_crew(chain(numbered(List.filled(10_000, 3))), 7)
  expect result.line.stations.size == 7 and result.line.pace() == 4287
  expect result.line.idle_time == 9 and result.floor == 4286
}

// Adds checkpoints with no links, to make a job of that many steps.
fn padded(steps: [Step], count: Size = 21) -> List<Step> {
  steps + numbered(List.filled(count - steps.size, 0))
}

// The names of each station's steps, without its checkpoints.
fn work_of(planned: Line) -> List<Text> {
  work = planned.stations.map(station => station.steps.filter(step => step.time > 0))
  work.map(steps => steps.map(step => step.name).sorted().join(" "))
}

test "checkpoints count toward the 20 steps that get the best pace" {
  steps = numbered([3, 3, 2, 2, 2, 2], "work ")
  twenty = balance_for_crew(padded(steps, 20), 2)
  expect twenty.line.pace() == 7 and twenty.floor == 7

  one_more = balance_for_crew(padded(steps, 21), 2)
  expect one_more.line.pace() == 8 and one_more.floor == 7
}

test "a fourth person doesn't make a larger job's line slower" {
  steps = padded([
    Step { name: "a", time: 5 },
    Step { name: "b", time: 3, after: ["a"] },
    Step { name: "c", time: 15, after: ["a"], apart_from: ["b"] },
    Step { name: "d", time: 1, after: ["b"], apart_from: ["b"] },
    Step { name: "e", time: 18, apart_from: ["b"] },
    Step { name: "f", time: 5, after: ["b"] },
    Step { name: "g", time: 20 },
  ])

  four = balance_for_crew(steps, 4)
  expect balance_for_crew(steps, 3).line.pace() == 23
  expect four.line.pace() == 23 and four.line.stations.size == 3
  expect four.spare_crew == 1 and four.floor == 20
  expect balance_for_crew(steps, 5).line.pace() == 20
}

fn two_pairs_apart(times: [Int]) -> List<Step> {
  [
    Step { name: "a", time: times[0] },
    Step { name: "b", time: times[1], after: ["a"] },
    Step { name: "c", time: times[2], apart_from: ["b"] },
    Step { name: "d", time: times[3], after: ["a"], apart_from: ["c"] },
  ]
}

test "a larger job gets the same stations in minutes and in seconds" {
  unit = each(1, 60)
  result = balance_for_crew(padded(two_pairs_apart([9, 7, 2, 5].map(time => time * unit))), 2)
  expect work_of(result.line) == ["a c", "b d"] and result.line.pace() == 12 * unit
}

test "a crew gets the best cycle time's line with no common factor in the times, up to the limits" {
  expect loads_of(balance_for_crew(padded(two_pairs_apart([541, 420, 120, 300])), 2).line)
    == [661, 720]

  largest = padded(two_pairs_apart([39_131, 30_435, 8695, 21_739]), 100)
  expect loads_of(balance_for_crew(largest, 2).line) == [47_826, 52_174]
}

test "a job just past 100 steps, or just past a total of 100,000, gets a sound line" {
  (steps, floor) = each(
    (padded(two_pairs_apart([540, 420, 120, 300]), 101), 690),
    (padded(two_pairs_apart([39_132, 30_435, 8695, 21_739]), 21), 50_001),
  )

  result = balance_for_crew(steps, 2)
  expect result.line.stations.size == 2 and result.floor == floor
  expect_sound(result, steps, 2)
}

test "a crew gets the line of a longer cycle time, if that smooths to a faster pace" {
  steps = padded(chain(unlinked([("a", 1), ("b", 3), ("c", 5)])) + [Step { name: "d", time: 6 }])
  result = balance_for_crew(steps, 2)
  expect work_of(result.line) == ["a d", "b c"] and work_of(balance(steps, 10)) == ["a d", "b c"]
  expect loads_of(result.line) == [7, 8] and result.floor == 8
}

test "the crew has to be at least 1" {
  steps = numbered([3, 3, 2, 2, 2, 2])
  expect balance_for_crew(steps, each(0, -1, Int.min_value())) fails CrewProblem.crew_not_positive
  expect balance_for_crew(steps, Int.max_value()).spare_crew == Int.max_value() - 6
}

test "the total time can be as long as the largest cycle time, and no longer" {
  a = Step { name: "a", time: 1 << 62 }
  expect balance_for_crew(
    [a, Step { name: "b", time: a.time }],
    2,
  ) fails CrewProblem.total_time_too_long
  expect balance_for_crew([a, Step { name: "b", time: a.time - 1 }], 1).line.pace()
    == Int.max_value()
}

// A chain whose middle step is kept apart from both others.
fn salad() -> List<Step> {
  var steps = chain(unlinked([("trim", 1), ("wash", 1), ("plate", 1)]))
  steps[1].apart_from = ["trim", "plate"]
  steps
}

test "a small job with no line is told the smallest crew" {
  expect balance_for_crew(salad(), each(1, 2)) fails CrewProblem.no_line_exists(3)
  expect names(balance_for_crew(salad(), 3).line) == ["trim", "wash", "plate"]
}

test "a job of 21 steps is only told that no line was found" {
  expect balance_for_crew(
    salad() + numbered(List.filled(18, 0)),
    2,
  ) fails CrewProblem.no_line_found(3)
}

test "a larger job's refusal goes by the largest cycle time, even if a shorter one fits" {
  steps = padded([
    Step { name: "a", time: 1 },
    Step { name: "b", time: 6, apart_from: ["a"] },
    Step { name: "c", time: 1, apart_from: ["a"] },
    Step { name: "d", time: 4, apart_from: ["c"] },
  ])

  expect balance(steps, 7).stations.size == 2
  expect balance_for_crew(steps, 2) fails CrewProblem.no_line_found(3)
}

test "a larger job of only checkpoints has a pace of 0" {
  result = balance_for_crew(padded([], each(21, 100)), 2)
  expect loads_of(result.line) == [0] and result.floor == 0
}

test "a circle is reported ahead of a crew that's too small" {
  var steps = salad()
  steps[0].after = ["plate"]
  expect balance_for_crew(steps, 2) fails Problem.circular(_)
}

test "a fault in the steps is refused as it is for the largest cycle time" (seed: u64) {
  var given = sample(seed, 30), rng = random.new(seed)
  if given.steps.is_empty() { return }
  given.spoil(each(Flaw.all.filter(flaw => flaw is not :no_cycle_time | :long_step)), edit rng)
  _ = balance(given.steps, Int.max_value()) catch problem {
    expect balance_for_crew(given.steps, 1) fails Problem(refusal) and refusal == problem
    return
  }

  panic("the flaw wasn't refused")
}

// Checks all that's asked of a crew's line at any size.
fn expect_sound(result: CrewLine, steps: [Step], crew: Int) {
  pace = result.line.pace()
  groups = result.line.stations.map(station => station.steps)
  expect groups.size <= crew and result.spare_crew == crew - groups.size
  expect model.is_valid(groups, steps, pace) and groups.all(group => not group.is_empty())
  expect not model.has_helpful_shift(groups)

  loads = groups.map(model.load)
  expect result.line.stations.map(station => station.load) == loads
  expect result.line.stations.all(station => station.load + station.idle_time == pace)
  expect result.line.idle_time == i128(groups.size) * pace - model.load(steps)
  expect pace == (loads.max() else 0) and result.line.pace_setter == loads.find(pace)
  expect result.line.lower_bound == balance(steps, max(pace, 1)).lower_bound

  expect result.floor <= pace and steps.all(step => step.time <= result.floor)
  expect i128(result.floor) * crew >= model.load(steps)
  expect not model.is_shown_up(steps, crew, pace, groups.size)
  expect balance_for_crew(steps, crew) == result
}

type Variety = plain | many_checkpoints | huge_times
type SmallCrew = Int where 1 <= it <= 12

fn drawn_steps(seed: u64, max_steps: Size, variety: Variety) -> List<Step> {
  given = sample(seed, max_steps)
  match variety {
    :plain => given.steps
    :many_checkpoints => given.with_checkpoints(seed).steps
    :huge_times => given.with_largest_total(seed)
  }
}

test "a larger job gets a sound line, or a crew that would" (
  seed: u64,
  variety: Variety,
  crew: SmallCrew,
) {
  steps = drawn_steps(seed, 50, variety)
  if steps.size <= 20 { return }
  result = balance_for_crew(steps, crew) catch CrewProblem.no_line_found(larger) {
    expect model.fill(steps, Int.max_value()).size > crew and larger > crew
    expect_sound(balance_for_crew(steps, larger), steps, larger)
    return
  }

  expect_sound(result, steps, crew)
}

// The pace and the number of stations of the smoothed line that each cycle time gives.
fn lines_by_cycle_time(steps: [Step]) -> List<(Int, Int)> {
  longest = steps.map(step => step.time).max() else 0
  var found = List<(Int, Int)>()
  for cycle_time in max(longest, 1)..=model.load(steps) + 1 {
    smoothed = balance(steps, cycle_time)
    found.push((smoothed.pace(), smoothed.stations.size))
  }

  found
}

test "up to 100 steps, a crew gets the best line that any cycle time gives" (seed: u64) {
  set_time_limit(120s)
  given = drawn_steps(seed, [8, 25, 25, 100][seed % 4], each(:plain, :many_checkpoints))
  steps = padded(given, max(given.size, 21))
  offered = lines_by_cycle_time(steps)
  smallest = balance(steps, Int.max_value()).stations.size
  var last_pace = Int.max_value()
  for crew in smallest..smallest + 8 {
    planned = balance_for_crew(steps, crew).line
    expect offered.filter(one => one.1 <= crew).min() == (planned.pace(), planned.stations.size)

    // One more person never makes it slower.
    expect planned.pace() <= last_pace
    last_pace = planned.pace()
  }
}

test "a small job gets the best line, or the smallest crew" (seed: u64, variety: Variety) {
  steps = drawn_steps(seed, 7, variety)
  best = model.best_paces(steps)
  for crew in 1..=steps.size + 1 {
    within = best.first_items(crew + 1)
    pace = within.filter_map(each => each).min() else {
      expect balance_for_crew(steps, crew) fails CrewProblem.no_line_exists(smallest)
        and smallest == best.find_where(each => each is not none)
      continue
    }

    result = balance_for_crew(steps, crew)
    expect_sound(result, steps, crew)
    expect result.line.pace() == pace and result.floor == pace
    expect result.line.stations.size == within.find(pace)
  }
}

fn message(problem: CrewProblem) -> Text { "{problem}" }

test message {
  :crew_not_positive   => "the crew has to be at least 1"
  :total_time_too_long => "the steps' total time is more than 9223372036854775807"
  :no_line_exists(3)   => "no line exists that keeps the steps apart with this crew, and the smallest crew that has one is 3"
  :no_line_found(3)    => "no line was found that keeps the steps apart with this crew, but a crew of 3 gets one"
}
