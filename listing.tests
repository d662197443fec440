import random
import ./crew { CrewLine, CrewProblem }
import ./helpers { loads_of, names, unlinked }
import ./job { Problem, Step }
import ./line { Line, Station }
import ./model
import ./samples { Flaw, sample }
import ./stations { balance, balance_for_crew }

test "my order is kept only if I ask" {
  steps = unlinked([("wipe", 1), ("mix", 3), ("pour", 2)])
  expect names(balance(steps, 6, should_keep_order: true)) == ["wipe, mix, pour"]
  expect names(balance(steps, 6)) == ["mix, pour, wipe"]
}

// The demo's counter.
fn sandwich() -> List<Step> {
  [
    Step { name: "slice bread", time: 15 },
    Step { name: "toast", time: 30, after: ["slice bread"] },
    Step { name: "trim chicken", time: 20, apart_from: ["wash salad", "chop salad", "assemble"] },
    Step { name: "grill", time: 35, after: ["trim chicken"] },
    Step { name: "wash salad", time: 10 },
    Step { name: "chop salad", time: 15, after: ["wash salad"] },
    Step { name: "mix sauce", time: 5 },
    Step { name: "assemble", time: 25, after: ["toast", "grill", "chop salad", "mix sauce"] },
    Step { name: "wrap", time: 10, after: ["assemble"] },
    Step { name: "take payment", time: 10, after: ["wrap"] },
  ]
}

test "the sandwich counter's cards follow the recipe" {
  result = balance(sandwich(), 60, should_keep_order: true)
  expect names(result) == [
    "slice bread, trim chicken, mix sauce",
    "grill, wash salad",
    "toast, chop salad",
    "assemble, wrap, take payment",
  ]
  expect loads_of(result) == [40, 45, 45, 45] and result.pace_setter == 1
}

test "the sandwich counter's cards follow the recipe without smoothing" {
  result = balance(sandwich(), 60, should_smooth: false, should_keep_order: true)
  expect names(result) == [
    "slice bread, trim chicken, mix sauce",
    "grill, wash salad, chop salad",
    "toast, assemble",
    "wrap, take payment",
  ]
  expect loads_of(result) == [40, 60, 55, 20]
}

test "my order doesn't decide which steps share a station" {
  steps = unlinked([("a", 1), ("b", 2), ("c", 3), ("d", 4)])
  expect names(balance(steps, 5, should_keep_order: true)) == ["a, d", "b, c"]
}

test "a checkpoint is listed in my order like any other step" {
  steps = unlinked([("sign", 0), ("fold", 2), ("iron", 4)])
  expect names(balance(steps, 6, should_keep_order: true)) == ["sign, fold, iron"]
}

test "with my order kept, no steps get no stations, and a long step is refused" {
  expect balance([], 6, should_keep_order: true).stations.is_empty()
  steps = unlinked([("wipe", 1), ("mix", 3), ("pour", 2)])
  expect balance(steps, 2, should_keep_order: true) fails :longer_than_cycle("mix")
}

test "a step that I listed too early waits for what it depends on, and no longer" {
  var steps = unlinked([("plate", 1), ("wipe", 1), ("fry", 3), ("sweep", 2)])
  steps[0].after = ["fry", "fry"]
  expect names(balance(steps, 7, should_keep_order: true)) == ["wipe, fry, plate, sweep"]
}

test "a link between two stations doesn't disturb my order at either" {
  var steps = unlinked([("plate", 3), ("sweep", 2), ("wipe", 1), ("fry", 4)])
  steps[0].after = ["fry"]
  expect names(balance(steps, 5, should_keep_order: true)) == ["wipe, fry", "plate, sweep"]
}

// The same line, with each station's steps as the plain version lists them.
fn relisted(usual: Line, steps: [Step]) -> Line {
  Line {
    ..usual,
    stations: usual.stations.map(station => Station {
      ..station,
      steps: model.in_given_order(station.steps, steps),
    }),
  }
}

test "keeping my order changes only the listing, and the line keeps the rules" (seed: u64) {
  drawn = sample(seed, 40)
  given = if each(false, true) { drawn.with_checkpoints(seed) } else { drawn }
  should_smooth = each(false, true)
  result = balance(given.steps, given.cycle_time, should_smooth, should_keep_order: true)
  expect result == relisted(balance(given.steps, given.cycle_time, should_smooth), given.steps)
  expect model.is_valid(
    result.stations.map(station => station.steps),
    given.steps,
    given.cycle_time,
  )
}

test "a list that can be done in its own order is followed exactly" (seed: u64) {
  given = sample(seed, 40)
  steps = model.in_given_order(given.steps, given.steps)
  for station in balance(steps, given.cycle_time, should_keep_order: true).stations {
    expect station.steps == steps.filter(step => station.steps.has(step))
  }
}

test "flawed steps are refused for the same reason whether or not I keep my order" (
  seed: u64,
  others: List<Flaw>,
) {
  var given = sample(seed, 40), rng = random.new(seed)
  if given.steps.is_empty() { return }
  for flaw in others.first_items(2) + [each(Flaw.all)] { given.spoil(flaw, edit rng) }
  _ = balance(given.steps, given.cycle_time) catch problem {
    expect balance(given.steps, given.cycle_time, should_keep_order: true) fails refusal
      and refusal == problem
    return
  }

  panic("the flaw wasn't refused")
}

test "a crew's line keeps my order" {
  var steps = unlinked([("peel", 2), ("roll", 3), ("bake", 5)])
  steps[2].after = ["roll", "peel"]
  result = balance_for_crew(steps, 2, should_keep_order: true)
  expect names(result.line) == ["peel, roll", "bake"]
    and result.line.pace() == 5
    and result.floor == 5
}

test "a crew's line of more than 20 steps keeps my order" {
  steps = List.filled_by(21, at => Step { name: "s{at + 1}", time: at + 1 })
  result = balance_for_crew(steps, 1, should_keep_order: true)
  expect result.line.stations.map(station => station.steps) == [steps] and result.line.pace() == 231
}

type SmallCrew = Int where 0 <= it <= 12

test "keeping my order changes only a crew's listing, and never a refusal" (
  seed: u64,
  crew: SmallCrew,
) {
  steps = sample(seed, each(10, 50)).steps

  // Up to 20 steps, each one doubles the search's time. A script in test/ tries 20.
  if 10 < steps.size <= 20 { return }
  usual = balance_for_crew(steps, crew) catch CrewProblem(problem) {
    expect balance_for_crew(steps, crew, should_keep_order: true) fails CrewProblem(refusal)
      and refusal == problem
    return
  }

  result = balance_for_crew(steps, crew, should_keep_order: true)
  expect result == CrewLine { ..usual, line: relisted(usual.line, steps) }
  expect model.is_valid(
    result.line.stations.map(station => station.steps),
    steps,
    result.line.pace(),
  )
}

test "a fault in a crew's steps is refused when I keep my order" {
  steps = unlinked([("peel", 2), ("peel", 3)])
  expect balance_for_crew(steps, 2, should_keep_order: true) fails Problem.duplicate_name("peel")
}
