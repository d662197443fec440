import ./filling
import ./helpers { chain, numbered }
import ./job { Step }
import ./model
import ./samples { Sample, sample }

fn smoothed(steps: [Step], cycle_time: Int, patience: Size = default_patience) -> Layout {
  job = Job.new(steps, cycle_time)
  var layout = filling.fill(job)
  smooth(job, edit layout, patience)
  layout
}

test "spare time at the end of a chain spreads back along it" {
  layout = smoothed(chain(numbered([2, 2, 2, 2, 2, 2, 2, 2, 2])), 8)
  expect layout.loads == [6, 6, 6]
  expect layout.station_of == [0, 0, 0, 1, 1, 1, 2, 2, 2]
}

test "a step doesn't pass one that depends on it" {
  expect smoothed(chain(numbered([1, 9, 2])), 10).loads == [10, 2]
}

test "a step goes to the quietest station that it doesn't clash with" {
  layout = smoothed(
    [
      Step { name: "large", time: 8 },
      Step { name: "small", time: 2, apart_from: ["quietest"] },
      Step { name: "medium", time: 5 },
      Step { name: "quietest", time: 3, apart_from: ["medium"] },
    ],
    10,
  )

  expect layout.station_of == [0, 1, 1, 2] and layout.loads == [8, 7, 3]
}

test "a shift that only swaps two loads goes down the line, and never back" {
  expect smoothed(chain(numbered([3, 3, 3])), 6).station_of == [0, 1, 1]
}

test "a station's only step doesn't leave it" {
  steps = [
    Step { name: "work", time: 4, apart_from: ["first mark"] },
    Step { name: "first mark", time: 0 },
    Step { name: "second mark", time: 0, after: ["first mark"], apart_from: ["first mark"] },
  ]

  expect smoothed(steps, 4).station_of == [0, 1, 2]
}

test "equal steps in a chain are shared out as evenly as they can be" {
  loads = smoothed(chain(numbered(List.filled(each(1..40), 1))), each(1..12)).loads
  expect loads.all(a => loads.all(b => a - b <= 1))
}

// Tries each step twice, and compares where all the steps then are with the model.
fn expect_plain_shifts(given: Sample) {
  job = Job.new(given.steps, given.cycle_time)
  var draft = Draft.new(job, filling.fill(job))

  // Nothing refreshes the windows, which shows that stale ones don't change a shift.
  for step in draft.layout.order.reversed() + draft.layout.order {
    var stations = List.filled(draft.layout.loads.size, List<Step>())
    for number, station in draft.layout.station_of { stations[station].push(given.steps[number]) }
    from = draft.layout.station_of[step]
    to = model.shift(stations, from, given.steps[step])
    expect try_shift(job, edit draft, step, may_swap: true) == (to != from)
    expected = if to == from {
      stations
    } else {
      model.shifted(stations, from, to, given.steps[step])
    }

    for number, station in draft.layout.station_of {
      expect expected[station].has(given.steps[number])
    }
  }
}

test "each shift follows the plain rule" (seed: u64) { expect_plain_shifts(sample(seed, 25)) }

test "each shift follows the plain rule among many checkpoints" (seed: u64) {
  expect_plain_shifts(sample(seed, 25).with_checkpoints(seed))
}

test "each shift follows the plain rule among many clashes" (seed: u64) {
  expect_plain_shifts(sample(seed, 25).with_checkpoints(seed).with_clashes(seed))
}

test "one step's try shows a milestone the nearest blocking pair in a row of sign-offs" {
  var steps = chain(numbered(List.filled(10, 0)))
  for at in 2..steps.size {
    steps[at].after.push("0")
    steps[at].apart_from = ["{at - 1}"]
  }

  steps[0].after = ["mix", "bake"]
  if each(true, false) { steps.reverse() }
  job = Job.new(steps + [Step { name: "mix", time: 5 }, Step { name: "bake", time: 5 }], 10)
  var draft = Draft.new(job, filling.fill(job))
  expect not try_shift(job, edit draft, 10, may_swap: true)
  expect draft.pair_ahead_of(job.followers[10][0], goes_down: true) is some(pair)
    and pair.station(draft.layout, goes_down: true) == 1
}

test "each sweep keeps the windows exact" (seed: u64) {
  given = sample(seed, 40).with_checkpoints(seed)
  job = Job.new(given.steps, given.cycle_time)
  var draft = Draft.new(job, filling.fill(job))
  var turns = copy draft.layout.order
  for pass in 0..4 {
    _ = sweep(job, edit draft, edit turns, may_swap: true)

    // That's on the side where the sweep started, which the next one meets last.
    exact = Draft.new(job, draft.layout)
    for step in turns {
      kept = draft.window(job, step)
      expected = exact.window(job, step)
      expect if pass % 2 == 0 { kept.1 == expected.1 } else { kept.0 == expected.0 }
    }
  }
}

test "leveling spreads a long chain among long steps, in any unit of time" {
  unit = each(1, 10, Int.max_value() / 10)
  long_steps = numbered(List.filled(300, 6 * unit), "long ")
  job = Job.new(chain(numbered(List.filled(2700, unit))) + long_steps, 10 * unit)
  var draft = Draft.new(job, filling.fill(job))

  // That's 4,500 units of work at 570 stations.
  level(job, edit draft, longest: unit, round: 0)
  expect draft.layout.loads.size == 570
    and draft.layout.loads.all(load => 7 * unit <= load <= 8 * unit)
}

test "leveling spreads a long chain that has checkpoints" {
  long_steps = numbered(List.filled(300, 6), "long ")
  job = Job.new(chain(numbered(List.filled_by(3000, at => Int(at % 10 != 9)))) + long_steps, 10)
  var draft = Draft.new(job, filling.fill(job))
  level(job, edit draft, longest: 1, round: 0)
  expect draft.layout.loads.size == 570 and draft.layout.loads.all(load => 7 <= load <= 8)
}

test "a round of packing spreads a chain along neighbors that are kept apart" {
  times = List.filled_by(1000, at => at + 1)
  held = List.filled_by(1000, at => Step { name: "held {at}", time: 1000 - at })
  var steps = chain(numbered(times)) + held
  for at in 1001..2000 {
    steps[at].after = [steps[at - 1].name]
    steps[at].apart_from = steps[at].after
  }

  job = Job.new(steps, 1_000_000)
  var draft = Draft.new(job, filling.fill(job))
  level(job, edit draft, longest: 1000, round: 1)
  expect draft.layout.loads == List.filled(1000, 1001)
}

test "a round of packing keeps the rules, and only moves a checkpoint to make way" (seed: u64) {
  marked = sample(seed, 40).with_checkpoints(seed)
  given = each(sample(seed, 40).scaled_up(), marked, marked.with_clashes(seed))
  job = Job.new(given.steps, given.cycle_time)
  filled = filling.fill(job)
  if filled.loads.is_empty() { return }
  var draft = Draft.new(job, filled)
  stretch = Stretch { first: 0, end: draft.layout.loads.size, goes_down: false }
  var packer = Packer.new(draft.layout)
  packer.plan(job, draft.layout, 0, stretch.end, filled.order)
  level_stretch(job, edit draft, stretch, filled.order, packer.aims[..])

  var stations = List.filled(filled.loads.size, List<Step>())
  for step in draft.layout.order {
    stations[draft.layout.station_of[step]].push(given.steps[step])
  }

  expect model.is_valid(stations, given.steps, filled.pace())
  expect stations.all(station => not station.is_empty())
  for step, station in draft.layout.station_of {
    if job.times[step] > 0 or station == filled.station_of[step] { continue }
    behind = job.links_ahead(step, goes_down: station < filled.station_of[step])
    expect behind.any(other => draft.layout.station_of[other] != filled.station_of[other])
  }
}

fn expect_sound_leveling(given: Sample, patience: Size) {
  filled = filling.fill(Job.new(given.steps, given.cycle_time))
  layout = smoothed(given.steps, given.cycle_time, patience)
  var stations = List.filled(filled.loads.size, List<Step>())
  for step in layout.order { stations[layout.station_of[step]].push(given.steps[step]) }

  expect model.is_valid(stations, given.steps, given.cycle_time)
  expect stations.all(station => not station.is_empty()) and not model.has_helpful_shift(stations)
  expect layout.loads == stations.map(model.load)
  expect (layout.loads.max() else 0) <= (filled.loads.max() else 0)
}

test "a line that's leveled keeps the rules, and has no helpful shift left" (seed: u64) {
  expect_sound_leveling(sample(seed, 40), patience: each(0, 40))
}

test "so does one with many checkpoints" (seed: u64) {
  expect_sound_leveling(
    sample(seed, 40).with_checkpoints(seed),
    patience: each(0, 40, default_patience),
  )
}

test "leveling takes a checkpoint only as far as a step that it's in the way of" (seed: u64) {
  given = sample(seed, 40).with_checkpoints(seed)
  job = Job.new(given.steps, given.cycle_time)
  var draft = Draft.new(job, filling.fill(job))
  if draft.layout.loads.is_empty() { return }

  stretch = Stretch { first: 0, end: draft.layout.loads.size, goes_down: each(true, false) }
  before = copy draft.layout.station_of
  steps = if stretch.goes_down { draft.layout.order.reversed() } else { copy draft.layout.order }
  pour(job, edit draft, stretch, steps)

  // One that moved is with a step that came up behind it, which also moved.
  for step, station in draft.layout.station_of {
    if job.times[step] > 0 or station == before[step] { continue }
    behind = if stretch.goes_down { job.needs[step] } else { job.followers[step] }
    expect behind.any(
      other => draft.layout.station_of[other] == station and before[other] != station
    )
  }
}

test "leveling doesn't empty a station that only has a checkpoint" {
  job = Job.new(chain(numbered([6, 4, 0, 0])), 10)
  var draft =
    Draft.new(job, Layout { order: [0, 1, 2, 3], station_of: [0, 0, 1, 2], loads: [10, 0, 0] })

  // Pouring would take the second step and the checkpoint to the last station.
  stretch = Stretch { first: 0, end: 3, goes_down: true }
  level_stretch(job, edit draft, stretch, [2, 1])
  expect draft.layout.station_of == [0, 0, 1, 2] and draft.layout.loads == [10, 0, 0]
}

test "a swap doesn't take the last of a station's work, even if a step would stay there" {
  steps = [
    Step { name: "work", time: 4 },
    Step { name: "first mark", time: 0 },
    Step { name: "second mark", time: 0, apart_from: ["first mark"] },
  ]

  expect smoothed(steps, 4).loads == [4, 0]
}

// The number came from the package as it was before checkpoints could move.
test "jobs with no checkpoints get the lines that they always did" {
  var fingerprint = u64(0)
  for seed in 0..300 {
    given = sample(u64(seed), 60)
    steps = given.steps.map(step => Step { ..step, time: max(step.time, 1) })
    for patience in [0, default_patience] {
      for station in smoothed(steps, given.cycle_time, patience).station_of {
        fingerprint = fingerprint *% 1_000_003 +% u64(station)
      }
    }
  }

  expect fingerprint == 480_670_791_345_198_691
}

// The number came from the package as it was before smoothing kept track of clashes.
test "jobs of up to 100 steps get the lines that they always did" {
  var fingerprint = u64(0)
  for seed in u64(0)..1000 {
    given = sample(seed, 100)
    marked = given.with_checkpoints(seed)
    for variant in [given, marked, given.with_clashes(seed), marked.with_clashes(seed)] {
      for station in smoothed(variant.steps, variant.cycle_time).station_of {
        fingerprint = fingerprint *% 1_000_003 +% u64(station)
      }
    }
  }

  expect fingerprint == 17_171_384_026_081_674_732
}
