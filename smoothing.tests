import ./helpers { chain, filled_draft, numbered, smoothed, stations_of }
import ./job { Step }
import ./model
import ./samples { Sample, sample }

test "spare time at the end of a chain spreads back along it" {
  layout = smoothed(chain(numbered([2, 2, 2, 2, 2, 2, 2, 2, 2])), 8)
  expect layout.loads == [6, 6, 6]
  expect layout.station_of == [0, 0, 0, 1, 1, 1, 2, 2, 2]
}

test "a step doesn't pass one that depends on it" {
  expect smoothed(chain(numbered([1, 9, 2])), 10).loads == [10, 2]
}

test "a step goes to the quietest station that it doesn't clash with" {
  layout = smoothed(
    [
      Step { name: "large", time: 8 },
      Step { name: "small", time: 2, apart_from: ["quietest"] },
      Step { name: "medium", time: 5 },
      Step { name: "quietest", time: 3, apart_from: ["medium"] },
    ],
    10,
  )

  expect layout.station_of == [0, 1, 1, 2] and layout.loads == [8, 7, 3]
}

test "a shift that only swaps two loads goes down the line, and never back" {
  expect smoothed(chain(numbered([3, 3, 3])), 6).station_of == [0, 1, 1]
}

test "a station's only step doesn't leave it" {
  steps = [
    Step { name: "work", time: 4, apart_from: ["first mark"] },
    Step { name: "first mark", time: 0 },
    Step { name: "second mark", time: 0, after: ["first mark"], apart_from: ["first mark"] },
  ]

  expect smoothed(steps, 4).station_of == [0, 1, 2]
}

test "equal steps in a chain are shared out as evenly as they can be" {
  loads = smoothed(chain(numbered(List.filled(each(1..40), 1))), each(1..12)).loads
  expect loads.all(a => loads.all(b => a - b <= 1))
}

// Tries each step twice, and compares where all the steps then are with the model.
fn expect_plain_shifts(given: Sample) {
  job = Job.new(given.steps, given.cycle_time)
  var draft = filled_draft(job)

  // Nothing refreshes the windows, which shows that stale ones don't change a shift.
  for step in draft.layout.order.reversed() + draft.layout.order {
    stations = stations_of(draft.layout, given.steps)
    from = draft.layout.station_of[step]
    to = model.shift(stations, from, given.steps[step])
    expect try_shift(job, edit draft, step, may_swap: true) == (to != from)
    expected = if to == from {
      stations
    } else {
      model.shifted(stations, from, to, given.steps[step])
    }

    for number, station in draft.layout.station_of {
      expect expected[station].has(given.steps[number])
    }
  }
}

test "each shift follows the plain rule" (seed: u64) { expect_plain_shifts(sample(seed, 25)) }

test "each shift follows the plain rule among many checkpoints" (seed: u64) {
  expect_plain_shifts(sample(seed, 25).with_checkpoints(seed))
}

test "each shift follows the plain rule among many clashes" (seed: u64) {
  expect_plain_shifts(sample(seed, 25).with_checkpoints(seed).with_clashes(seed))
}

test "one step's try shows a milestone the nearest blocking pair in a row of sign-offs" {
  var steps = chain(numbered(List.filled(10, 0)))
  for at in 2..steps.size {
    steps[at].after.push("0")
    steps[at].apart_from = ["{at - 1}"]
  }

  steps[0].after = ["mix", "bake"]
  if each(true, false) { steps.reverse() }
  job = Job.new(steps + [Step { name: "mix", time: 5 }, Step { name: "bake", time: 5 }], 10)
  var draft = filled_draft(job)
  expect not try_shift(job, edit draft, 10, may_swap: true)
  expect draft.pair_ahead_of(job.followers[10][0], goes_down: true) is some(pair)
    and pair.station(draft.layout, goes_down: true) == 1
}

test "each sweep keeps the windows exact" (seed: u64) {
  given = sample(seed, 40).with_checkpoints(seed)
  job = Job.new(given.steps, given.cycle_time)
  var draft = filled_draft(job), turns = copy draft.layout.order
  for pass in 0..4 {
    _ = sweep(job, edit draft, edit turns, may_swap: true)

    // That's on the side where the sweep started, which the next one meets last.
    exact = Draft.new(job, draft.layout)
    for step in turns {
      kept = draft.window(job, step)
      expected = exact.window(job, step)
      expect if pass % 2 == 0 { kept.1 == expected.1 } else { kept.0 == expected.0 }
    }
  }
}

test "a swap doesn't take the last of a station's work, even if a step would stay there" {
  steps = [
    Step { name: "work", time: 4 },
    Step { name: "first mark", time: 0 },
    Step { name: "second mark", time: 0, apart_from: ["first mark"] },
  ]

  expect smoothed(steps, 4).loads == [4, 0]
}

// Each fingerprint stands for the station of every step, so it changes if any line does. A change
// that's only meant to tidy or speed up smoothing has to leave them alone.
test "the smoothed lines of 300 drawn jobs with no checkpoints match their fingerprint" {
  var fingerprint = u64(0)
  for seed in 0..300 {
    given = sample(u64(seed), 60)
    steps = given.steps.map(step => Step { ..step, time: max(step.time, 1) })
    for patience in [0, default_patience] {
      for station in smoothed(steps, given.cycle_time, patience).station_of {
        fingerprint = fingerprint *% 1_000_003 +% u64(station)
      }
    }
  }

  expect fingerprint == 480_670_791_345_198_691
}

test "the smoothed lines of 4,000 drawn jobs of up to 100 steps match their fingerprint" {
  var fingerprint = u64(0)
  for seed in u64(0)..1000 {
    given = sample(seed, 100)
    marked = given.with_checkpoints(seed)
    for variant in [given, marked, given.with_clashes(seed), marked.with_clashes(seed)] {
      for station in smoothed(variant.steps, variant.cycle_time).station_of {
        fingerprint = fingerprint *% 1_000_003 +% u64(station)
      }
    }
  }

  expect fingerprint == 17_171_384_026_081_674_732
}
