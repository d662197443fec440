import ./filling
import ./helpers { chain, filled_draft, numbered, smoothed, stations_of }
import ./job { Step }
import ./model
import ./samples { Sample, sample }
import ./smoothing { default_patience }

test "leveling spreads a long chain among long steps, in any unit of time" {
  unit = each(1, 10, Int.max_value() / 10)
  long_steps = numbered(List.filled(300, 6 * unit), "long ")
  job = Job.new(chain(numbered(List.filled(2700, unit))) + long_steps, 10 * unit)
  var draft = filled_draft(job)

  // That's 4,500 units of work at 570 stations.
  level(job, edit draft, longest: unit, round: 0)
  expect draft.layout.loads.size == 570
    and draft.layout.loads.all(load => 7 * unit <= load <= 8 * unit)
}

test "leveling spreads a long chain that has checkpoints" {
  long_steps = numbered(List.filled(300, 6), "long ")
  job = Job.new(chain(numbered(List.filled_by(3000, at => Int(at % 10 != 9)))) + long_steps, 10)
  var draft = filled_draft(job)
  level(job, edit draft, longest: 1, round: 0)
  expect draft.layout.loads.size == 570 and draft.layout.loads.all(load => 7 <= load <= 8)
}

test "a round of packing spreads a chain along neighbors that are kept apart" {
  times = List.filled_by(1000, at => at + 1)
  held = List.filled_by(1000, at => Step { name: "held {at}", time: 1000 - at })
  var steps = chain(numbered(times)) + held
  for at in 1001..2000 {
    steps[at].after = [steps[at - 1].name]
    steps[at].apart_from = steps[at].after
  }

  job = Job.new(steps, 1_000_000)
  var draft = filled_draft(job)
  level(job, edit draft, longest: 1000, round: 1)
  expect draft.layout.loads == List.filled(1000, 1001)
}

test "a round of packing keeps the rules, and only moves a checkpoint to make way" (seed: u64) {
  marked = sample(seed, 40).with_checkpoints(seed)
  given = each(sample(seed, 40).scaled_up(), marked, marked.with_clashes(seed))
  job = Job.new(given.steps, given.cycle_time)
  filled = filling.fill(job)
  if filled.loads.is_empty() { return }
  var draft = Draft.new(job, filled)
  var method = Method.pack(Packer.new(filled))
  level_stretch(
    job,
    edit draft,
    edit method,
    Stretch { first: 0, end: filled.loads.size },
    filled.order,
  )

  stations = stations_of(draft.layout, given.steps)
  expect stations.size == filled.loads.size
  expect model.is_valid(stations, given.steps, filled.pace())
  expect stations.all(station => not station.is_empty())
  for step, station in draft.layout.station_of {
    if job.times[step] > 0 or station == filled.station_of[step] { continue }
    behind = job.links_ahead(step, goes_down: station < filled.station_of[step])
    expect behind.any(other => draft.layout.station_of[other] != filled.station_of[other])
  }
}

test "leveling doesn't empty a station that only has a checkpoint" {
  job = Job.new(chain(numbered([6, 4, 0, 0])), 10)
  var draft =
    Draft.new(job, Layout { order: [0, 1, 2, 3], station_of: [0, 0, 1, 2], loads: [10, 0, 0] })

  // Pouring would take the second step and the checkpoint to the last station.
  var method = Method.pour_down
  level_stretch(job, edit draft, edit method, Stretch { first: 0, end: 3 }, [1, 2])
  expect draft.layout.station_of == [0, 0, 1, 2] and draft.layout.loads == [10, 0, 0]
}

fn expect_sound_leveling(given: Sample, patience: Size) {
  filled = filling.fill(Job.new(given.steps, given.cycle_time))
  layout = smoothed(given.steps, given.cycle_time, patience)
  stations = stations_of(layout, given.steps)
  expect stations.size == filled.loads.size
  expect model.is_valid(stations, given.steps, given.cycle_time)
  expect stations.all(station => not station.is_empty()) and not model.has_helpful_shift(stations)
  expect layout.loads == stations.map(model.load)
  expect (layout.loads.max() else 0) <= (filled.loads.max() else 0)
}

test "a line that's leveled keeps the rules, and has no helpful shift left" (seed: u64) {
  expect_sound_leveling(sample(seed, 40), patience: each(0, 40))
}

test "a leveled line with many checkpoints keeps the rules, and has no helpful shift left" (
  seed: u64,
) {
  expect_sound_leveling(
    sample(seed, 40).with_checkpoints(seed),
    patience: each(0, 40, default_patience),
  )
}
