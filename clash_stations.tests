import random
import ./samples { sample }

test "the stations where a step would clash are right after any moves" (seed: u64) {
  given = sample(seed, 40).with_clashes(seed)
  job = Job.new(given.steps, given.cycle_time)
  var rng = random.new(seed), stations = ClashStations.new(job)
  count = 1 + rng.below(200)
  var layout = Layout {
    order: job.dependency_order,
    station_of: job.times.map(_ => Size(rng.below(count))),
    loads: List.filled(count, 0),
  }

  for moved in job.dependency_order {
    layout.station_of[moved] = rng.below(count)
    stations.forget(job, [moved])

    step = rng.below(min(job.step_count(), 3))
    goes_down = rng.below(2) == 0
    expected = job.clashes[step].map(other => layout.station_of[other])
    var ahead = BitSet.new()
    stations.add_those_ahead(job, layout, step, goes_down, edit ahead)
    for station in 0..count {
      expect stations.has(job, layout, step, station) == expected.has(station)
      expect ahead.has(station)
        == (expected.has(station) and is_beyond(station, layout.station_of[step], goes_down))
    }
  }
}
