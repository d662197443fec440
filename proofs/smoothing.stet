// Why smoothing ends, and why a shift leaves no station empty.

part of smoothing

// Moving some time from one load to another lowers the sum of their squares, if it's less than the
// gap between them.
proof fn evener(before: [Int], now: [Int], source: Int, target: Int, time: Int) {
  require 0 <= source < before.size,
    0 <= target < before.size,
    0 < time <= before[source] - before[target]
  require now == before
    .with_item_at(source, before[source] - time)
    .with_item_at(target, before[target] + time)
  claim now.sum(load => load * load) + Int(time < before[source] - before[target])
    <= before.sum(load => load * load)
}

// Leveling takes no step from a station outside its stretch.
proof fn still_in_use(
  job: Job,
  before: Layout,
  now: Layout,
  stretch: Stretch,
  steps: [Size],
  station: Size,
) {
  require before.is_complete(job), now.places_all(job), only_differ_in(before, now, stretch, steps)
  require are_movable_in(steps, job, before, stretch.first, stretch.end), station < now.loads.size
  require not stretch.has(station)
    or now.loads[station] > 0
    or any step in steps { now.station_of[step] == station }
  claim now.is_in_use(station)

  if not stretch.has(station) {
    prove before.is_in_use(station)
  } else if now.loads[station] <= 0 {
    prove every step in steps { now.order.has(step) }
  }
}
