// Why leveling leaves no station empty.

part of leveling

// Leveling takes no step from a station outside its stretch.
proof fn still_in_use(
  job: Job,
  before: Layout,
  now: Layout,
  stretch: Stretch,
  steps: [Size],
  station: Size,
) {
  require before.is_complete(job), now.places_all(job), stretch.has_all_changes(before, now, steps)
  require stretch.holds(steps, before.station_of), station < now.loads.size
  require not stretch.has(station)
    or now.loads[station] > 0
    or any step in steps { now.station_of[step] == station }
  claim now.is_in_use(station)

  if not stretch.has(station) {
    prove before.is_in_use(station)
  } else if now.loads[station] <= 0 {
    prove every step in steps { now.order.has(step) }
  }
}
