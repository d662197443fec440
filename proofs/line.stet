// Why what's true of a layout is true of the stations that show it.

part of line

proof fn shows_full_stations(stations: [Station], steps: [Step], job: Job, layout: Layout) {
  require job.stands_for(steps), layout.is_complete(job), shows(stations, steps, layout)
  require every index, station in stations {
    total_time(station.steps) == layout.loads[index] and layout.is_full(job, index)
  }

  claim has_full_stations(stations, job.cycle_time)

  prove every number, step in steps {
    every index in 0..layout.station_of[number] {
      not could_join(step, stations, index, job.cycle_time)
    }
  } by {
    cannot_join(stations, steps, job, layout, number, index)
  }
}

proof fn cannot_join(
  stations: [Station],
  steps: [Step],
  job: Job,
  layout: Layout,
  number: Size,
  index: Int,
) {
  require job.stands_for(steps), shows(stations, steps, layout), number < steps.size
  require every step in 0..steps.size { layout.order.has(step) }
  require 0 <= index < layout.station_of[number], layout.is_full(job, index)
  require total_time(stations[index].steps) == layout.loads[index]
  claim not could_join(steps[number], stations, index, job.cycle_time)
}
