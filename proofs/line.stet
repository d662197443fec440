// Why what's true of a layout is true of the stations that show it.

part of line

proof fn shows_full_stations(stations: [Station], steps: [Step], job: Job, layout: Layout) {
  require job.stands_for(steps), layout.is_complete(job), shows(stations, steps, layout)
  require every index, station in stations {
    total_time(station.steps) == layout.loads[index] and layout.is_full(job, index)
  }

  claim has_full_stations(stations, job.cycle_time)

  prove every number, step in steps {
    every index in 0..layout.station_of[number] {
      not could_join(step, stations, index, job.cycle_time)
    }
  } by {
    cannot_join(stations, steps, job, layout, number, index)
  }
}

proof fn cannot_join(
  stations: [Station],
  steps: [Step],
  job: Job,
  layout: Layout,
  number: Size,
  index: Int,
) {
  require job.stands_for(steps), shows(stations, steps, layout), number < steps.size
  require every step in 0..steps.size { layout.order.has(step) }
  require 0 <= index < layout.station_of[number], layout.is_full(job, index)
  require total_time(stations[index].steps) == layout.loads[index]
  claim not could_join(steps[number], stations, index, job.cycle_time)
}

proof fn shows_no_helpful_shift(stations: [Station], steps: [Step], job: Job, layout: Layout) {
  require job.stands_for(steps), shows(stations, steps, layout)
  require every index, station in stations { station.load == layout.loads[index] }
  require every step in 0..steps.size { layout.is_settled(job, step) }
  claim has_no_helpful_shift(stations)

  prove every number, step in steps {
    every index in 0..stations.size {
      every taken: List<Step> {
        if could_move(step, taken, stations, index) { layout.can_shift(job, number, index) }
      }
    }
  } by {
    move_is_allowed(stations, steps, job, layout, number, taken, index)
  }
}

proof fn move_is_allowed(
  stations: [Station],
  steps: [Step],
  job: Job,
  layout: Layout,
  number: Size,
  taken: [Step],
  index: Size,
) {
  require job.stands_for(steps), shows(stations, steps, layout), number < steps.size
  require could_move(steps[number], taken, stations, index)
  claim layout.can_shift(job, number, index)

  spec moved = Placement {
    station_of: range_list(0, steps.size)
      .map(other => if other == number or taken.has(steps.get(other) else steps[number]) {
        Int(index)
      } else {
        layout.station_of.get(other) else 0
      }),
  }

  prove every other, station in moved.station_of {
    station
      == if steps[other] == steps[number] or taken.has(steps[other]) {
        index
      } else {
        layout.station_of[other]
      }
  }

  prove every a in 0..steps.size {
    every b in 0..steps.size {
      may_be_at(steps[a], moved.station_of[a], steps[b], moved.station_of[b])
    }
  }

  prove moved.is_in_order(job)
  prove layout.is_shift(job, number, index, moved)
}

// The stations' times are a grouping of the steps' times, like those that the lower bound is about.
pub proof fn line_is_a_packing(stations: [Station], steps: [Step], cycle_time: Int) {
  require has_each_once(stations, steps), keeps_within(stations, cycle_time)
  require steps.all_distinct(step => step.name)
  claim bound.is_packing(times_by_station(stations), steps.map(step => step.time), cycle_time)

  spec listed = stations.flat_map(station => station.steps)
  prove every step in listed + steps { listed.count_of(step) == steps.count_of(step) } by {
    prove steps.has(step)
    counts_across(stations, step)
  }

  permutation_map(listed, steps, step => step.time)
  times_in_order(stations)
}

proof fn counts_across(stations: [Station], step: Step) {
  claim stations.flat_map(station => station.steps).count_of(step) == times_listed(stations, step)
}

proof fn times_in_order(stations: [Station]) {
  claim times_by_station(stations).flat_map(group => group)
    == stations.flat_map(station => station.steps).map(step => step.time)
}

pub spec fn times_by_station(stations: [Station]) -> List<List<Int>> {
  stations.map(station => station.steps.map(step => step.time))
}

// Two stations in a row have more than a cycle's work, since the second's first step was ready but
// didn't go in the first.
pub proof fn full_stations_are_few(stations: [Station], steps: [Step], cycle_time: Int) {
  require has_each_once(stations, steps), keeps_within(stations, cycle_time), keeps_order(stations)
  require has_no_empty_station(stations), has_full_stations(stations, cycle_time)
  require steps.all_distinct(step => step.name)
  require every step in steps { step.time >= 0 and step.apart_from.is_empty() }
  claim stations.size / 2 * (cycle_time + 1) <= steps.map(step => step.time).sum()

  spec loads = times_by_station(stations).map(times => times.sum())
  prove every index, station in stations {
    loads[index] == total_time(station.steps) and loads[index] >= station.steps[0].time
  }

  prove every index in 1..stations.size { loads[index - 1] + loads[index] > cycle_time } by {
    prove not could_join(stations[index].steps[0], stations, index - 1, cycle_time)
  }

  pairs_add_up(loads, cycle_time)
  line_is_a_packing(stations, steps, cycle_time)
  sum_by_pieces(
    times_by_station(stations).flat_map(group => group),
    times_by_station(stations),
    time => time,
  )
}

proof fn pairs_add_up(loads: [Int], cycle_time: Int) {
  require every load in loads { load >= 0 }
  require every at in 1..loads.size { loads[at - 1] + loads[at] > cycle_time }
  claim loads.size / 2 * (cycle_time + 1) <= loads.sum()

  if loads.size >= 2 { pairs_add_up(loads[..loads.size - 2], cycle_time) }
}

pub proof fn same_order_same_sequence(
  stations: [Station],
  filled: [Station],
  steps: [Step],
  job: Job,
  layout: Layout,
) {
  require job.stands_for(steps), layout.is_complete(job), layout.goes_down_the_line()
  require shows(filled, steps, layout), follows_order(filled, steps, layout.order)
  require has_each_once(stations, steps), follows_order(stations, steps, layout.order)
  claim keeps_sequence_of(stations, filled)

  prove every first in steps {
    every second in steps {
      if place_of(first, steps, layout.order) < place_of(second, steps, layout.order) {
        is_listed_before(first, second, filled)
      }
    }
  }
}
