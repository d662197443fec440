// Why what's true of a layout is true of the stations that show it.

part of line

proof fn shows_full_stations(stations: [Station], steps: [Step], job: Job, layout: Layout) {
  require job.stands_for(steps), layout.is_complete(job), shows(stations, steps, layout)
  require every index, station in stations {
    total_time(station.steps) == layout.loads[index] and layout.is_full(job, index)
  }

  claim has_full_stations(stations, job.cycle_time)

  prove every number, step in steps {
    every index in 0..layout.station_of[number] {
      not could_join(step, stations, index, job.cycle_time)
    }
  } by {
    cannot_join(stations, steps, job, layout, number, index)
  }
}

proof fn cannot_join(
  stations: [Station],
  steps: [Step],
  job: Job,
  layout: Layout,
  number: Size,
  index: Int,
) {
  require job.stands_for(steps), shows(stations, steps, layout), number < steps.size
  require every step in 0..steps.size { layout.order.has(step) }
  require 0 <= index < layout.station_of[number], layout.is_full(job, index)
  require total_time(stations[index].steps) == layout.loads[index]
  claim not could_join(steps[number], stations, index, job.cycle_time)
}

proof fn shows_no_helpful_shift(stations: [Station], steps: [Step], job: Job, layout: Layout) {
  require job.stands_for(steps), shows(stations, steps, layout)
  require every index, station in stations { station.load == layout.loads[index] }
  require every step in 0..steps.size { layout.is_settled(job, step) }
  claim has_no_helpful_shift(stations)

  prove every number, step in steps {
    every index in 0..stations.size {
      every taken: List<Step> {
        if could_move(step, taken, stations, index) { layout.can_shift(job, number, index) }
      }
    }
  } by {
    move_is_allowed(stations, steps, job, layout, number, taken, index)
  }
}

proof fn move_is_allowed(
  stations: [Station],
  steps: [Step],
  job: Job,
  layout: Layout,
  number: Size,
  taken: [Step],
  index: Size,
) {
  require job.stands_for(steps), shows(stations, steps, layout), number < steps.size
  require could_move(steps[number], taken, stations, index)
  claim layout.can_shift(job, number, index)

  spec moved = Placement {
    station_of: range_list(0, steps.size)
      .map(other => if other == number or taken.has(steps.get(other) else steps[number]) {
        Int(index)
      } else {
        layout.station_of.get(other) else 0
      }),
  }

  prove every other, station in moved.station_of {
    station
      == if steps[other] == steps[number] or taken.has(steps[other]) {
        index
      } else {
        layout.station_of[other]
      }
  }

  prove every a in 0..steps.size {
    every b in 0..steps.size {
      may_be_at(steps[a], moved.station_of[a], steps[b], moved.station_of[b])
    }
  }

  prove moved.is_in_order(job)
  prove layout.is_shift(job, number, index, moved)
}

proof fn shows_given_order(stations: [Station], steps: [Step], job: Job, layout: Layout) {
  require job.stands_for(steps), layout.places_all(job), layout.goes_by_number(job)
  require shows(stations, steps, layout), follows_order(stations, steps, layout.order)
  claim keeps_given_order(stations, steps)

  prove every index, station in stations {
    every j, later in station.steps {
      every i in 0..j {
        is_given_before(station.steps[i], later, steps)
          or any k in i..j { later.after.has(station.steps[k].name) }
      }
    }
  } by {
    was_waiting(stations, steps, job, layout, index, i, j)
  }
}

proof fn was_waiting(
  stations: [Station],
  steps: [Step],
  job: Job,
  layout: Layout,
  index: Int,
  i: Int,
  j: Int,
) {
  require job.stands_for(steps), layout.places_all(job), layout.goes_by_number(job)
  require shows(stations, steps, layout), follows_order(stations, steps, layout.order)
  require 0 <= index < stations.size, 0 <= i < j < stations[index].steps.size

  spec listed = stations[index].steps
  claim is_given_before(listed[i], listed[j], steps)
    or any k in i..j { listed[j].after.has(listed[k].name) }

  prove every at, number in layout.order { place_of(steps[number], steps, layout.order) == at }
  spec from = place_of(listed[i], steps, layout.order)
  spec to = place_of(listed[j], steps, layout.order)
  prove 0 <= from < to < layout.order.size
  prove steps[layout.order[from]] == listed[i] and layout.station_of[layout.order[from]] == index
  prove steps[layout.order[to]] == listed[j] and layout.station_of[layout.order[to]] == index
  prove every at in from..to {
    if layout.station_of[layout.order[at]] == index {
      any k in i..j { listed[k] == steps[layout.order[at]] }
    }
  }
}

// The stations' times are a grouping of the steps' times, like those that the lower bound is about.
pub proof fn line_is_a_packing(stations: [Station], steps: [Step], cycle_time: Int) {
  require has_each_once(stations, steps), keeps_within(stations, cycle_time)
  require steps.all_distinct(step => step.name)
  claim bound.is_packing(times_by_station(stations), steps.map(step => step.time), cycle_time)

  spec listed = stations.flat_map(station => station.steps)
  prove every step in listed + steps { listed.count_of(step) == steps.count_of(step) } by {
    prove steps.has(step)
    counts_across(stations, step)
  }

  permutation_map(listed, steps, step => step.time)
  times_in_order(stations)
}

proof fn counts_across(stations: [Station], step: Step) {
  claim stations.flat_map(station => station.steps).count_of(step) == times_listed(stations, step)
}

proof fn times_in_order(stations: [Station]) {
  claim times_by_station(stations).flat_map(group => group)
    == stations.flat_map(station => station.steps).map(step => step.time)
}

pub spec fn times_by_station(stations: [Station]) -> List<List<Int>> {
  stations.map(station => station.steps.map(step => step.time))
}

// Two stations in a row have more than a cycle's work, since the second's first step was ready but
// didn't go in the first.
pub proof fn full_stations_are_few(stations: [Station], steps: [Step], cycle_time: Int) {
  require has_each_once(stations, steps), keeps_within(stations, cycle_time), keeps_order(stations)
  require has_no_empty_station(stations), has_full_stations(stations, cycle_time)
  require steps.all_distinct(step => step.name)
  require every step in steps { step.time >= 0 and step.apart_from.is_empty() }
  claim stations.size / 2 * (cycle_time + 1) <= steps.map(step => step.time).sum()

  spec loads = times_by_station(stations).map(times => times.sum())
  prove every index, station in stations {
    loads[index] == total_time(station.steps) and loads[index] >= station.steps[0].time
  }

  prove every index in 1..stations.size { loads[index - 1] + loads[index] > cycle_time } by {
    prove not could_join(stations[index].steps[0], stations, index - 1, cycle_time)
  }

  pairs_add_up(loads, cycle_time)
  line_is_a_packing(stations, steps, cycle_time)
  sum_by_pieces(
    times_by_station(stations).flat_map(group => group),
    times_by_station(stations),
    time => time,
  )
}

proof fn pairs_add_up(loads: [Int], cycle_time: Int) {
  require every load in loads { load >= 0 }
  require every at in 1..loads.size { loads[at - 1] + loads[at] > cycle_time }
  claim loads.size / 2 * (cycle_time + 1) <= loads.sum()

  if loads.size >= 2 { pairs_add_up(loads[..loads.size - 2], cycle_time) }
}

pub proof fn same_order_same_sequence(
  stations: [Station],
  filled: [Station],
  steps: [Step],
  job: Job,
  layout: Layout,
) {
  require job.stands_for(steps), layout.is_complete(job), layout.goes_down_the_line()
  require shows(filled, steps, layout), follows_order(filled, steps, layout.order)
  require has_each_once(stations, steps), follows_order(stations, steps, layout.order)
  claim keeps_sequence_of(stations, filled)

  prove every first in steps {
    every second in steps {
      if place_of(first, steps, layout.order) < place_of(second, steps, layout.order) {
        is_listed_before(first, second, filled)
      }
    }
  }
}

// A line of the caller's steps gives each of their numbers a station, within the same rules.
pub proof fn is_placement(steps: [Step], job: Job, station_count: Int, pace: Int) {
  require job.stands_for(steps)
  claim if can_keep(steps, station_count, pace) { not has_no_line(job, station_count, pace) }

  prove every stations: List<Station> {
    if pace >= 0 and stations.size <= station_count and is_line_for(stations, steps, pace) {
      not has_no_line(job, station_count, pace)
    }
  } by {
    places_numbers(stations, steps, job, station_count, pace)
  }
}

proof fn places_numbers(
  stations: [Station],
  steps: [Step],
  job: Job,
  station_count: Int,
  pace: Int,
) {
  require job.stands_for(steps), is_line_for(stations, steps, pace)
  require pace >= 0, stations.size <= station_count
  claim not has_no_line(job, station_count, pace)

  spec placement = Placement { station_of: steps.map(step => index_of(step, stations)) }
  prove every number, step in steps {
    0 <= placement.station_of[number] < stations.size and every index, station in stations {
      station.steps.has(step) == (index == placement.station_of[number])
    }
  } by {
    is_at_one_station(stations, step)
  }

  prove every number in 0..steps.size {
    every need in job.needs[number] { placement.station_of[need] <= placement.station_of[number] }
  } by {
    need_is_no_later(stations, steps, placement.station_of[number], steps[number], steps[need])
  }

  prove every number in 0..steps.size {
    every other in job.clashes[number] {
      placement.station_of[other] != placement.station_of[number]
    }
  } by {
    prove steps[number].clashes_with(steps[other])
  }

  prove every index, station in stations {
    placement.work_at(index, job.dependency_order, job.times) <= pace
  } by {
    listed_work_is_within(job.dependency_order, steps, station.steps)
  }
}

spec fn index_of(step: Step, stations: [Station]) -> Int {
  stations.find_where(station => station.steps.has(step)) else stations.size
}

proof fn is_at_one_station(stations: [Station], step: Step) {
  require times_listed(stations, step) == 1
  claim index_of(step, stations) < stations.size
  claim every index, station in stations {
    station.steps.has(step) == (index == index_of(step, stations))
  }
}

proof fn need_is_no_later(stations: [Station], steps: [Step], index: Int, step: Step, need: Step) {
  require has_each_once(stations, steps),
    keeps_order(stations),
    steps.all_distinct(each => each.name)
  require 0 <= index < stations.size,
    stations[index].steps.has(step),
    steps.has(need),
    step.after.has(need.name)
  claim any earlier in 0..index + 1 { stations[earlier].steps.has(need) }
}

// The time of those of the numbered steps that are listed.
spec fn listed_work(numbers: [Size], steps: [Step], listed: [Step]) -> Int {
  numbers.sum(number => if steps.get(number) is some(step) and listed.has(step) {
    step.time
  } else {
    0
  })
}

proof fn listed_work_is_within(numbers: [Size], steps: [Step], listed: [Step]) {
  decreases numbers.size
  require numbers.all_distinct(number => number), steps.all_distinct(step => step.name)
  require every step in listed { step.time >= 0 }
  claim listed_work(numbers, steps, listed) <= total_time(listed)

  if numbers.last() is some(last) {
    others = numbers[..numbers.size - 1]
    if steps.get(last) is some(step) and listed.find(step) is some(at) {
      listed_work_is_within(others, steps, listed.without(at))
    } else {
      listed_work_is_within(others, steps, listed)
    }
  }
}
