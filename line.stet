// The finished line, as the caller sees it.

part proofs/line

import ./bound
import ./job { Job, Step }
import ./layout { Layout, Placement, has_no_line, work_at }

pub data Station {
  // In an order that they can be done in.
  steps: List<Step>,
  // The total time of the steps, and what that leaves of the cycle time.
  load: Int,
  idle_time: Int,
}

pub data Line {
  // In the order that the work passes through them.
  stations: List<Station>,
  // The total for all stations in one cycle, which can be more than an Int holds.
  idle_time: i128,
  // The index of the slowest station, or of the first if several tie. It's none if there are no
  // steps.
  pace_setter: Size?,
  // No line for these steps has fewer stations. There may be none with as few.
  lower_bound: Int,
}

// The load of the slowest station, which is the shortest cycle time that this line could keep. It's
// 0 if there are no stations.
pub fn Line.pace(self) -> Int {
  if @pace_setter is some(slowest) { @stations[slowest].load } else { 0 }
}

pub fn describe(
  steps: [Step],
  job: Job,
  layout: Layout,
  cycle_time: Int,
  lower_bound: Int,
) -> Line {
  proved require job.stands_for(steps) and layout.is_complete(job)
  proved require every load in layout.loads { load <= cycle_time }
  claim has_each_once(result.stations, steps)
    and keeps_order(result.stations)
    and keeps_apart(result.stations)
    and has_no_empty_station(result.stations)
  claim keeps_within(result.stations, cycle_time) and result.has_true_figures(cycle_time)
  claim result.lower_bound == lower_bound and result.stations.size == layout.loads.size
  claim every index, station in result.stations { station.load == layout.loads[index] }
  claim shows(result.stations, steps, layout)
    and follows_order(result.stations, steps, layout.order)
  claim if every station in 0..layout.loads.size { layout.is_full(job, station) } {
    has_full_stations(result.stations, job.cycle_time)
  } by {
    shows_full_stations(result.stations, steps, job, layout)
  }

  claim if every step in 0..steps.size { layout.is_settled(job, step) } {
    has_no_helpful_shift(result.stations)
  } by {
    shows_no_helpful_shift(result.stations, steps, job, layout)
  }

  claim if layout.goes_by_number(job) { keeps_given_order(result.stations, steps) } by {
    shows_given_order(result.stations, steps, job, layout)
  }

  stations = list_stations(steps, job, layout, cycle_time)
  var idle_time = i128(0)
  for station in stations { idle_time += station.idle_time }
  Line {
    pace_setter: stations.find_max_by(station => station.load),
    stations,
    idle_time,
    lower_bound,
  }
}

fn list_stations(steps: [Step], job: Job, layout: Layout, cycle_time: Int) -> List<Station> {
  proved require job.stands_for(steps) and layout.is_complete(job)
  proved require every load in layout.loads { load <= cycle_time }
  claim has_each_once(result, steps) and shows(result, steps, layout)
  claim keeps_order(result)
  claim follows_order(result, steps, layout.order)
  claim keeps_apart(result)
  claim has_no_empty_station(result)
  claim has_loads(result, layout.loads, cycle_time)
  claim every station in result { station.load == total_time(station.steps) }

  var stations = layout.loads.map(load => Station { steps: [], load, idle_time: cycle_time - load })
  for at, step in layout.order {
    spec done = layout.order[..at]

    invariant every index, station in stations {
      total_time(station.steps) == work_at(index, done, layout.station_of, job.times)
    }

    invariant every number, given in steps {
      times_listed(stations, given) == Int(done.has(number))
    }

    // Each station lists the steps so far that the layout puts there, and no others.
    invariant every number in done { stations[layout.station_of[number]].steps.has(steps[number]) }
    invariant every index, station in stations {
      every listed in station.steps {
        any number in done {
          steps[number] == listed and layout.station_of[number] == index
        }
      }
    }

    invariant keeps_order(stations)
    invariant every station in stations {
      every listed in station.steps { place_of(listed, steps, layout.order) < at }
    }

    prove place_of(steps[step], steps, layout.order) == at

    stations[layout.station_of[step]].steps.push(steps[step])
  }

  stations
}

// Whether each station lists the steps that the layout puts there, and no others.
pub spec fn shows(stations: [Station], steps: [Step], layout: Layout) -> Bool {
  layout.station_of.size == steps.size
    and stations.size == layout.loads.size
    and (every number, index in layout.station_of {
      index < stations.size and stations[index].steps.has(steps[number])
    })
    and every index, station in stations {
      every listed in station.steps {
        any number, step in steps { step == listed and layout.station_of[number] == index }
      }
    }
}

// Whether each station lists its steps in the order that their numbers have in `order`.
pub spec fn follows_order(stations: [Station], steps: [Step], order: [Size]) -> Bool {
  every station in stations {
    every j, later in station.steps {
      every i in 0..j {
        place_of(station.steps[i], steps, order) < place_of(later, steps, order)
      }
    }
  }
}

spec fn place_of(step: Step, steps: [Step], order: [Size]) -> Int {
  order.find_where(number => number < steps.size and steps[number] == step) else order.size
}

spec fn has_loads(stations: [Station], loads: [Int], cycle_time: Int) -> Bool {
  stations.size == loads.size and every index, station in stations {
    station.load == loads[index] and station.idle_time == cycle_time - loads[index]
  }
}

// The rules, in terms of what the caller gives and gets.

// Whether any line of at most that many stations could do the steps at that pace. It doesn't matter
// what figures its stations show, or whether some are empty.
pub spec fn can_keep(steps: [Step], station_count: Int, pace: Int) -> Bool {
  pace >= 0 and any stations: List<Station> {
    stations.size <= station_count and is_line_for(stations, steps, pace)
  }
}

pub spec fn is_line_for(stations: [Station], steps: [Step], cycle_time: Int) -> Bool {
  has_each_once(stations, steps)
    and keeps_order(stations)
    and keeps_apart(stations)
    and keeps_within(stations, cycle_time)
}

// Each of the steps is listed exactly once, and nothing else is.
pub spec fn has_each_once(stations: [Station], steps: [Step]) -> Bool {
  (every step in steps { times_listed(stations, step) == 1 }) and every station in stations {
    every step in station.steps { steps.has(step) }
  }
}

spec fn times_listed(stations: [Station], step: Step) -> Int {
  stations.sum(station => station.steps.count_of(step))
}

// All that a step depends on is done earlier at its station, or at an earlier station.
pub spec fn keeps_order(stations: [Station]) -> Bool {
  every index, station in stations {
    every at, step in station.steps {
      every name in step.after {
        has_named(station.steps[..at], name)
          or any earlier in 0..index { has_named(stations[earlier].steps, name) }
      }
    }
  }
}

// A step is only listed behind one that the caller gave later if it was still waiting, for that one
// or for another between them.
pub spec fn keeps_given_order(stations: [Station], steps: [Step]) -> Bool {
  every station in stations {
    every j, later in station.steps {
      every i in 0..j {
        is_given_before(station.steps[i], later, steps)
          or any k in i..j { later.after.has(station.steps[k].name) }
      }
    }
  }
}

pub spec fn is_given_before(first: Step, second: Step, steps: [Step]) -> Bool {
  any j in 0..steps.size {
    any i in 0..j { steps[i] == first and steps[j] == second }
  }
}

// The stations have the same steps and figures, and the line's figures are the same too.
pub spec fn Line.differs_only_in_listing(self, other: Line) -> Bool {
  @idle_time == other.idle_time
    and @pace_setter == other.pace_setter
    and @lower_bound == other.lower_bound
    and @stations.size == other.stations.size
    and every index, station in @stations {
      station.load == other.stations[index].load
        and station.idle_time == other.stations[index].idle_time
        and (every step in station.steps { other.stations[index].steps.has(step) })
        and every step in other.stations[index].steps { station.steps.has(step) }
    }
}

// Any two steps that share a station are in the order that they have along the other line.
pub spec fn keeps_sequence_of(stations: [Station], other: [Station]) -> Bool {
  every station in stations {
    every j, later in station.steps {
      every i in 0..j { is_listed_before(station.steps[i], later, other) }
    }
  }
}

spec fn is_listed_before(first: Step, second: Step, stations: [Station]) -> Bool {
  any index, station in stations {
    any at, step in station.steps {
      step == second
        and (station.steps[..at].has(first)
          or any earlier in 0..index { stations[earlier].steps.has(first) })
    }
  }
}

// No step shares its station with one that it's to be kept apart from.
pub spec fn keeps_apart(stations: [Station]) -> Bool {
  every station in stations {
    every step in station.steps {
      every name in step.apart_from { not has_named(station.steps, name) }
    }
  }
}

pub spec fn has_no_empty_station(stations: [Station]) -> Bool {
  every station in stations { not station.steps.is_empty() }
}

// No station could take a step from further down the line.
pub spec fn has_full_stations(stations: [Station], cycle_time: Int) -> Bool {
  every later, station in stations {
    every step in station.steps {
      every index in 0..later { not could_join(step, stations, index, cycle_time) }
    }
  }
}

// Whether the step would be ready by the end of a station, fit in it, and clash with nothing there.
spec fn could_join(step: Step, stations: [Station], index: Int, cycle_time: Int) -> Bool {
  is_welcome_at(step, stations, index)
    and total_time(stations[index].steps) + step.time <= cycle_time
}

// No step could move to another station, taking along any checkpoints at all, and bring the two
// loads closer together.
pub spec fn has_no_helpful_shift(stations: [Station]) -> Bool {
  every source in stations {
    every step in source.steps {
      every index, target in stations {
        every taken: List<Step> {
          if could_move(step, taken, stations, index) {
            not (0 < step.time < source.load - target.load)
          }
        }
      }
    }
  }
}

// Whether the steps that are taken along take no time and aren't all that a station has, and the
// line would be in order and free of clashes with them and the step at this station.
spec fn could_move(step: Step, taken: [Step], stations: [Station], index: Int) -> Bool {
  (every checkpoint in taken { checkpoint.time == 0 })
    and (every station in stations {
      any other in station.steps { not taken.has(other) }
    })
    and every i, one in stations {
      every j, another in stations {
        every a in one.steps {
          every b in another.steps {
            may_be_at(
              a,
              if a == step or taken.has(a) { index } else { i },
              b,
              if b == step or taken.has(b) { index } else { j },
            )
          }
        }
      }
    }
}

// Whether a at one station wouldn't be ahead of b at another if it depends on b, nor with b if they
// clash.
spec fn may_be_at(a: Step, a_index: Int, b: Step, b_index: Int) -> Bool {
  (b_index <= a_index or not a.after.has(b.name)) and (a_index != b_index or not a.clashes_with(b))
}

// Whether all that the step depends on is done by the end of a station, and nothing there clashes.
spec fn is_welcome_at(step: Step, stations: [Station], index: Int) -> Bool {
  0 <= index < stations.size
    and (every other in stations[index].steps { not step.clashes_with(other) })
    and every name in step.after {
      any earlier in 0..index + 1 { has_named(stations[earlier].steps, name) }
    }
}

pub spec fn keeps_within(stations: [Station], cycle_time: Int) -> Bool {
  every station in stations { total_time(station.steps) <= cycle_time }
}

// The loads and idle times are those of the steps, and the pace setter is the first slowest
// station.
pub spec fn Line.has_true_figures(self, cycle_time: Int) -> Bool {
  (every station in @stations {
    station.load == total_time(station.steps) and station.idle_time == cycle_time - station.load
  })
    and @idle_time == @stations.sum(station => station.idle_time)
    and if @pace_setter is some(slowest) {
      slowest < @stations.size and every index, station in @stations {
        station.load <= @stations[slowest].load
          and (index >= slowest or station.load < @stations[slowest].load)
      }
    } else {
      @stations.is_empty()
    }
}

pub spec fn total_time(steps: [Step]) -> Int { steps.sum(step => step.time) }

spec fn has_named(steps: [Step], name: Text) -> Bool {
  any step in steps { step.name == name }
}
