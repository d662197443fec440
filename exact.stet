// Finds the best line there is for a small job, by working through every set of its steps.

import ./job { Job }
import ./layout { Layout }
import ./step_sets { StepSets, has }
import ./unions

// Returns a line with the fewest stations that can keep the cycle time, unless that takes more than
// `max_stations`.
pub fn fewest_stations(job: Job, sets: StepSets, cycle_time: Int, max_stations: Int) -> Layout? {
  fits = sets.fitting(cycle_time)
  all = fits.size - 1

  // For each set, the fewest stations at the start of a line that could do just those steps.
  var needed = List<u8?>.filled(fits.size, none)
  needed[0] = 0
  var count = u8(0)
  while needed[all] is none {
    if count >= min(max_stations, job.step_count()) { return none }
    joined = unions.of(needed.map(each => each == count), fits)
    count += 1
    for set, is_joined in joined {
      if is_joined and sets.is_closed[set] and needed[set] is none { needed[set] = count }
    }
  }

  lay_out(job, sets, needed, fits, count)
}

// Given a line that fits the crew and has the fewest stations for its pace, returns such a line
// with the fastest pace. No line can beat the floor.
pub fn speed_up(job: Job, sets: StepSets, take start: Layout, crew: Int, floor: Int) -> Layout {
  // A pace is some station's load. Each try halves those that are left, however large the times.
  var best = start, low = floor, paces = sets.station_loads()
  while low < best.pace() {
    high = best.pace()
    paces.retain(pace => low < pace < high)
    middle = paces.get(paces.size / 2) else high
    if fewest_stations(job, sets, middle - 1, crew) is some(faster) {
      best = faster
    } else {
      low = middle
    }
  }

  best
}

// Goes back from the end of the line, and finds what each station added to those before it.
fn lay_out(job: Job, sets: StepSets, needed: [u8?], fits: [Bool], count: u8) -> Layout {
  var station_of = List.filled(job.step_count(), Size(0)), loads = List.filled(count, 0)
  var left = fits.size - 1
  for station in reverse 0..loads.size {
    before = find_before(left, station, needed, fits)
    own = left ^ before
    for step in 0..station_of.size {
      if has(own, step) { station_of[step] = station }
    }

    loads[station] = sets.loads[own]
    left = before
  }

  Layout { order: job.dependency_order, station_of, loads }
}

// Returns a part of the set that earlier stations could do, and that leaves the rest to one more.
fn find_before(set: Int, count: Int, needed: [u8?], fits: [Bool]) -> Int {
  for part in reverse 0..set + 1 {
    if needed[part] == u8(count) and part | set == set and fits[set ^ part] { return part }
  }

  panic("a set is only done if it's an earlier one and a station's work")
}
