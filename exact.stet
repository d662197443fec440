// Finds the best line there is for a small job, by working through every set of its steps.

part proofs/exact

import ./job { Job }
import ./layout { Layout, Placement, has_no_line, one_step_each, work_at }
import ./step_sets {
  StepSets, could_be_station, has, has_its_needs, is_in, is_part, is_set, is_within, max_set_size,
}
import ./unions

// Returns a line with the fewest stations that can keep the cycle time, unless that takes more than
// `max_stations`.
pub fn fewest_stations(job: Job, sets: StepSets, cycle_time: Int, max_stations: Int) -> Layout? {
  proved require sets.describes(job) and job.fits_in(cycle_time) and cycle_time <= job.cycle_time
  proved require max_stations >= 0
  claim if result is some(found) {
    found.is_complete(job)
      and found.loads.size <= max_stations
      and found.pace() <= cycle_time
      and has_no_line(job, found.loads.size - 1, cycle_time)
  } else {
    has_no_line(job, max_stations, cycle_time) and max_stations < job.times.size
  }

  proof table_size(job.times.size)
  proof one_step_each(job, cycle_time)
  proof step_sets.empty_has_none()
  fits = sets.fitting(cycle_time)
  prove are_stations(job, fits) by { parts_fit(job, cycle_time, fits) }
  all = fits.size - 1

  // For each set, the fewest stations at the start of a line that could do just those steps.
  var needed = List<u8?>.filled(fits.size, none), count = u8(0)
  needed[0] = 0
  while needed[all] is none {
    invariant needed.size == fits.size and count <= max_stations
    invariant is_traced(job, fits, needed, count)
    invariant is_exhaustive(job, fits, needed, count)
    invariant has_no_line(job, Int(count) - 1, cycle_time)
    invariant needed[all] is none or needed[all] == count
    decreases max_stations - count

    proof no_line_yet(job, cycle_time, fits, needed, count)
    prove count < job.times.size
    if count == max_stations { return none }
    spec before = needed
    add_station(sets, fits, edit needed, count)
    proof stays_traced(job, fits, sets.is_closed, before, needed, count)
    proof stays_exhaustive(job, fits, sets.is_closed, before, needed, count)
    count += 1
  }

  lay_out(job, sets, fits, needed, count)
}

// Given a line that fits the crew and has the fewest stations for its pace, returns such a line
// with the fastest pace. No line can beat the floor.
pub fn fastest_line(job: Job, sets: StepSets, take start: Layout, crew: Int, floor: Int) -> Layout {
  proved require sets.describes(job) and job.fits_in(floor) and has_no_line(job, crew, floor - 1)
  proved require start.is_complete(job) and start.loads.size <= crew
  proved require has_no_line(job, start.loads.size - 1, start.pace())
  claim result.is_complete(job) and result.is_best(job, crew)

  // A pace is some station's load. Each try halves those that are left, however large the times.
  var best = start, low = floor, paces = sets.station_loads()
  while low < best.pace() {
    invariant best.is_complete(job) and best.loads.size <= crew and low >= floor
    invariant has_no_line(job, crew, low - 1) and has_no_line(job, best.loads.size - 1, best.pace())
    decreases best.pace() - low

    high = best.pace()
    paces.retain(pace => low < pace < high)
    middle = paces.get(paces.size / 2) else high
    if fewest_stations(job, sets, middle - 1, crew) is some(faster) {
      best = faster
    } else {
      low = middle
    }
  }

  best
}

// Marks the sets that one more station would finish, after those that need `count` stations.
fn add_station(sets: StepSets, fits: [Bool], edit needed: List<u8?>, count: u8) {
  proved require unions.is_set_count(fits.size) and count < max_set_size
  proved require needed.size == fits.size and sets.is_closed.size == fits.size
  claim has_one_more(old needed, needed, fits, sets.is_closed, count)

  joined = unions.of(needed.map(each => each == count), fits)
  for set, is_joined in joined {
    invariant needed.size == fits.size and every other, entry in needed {
      entry
        == if other < set
            and joined[other]
            and sets.is_closed[other]
            and (old needed)[other] is none {
              some(u8(count + 1))
            } else {
              (old needed)[other]
            }
    }

    if is_joined and sets.is_closed[set] and needed[set] is none { needed[set] = count + 1 }
  }
}

// Goes back from the end of the line, and finds what each station added to those before it.
fn lay_out(job: Job, sets: StepSets, fits: [Bool], needed: [u8?], count: u8) -> Layout {
  proved require sets.describes(job) and are_stations(job, fits)
  proved require is_traced(job, fits, needed, count) and needed[needed.size - 1] == count
  claim result.loads.size == count and is_laid_out_from(job, sets, fits, result, 0, 0)

  var layout = Layout {
    order: job.dependency_order,
    station_of: List.filled(job.step_count(), Size(0)),
    loads: List.filled(count, 0),
  }

  var left = needed.size - 1
  proof step_sets.sets_of_first(job.times.size, 0)
  for station in reverse 0..Int(count) {
    // The steps that are left need just the stations that are left, and the later ones are sound.
    invariant 0 <= left < needed.size and needed[left] is some(entry) and entry == station
    invariant is_laid_out_from(job, sets, fits, layout, left, station)

    before = find_before(left, u8(station), needed, fits)
    spec earlier = layout
    own = left ^ before
    assign(edit layout.station_of, own, station)
    layout.loads[station] = sets.loads[own]
    proof one_more_laid_out(job, sets, fits, earlier, layout, left, before, station)
    left = before
  }

  layout
}

// Returns a part of the set that `count` stations could do, and that leaves the rest to one more.
fn find_before(set: Int, count: u8, needed: [u8?], fits: [Bool]) -> Int {
  proved require is_set(set) and set < needed.size and fits.size == needed.size
  proved require any part in 0..set + 1 { is_before(part, set, count, needed, fits) }
  claim 0 <= result <= set and is_before(result, set, count, needed, fits)

  for part in reverse 0..set + 1 {
    if needed[part] == count and is_part(part, set) and fits[set ^ part] { return part }
  }

  panic("a set is only marked if it's an earlier one and a station's work")
}

fn assign(edit station_of: List<Size>, set: Int, station: Size) {
  proved require station_of.size <= max_set_size
  claim station_of.size == (old station_of).size and every step, own in station_of {
    own == if is_in(set, step) { station } else { (old station_of)[step] }
  }

  for step in 0..station_of.size {
    if has(set, step) { station_of[step] = station }
  }
}
