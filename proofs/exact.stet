// Why the search misses no line, and why what it finds is one.

part of exact

// Whether the sets that fit are free of clashes, and any part of one fits too.
spec fn are_stations(job: Job, fits: [Bool]) -> Bool {
  job.times.size <= max_set_size
    and fits.size == 1 << job.times.size
    and every set, is_fit in fits {
      if is_fit {
        step_sets.has_no_clash(job, set)
          and every part in 0..fits.size { fits[part] or not is_within(part, set) }
      }
    }
}

spec fn is_fitting(job: Job, cycle_time: Int, fits: [Bool]) -> Bool {
  job.times.size <= max_set_size
    and fits.size == 1 << job.times.size
    and every set, is_fit in fits { is_fit == could_be_station(job, set, cycle_time) }
}

// Whether `count` stations could do the part, and one more the rest of the set.
spec fn is_before(part: Int, set: Int, count: Int, needed: [u8?], fits: [Bool]) -> Bool {
  0 <= part < needed.size
    and needed[part] is some(entry)
    and entry == count
    and is_within(part, set)
    and fits.get(set ^ part) == true
}

// Whether each marked set is a station's work more than one that needs one station less.
spec fn is_traced(job: Job, fits: [Bool], needed: [u8?], count: Int) -> Bool {
  needed.size == fits.size and every set, entry in needed {
    if entry is some(stations) {
      stations <= count
        and has_its_needs(job, set)
        and if stations == 0 {
          set == 0
        } else {
          any part in 0..set + 1 { is_before(part, set, stations - 1, needed, fits) }
        }
    }
  }
}

// Whether every station has been tried after every set that needs fewer than `count`.
spec fn is_exhaustive(job: Job, fits: [Bool], needed: [u8?], count: Int) -> Bool {
  needed.size == fits.size and is_marked(needed, 0, 0) and every set, entry in needed {
    every own, is_fit in fits {
      if entry is some(stations) and stations < count and is_fit and has_its_needs(job, set | own) {
        is_marked(needed, set | own, stations + 1)
      }
    }
  }
}

spec fn is_marked(needed: [u8?], set: Int, most: Int) -> Bool {
  0 <= set < needed.size and needed[set] is some(stations) and stations <= most
}

spec fn has_one_more(
  before: [u8?],
  now: [u8?],
  fits: [Bool],
  is_closed: [Bool],
  count: Int,
) -> Bool {
  now.size == before.size and is_closed.size == before.size and every set, entry in now {
    if before[set] is none and is_closed[set] and is_next(before, fits, count, set) {
      entry is some(stations) and stations == count + 1
    } else {
      entry == before[set]
    }
  }
}

spec fn is_next(needed: [u8?], fits: [Bool], count: Int, set: Int) -> Bool {
  any part, entry in needed {
    any own, is_fit in fits {
      entry is some(stations) and stations == count and is_fit and part | own == set
    }
  }
}

// Whether the stations from `first` on keep the rules, and have the steps that aren't left. Those
// that are left are still at station 0.
spec fn is_laid_out_from(
  job: Job,
  sets: StepSets,
  fits: [Bool],
  layout: Layout,
  left: Int,
  first: Int,
) -> Bool {
  layout.order == job.dependency_order
    and layout.station_of.size == job.times.size
    and first >= 0
    and (every step, station in layout.station_of {
      if is_in(left, step) {
        station == 0
      } else {
        first <= station < layout.loads.size
          and (every need in job.needs[step] { layout.station_of[need] <= station })
          and every other in job.clashes[step] {
            is_in(left, other) or layout.station_of[other] != station
          }
      }
    })
    and every station in first..layout.loads.size {
      layout.loads[station] == work_at(station, layout.order, layout.station_of, job.times)
        and (any step, own in layout.station_of { own == station and not is_in(left, step) })
        and any set, is_fit in fits { is_fit and sets.loads.get(set) == layout.loads[station] }
    }
}

proof fn table_size(count: Int) {
  require 0 <= count <= max_set_size
  claim unions.is_set_count(1 << count) and 1 << count <= 1 << max_set_size
}

proof fn parts_fit(job: Job, cycle_time: Int, fits: [Bool]) {
  require is_fitting(job, cycle_time, fits)
  claim are_stations(job, fits)

  prove every set in 0..fits.size {
    every part in 0..fits.size {
      if fits[set] and is_within(part, set) { fits[part] }
    }
  } by {
    part_is_less_work(part, set, job.dependency_order, job.times)
  }
}

proof fn part_is_less_work(part: Int, set: Int, steps: [Size], times: [Int]) {
  require is_within(part, set), times.size <= max_set_size, every time in times { time >= 0 }
  claim step_sets.work_in(part, steps, times) <= step_sets.work_in(set, steps, times)
}

proof fn stays_traced(
  job: Job,
  fits: [Bool],
  is_closed: [Bool],
  before: [u8?],
  now: [u8?],
  count: Int,
) {
  require are_stations(job, fits), is_traced(job, fits, before, count), count >= 0
  require has_one_more(before, now, fits, is_closed, count)
  require every set, closed in is_closed { closed == has_its_needs(job, set) }
  claim is_traced(job, fits, now, count + 1)

  table_size(job.times.size)
  prove every part in 0..before.size {
    every own in 0..fits.size {
      if before[part] is some(stations) and stations == count and fits[own] {
        part <= part | own and is_before(part, part | own, count, now, fits)
      }
    }
  } by {
    step_sets.union_has_both(part, own)
    step_sets.rest_has_others(part | own, part)
  }

  prove every set in 0..before.size {
    every part in 0..set + 1 {
      every stations in 0..count {
        if is_before(part, set, stations, before, fits) {
          is_before(part, set, stations, now, fits)
        }
      }
    }
  }
}

proof fn union_is_in_table(count: Int, one: Int, other: Int) {
  require 0 <= count <= max_set_size, 0 <= one < 1 << count, 0 <= other < 1 << count
  claim 0 <= one | other < 1 << count
}

proof fn stays_exhaustive(
  job: Job,
  fits: [Bool],
  is_closed: [Bool],
  before: [u8?],
  now: [u8?],
  count: Int,
) {
  require job.times.size <= max_set_size, fits.size == 1 << job.times.size
  require is_exhaustive(job, fits, before, count), has_one_more(before, now, fits, is_closed, count)
  require every entry in before {
    if entry is some(stations) { stations <= count }
  }

  require every set, closed in is_closed { closed == has_its_needs(job, set) }
  claim is_exhaustive(job, fits, now, count + 1)

  prove every set, entry in now {
    every own, is_fit in fits {
      if entry is some(stations)
          and stations <= count
          and is_fit
          and has_its_needs(job, set | own) {
        is_marked(now, set | own, stations + 1)
      }
    }
  } by {
    union_is_in_table(job.times.size, set, own)
  }
}

// Any line's first stations do a set that's been marked, so if all the steps aren't, there's no
// line.
proof fn no_line_yet(job: Job, cycle_time: Int, fits: [Bool], needed: [u8?], count: Int) {
  require is_fitting(job, cycle_time, fits), is_exhaustive(job, fits, needed, count)
  require needed[needed.size - 1] is none
  claim has_no_line(job, count, cycle_time)

  prove every placement: Placement {
    if placement.is_line(job, count, cycle_time) { is_marked(needed, needed.size - 1, count) }
  } by {
    start_is_marked(job, cycle_time, fits, needed, count, placement, count)
    spec all = steps_at(placement.station_of, 0, count)
    step_sets.sets_of_first(job.times.size, all)
    step_sets.same_steps_same_set(all, needed.size - 1)
  }
}

proof fn start_is_marked(
  job: Job,
  cycle_time: Int,
  fits: [Bool],
  needed: [u8?],
  count: Int,
  placement: Placement,
  end: Int,
) {
  decreases end
  require is_fitting(job, cycle_time, fits), is_exhaustive(job, fits, needed, count)
  require placement.is_line(job, count, cycle_time), 0 <= end <= count
  claim is_marked(needed, steps_at(placement.station_of, 0, end), end)

  spec done = steps_at(placement.station_of, 0, end)
  if end == 0 {
    step_sets.same_steps_same_set(done, 0)
  } else {
    start_is_marked(job, cycle_time, fits, needed, count, placement, end - 1)
    spec before = steps_at(placement.station_of, 0, end - 1)
    spec own = steps_at(placement.station_of, end - 1, end)
    step_sets.same_steps_same_set(before | own, done)
    step_sets.sets_of_first(job.times.size, own)
    station_could_be(job, cycle_time, count, placement, end - 1, own)
    prove has_its_needs(job, done)
  }
}

proof fn station_could_be(
  job: Job,
  cycle_time: Int,
  count: Int,
  placement: Placement,
  station: Int,
  own: Int,
) {
  require job.times.size <= max_set_size, placement.is_line(job, count, cycle_time)
  require every step in 0..max_set_size {
    is_in(own, step) == (placement.station_of.get(step) == station)
  }

  claim could_be_station(job, own, cycle_time)
}

// The set of the steps that are at the stations first..end.
spec fn steps_at(station_of: [Int], first: Int, end: Int) -> Int {
  decreases station_of.size
  require station_of.size <= max_set_size
  claim is_set(result) and every step in 0..max_set_size {
    is_in(result, step) == (step < station_of.size and first <= station_of[step] < end)
  }

  proof step_sets.empty_has_none()

  last = station_of.last() else return 0
  step = station_of.size - 1
  others = steps_at(station_of[..step], first, end)
  proof step_sets.single_has_one(step)
  proof step_sets.union_has_both(others, 1 << step)
  if first <= last < end { others | (1 << step) } else { others }
}

proof fn one_more_laid_out(
  job: Job,
  sets: StepSets,
  fits: [Bool],
  earlier: Layout,
  now: Layout,
  left: Int,
  before: Int,
  station: Int,
) {
  require sets.describes(job), are_stations(job, fits)
  require is_laid_out_from(job, sets, fits, earlier, left, station + 1),
    0 <= station < earlier.loads.size
  require 0 <= before < left < fits.size, is_within(before, left), fits.get(left ^ before) == true
  require has_its_needs(job, left), station > 0 or before == 0
  require now.order == earlier.order,
    now.loads == earlier.loads.with_item_at(station, sets.loads[left ^ before])
  require now.station_of.size == earlier.station_of.size,
    every step, own in now.station_of {
      own == if is_in(left ^ before, step) { station } else { earlier.station_of[step] }
    }

  claim is_laid_out_from(job, sets, fits, now, before, station)

  spec own = left ^ before
  table_size(job.times.size)
  step_sets.rest_has_others(left, before)
  step_sets.same_steps_same_set(left, before)
  step_sets.sets_of_first(job.times.size, left)
  prove every step, at in now.station_of { (at == station) == is_in(own, step) }
  prove work_at(station, now.order, now.station_of, job.times)
    == step_sets.work_in(own, now.order, job.times)
  prove every later in station + 1..now.loads.size {
    work_at(later, now.order, now.station_of, job.times)
      == work_at(later, now.order, earlier.station_of, job.times)
  }
}
