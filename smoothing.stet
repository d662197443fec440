// Evens out the loads by shifting steps, one at a time, from busier stations to quieter ones.

import ./job { Job }
import ./layout { Layout }
import ./min_tree { MinTree }

// Shifts steps until no shift would help. Each one lowers the sum of the squares of the loads, or
// leaves that alone and moves a step down the line, so they can't go on forever.
pub fn smooth(job: Job, edit layout: Layout) {
  proved require layout.is_complete(job)
  claim layout.is_complete(job) and layout.order == old layout.order
  claim layout.loads.size == old layout.loads.size and is_no_slower(layout.loads, old layout.loads)
  claim every step in 0..job.times.size { layout.is_settled(job, step) }
  claim keeps_instant_steps(job, old layout, layout)
  claim terminates

  var loads = MinTree.new(layout.loads.size)
  for station, load in layout.loads { loads.set(station, load) }

  // A step that moves later frees those that it needs to follow it, and one that moves earlier
  // frees its followers. So the sweeps go both ways, and a whole chain can move in one of them.
  var sweep = copy layout.order
  loop {
    invariant layout.is_complete(job) and mirrors(loads, layout)
    invariant is_permutation(sweep, layout.order) and keeps_instant_steps(job, old layout, layout)
    decreases (unevenness(layout), distance_from_end(layout))

    spec before = layout
    sweep.reverse()
    var has_shifted = false
    for at, step in sweep {
      invariant has_shifted or every done in sweep[..at] { layout.is_settled(job, done) }
      invariant if has_shifted { is_progress(before, layout) } else { layout == before }

      if try_shift(job, edit layout, edit loads, step) { has_shifted = true }
    }

    if not has_shifted { return }
  }
}

// Moves a step to the quietest station that may take it, if that helps.
// `loads` is a searchable copy of the layout's.
fn try_shift(job: Job, edit layout: Layout, edit loads: MinTree, step: Size) -> Bool {
  proved require layout.is_complete(job) and mirrors(loads, layout) and step < job.times.size
  claim layout.is_complete(job) and mirrors(loads, layout)
  claim layout.loads.size == old layout.loads.size and is_no_slower(layout.loads, old layout.loads)
  claim if result { is_progress(old layout, layout) } else { layout == old layout }
  claim result or layout.is_settled(job, step)
  claim keeps_instant_steps(job, old layout, layout)

  source = layout.station_of[step]
  time = job.times[step]
  target = quietest_allowed(job, layout, edit loads, step)
  if not helps(time, layout.loads[source], layout.loads[target], is_later: target > source) {
    return false
  }

  layout.shift(job, step, target)
  loads.set(source, layout.loads[source])
  loads.set(target, layout.loads[target])
  true
}

// A shift helps if it brings the two loads closer together. One that just swaps them helps too, if
// it goes down the line, where filling leaves the spare time. That's how loads of 8, 6 and 4 become
// 6, 8 and 4, and then 6, 6 and 6. No shift may empty a station.
fn helps(time: Int, source_load: Int, target_load: Int, is_later: Bool) -> Bool {
  gap = source_load - target_load
  0 < time < source_load and (time < gap or (time == gap and is_later))
}

// Of the stations where a step would be in order and clash with nothing, returns the one with the
// least load, which may be the step's own. A tie goes to the last, since a step that went to the
// first would creep down a long line, a sweep at a time.
fn quietest_allowed(job: Job, layout: Layout, edit loads: MinTree, step: Size) -> Size {
  proved require layout.is_complete(job) and mirrors(loads, layout) and step < job.times.size
  claim never panics except ["deep recursion"]
  claim mirrors(loads, layout)
  claim layout.allows(job, step, result)
  claim every station, load in layout.loads {
    if layout.allows(job, step, station) {
      layout.loads[result] < load or (layout.loads[result] == load and station <= result)
    }
  }

  (earliest, latest) = window(job, layout, step)
  if earliest == latest { return earliest }

  prove every other in job.clashes[step] {
    layout.order.has(other) and layout.station_of[other] < layout.loads.size
  }

  // The stations that it clashes with are hidden from the search, and then put back.
  for at, other in job.clashes[step] {
    invariant mirrors_without(loads, layout, job.clashes[step][..at])

    loads.set(layout.station_of[other], none)
  }

  prove loads.values[layout.station_of[step]] is not none
  quietest = loads.find_least(earliest, latest + 1) else panic("a step's own station is allowed")
  for at, other in job.clashes[step] {
    invariant loads.values.size == layout.loads.size and every station, load in layout.loads {
      loads.values[station] == load
        or any left in job.clashes[step][at..] { layout.station_of[left] == station }
    }

    station = layout.station_of[other]
    loads.set(station, layout.loads[station])
  }

  quietest
}

// Returns the first and the last station where a step would be in order.
fn window(job: Job, layout: Layout, step: Size) -> (Int, Int) {
  proved require layout.is_complete(job) and step < job.times.size
  claim 0 <= result.0 <= layout.station_of[step] <= result.1 < layout.loads.size
  claim every need in job.needs[step] { layout.station_of[need] <= result.0 }
  claim every follower in job.followers[step] { result.1 <= layout.station_of[follower] }
  claim every station in 0..layout.loads.size {
    if layout.allows(job, step, station) { result.0 <= station <= result.1 }
  }

  // Each of its followers needs it, and so is at its station or a later one.
  prove every follower in job.followers[step] {
    layout.station_of[step] <= layout.station_of[follower]
  } by {
    prove layout.order.has(follower) and job.needs[follower].has(step)
  }

  var earliest = 0, latest = layout.loads.size - 1
  for need in job.needs[step] { earliest = max(earliest, layout.station_of[need]) }
  for follower in job.followers[step] { latest = min(latest, layout.station_of[follower]) }
  (earliest, latest)
}

spec fn mirrors(loads: MinTree, layout: Layout) -> Bool {
  loads.values.size == layout.loads.size
    and every station, load in layout.loads { loads.values[station] == load }
}

// Whether it has the layout's loads, but none for the stations of these steps.
spec fn mirrors_without(loads: MinTree, layout: Layout, steps: [Size]) -> Bool {
  loads.values.size == layout.loads.size and every station, load in layout.loads {
    if any step in steps { layout.station_of.get(step) == station } {
      loads.values[station] is none
    } else {
      loads.values[station] == load
    }
  }
}

// Whether the steps that take no time are where they were.
spec fn keeps_instant_steps(job: Job, before: Layout, now: Layout) -> Bool {
  every step, time in job.times {
    time > 0 or now.station_of.get(step) == before.station_of.get(step)
  }
}

// Whether no load is more than the largest was before.
spec fn is_no_slower(loads: [Int], before: [Int]) -> Bool {
  every load in loads {
    any earlier in before { load <= earlier }
  }
}

spec fn is_progress(before: Layout, now: Layout) -> Bool {
  unevenness(now) < unevenness(before)
    or (unevenness(now) == unevenness(before)
      and distance_from_end(now) < distance_from_end(before))
}

spec fn unevenness(layout: Layout) -> Int {
  claim result >= 0

  layout.loads.sum(load => load * load)
}

// The number of stations from each step's to the end of the line, added up.
spec fn distance_from_end(layout: Layout) -> Int {
  claim result >= 0

  layout.station_of.sum(station => max(layout.loads.size - station, 0))
}
