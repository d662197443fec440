// A run of stations that leveling works on, and the one kind of move that it makes there. Pouring
// and packing each choose where a step should go, and both carry it there in this way.

import bitset { BitSet }
import ./choices { Choices }
import ./draft { Draft }
import ./job { Job }
import ./layout { Layout, is_loose, is_no_slower, keeps_loose_checkpoints }
import ./min_tree { MinTree, Query }
import ./targets { try_target }

// The stations first..end.
pub data Stretch { first: Size, end: Size }

// Moves a step as near to `aim` as it may go, among the stations with no more than `max_load`. It
// takes along the checkpoints that are in its way, even if that leaves a station empty.
pub fn carry(job: Job, edit draft: Draft, step: Size, aim: Size, max_load: Int) {
  proved require draft.is_sound(job) and step < job.times.size and job.times[step] > 0
  proved require aim < draft.layout.loads.size and max_load + job.times[step] <= job.cycle_time

  spec before = old draft.layout
  spec home = before.station_of[step]

  claim draft.is_sound(job)
  claim draft.layout.order == before.order and draft.layout.loads.size == before.loads.size
  claim every other, station in draft.layout.station_of {
    station == before.station_of[other]
      or (is_between(station, home, aim)
        and is_between(before.station_of[other], home, aim)
        and (other == step or (job.times[other] == 0 and not is_loose(job, other))))
  }

  claim every station, load in draft.layout.loads {
    load == before.loads[station]
      or (is_between(station, home, aim)
        and load <= max(max_load + job.times[step], before.loads[station]))
  }

  source = draft.layout.station_of[step]
  goes_down = aim > source
  (earliest, latest) = draft.window(job, step)
  var choices = Choices.new(earliest, latest)
  loop {
    invariant draft.layout == old draft.layout and draft.is_sound(job)
    invariant choices.fits(draft.layout) and choices.has(source)
    decreases choices.count(draft.layout)

    from = if goes_down { source + 1 } else { max(choices.earliest, aim) }
    to = if goes_down { min(choices.latest, aim) + 1 } else { source }
    if from >= to { return }

    query = Query { limit: max_load, from, to, wants_last: goes_down }
    target = find_unless_avoided(draft.load_tree, query, choices.avoided) else return
    checkpoints = try_target(job, edit draft, step, target, edit choices) else continue
    prove draft.layout.loads[target] <= max_load
    draft.move(job, step, checkpoints, target)
    return
  }
}

fn find_unless_avoided(loads: MinTree, query: Query, avoided: BitSet) -> Size? {
  claim if result is some(station) {
    query.from <= station < query.to
      and loads.has_at_most(station, query.limit)
      and not avoided.has(station)
  }

  var from = query.from, to = query.to
  loop {
    invariant query.from <= from and to <= query.to
    decreases max(to - from, 0)

    station = try loads.find(Query { ..query, from, to })
    if not avoided.has(station) { return station }

    // Avoided stations tend to come in long runs, which are quicker to walk past than to search.
    if query.wants_last {
      to = station
      while to > from and avoided.has(to - 1) { to -= 1 }
    } else {
      from = station + 1
      while from < to and avoided.has(from) { from += 1 }
    }
  }
}

pub spec fn Stretch.has(self, station: Int) -> Bool { @first <= station < @end }

pub spec fn Stretch.fits(self, layout: Layout) -> Bool { @first < @end <= layout.loads.size }

// Whether each of these steps is given one of its stations.
pub spec fn Stretch.holds(self, steps: [Size], station_of: [Size]) -> Bool {
  every step in steps { step < station_of.size and @has(station_of[step]) }
}

// Whether these steps are in it, and include all its checkpoints, since any may be taken along.
pub spec fn Stretch.can_rearrange(self, job: Job, layout: Layout, steps: [Size]) -> Bool {
  @fits(layout) and @holds(steps, layout.station_of) and every step, station in layout.station_of {
    if job.times.get(step) == 0 and @has(station) { steps.has(step) }
  }
}

// Whether these steps have only moved within it, and the line is no slower for that.
pub spec fn Stretch.is_rearranged(
  self,
  job: Job,
  before: Layout,
  now: Layout,
  steps: [Size],
) -> Bool {
  @has_all_changes(before, now, steps)
    and @holds(steps, now.station_of)
    and is_no_slower(now.loads, before.loads)
    and keeps_loose_checkpoints(job, before, now)
}

// Whether only these steps have moved, and only its loads have changed.
pub spec fn Stretch.has_all_changes(self, before: Layout, now: Layout, steps: [Size]) -> Bool {
  now.order == before.order
    and now.loads.size == before.loads.size
    and now.station_of.size == before.station_of.size
    and (every station, load in now.loads { @has(station) or load == before.loads[station] })
    and every step, station in now.station_of {
      steps.has(step) or station == before.station_of[step]
    }
}

spec fn is_between(station: Int, one: Int, other: Int) -> Bool {
  one <= station <= other or other <= station <= one
}
