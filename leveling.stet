// Levels whole stretches of the line at once. One shift can't take a step past those that it's
// linked to, so a long chain only creeps toward spare time. Here its leading steps go far ahead,
// even if that leaves their stations empty, and the rest close up behind them.

part of smoothing

// A job of up to this many steps has to keep getting the line that it always did.
const max_steps_unpacked = 100

// The stations first..end, and the end of them that steps are carried toward.
type Stretch { first: Size, end: Size, goes_down: Bool }

// Levels the whole line, and then ever shorter stretches of it. Only steps that take about
// `longest` or less move. Each round cuts the line in other places than the last.
//
// The rounds take turns at pouring and packing, since each settles lines that the other is slow to.
fn level(job: Job, edit draft: Draft, longest: Int, round: Size) {
  proved require draft.layout.is_complete(job) and draft.is_sound(job) and longest >= 0
  claim is_smoothed_from(job, old draft.layout, draft.layout) and draft.is_sound(job)

  count = draft.layout.loads.size
  should_pack = round % 2 == 1 and job.step_count() > max_steps_unpacked

  // One step that's a little longer than the rest would hold its whole chain in place. Packing
  // finds out for itself which steps can move, so it's offered more.
  limit = if should_pack { longest.saturating_add(longest) } else { longest }
  draft.start_afresh(job)
  var width = 2 * count
  while width >= 4 {
    decreases width

    offset = width / 8 * (round * 3 % 5)
    for goes_down in [true, false] {
      // Packing moves steps both ways in one pass.
      if should_pack and goes_down { continue }
      steps_at = movable_by_station(job, draft.layout, limit)
      var packer = Packer.new(draft.layout), first = 0
      while first < count {
        invariant is_smoothed_from(job, old draft.layout, draft.layout) and draft.is_sound(job)
        invariant packer.aims.size == job.times.size
        invariant every station in first..count {
          are_movable_in(steps_at[station], job, draft.layout, station, station + 1)
        }

        invariant every step, station in draft.layout.station_of {
          if job.times[step] == 0 and station >= first { steps_at[station].has(step) }
        }

        decreases count - first

        end = min(first + width - (if first == 0 { offset } else { 0 }), count)

        // The steps that lead the way come first.
        var steps = steps_at[first..end].flat_map(at_one => at_one)
        if goes_down { steps.reverse() }
        if should_pack { packer.plan(job, draft.layout, first, end, steps) }
        level_stretch(
          job,
          edit draft,
          Stretch { first, end, goes_down },
          steps,
          aims: if should_pack { packer.aims[..] } else { none },
        )
        first = end
      }
    }

    // Packing costs more, so it skips every other width.
    width /= if should_pack { 4 } else { 2 }
  }
}

// For each station, the steps that take no more than `longest`, in order. That includes the
// checkpoints, which may be taken along.
fn movable_by_station(job: Job, layout: Layout, longest: Int) -> List<List<Size>> {
  proved require layout.is_complete(job) and longest >= 0
  claim every step, station in layout.station_of {
    if job.times[step] == 0 { station < result.size and result[station].has(step) }
  }

  claim result.size == layout.loads.size
    and every station, steps in result { are_movable_in(steps, job, layout, station, station + 1) }

  var steps_at = List.filled(layout.loads.size, List<Size>())
  for step in layout.order {
    if job.times[step] <= longest { steps_at[layout.station_of[step]].push(step) }
  }

  steps_at
}

// Carries these steps toward their aims, or with none, pours them over the rest of the stretch's
// work. It puts them all back unless that leaves it more even, with no station empty.
fn level_stretch(
  job: Job,
  edit draft: Draft,
  stretch: Stretch,
  steps: [Size],
  aims: [Size]? = none,
) {
  proved require draft.layout.is_complete(job) and draft.is_sound(job)
  proved require stretch.first < stretch.end <= draft.layout.loads.size
  proved require are_movable_in(steps, job, draft.layout, stretch.first, stretch.end)
  proved require has_checkpoints_of(steps, job, draft.layout, stretch)
  proved require if aims is some(planned) { are_aimed_in(steps, planned, stretch) }
  claim is_smoothed_from(job, old draft.layout, draft.layout) and draft.is_sound(job)
  claim only_differ_in(old draft.layout, draft.layout, stretch, steps)
  claim are_movable_in(steps, job, draft.layout, stretch.first, stretch.end)

  before = draft.snapshot(steps, stretch.first, stretch.end)

  if aims is some(planned) {
    down = Stretch { ..stretch, goes_down: true }
    up = Stretch { ..stretch, goes_down: false }
    follow(job, edit draft, down, steps.reversed(), planned)
    follow(job, edit draft, up, steps, planned)
  } else {
    pour(job, edit draft, stretch, steps)
  }

  if is_more_even(draft.layout.loads[stretch.first..stretch.end], before.loads)
      and is_all_in_use(draft.layout, stretch, steps) {
    prove every station in 0..draft.layout.loads.size { draft.layout.is_in_use(station) } by {
      still_in_use(job, old draft.layout, draft.layout, stretch, steps, station)
    }

    return
  }

  draft.restore(job, before, proof_only(old draft.layout))
}

// Carries each step toward the station where it would be if the loads were level. That may leave a
// station empty.
fn pour(job: Job, edit draft: Draft, stretch: Stretch, steps: [Size]) {
  proved require draft.is_sound(job)
  proved require stretch.first < stretch.end <= draft.layout.loads.size
  proved require are_movable_in(steps, job, draft.layout, stretch.first, stretch.end)
  proved require has_checkpoints_of(steps, job, draft.layout, stretch)
  claim draft.is_sound(job)
  claim only_differ_in(old draft.layout, draft.layout, stretch, steps)
  claim are_movable_in(steps, job, draft.layout, stretch.first, stretch.end)
  claim is_no_slower(draft.layout.loads, old draft.layout.loads)
    and keeps_loose_checkpoints(job, old draft.layout, draft.layout)

  before = copy draft.layout.loads[stretch.first..stretch.end]
  slowest = before.max() else panic("a stretch has a station")
  var fixed = before.map(load => F64(load))
  for step in steps {
    fixed[draft.layout.station_of[step] - stretch.first] -= F64(job.times[step])
  }

  if stretch.goes_down { fixed.reverse() }
  water = water_level(fixed, before.sum(load => F64(load)))
  below_water = water.ceil().to_int_clamped(0) - 1

  // The stations get their shares in turn, from the far end. What one gets too much or too little
  // is made up by the next, so that the steps neither run out early nor pile up at the near end.
  var shares_given = 0, owed = 0.0
  for step in steps {
    // Every rule holds after each carry, except that a station may be empty.
    invariant draft.is_sound(job)
    invariant only_differ_in(old draft.layout, draft.layout, stretch, steps)

    draft.refresh_window(job, step)
    time = job.times[step]
    if time == 0 { continue }
    while shares_given == 0 or (shares_given < fixed.size and owed < F64(time) / 2.0) {
      decreases fixed.size - shares_given

      owed += max(water - fixed[shares_given], 0.0)
      shares_given += 1
    }

    owed -= F64(time)
    aim = if stretch.goes_down {
      stretch.end - shares_given
    } else {
      stretch.first + shares_given - 1
    }

    carry(job, edit draft, stretch, step, aim, max_load: min(below_water, slowest - time))
  }
}

// Carries each step toward its aim, if that lies the stretch's way. That may leave a station empty.
fn follow(job: Job, edit draft: Draft, stretch: Stretch, steps: [Size], aims: [Size]) {
  proved require draft.is_sound(job)
  proved require stretch.first < stretch.end <= draft.layout.loads.size
  proved require are_movable_in(steps, job, draft.layout, stretch.first, stretch.end)
  proved require has_checkpoints_of(steps, job, draft.layout, stretch)
  proved require are_aimed_in(steps, aims, stretch)
  claim draft.is_sound(job)
  claim only_differ_in(old draft.layout, draft.layout, stretch, steps)
  claim are_movable_in(steps, job, draft.layout, stretch.first, stretch.end)
  claim is_no_slower(draft.layout.loads, old draft.layout.loads)
    and keeps_loose_checkpoints(job, old draft.layout, draft.layout)

  slowest =
    draft.layout.loads[stretch.first..stretch.end].max() else panic("a stretch has a station")
  for step in steps {
    draft.refresh_window(job, step)
    time = job.times[step]
    if time == 0 or not is_beyond(aims[step], draft.layout.station_of[step], stretch.goes_down) {
      continue
    }

    carry(job, edit draft, stretch, step, aims[step], max_load: slowest - time)
  }
}

// Moves a step as near to `aim` as it may go, among the stations with no more than `max_load`. It
// only goes the stretch's way, and takes along the checkpoints that are in it.
fn carry(job: Job, edit draft: Draft, stretch: Stretch, step: Size, aim: Size, max_load: Int) {
  proved require draft.is_sound(job)
  proved require stretch.first <= aim < stretch.end <= draft.layout.loads.size
  proved require are_movable_in([step], job, draft.layout, stretch.first, stretch.end)
  proved require max_load + job.times[step] <= job.cycle_time and job.times[step] > 0
  claim draft.is_sound(job)
  claim is_alike_outside(old draft.layout, draft.layout, stretch)
  claim every other, station in draft.layout.station_of {
    station == (old draft.layout.station_of)[other]
      or (stretch.has(station)
        and stretch.has((old draft.layout.station_of)[other])
        and (other == step or (job.times[other] == 0 and not is_loose(job, other))))
  }

  claim every station, load in draft.layout.loads {
    load <= max(max_load + job.times[step], (old draft.layout.loads)[station])
  }

  source = draft.layout.station_of[step]
  (earliest, latest) = draft.window(job, step)
  var choices = Choices.new(earliest, latest)
  loop {
    invariant draft.layout == old draft.layout and draft.is_sound(job)
    invariant choices.fits(draft.layout) and choices.has(source)
    decreases choices.count(draft.layout)

    from = if stretch.goes_down { source + 1 } else { max(choices.earliest, aim) }
    to = if stretch.goes_down { min(choices.latest, aim) + 1 } else { source }
    if from >= to { return }

    query = Query { limit: max_load, from, to, wants_last: stretch.goes_down }
    target = find_unless_avoided(draft.load_tree, query, choices.avoided) else return
    checkpoints = try_target(job, edit draft, step, target, edit choices) else continue
    prove draft.layout.loads[target] <= max_load
    draft.move(job, step, checkpoints, target)
    return
  }
}

fn find_unless_avoided(loads: MinTree, query: Query, avoided: BitSet) -> Size? {
  claim if result is some(station) {
    query.from <= station < query.to
      and loads.has_at_most(station, query.limit)
      and not avoided.has(station)
  }

  var from = query.from, to = query.to
  loop {
    invariant query.from <= from and to <= query.to
    decreases max(to - from, 0)

    station = try loads.find(Query { ..query, from, to })
    if not avoided.has(station) { return station }

    // Avoided stations tend to come in long runs, which are quicker to walk past than to search.
    if query.wants_last {
      to = station
      while to > from and avoided.has(to - 1) { to -= 1 }
    } else {
      from = station + 1
      while from < to and avoided.has(from) { from += 1 }
    }
  }
}

// Returns how high a total of work would stand, if all but each station's fixed part could flow.
// It only guides the steps, so rounding can't break a rule.
fn water_level(fixed: [F64], total: F64) -> F64 {
  var flooded = fixed.sorted_by(load => load), work = total
  while flooded.size > 1
      and flooded.last() is some(highest)
      and highest * F64(flooded.size) > work {
    decreases flooded.size

    work -= highest
    _ = flooded.pop()
  }

  work / F64(flooded.size)
}

// Whether no station lost all its work, and the largest load is lower, or failing that the next.
fn is_more_even(now: [Int], before: [Int]) -> Bool {
  proved require now.size == before.size
  claim if result {
    every at, load in now { load > 0 or before[at] <= 0 }
  }

  for at, load in now {
    if load <= 0 and before[at] > 0 { return false }
  }

  now.sorted().reversed() < before.sorted().reversed()
}

// Whether each of the stretch's stations has some work, or else one of these steps.
fn is_all_in_use(layout: Layout, stretch: Stretch, steps: [Size]) -> Bool {
  proved require stretch.first < stretch.end <= layout.loads.size
  proved require every step in steps {
    step < layout.station_of.size and stretch.has(layout.station_of[step])
  }

  claim if result {
    every station in stretch.first..stretch.end {
      layout.loads[station] > 0 or any step in steps { layout.station_of[step] == station }
    }
  }

  var is_in_use = layout.loads[stretch.first..stretch.end].map(load => load > 0)
  for at, step in steps {
    invariant is_in_use.size == stretch.end - stretch.first
      and every station in stretch.first..stretch.end {
        if is_in_use[station - stretch.first] {
          layout.loads[station] > 0
            or any done in steps[..at] { layout.station_of[done] == station }
        }
      }

    is_in_use[layout.station_of[step] - stretch.first] = true
  }

  is_in_use.all(each => each)
}

// Whether these steps are at the stations first..end.
spec fn are_movable_in(steps: [Size], job: Job, layout: Layout, first: Int, end: Int) -> Bool {
  every step in steps {
    step < job.times.size
      and step < layout.station_of.size
      and first <= layout.station_of[step] < end
  }
}

spec fn are_aimed_in(steps: [Size], aims: [Size], stretch: Stretch) -> Bool {
  every step in steps { step < aims.size and stretch.has(aims[step]) }
}

// Whether these steps include all the stretch's checkpoints.
spec fn has_checkpoints_of(steps: [Size], job: Job, layout: Layout, stretch: Stretch) -> Bool {
  every step, station in layout.station_of {
    if job.times.get(step) == 0 and stretch.has(station) { steps.has(step) }
  }
}

// Whether only these steps have moved, and only the stretch's loads have changed.
spec fn only_differ_in(before: Layout, now: Layout, stretch: Stretch, steps: [Size]) -> Bool {
  is_alike_outside(before, now, stretch) and every step, station in now.station_of {
    steps.has(step) or station == before.station_of[step]
  }
}

// Whether it has the same order, steps and stations, and the same loads outside the stretch.
spec fn is_alike_outside(before: Layout, now: Layout, stretch: Stretch) -> Bool {
  now.order == before.order
    and now.loads.size == before.loads.size
    and now.station_of.size == before.station_of.size
    and every station, load in now.loads { stretch.has(station) or load == before.loads[station] }
}

spec fn Stretch.has(self, station: Int) -> Bool { @first <= station < @end }
