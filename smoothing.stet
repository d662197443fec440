// Evens out the loads by shifting steps, one at a time, from busier stations to quieter ones. Each
// takes along the checkpoints that are in its way.

part proofs/smoothing

import ./checkpoints { can_be_spared, find_emptied, is_in_the_way }
import ./choices { Choices, fewer_choices }
import ./draft { Draft, mirrors }
import ./job { Job }
import ./layout { Layout, is_smoothed_from, station_would_be_empty, stays_in_use }
import ./leveling { level }
import ./min_tree { MinTree }
import ./targets { try_target }

// How many shifts are tried before leveling starts, which is about a second's work.
pub const default_patience = 4_000_000

// A round of leveling costs about as much as this many sweeps, so the two share the time.
const sweeps_per_round = 16

// Swaps tidy up what the first rounds leave. After that they'd only pass spare time back along a
// level line, one step for each sweep.
const rounds_with_swaps = 2

// Shifts steps until no shift would help.
pub fn smooth(job: Job, edit layout: Layout, patience: Size = default_patience) {
  proved require layout.is_complete(job)
  claim is_smoothed_from(job, old layout, layout)
  claim every step in 0..job.times.size { layout.is_settled(job, step) }
  claim terminates

  var draft = Draft.new(job, layout)
  settle(job, edit draft, patience)
  layout = draft.layout
}

// Each shift lowers the sum of the squares of the loads, or leaves that alone and moves a step down
// the line, so they can't go on forever.
fn settle(job: Job, edit draft: Draft, patience: Size) {
  proved require draft.layout.is_complete(job) and draft.is_sound(job)
  claim is_smoothed_from(job, old draft.layout, draft.layout)
  claim every step in 0..job.times.size { draft.layout.is_settled(job, step) }

  var turns = copy draft.layout.order, longest = job.cycle_time
  for _ in 0..patience / max(turns.size, 1) {
    longest = sweep(job, edit draft, edit turns, may_swap: true)
    if longest == 0 { return }
  }

  // Steps are creeping along the line, so leveling takes them most of the way. The limit on rounds
  // only serves to show that this ends, and plain sweeps finish what they leave.
  for round in 0..turns.size {
    level(job, edit draft, longest, round)
    draft.start_afresh(job)
    for _ in 0..sweeps_per_round {
      longest = sweep(job, edit draft, edit turns, may_swap: round < rounds_with_swaps)
      if longest == 0 { return }
    }
  }

  loop {
    decreases (unevenness(draft.layout), distance_from_end(draft.layout))

    if sweep(job, edit draft, edit turns, may_swap: false) == 0 { return }
  }
}

// Tries to shift each step in turn. Returns the time of the longest that moved, or 0 if none did.
fn sweep(job: Job, edit draft: Draft, edit turns: List<Size>, may_swap: Bool) -> Int {
  proved require draft.layout.is_complete(job) and draft.is_sound(job)
  proved require is_permutation(turns, draft.layout.order)
  claim is_smoothed_from(job, old draft.layout, draft.layout) and draft.is_sound(job)
  claim is_permutation(turns, draft.layout.order)
  claim result >= 0
  claim if result == 0 {
    every step in 0..job.times.size { draft.layout.is_settled(job, step) }
  } else {
    is_progress(old draft.layout, draft.layout)
  }

  // A step that moves later frees those that it needs to follow it, and one that moves earlier
  // frees its followers. So the sweeps go both ways, and a whole chain can move in one of them.
  turns.reverse()
  var longest = 0
  for at, step in turns {
    invariant longest > 0 or every done in turns[..at] { draft.layout.is_settled(job, done) }
    invariant if longest == 0 {
      draft.layout == old draft.layout
    } else {
      is_progress(old draft.layout, draft.layout)
    }

    draft.refresh_window(job, step)
    if try_shift(job, edit draft, step, may_swap) { longest = max(longest, job.times[step]) }
  }

  longest
}

// Moves a step to the quietest station that may take it, if that helps.
fn try_shift(job: Job, edit draft: Draft, step: Size, may_swap: Bool) -> Bool {
  proved require draft.layout.is_complete(job) and draft.is_sound(job) and step < job.times.size
  claim is_smoothed_from(job, old draft.layout, draft.layout) and draft.is_sound(job)
  claim if result {
    is_progress(old draft.layout, draft.layout) and job.times[step] > 0
  } else {
    draft.layout == old draft.layout
  }

  claim result or draft.layout.is_settled(job, step)

  time = job.times[step]
  if time == 0 { return false }
  source = draft.layout.station_of[step]
  (earliest, latest) = draft.window(job, step)
  if earliest == latest { return false }

  // If the quietest of the choices doesn't help then none does, so clashes and checkpoints are only
  // looked at for a shift that's worth making.
  var choices = Choices.new(earliest, latest)
  loop {
    invariant choices.fits(draft.layout) and choices.has(source)
    invariant every station in 0..draft.layout.loads.size {
      if draft.layout.can_shift(job, step, station) { choices.has(station) }
    }

    decreases choices.count(draft.layout)

    target = find_quietest(draft.layout, draft.load_tree, choices)
    goes_down = target > source
    prove 0 <= draft.layout.loads[target] <= draft.layout.loads[source]
    if not helps(
      time,
      draft.layout.loads[source],
      draft.layout.loads[target],
      takes_swap: may_swap and goes_down,
    ) {
      return false
    }

    checkpoints = try_target(job, edit draft, step, target, edit choices) else continue
    if find_emptied(draft.layout, checkpoints) is some(station) {
      spec before = choices
      proof station_would_be_empty(job, draft.layout, step, station, goes_down)
      choices.stop_at(station, goes_down)
      proof fewer_choices(choices, before, job, draft.layout, step, target)
      continue
    }

    proof can_be_spared(job, draft.layout, checkpoints)
    make_shift(job, edit draft, step, checkpoints, target)
    return true
  }
}

fn make_shift(job: Job, edit draft: Draft, step: Size, checkpoints: Set<Size>, target: Size) {
  proved require draft.layout.is_complete(job) and draft.is_sound(job)
  proved require draft.layout.allows(job, step, checkpoints, target)
    and draft.layout.can_spare(checkpoints)
  proved require every checkpoint in checkpoints {
    is_in_the_way(job, draft.layout, step, target, checkpoint)
  }

  proved require helps(
    job.times[step],
    draft.layout.loads[draft.layout.station_of[step]],
    draft.layout.loads[target],
    takes_swap: target > draft.layout.station_of[step],
  )
  claim is_smoothed_from(job, old draft.layout, draft.layout) and draft.is_sound(job)
  claim is_progress(old draft.layout, draft.layout)

  source = draft.layout.station_of[step]
  draft.move(job, step, checkpoints, target)
  prove every station in 0..draft.layout.loads.size { draft.layout.is_in_use(station) } by {
    stays_in_use(job, old draft.layout, draft.layout, step, checkpoints, target, station)
  }

  prove if target > source {
    distance_from_end(draft.layout) < distance_from_end(old draft.layout)
  }

  proof evener(old draft.layout.loads, draft.layout.loads, source, target, job.times[step])
}

// A shift helps if it brings the two loads closer together. One that just swaps them helps too, if
// it goes down the line, where filling leaves the spare time. That's how loads of 8, 6 and 4 become
// 6, 8 and 4, and then 6, 6 and 6. No shift may take the last of a station's work.
fn helps(time: Int, source_load: Int, target_load: Int, takes_swap: Bool) -> Bool {
  gap = source_load - target_load
  0 < time < source_load and (time < gap or (time == gap and takes_swap))
}

// Returns the choice with the least load, which may be the step's own station. A tie goes to the
// last, since a step that went to the first would creep down a long line, a sweep at a time.
fn find_quietest(layout: Layout, loads: MinTree, choices: Choices) -> Size {
  proved require mirrors(loads, layout) and choices.fits(layout)
  proved require any station in 0..layout.loads.size { choices.has(station) }
  claim never panics except ["deep recursion"]
  claim choices.has(result)
  claim every station, load in layout.loads {
    if choices.has(station) {
      layout.loads[result] < load or (layout.loads[result] == load and station <= result)
    }
  }

  quietest = loads.find_least(choices.earliest, choices.latest + 1)
  if quietest is some(station) and not choices.avoided.has(station) { return station }
  loads.find_least_among(choices.stations()) else panic("a step's own station is allowed")
}

spec fn is_progress(before: Layout, now: Layout) -> Bool {
  unevenness(now) < unevenness(before)
    or (unevenness(now) == unevenness(before)
      and distance_from_end(now) < distance_from_end(before))
}

spec fn unevenness(layout: Layout) -> Int {
  claim result >= 0

  layout.loads.sum(load => load * load)
}

// The number of stations from each step's to the end of the line, added up.
spec fn distance_from_end(layout: Layout) -> Int {
  claim result >= 0

  layout.station_of.sum(station => max(layout.loads.size - station, 0))
}
