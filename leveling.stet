// Levels whole stretches of the line at once. One shift can't take a step past those that it's
// linked to, so a long chain only creeps toward spare time. Here its leading steps go far ahead,
// even if that leaves their stations empty, and the rest close up behind them.
//
// There are two ways to choose where they go, in pouring.stet and packing.stet. This module cuts
// the line into stretches, tries one of those on each, and keeps what comes out more even.

part proofs/leveling

import ./draft { Draft }
import ./job { Job }
import ./layout { Layout, is_smoothed_from }
import ./packing { Packer }
import ./pouring { pour }
import ./stretch { Stretch }

// Packing is only there to save time on long lines. A job of up to this many steps settles quickly
// without it, so all of its rounds pour.
const max_steps_unpacked = 100

// No step is carried across a cut between two stretches, so each round moves the cuts up the line
// by one of these numbers of eighths of a stretch. They jump about, so that a round's cuts aren't
// next to the last one's, and there's an odd number of them, so that both methods get them all.
// None is more than half, so the widest stretch, which is twice the line, is still all of it.
const cut_offsets = [0, 3, 1, 4, 2]

type Method = pour_down | pour_up | pack(Packer)

// Levels the whole line, and then ever shorter stretches of it. Only steps that take about
// `longest` or less move.
//
// The rounds take turns at pouring and packing, since each settles lines that the other is slow to.
pub fn level(job: Job, edit draft: Draft, longest: Int, round: Size) {
  proved require draft.layout.is_complete(job) and draft.is_sound(job) and longest >= 0
  claim is_smoothed_from(job, old draft.layout, draft.layout) and draft.is_sound(job)

  draft.start_afresh(job)
  if round % 2 == 1 and job.step_count() > max_steps_unpacked {
    packing_round(job, edit draft, longest, round)
  } else {
    pouring_round(job, edit draft, longest, round)
  }
}

fn pouring_round(job: Job, edit draft: Draft, longest: Int, round: Size) {
  proved require draft.layout.is_complete(job) and draft.is_sound(job) and longest >= 0
  claim is_smoothed_from(job, old draft.layout, draft.layout) and draft.is_sound(job)

  var width = 2 * draft.layout.loads.size
  while width >= 4 {
    decreases width

    level_stretches(job, edit draft, :pour_down, longest, width, round)
    level_stretches(job, edit draft, :pour_up, longest, width, round)
    width /= 2
  }
}

fn packing_round(job: Job, edit draft: Draft, longest: Int, round: Size) {
  proved require draft.layout.is_complete(job) and draft.is_sound(job) and longest >= 0
  claim is_smoothed_from(job, old draft.layout, draft.layout) and draft.is_sound(job)

  // One step that's a little longer than the rest would hold its whole chain in place. Packing
  // finds out for itself which steps can move, so it's offered more.
  offered = longest.saturating_add(longest)
  var width = 2 * draft.layout.loads.size
  while width >= 4 {
    decreases width

    level_stretches(job, edit draft, :pack(Packer.new(draft.layout)), offered, width, round)

    // Packing costs more, so it skips every other width.
    width /= 4
  }
}

// Cuts the line into stretches of this width, apart from those at its ends, and levels each.
fn level_stretches(
  job: Job,
  edit draft: Draft,
  take method: Method,
  longest: Int,
  width: Int,
  round: Size,
) {
  proved require draft.layout.is_complete(job) and draft.is_sound(job) and method.is_for(job)
  proved require longest >= 0 and 0 < width <= 2 * draft.layout.loads.size
  claim is_smoothed_from(job, old draft.layout, draft.layout) and draft.is_sound(job)

  count = draft.layout.loads.size
  offset = width / 8 * cut_offsets[round % cut_offsets.size]
  steps_at = movable_by_station(job, draft.layout, longest)
  var first = 0
  while first < count {
    invariant is_smoothed_from(job, old draft.layout, draft.layout) and draft.is_sound(job)
    invariant method.is_for(job)
    invariant every station in first..count { are_at(steps_at[station], draft.layout, station) }
    invariant every step, station in draft.layout.station_of {
      if job.times[step] == 0 and station >= first { steps_at[station].has(step) }
    }

    decreases count - first

    end = min(first + width - (if first == 0 { offset } else { 0 }), count)
    steps = steps_at[first..end].flat_map(at_one => at_one)
    level_stretch(job, edit draft, edit method, Stretch { first, end }, steps)
    first = end
  }
}

// For each station, the steps that take no more than `longest`, in order. That includes the
// checkpoints, which may be taken along.
fn movable_by_station(job: Job, layout: Layout, longest: Int) -> List<List<Size>> {
  proved require layout.is_complete(job) and longest >= 0
  claim every step, station in layout.station_of {
    if job.times[step] == 0 { station < result.size and result[station].has(step) }
  }

  claim result.size == layout.loads.size
    and every station, steps in result { are_at(steps, layout, station) }

  var steps_at = List.filled(layout.loads.size, List<Size>())
  for step in layout.order {
    if job.times[step] <= longest { steps_at[layout.station_of[step]].push(step) }
  }

  steps_at
}

// Rearranges these steps, which are in order. It puts them all back unless that leaves the stretch
// more even, with no station empty.
fn level_stretch(
  job: Job,
  edit draft: Draft,
  edit method: Method,
  stretch: Stretch,
  steps: [Size],
) {
  proved require draft.layout.is_complete(job) and draft.is_sound(job) and method.is_for(job)
  proved require stretch.can_rearrange(job, draft.layout, steps)
  claim draft.layout.is_complete(job) and draft.is_sound(job) and method.is_for(job)
  claim stretch.is_rearranged(job, old draft.layout, draft.layout, steps)

  before = draft.snapshot(steps, stretch.first, stretch.end)
  method.rearrange(job, edit draft, stretch, steps)
  if is_more_even(draft.layout.loads[stretch.first..stretch.end], before.loads)
      and is_all_in_use(draft.layout, stretch, steps) {
    prove every station in 0..draft.layout.loads.size { draft.layout.is_in_use(station) } by {
      still_in_use(job, old draft.layout, draft.layout, stretch, steps, station)
    }

    return
  }

  draft.restore(job, before, proof_only(old draft.layout))
}

fn Method.rearrange(edit self, job: Job, edit draft: Draft, stretch: Stretch, steps: [Size]) {
  proved require @is_for(job) and draft.is_sound(job)
  proved require stretch.can_rearrange(job, draft.layout, steps)
  claim @is_for(job) and draft.is_sound(job)
  claim stretch.is_rearranged(job, old draft.layout, draft.layout, steps)

  match edit self {
    :pour_down => pour(job, edit draft, stretch, steps.reversed(), goes_down: true)
    :pour_up => pour(job, edit draft, stretch, steps, goes_down: false)
    :pack(packer) => packer.pack(job, edit draft, stretch, steps)
  }
}

// Whether no station lost all its work, and the largest load is lower, or failing that the next.
fn is_more_even(now: [Int], before: [Int]) -> Bool {
  proved require now.size == before.size
  claim if result {
    every at, load in now { load > 0 or before[at] <= 0 }
  }

  for at, load in now {
    if load <= 0 and before[at] > 0 { return false }
  }

  now.sorted().reversed() < before.sorted().reversed()
}

// Whether each of the stretch's stations has some work, or else one of these steps.
fn is_all_in_use(layout: Layout, stretch: Stretch, steps: [Size]) -> Bool {
  proved require stretch.fits(layout) and stretch.holds(steps, layout.station_of)
  claim if result {
    every station in stretch.first..stretch.end {
      layout.loads[station] > 0 or any step in steps { layout.station_of[step] == station }
    }
  }

  var is_in_use = layout.loads[stretch.first..stretch.end].map(load => load > 0)
  for at, step in steps {
    invariant is_in_use.size == stretch.end - stretch.first
      and every station in stretch.first..stretch.end {
        if is_in_use[station - stretch.first] {
          layout.loads[station] > 0
            or any done in steps[..at] { layout.station_of[done] == station }
        }
      }

    is_in_use[layout.station_of[step] - stretch.first] = true
  }

  is_in_use.all(each => each)
}

spec fn Method.is_for(self, job: Job) -> Bool {
  if self is :pack(packer) { packer.is_for(job) }
}

spec fn are_at(steps: [Size], layout: Layout, station: Int) -> Bool {
  every step in steps { layout.station_of.get(step) == station }
}
