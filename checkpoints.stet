// Works out which checkpoints a step would have to take along to another station, and whether they
// may go. A checkpoint is a step that takes no time.

part proofs/checkpoints

import ./blocking_pairs { BlockingPair }
import ./draft { Draft }
import ./job { Job }
import ./layout {
  Layout, cannot_pass, cannot_pass_further, cannot_pass_itself, cannot_pass_link, is_beyond,
  is_loose, is_moving, is_not_past,
}

// Why a step can't go to its target. A mover is the step, or a checkpoint that it would take along.
pub type Obstacle =
  // A mover would pass a step that takes time, at this station.
  | work(Size)
  // This mover clashes with a step at the target.
  | clash(Size)
  // The target is at or past a pair that a mover remembers.
  | known_pair(BlockingPair)
  // Two movers turn out to be kept apart.
  | new_pair(BlockingPair)

// Returns the checkpoints in a step's way to the target, or fails with the first obstacle that it
// meets. Nothing moves, and the draft only changes in what it remembers.
pub fn gather(job: Job, edit draft: Draft, step: Size, target: Size) -> Set<Size> fails Obstacle {
  proved require draft.is_sound(job) and step < job.times.size
  proved require target < draft.layout.loads.size and target != draft.layout.station_of[step]
  claim draft.is_sound(job) and draft.layout == old draft.layout
  claim if succeeds {
    draft.layout.allows(job, step, result, target)
      and every checkpoint in result { is_in_the_way(job, draft.layout, step, target, checkpoint) }
  }

  claim if fails obstacle { obstacle.blocks(job, draft.layout, step, target) }
  claim terminates

  goes_down = target > draft.layout.station_of[step]
  var found = Set<Size>(), pending = List<Size>(), mover = step
  proof cannot_pass_itself(job, step, goes_down)
  loop {
    invariant draft.is_sound(job)
    invariant every checkpoint in found {
      is_in_the_way(job, draft.layout, step, target, checkpoint)
    }

    invariant is_moving(mover, step, found) and every waiting in pending { found.has(waiting) }
    invariant every other in 0..job.times.size {
      if is_moving(other, step, found) and other != mover and not pending.has(other) {
        is_clear(job, draft.layout, step, target, found, pending + [mover], other)
      }
    }

    decreases job.times.size - found.size + pending.size

    // A milestone can have a great many links, so the quick refusals come first.
    if draft.pair_ahead_of(mover, goes_down) is some(pair)
        and not is_beyond(pair.station(draft.layout, goes_down), target, goes_down) {
      proof cannot_pass_further(job, step, mover, pair.one, goes_down)
      proof cannot_pass_further(job, step, mover, pair.other, goes_down)
      fail :known_pair(pair)
    }

    if draft.clashes_at(job, mover, target) { fail :clash(mover) }
    if add_links(job, draft.layout, step, target, mover, edit found, edit pending)
        is some(station) {
      fail :work(station)
    }

    if job.clashes[mover].first_where(other => other == step or found.has(other)) is some(other) {
      fail :new_pair(BlockingPair { one: mover, other })
    }

    proof pigeonhole_in_range(found.keys(), each => each, 0, job.times.size)
    prove if pending.is_empty() { draft.layout.allows(job, step, found, target) } by {
      all_clear(job, draft.layout, step, target, found)
    }

    mover = pending.pop() else return found
  }
}

// Adds the checkpoints that a mover would pass on its way to the target. If it would pass a step
// that takes time, returns that step's station.
fn add_links(
  job: Job,
  layout: Layout,
  step: Size,
  target: Size,
  mover: Size,
  edit found: Set<Size>,
  edit pending: List<Size>,
) -> Size? {
  proved require layout.places_all(job) and step < job.times.size and mover < job.times.size
  proved require cannot_pass(job, step, mover, target > layout.station_of[step])
  proved require every checkpoint in found { is_in_the_way(job, layout, step, target, checkpoint) }
  claim every checkpoint in found { is_in_the_way(job, layout, step, target, checkpoint) }
  claim found.size - pending.size == old found.size - old pending.size
  claim every other in found { (old found).has(other) or pending.has(other) }
  claim every other in old found { found.has(other) }
  claim every other in old pending { pending.has(other) }
  claim every other in pending { (old pending).has(other) or found.has(other) }
  claim if result is some(station) {
    is_on_the_way(layout.station_of[step], target, station)
      and every beyond in 0..layout.loads.size {
        if is_beyond(beyond, station, target > layout.station_of[step]) {
          not layout.can_shift(job, step, beyond)
        }
      }
  } else {
    every next in job.links_ahead(mover, target > layout.station_of[step]) {
      found.has(next)
        or not is_beyond(target, layout.station_of[next], target > layout.station_of[step])
    }
  }

  goes_down = target > layout.station_of[step]
  for next in job.links_ahead(mover, goes_down) {
    if not is_beyond(target, layout.station_of[next], goes_down) { continue }
    proof cannot_pass_link(job, mover, next, goes_down)
    proof cannot_pass_further(job, step, mover, next, goes_down)
    proof is_not_past(job, layout, step, next, goes_down)
    if job.times[next] > 0 { return layout.station_of[next] }

    if found.add(next) { pending.push(next) }
  }

  none
}

// Returns a station that has no steps but these checkpoints, if there is one.
pub fn find_emptied(layout: Layout, checkpoints: Set<Size>) -> Size? {
  proved require every checkpoint in checkpoints {
    checkpoint < layout.station_of.size and layout.station_of[checkpoint] < layout.loads.size
  }

  claim if result is some(station) {
    (any checkpoint in checkpoints { layout.station_of[checkpoint] == station })
      and every step, own in layout.station_of { own != station or checkpoints.has(step) }
  } else {
    every checkpoint in checkpoints {
      layout.loads[layout.station_of[checkpoint]] != 0
        or layout.has_other_step(layout.station_of[checkpoint], checkpoints)
    }
  }

  var searched = Set<Size>()
  for checkpoint in checkpoints {
    invariant every station in searched { layout.has_other_step(station, checkpoints) }

    // A station with work keeps it, so the search through all the steps is rare.
    station = layout.station_of[checkpoint]
    if layout.loads[station] == 0 and searched.add(station) {
      if not keeps_a_step(layout, station, checkpoints) { return station }
    }
  }

  none
}

fn keeps_a_step(layout: Layout, station: Size, leaving: Set<Size>) -> Bool {
  claim result == layout.has_other_step(station, leaving)

  for step, own in layout.station_of {
    if own == station and not leaving.has(step) { return true }
  }

  false
}

// Whether the obstacle really stands between the step and the target.
pub spec fn Obstacle.blocks(self, job: Job, layout: Layout, step: Size, target: Size) -> Bool {
  source = layout.station_of.get(step) else return false
  goes_down = target > source
  layout.station_of.size == job.times.size and match self {
    :work(station) => is_on_the_way(source, target, station)
      and every beyond in 0..layout.loads.size {
        if is_beyond(beyond, station, goes_down) { not layout.can_shift(job, step, beyond) }
      }
    :clash(mover) => mover < job.times.size
      and cannot_pass(job, step, mover, goes_down)
      and is_on_the_way(source, target, layout.station_of[mover])
      and any other in job.clashes[mover] { layout.station_of[other] == target }
    :known_pair(pair) => pair.stops(job, step, goes_down)
      and not is_beyond(pair.station(layout, goes_down), target, goes_down)
    :new_pair(pair) => pair.stops(job, step, goes_down)
      and is_beyond(target, pair.station(layout, goes_down), goes_down)
  }
}

// Whether it's a checkpoint that the step can't pass, and would have to on its way to the target.
pub spec fn is_in_the_way(
  job: Job,
  layout: Layout,
  step: Size,
  target: Size,
  checkpoint: Size,
) -> Bool {
  layout.station_of.size == job.times.size
    and step < job.times.size
    and checkpoint < job.times.size
    and checkpoint != step
    and job.times[checkpoint] == 0
    and not is_loose(job, checkpoint)
    and cannot_pass(job, step, checkpoint, target > layout.station_of[step])
    and is_on_the_way(layout.station_of[step], target, layout.station_of[checkpoint])
}

spec fn is_on_the_way(source: Int, target: Int, station: Int) -> Bool {
  source <= station < target or target < station <= source
}

// Whether a mover would pass only what's been found, and would clash with nothing at the target,
// nor with any mover that has been looked at.
spec fn is_clear(
  job: Job,
  layout: Layout,
  step: Size,
  target: Size,
  found: Set<Size>,
  waiting: [Size],
  mover: Size,
) -> Bool {
  layout.station_of.size == job.times.size
    and step < job.times.size
    and mover < job.times.size
    and (every next in job.links_ahead(mover, target > layout.station_of[step]) {
      found.has(next)
        or not is_beyond(target, layout.station_of[next], target > layout.station_of[step])
    })
    and every other in job.clashes[mover] {
      layout.station_of[other] != target
        and (waiting.has(other) or not is_moving(other, step, found))
    }
}
