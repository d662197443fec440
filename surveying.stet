// Looks over all the checkpoints that a step might take along. That rules out at once the stations
// that would otherwise be tried, and refused, one after another.

import ./blocking_pairs { BlockingPair, is_out_of_reach }
import ./choices { Choices }
import ./draft { Draft }
import ./job { Job }
import ./layout {
  Layout, cannot_pass, cannot_pass_further, cannot_pass_itself, cannot_pass_link, is_beyond,
}

// For each step that a survey has reached, those that it was reached from.
type Trail = Map<Size, List<Size>>

// Rules out the stations where the step's checkpoints would clash, and those from its nearest
// blocking pair on. The search for that pair starts from `nearest`, if the caller has met one.
pub fn survey(
  job: Job,
  edit draft: Draft,
  step: Size,
  goes_down: Bool,
  take nearest: BlockingPair?,
  edit choices: Choices,
) {
  proved require draft.is_sound(job) and choices.fits(draft.layout) and step < job.times.size
  proved require if nearest is some(pair) { pair.stops(job, step, goes_down) }
  claim draft.is_sound(job) and draft.layout == old draft.layout
  claim choices.keeps_shifts_of(old choices, job, draft.layout, step)
  claim if old nearest is some(pair) {
    every station: Size {
      if is_beyond(station, pair.station(draft.layout, goes_down), goes_down) {
        not choices.has(station)
      }
    }
  }

  claim terminates

  // The pair's own station stays among the choices for now, so that the trail can get to it.
  if nearest is some(pair) {
    proof is_out_of_reach(job, draft.layout, step, pair, goes_down)
    choices.stop_at(pair.station(draft.layout, goes_down), goes_down)
  }

  spec start = choices
  proof cannot_pass_itself(job, step, goes_down)
  var trail = Trail(), pending: List<Size> = [step]
  trail[step] = []
  while pending.pop() is some(mover) {
    invariant draft.is_sound(job) and choices.keeps_shifts_of(start, job, draft.layout, step)
    invariant is_trail(trail, job, step, goes_down)
      and every waiting in pending { trail.has(waiting) }
    invariant if nearest is some(pair) { pair.stops(job, step, goes_down) }
    invariant trail.size <= job.times.size
    decreases job.times.size - trail.size + pending.size

    if nearest is some(pair) and trail.has(pair.one) and trail.has(pair.other) {
      choices.stop_before_pair(job, draft.layout, step, pair, goes_down)
    }

    if not choices.spans(draft.layout.station_of[mover]) { continue }
    choices.avoid_clashes(job, edit draft, step, mover, goes_down)
    nearest = stop_before_nearer_pair(
      job,
      draft.layout,
      trail,
      step,
      mover,
      goes_down,
      edit choices,
    ) else nearest
    extend_trail(job, draft.layout, choices, step, mover, goes_down, edit trail, edit pending)
  }

  if nearest is some(pair) { share_pair(job, edit draft, trail, pair, goes_down) }
}

// Has all that lead to both of a pair's steps remember it, so that other steps needn't survey.
fn share_pair(job: Job, edit draft: Draft, trail: Trail, pair: BlockingPair, goes_down: Bool) {
  proved require draft.is_sound(job) and follows_links(trail, job, goes_down) and pair.is_clash(job)
  claim draft.is_sound(job) and draft.layout == old draft.layout

  before_other = leading_to(job, trail, pair.other, goes_down)
  for behind in leading_to(job, trail, pair.one, goes_down) {
    invariant draft.is_sound(job)

    if before_other.has(behind) { draft.remember_pair(job, behind, goes_down, pair) }
  }
}

// Stops the choices before the nearest pair among them that a mover makes with a step on the trail,
// and returns that pair.
fn stop_before_nearer_pair(
  job: Job,
  layout: Layout,
  trail: Trail,
  step: Size,
  mover: Size,
  goes_down: Bool,
  edit choices: Choices,
) -> BlockingPair? {
  proved require layout.places_all(job) and choices.fits(layout) and step < job.times.size
  proved require is_trail(trail, job, step, goes_down) and trail.has(mover)
  claim choices.keeps_shifts_of(old choices, job, layout, step)
  claim if result is some(pair) { pair.stops(job, step, goes_down) }

  // A great many clashes would take longer than the rest of the survey. Missing a pair does no
  // harm, since gathering still finds it.
  if job.clashes[mover].size > trail.size { return none }

  var nearest: BlockingPair? = none
  for other in job.clashes[mover] {
    if not (choices.spans(layout.station_of[other]) and trail.has(other)) { continue }
    pair = BlockingPair { one: mover, other }
    choices.stop_before_pair(job, layout, step, pair, goes_down)
    nearest = pair
  }

  nearest
}

// Follows a mover's links to the checkpoints that are among the choices.
fn extend_trail(
  job: Job,
  layout: Layout,
  choices: Choices,
  step: Size,
  mover: Size,
  goes_down: Bool,
  edit trail: Trail,
  edit pending: List<Size>,
) {
  proved require layout.station_of.size == job.times.size
  proved require is_trail(trail, job, step, goes_down) and trail.has(mover)
  proved require every waiting in pending { trail.has(waiting) }
  claim is_trail(trail, job, step, goes_down) and every waiting in pending { trail.has(waiting) }
  claim trail.size - pending.size == old trail.size - old pending.size
  claim trail.size <= job.times.size by {
    pigeonhole_in_range(trail.keys(), each => each, 0, job.times.size)
  }

  for next in job.links_ahead(mover, goes_down) {
    invariant is_trail(trail, job, step, goes_down)
      and every waiting in pending { trail.has(waiting) }
    invariant trail.size - pending.size == old trail.size - old pending.size

    if job.times[next] > 0 or not choices.spans(layout.station_of[next]) { continue }
    proof cannot_pass_link(job, mover, next, goes_down)
    proof cannot_pass_further(job, step, mover, next, goes_down)
    if not trail.has(next) { pending.push(next) }
    trail.get_or_insert(next, []).push(mover)
  }
}

// The step, and all that it was reached through.
fn leading_to(job: Job, trail: Trail, step: Size, goes_down: Bool) -> Set<Size> {
  proved require follows_links(trail, job, goes_down) and step < job.times.size
  claim every behind in result {
    behind < job.times.size and cannot_pass(job, behind, step, goes_down)
  }

  claim terminates

  proof cannot_pass_itself(job, step, goes_down)
  var found = Set.of([step]), pending: List<Size> = [step]
  while pending.pop() is some(later) {
    invariant every behind in found {
      behind < job.times.size and cannot_pass(job, behind, step, goes_down)
    }

    invariant every waiting in pending { found.has(waiting) }
    invariant found.size <= job.times.size
    decreases job.times.size - found.size + pending.size

    spec gap = found.size - pending.size
    for earlier in trail.get(later) else continue {
      invariant every behind in found {
        behind < job.times.size and cannot_pass(job, behind, step, goes_down)
      }

      invariant every waiting in pending { found.has(waiting) }
      invariant found.size - pending.size == gap

      proof cannot_pass_further(job, earlier, later, step, goes_down)
      if found.add(earlier) { pending.push(earlier) }
    }

    proof pigeonhole_in_range(found.keys(), each => each, 0, job.times.size)
  }

  found
}

// Whether the step can pass none of those on the trail.
spec fn is_trail(trail: Trail, job: Job, step: Size, goes_down: Bool) -> Bool {
  follows_links(trail, job, goes_down) and every reached, _ in trail {
    reached < job.times.size and cannot_pass(job, step, reached, goes_down)
  }
}

spec fn follows_links(trail: Trail, job: Job, goes_down: Bool) -> Bool {
  every reached, sources in trail {
    every source in sources {
      source < job.times.size and cannot_pass(job, source, reached, goes_down)
    }
  }
}
