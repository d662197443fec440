// Remembers the pairs of steps that have stopped a shift. Without this, each step before a row of
// sign-offs would have to go through them all, to find that it can't pass the first two.

import ./job { Job }
import ./layout { Layout, cannot_pass, cannot_pass_link, is_beyond }

// Two steps that are kept apart. A step that can pass neither can't reach the farther of them,
// since it would bring the nearer one along.
pub data Barrier { one: Size, other: Size }

// The station of the farther step, going down or up the line.
pub fn Barrier.station(self, layout: Layout, goes_down: Bool) -> Size {
  one = layout.station_of[@one]
  other = layout.station_of[@other]
  if is_beyond(one, other, goes_down) { one } else { other }
}

// A step's barriers follow from the links alone. So they hold wherever the steps move, though they
// may stop being the nearest.
pub type Barriers { earlier: List<Barrier?>, later: List<Barrier?>, last_found: Barrier? = none }

pub fn Barriers.new(job: Job) -> Barriers {
  claim result.is_sound(job)

  blank = List<Barrier?>.filled(job.step_count(), none)
  Barriers { earlier: blank, later: blank }
}

pub fn Barriers.ahead_of(self, step: Size, goes_down: Bool) -> Barrier? {
  if goes_down { @later[step] } else { @earlier[step] }
}

pub fn Barriers.remember(edit self, step: Size, goes_down: Bool, barrier: Barrier) {
  if goes_down { @later[step] = barrier } else { @earlier[step] = barrier }
  @last_found = barrier
}

// Gives a step the last barrier that was found, if it has none and is linked to both of its steps.
// That's how steps share one when there's no milestone between them and it.
pub fn Barriers.adopt_last(edit self, job: Job, step: Size, goes_down: Bool) {
  proved require @is_sound(job) and step < job.times.size
  claim @is_sound(job)

  barrier = @last_found else return
  links = job.links_ahead(step, goes_down)
  if @ahead_of(step, goes_down) is none and links.has(barrier.one) and links.has(barrier.other) {
    @remember(step, goes_down, barrier)
  }
}

pub spec fn Barriers.is_sound(self, job: Job) -> Bool {
  are_barriers(@earlier, job, goes_down: false)
    and are_barriers(@later, job, goes_down: true)
    and if @last_found is some(barrier) { barrier.is_clash(job) }
}

spec fn are_barriers(barriers: [Barrier?], job: Job, goes_down: Bool) -> Bool {
  barriers.size == job.times.size and every step, kept in barriers {
    if kept is some(barrier) { barrier.stops(job, step, goes_down) }
  }
}

pub spec fn Barrier.stops(self, job: Job, step: Size, goes_down: Bool) -> Bool {
  @is_clash(job)
    and cannot_pass(job, step, @one, goes_down)
    and cannot_pass(job, step, @other, goes_down)
}

pub spec fn Barrier.is_clash(self, job: Job) -> Bool {
  @one < job.times.size and @other < job.times.size and job.clashes[@one].has(@other)
}
