// Remembers the pairs of steps that have stopped a shift. Without this, each step before a row of
// sign-offs would have to go through them all, to find that it can't pass the first two.

part proofs/blocking_pairs

import ./job { Job }
import ./layout { Layout, cannot_pass, cannot_pass_link, is_beyond, is_not_past, movers_clash }

// Two steps that are kept apart. A step that can pass neither can't reach the farther of them,
// since it would bring the nearer one along.
pub data BlockingPair { one: Size, other: Size }

// The station of the farther step, going down or up the line.
pub fn BlockingPair.station(self, layout: Layout, goes_down: Bool) -> Size {
  one = layout.station_of[@one]
  other = layout.station_of[@other]
  if is_beyond(one, other, goes_down) { one } else { other }
}

// A step's pairs follow from the links alone. So they hold wherever the steps move, though they
// may stop being the nearest.
pub type BlockingPairs {
  earlier: List<BlockingPair?>,
  later: List<BlockingPair?>,
  last_found: BlockingPair? = none,
}

pub fn BlockingPairs.new(job: Job) -> BlockingPairs {
  claim result.is_sound(job)

  blank = List<BlockingPair?>.filled(job.step_count(), none)
  BlockingPairs { earlier: blank, later: blank }
}

pub fn BlockingPairs.ahead_of(self, step: Size, goes_down: Bool) -> BlockingPair? {
  if goes_down { @later[step] } else { @earlier[step] }
}

pub fn BlockingPairs.remember(edit self, step: Size, goes_down: Bool, pair: BlockingPair) {
  if goes_down { @later[step] = pair } else { @earlier[step] = pair }
  @last_found = pair
}

// Gives a step the last pair that was found, if it has none and is linked to both of its steps.
// That's how steps share one when there's no milestone between them and it.
pub fn BlockingPairs.adopt_last(edit self, job: Job, step: Size, goes_down: Bool) {
  proved require @is_sound(job) and step < job.times.size
  claim @is_sound(job)

  pair = @last_found else return
  links = job.links_ahead(step, goes_down)
  if @ahead_of(step, goes_down) is none and links.has(pair.one) and links.has(pair.other) {
    @remember(step, goes_down, pair)
  }
}

pub spec fn BlockingPairs.is_sound(self, job: Job) -> Bool {
  are_blocking(@earlier, job, goes_down: false)
    and are_blocking(@later, job, goes_down: true)
    and if @last_found is some(pair) { pair.is_clash(job) }
}

spec fn are_blocking(pairs: [BlockingPair?], job: Job, goes_down: Bool) -> Bool {
  pairs.size == job.times.size and every step, kept in pairs {
    if kept is some(pair) { pair.stops(job, step, goes_down) }
  }
}

pub spec fn BlockingPair.stops(self, job: Job, step: Size, goes_down: Bool) -> Bool {
  @is_clash(job)
    and cannot_pass(job, step, @one, goes_down)
    and cannot_pass(job, step, @other, goes_down)
}

pub spec fn BlockingPair.is_clash(self, job: Job) -> Bool {
  @one < job.times.size and @other < job.times.size and job.clashes[@one].has(@other)
}
