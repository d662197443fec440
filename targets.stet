// Tries one station as the target of a step's move, for single shifts and for leveling.
// checkpoints.stet finds what would go along, or what's in the way. An obstacle usually bars many
// stations, so this module rules those out with the target, and surveying.stet looks for more.

import ./checkpoints { Obstacle, is_in_the_way }
import ./choices { Choices, fewer_choices }
import ./draft { Draft }
import ./job { Job }
import ./surveying { survey }

// Returns the checkpoints that a step would take along to the target. If they can't all go there in
// order and without a clash, it returns none, and leaves fewer choices.
pub fn try_target(
  job: Job,
  edit draft: Draft,
  step: Size,
  target: Size,
  edit choices: Choices,
) -> Set<Size>? {
  proved require draft.is_sound(job) and step < job.times.size
  proved require target != draft.layout.station_of[step]
    and choices.fits(draft.layout)
    and choices.has(target)
  claim draft.is_sound(job) and draft.layout == old draft.layout
  claim if result is some(found) {
    identical(choices, old choices)
      and draft.layout.allows(job, step, found, target)
      and every checkpoint in found { is_in_the_way(job, draft.layout, step, target, checkpoint) }
  } else {
    choices.narrows(old choices, job, draft.layout, step, target)
  }

  claim if result is none {
    choices.count(draft.layout) < (old choices).count(draft.layout)
  } by {
    fewer_choices(choices, old choices, job, draft.layout, step, target)
  }

  claim terminates

  draft.adopt_last_pair(job, step, goes_down: target > draft.layout.station_of[step])
  checkpoints.gather(job, edit draft, step, target) catch obstacle {
    rule_out(job, edit draft, step, target, obstacle, edit choices)
    return none
  }
}

// Rules out the target, and the other stations that the obstacle bars.
fn rule_out(
  job: Job,
  edit draft: Draft,
  step: Size,
  target: Size,
  obstacle: Obstacle,
  edit choices: Choices,
) {
  proved require draft.is_sound(job) and step < job.times.size and choices.fits(draft.layout)
  proved require obstacle.blocks(job, draft.layout, step, target)
  claim draft.is_sound(job) and draft.layout == old draft.layout
  claim choices.narrows(old choices, job, draft.layout, step, target)

  goes_down = target > draft.layout.station_of[step]
  match obstacle {
    :work(station) => choices.stop_at(station, goes_down)
    :known_pair(pair) => choices.stop_before_pair(job, draft.layout, step, pair, goes_down)
    :new_pair(pair) => survey(job, edit draft, step, goes_down, pair, edit choices)
    :clash(mover) => {
      // One clash is common, but a second may be one of thousands.
      is_first_clash = choices.avoided.is_empty()
      choices.avoid_clashes(job, edit draft, step, mover, goes_down)
      if not is_first_clash { survey(job, edit draft, step, goes_down, none, edit choices) }
    }
  }
}
