// Keeps track of how far each checkpoint could be taken along the line. Without this, each step
// before a milestone would have to look at all the steps after it.

import ./job { Job }
import ./layout {
  Layout, cannot_pass, cannot_pass_further, cannot_pass_itself, cannot_pass_link, is_beyond,
  is_not_past,
}

// For each checkpoint, the nearest steps that take time, of those that it depends on and of
// those that depend on it, directly or through other checkpoints.
//
// When steps move, one of these may stop being the nearest, until it's refreshed. It's still a step
// that can't be passed, so a window can be too wide but never too narrow.
pub type NearestWork { earlier: List<Size?>, later: List<Size?> }

pub fn NearestWork.new(job: Job, layout: Layout) -> NearestWork {
  proved require layout.places_all(job)
  claim result.is_sound(job)

  blank = List<Size?>.filled(job.step_count(), none)
  var work = NearestWork { earlier: blank, later: blank }
  for step in layout.order { work.refresh(job, layout, step) }
  for step in reverse layout.order { work.refresh(job, layout, step) }
  work
}

// Works out a checkpoint's nearest work from that of the steps that it's linked to. A pass that
// goes through the steps in order, either way, keeps them exact by calling this at each one's turn:
// the steps behind the checkpoint have finished moving, and those ahead of it haven't started.
pub fn NearestWork.refresh(edit self, job: Job, layout: Layout, step: Size) {
  proved require @is_sound(job) and layout.places_all(job) and step < job.times.size
  claim @is_sound(job)

  if job.times[step] > 0 { return }
  @earlier[step] = nearest(job, layout, @earlier, step, goes_down: false)
  @later[step] = nearest(job, layout, @later, step, goes_down: true)
}

// Returns the first and the last station that a step could reach without passing work that it's
// linked to.
pub fn NearestWork.window(self, job: Job, layout: Layout, step: Size) -> (Size, Size) {
  proved require @is_sound(job) and layout.places_all(job) and step < job.times.size
  claim result.0 <= layout.station_of[step] <= result.1 < layout.loads.size
  claim every station in 0..layout.loads.size {
    if layout.can_shift(job, step, station) { result.0 <= station <= result.1 }
  }

  earlier = nearest(job, layout, @earlier, step, goes_down: false)
  later = nearest(job, layout, @later, step, goes_down: true)
  (
    if earlier is some(work) { layout.station_of[work] } else { 0 },
    if later is some(work) { layout.station_of[work] } else { layout.loads.size - 1 },
  )
}

// Returns the first step that takes time that this one would meet on its way down or up the line,
// of those that it's linked to and the nearest work of its checkpoints.
fn nearest(job: Job, layout: Layout, known: [Size?], step: Size, goes_down: Bool) -> Size? {
  proved require is_all_work_ahead(known, job, goes_down)
    and layout.places_all(job)
    and step < job.times.size
  claim if result is some(work) { is_work_ahead(job, step, work, goes_down) and work != step }
  claim if result is some(work) {
    not is_beyond(layout.station_of[step], layout.station_of[work], goes_down)
  } by {
    if result is some(work) { is_not_past(job, layout, step, work, goes_down) }
  }

  claim if result is some(work) {
    every station in 0..layout.loads.size {
      if is_beyond(station, layout.station_of[work], goes_down) {
        not layout.can_shift(job, step, station)
      }
    }
  }

  var best: Size? = none
  for next in job.links_ahead(step, goes_down) {
    work = if job.times[next] > 0 { next } else { known[next] else continue }
    proof cannot_pass_further(job, step, next, work, goes_down)
    if best is some(other)
        and not is_beyond(layout.station_of[other], layout.station_of[work], goes_down) {
      continue
    }

    best = work
  }

  best
}

pub spec fn NearestWork.is_sound(self, job: Job) -> Bool {
  is_all_work_ahead(@earlier, job, goes_down: false)
    and is_all_work_ahead(@later, job, goes_down: true)
}

spec fn is_all_work_ahead(known: [Size?], job: Job, goes_down: Bool) -> Bool {
  known.size == job.times.size and every step, kept in known {
    if kept is some(work) { is_work_ahead(job, step, work, goes_down) }
  }
}

spec fn is_work_ahead(job: Job, step: Size, work: Size, goes_down: Bool) -> Bool {
  work < job.times.size and job.times[work] > 0 and cannot_pass(job, step, work, goes_down)
}
