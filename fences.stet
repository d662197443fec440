// Keeps track of how far each checkpoint could be taken along the line. Without this, each step
// before a milestone would have to look at all the steps after it.

import ./job { Job }
import ./layout { Layout, is_beyond }

// A checkpoint's fences are the nearest steps that take time, of those that it depends on and of
// those that depend on it, directly or through other checkpoints. A step that takes time is its own
// fence on both sides.
//
// When steps move, a fence may stop being the nearest, until it's refreshed. It's still a step that
// can't be passed, so a window can be too wide but never too narrow.
pub type Fences {
  earlier: List<Size?>,
  later: List<Size?>,
  // The step that each checkpoint was last found to clash with.
  last_clash: List<Size?>,
}

pub fn Fences.new(job: Job, layout: Layout) -> Fences {
  own = List<Size?>.filled_by(job.step_count(), step => if job.times[step] > 0 {
    some(Size(step))
  } else {
    none
  })

  var fences = Fences { earlier: own, later: own, last_clash: List<Size?>.filled(own.size, none) }
  for step in layout.order { fences.refresh(job, layout, step) }
  for step in reverse layout.order { fences.refresh(job, layout, step) }
  fences
}

// Works out a checkpoint's fences from those of the steps that it's linked to. A pass that goes
// through the steps in order, either way, keeps them exact by calling this at each one's turn: the
// steps behind the checkpoint have finished moving, and those ahead of it haven't started.
pub fn Fences.refresh(edit self, job: Job, layout: Layout, step: Size) {
  if job.times[step] > 0 { return }
  @earlier[step] = nearest(@earlier, job.needs[step], layout, goes_down: false)
  @later[step] = nearest(@later, job.followers[step], layout, goes_down: true)
}

// Returns the first and the last station that a step could reach without passing a fence.
pub fn Fences.window(self, job: Job, layout: Layout, step: Size) -> (Size, Size) {
  earlier = nearest(@earlier, job.needs[step], layout, goes_down: false)
  later = nearest(@later, job.followers[step], layout, goes_down: true)
  (
    if earlier is some(fence) { layout.station_of[fence] } else { 0 },
    if later is some(fence) { layout.station_of[fence] } else { layout.loads.size - 1 },
  )
}

// Whether the step that this one last clashed with is at the station. It often is, since all the
// steps before a milestone try to take it to the same place.
pub fn Fences.recalls_clash(self, layout: Layout, step: Size, station: Size) -> Bool {
  @last_clash[step] is some(other) and layout.station_of[other] == station
}

// Whether a step clashes with any at the station. If so, it remembers which.
pub fn Fences.finds_clash(edit self, job: Job, layout: Layout, step: Size, station: Size) -> Bool {
  other =
    job.clashes[step].first_where(each => layout.station_of[each] == station) else return false
  @last_clash[step] = other
  true
}

// Of these steps' fences, returns the one that's met first on the way down or up the line.
fn nearest(fences: [Size?], steps: [Size], layout: Layout, goes_down: Bool) -> Size? {
  var best: Size? = none
  for step in steps {
    fence = fences[step] else continue
    if best is some(other)
        and not is_beyond(layout.station_of[other], layout.station_of[fence], goes_down) {
      continue
    }

    best = fence
  }

  best
}
