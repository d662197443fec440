// Levels a stretch by treating its movable steps as a liquid, which flows one way over the work
// that stays put. That's quick, and comes close when each station has room for many steps.

import ./draft { Draft }
import ./job { Job }
import ./layout { is_beyond }
import ./stretch { Stretch, carry }

// Carries each step toward the station where it would be if the loads were level, if that lies the
// given way. The steps that lead the way come first. This may leave a station empty.
pub fn pour(job: Job, edit draft: Draft, stretch: Stretch, steps: [Size], goes_down: Bool) {
  proved require draft.is_sound(job) and stretch.can_rearrange(job, draft.layout, steps)
  claim draft.is_sound(job) and stretch.is_rearranged(job, old draft.layout, draft.layout, steps)

  before = copy draft.layout.loads[stretch.first..stretch.end]
  slowest = before.max() else panic("a stretch has a station")
  var fixed = before.map(load => F64(load))
  for step in steps {
    fixed[draft.layout.station_of[step] - stretch.first] -= F64(job.times[step])
  }

  if goes_down { fixed.reverse() }
  water = water_level(fixed, before.sum(load => F64(load)))
  below_water = water.ceil().to_int_clamped(0) - 1

  // The stations get their shares in turn, from the far end. What one gets too much or too little
  // is made up by the next, so that the steps neither run out early nor pile up at the near end.
  var shares_given = 0, owed = 0.0
  for step in steps {
    // Every rule holds after each carry, except that a station may be empty.
    invariant draft.is_sound(job)

    draft.refresh_window(job, step)
    time = job.times[step]
    if time == 0 { continue }
    while shares_given == 0 or (shares_given < fixed.size and owed < F64(time) / 2.0) {
      decreases fixed.size - shares_given

      owed += max(water - fixed[shares_given], 0.0)
      shares_given += 1
    }

    owed -= F64(time)
    aim = if goes_down { stretch.end - shares_given } else { stretch.first + shares_given - 1 }
    if is_beyond(aim, draft.layout.station_of[step], goes_down) {
      carry(job, edit draft, step, aim, max_load: min(below_water, slowest - time))
    }
  }
}

// Returns how high a total of work would stand, if all but each station's fixed part could flow.
// It only guides the steps, so rounding can't break a rule.
fn water_level(fixed: [F64], total: F64) -> F64 {
  var flooded = fixed.sorted_by(load => load), work = total
  while flooded.size > 1
      and flooded.last() is some(highest)
      and highest * F64(flooded.size) > work {
    decreases flooded.size

    work -= highest
    _ = flooded.pop()
  }

  work / F64(flooded.size)
}
