// Why the checkpoints that are gathered may go along, and leave no station empty.

part of checkpoints

// What's been found may go to the target, once no mover is waiting to be looked at.
proof fn all_clear(job: Job, layout: Layout, step: Size, target: Size, found: Set<Size>) {
  require layout.places_all(job),
    step < job.times.size,
    target < layout.loads.size,
    target != layout.station_of[step]
  require every checkpoint in found { is_in_the_way(job, layout, step, target, checkpoint) }
  require every mover in 0..job.times.size {
    if is_moving(mover, step, found) { is_clear(job, layout, step, target, found, [], mover) }
  }

  claim layout.allows(job, step, found, target)

  prove every mover in 0..job.times.size {
    every need in job.needs[mover] { layout.station_of[need] <= layout.station_of[mover] }
  }
}

// A station that has work keeps it, since checkpoints take no time.
pub proof fn can_be_spared(job: Job, layout: Layout, checkpoints: Set<Size>) {
  require layout.is_complete(job)
  require every checkpoint in checkpoints {
    checkpoint < job.times.size
      and job.times[checkpoint] == 0
      and layout.station_of[checkpoint] < layout.loads.size
      and (layout.loads[layout.station_of[checkpoint]] != 0
        or layout.has_other_step(layout.station_of[checkpoint], checkpoints))
  }

  claim layout.can_spare(checkpoints)
}
