// Why filling never gets stuck.

part of filling

// It's the first step of the dependency order that hasn't been placed.
proof fn some_step_is_ready(filler: Filler, job: Job) {
  require filler.layout.order.size < job.times.size
  claim any step in 0..job.times.size { filler.can_place(job, step) }

  if job.dependency_order.first_where(step => not filler.layout.order.has(step)) is some(step) {
    // All that it needs is earlier in the order, and so has been placed.
    prove filler.can_place(job, step)
  } else {
    pigeonhole(job.dependency_order, step => step, filler.layout.order)
  }
}

proof fn stays_full(before: Layout, now: Layout, job: Job, station: Int) {
  require before.is_full(job, station), now.extends(before)
  claim now.is_full(job, station)
}
