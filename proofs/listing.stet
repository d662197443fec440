// Why listing never gets stuck, and why a new order leaves the rest of a layout as good as it was.

part of listing

// Of the steps left up to this station, the first in the layout's own order would be ready.
proof fn station_is_done(lister: Lister, job: Job, layout: Layout, station: Int) {
  require layout.places_all(job), lister.is_sound(job, layout), lister.offers_all(job)
  require every step in 0..job.times.size { not lister.ready.has_at_most(step, station) }
  claim lister.has_listed_before(layout, station + 1)

  if layout.order.first_where(
    step => layout.station_of[step] <= station and not lister.order.has(step)
  ) is some(step) {
    prove can_follow(step, lister.order, job)
  }
}

proof fn stays_complete(job: Job, before: Layout, now: Layout) {
  require before.is_complete(job), now.station_of == before.station_of, now.loads == before.loads
  require are_first_choices(now.order, job, now.station_of)
  require every step in 0..job.times.size { now.order.has(step) }
  claim now.is_complete(job)

  prove now.fits(job) and now.has_no_repeats()
  prove every step in now.order + before.order {
    now.order.count_of(step) == before.order.count_of(step)
  } by {
    // Both orders have each step once, so they give each station the same load.
    counts_once(now.order, step)
    counts_once(before.order, step)
  }

  prove every station in 0..now.loads.size {
    work_at(station, now.order, now.station_of, job.times)
      == work_at(station, before.order, now.station_of, job.times)
  } by {
    permutation_sum(now.order, before.order, step => if now.station_of.get(step) == station {
      job.times.get(step) else 0
    } else {
      0
    })
  }
}

proof fn counts_once(order: [Size], step: Size) {
  require every j in 0..order.size {
    every i in 0..j { order[i] != order[j] }
  }

  claim order.count_of(step) == Int(order.has(step))
}

proof fn stays_settled(job: Job, before: Layout, now: Layout, step: Size) {
  require now.station_of == before.station_of, now.loads == before.loads
  claim if before.is_settled(job, step) { now.is_settled(job, step) }
}

proof fn first_choices_go_by_number(job: Job, layout: Layout) {
  require layout.is_sound(job), are_first_choices(layout.order, job, layout.station_of)
  claim layout.goes_by_number(job)
}
