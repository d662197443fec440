// Why smoothing ends, and why a shift leaves no station empty.

part of smoothing

proof fn fewer_choices(
  now: Choices,
  before: Choices,
  job: Job,
  layout: Layout,
  step: Size,
  target: Size,
) {
  require now.narrows(before, job, layout, step, target),
    before.has(target),
    target < layout.loads.size
  claim now.count(layout) < before.count(layout)

  fewer_of(range_list(0, layout.loads.size), now, before, target)

  // The target is among those that are counted. Saying where spares the prover a long search.
  prove range_list(0, layout.loads.size)[target] == target
  prove range_list(0, layout.loads.size).has(target)
}

proof fn fewer_of(stations: [Int], now: Choices, before: Choices, target: Int) {
  require every station in stations { before.has(station) or not now.has(station) }
  require before.has(target), not now.has(target)
  claim stations.count(station => now.has(station)) + Int(stations.has(target))
    <= stations.count(station => before.has(station))

  if stations.size > 0 { fewer_of(stations[..stations.size - 1], now, before, target) }
}

// Moving some time from one load to another lowers the sum of their squares, if it's less than the
// gap between them.
proof fn evener(before: [Int], now: [Int], source: Int, target: Int, time: Int) {
  require 0 <= source < before.size,
    0 <= target < before.size,
    0 < time <= before[source] - before[target]
  require now == before
    .with_item_at(source, before[source] - time)
    .with_item_at(target, before[target] + time)
  claim now.sum(load => load * load) + Int(time < before[source] - before[target])
    <= before.sum(load => load * load)
}

// What's been found may go to the target, once no mover is waiting to be looked at.
proof fn all_clear(job: Job, layout: Layout, step: Size, target: Size, found: Set<Size>) {
  require layout.places_all(job),
    step < job.times.size,
    target < layout.loads.size,
    target != layout.station_of[step]
  require every checkpoint in found { is_in_the_way(job, layout, step, target, checkpoint) }
  require every mover in 0..job.times.size {
    if is_moving(mover, step, found) { is_clear(job, layout, step, target, found, [], mover) }
  }

  claim layout.allows(job, step, found, target)

  prove every mover in 0..job.times.size {
    every need in job.needs[mover] { layout.station_of[need] <= layout.station_of[mover] }
  }
}

// A station that has work keeps it, since checkpoints take no time.
proof fn can_be_spared(job: Job, layout: Layout, checkpoints: Set<Size>) {
  require layout.is_complete(job)
  require every checkpoint in checkpoints {
    checkpoint < job.times.size
      and job.times[checkpoint] == 0
      and layout.station_of[checkpoint] < layout.loads.size
      and (layout.loads[layout.station_of[checkpoint]] != 0
        or layout.has_other_step(layout.station_of[checkpoint], checkpoints))
  }

  claim layout.can_spare(checkpoints)
}

// Leveling takes no step from a station outside its stretch.
proof fn still_in_use(
  job: Job,
  before: Layout,
  now: Layout,
  stretch: Stretch,
  steps: [Size],
  station: Size,
) {
  require before.is_complete(job), now.places_all(job), only_differ_in(before, now, stretch, steps)
  require are_movable_in(steps, job, before, stretch.first, stretch.end), station < now.loads.size
  require not stretch.has(station)
    or now.loads[station] > 0
    or any step in steps { now.station_of[step] == station }
  claim now.is_in_use(station)

  if not stretch.has(station) {
    prove before.is_in_use(station)
  } else if now.loads[station] <= 0 {
    prove every step in steps { now.order.has(step) }
  }
}

// A pair lies ahead of the step, which can't be shifted to its station or past it.
proof fn is_out_of_reach(
  job: Job,
  layout: Layout,
  step: Size,
  pair: BlockingPair,
  goes_down: Bool,
) {
  require layout.places_all(job), step < job.times.size, pair.stops(job, step, goes_down)
  claim is_beyond(pair.station(layout, goes_down), layout.station_of[step], goes_down)
  claim pair.station(layout, goes_down) < layout.loads.size
  claim every target in 0..layout.loads.size {
    if layout.can_shift(job, step, target) {
      is_beyond(pair.station(layout, goes_down), target, goes_down)
    }
  }

  is_not_past(job, layout, step, pair.one, goes_down)
  is_not_past(job, layout, step, pair.other, goes_down)

  // Both of the pair would end up at the target.
  movers_clash(job, layout, step, pair.one, pair.other, goes_down)
}
