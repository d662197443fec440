// What follows from a station's load.

part of layout

// A step isn't the only work at a station that has more work than that step.
proof fn has_company(order: [Size], station_of: [Size], times: [Int], step: Size) {
  require step < station_of.size, step < times.size, times[step] >= 0
  require every j in 0..order.size {
    every i in 0..j { order[i] != order[j] }
  }

  require times[step] < work_at(station_of[step], order, station_of, times)
  claim any other in order {
    other != step and station_of.get(other) == station_of[step] and (times.get(other) else 0) > 0
  }
}

// The step's own station has other work, and the rest have a step that isn't taken along.
proof fn stays_in_use(
  job: Job,
  before: Layout,
  now: Layout,
  step: Size,
  checkpoints: Set<Size>,
  target: Size,
  station: Size,
) {
  require before.places_all(job),
    now.order == before.order,
    now.has_moved(before, step, checkpoints, target)
  require step < job.times.size, job.times[step] < before.loads[before.station_of[step]]
  require every checkpoint in checkpoints { job.times.get(checkpoint) == 0 }
  require before.has_other_step(station, checkpoints)
  claim now.is_in_use(station)

  if station == before.station_of[step] {
    has_company(before.order, before.station_of, job.times, step)
  }
}

// Links put steps in each other's way.

pub proof fn cannot_pass_itself(job: Job, step: Size, goes_down: Bool) {
  require step < job.times.size
  claim cannot_pass(job, step, step, goes_down)
}

pub proof fn cannot_pass_link(job: Job, step: Size, other: Size, goes_down: Bool) {
  require is_link_ahead(job, step, other, goes_down)
  claim cannot_pass(job, step, other, goes_down)
}

// What's in the way of a step's obstacle is in the step's way too. If either of the two is a link,
// it isn't the step itself, since there are no circles.
pub proof fn cannot_pass_further(job: Job, step: Size, middle: Size, last: Size, goes_down: Bool) {
  require cannot_pass(job, step, middle, goes_down), cannot_pass(job, middle, last, goes_down)
  claim cannot_pass(job, step, last, goes_down)
  claim if is_link_ahead(job, step, middle, goes_down)
      or is_link_ahead(job, middle, last, goes_down) {
    last != step
  }

  spec ranks = Placement { station_of: range_list(0, job.times.size).map(each => rank(job, each)) }
  prove every later in 0..job.times.size {
    every need in job.needs[later] { rank(job, need) < rank(job, later) }
  } by {
    ranks_rise(job, need, later)
  }

  prove ranks.is_in_order(job)
  keeps_behind(job, step, middle, goes_down, ranks)
  keeps_behind(job, middle, last, goes_down, ranks)
}

spec fn rank(job: Job, step: Int) -> Int {
  job.dependency_order.find_where(each => each == step) else 0
}

proof fn ranks_rise(job: Job, need: Size, later: Size) {
  require later < job.times.size, job.needs[later].has(need)
  claim rank(job, need) < rank(job, later)
}

proof fn keeps_behind(job: Job, step: Size, other: Size, goes_down: Bool, placement: Placement) {
  require cannot_pass(job, step, other, goes_down), placement.is_in_order(job)
  claim step < job.times.size and other < job.times.size
  claim if goes_down {
    placement.station_of[step] <= placement.station_of[other]
  } else {
    placement.station_of[step] >= placement.station_of[other]
  }
}

// The layout itself is in order.
pub proof fn is_not_past(job: Job, layout: Layout, step: Size, other: Size, goes_down: Bool) {
  require layout.places_all(job), cannot_pass(job, step, other, goes_down)
  claim step < job.times.size and other < job.times.size
  claim not is_beyond(layout.station_of[step], layout.station_of[other], goes_down)

  spec own = Placement { station_of: layout.station_of.map(station => Int(station)) }
  prove own.is_in_order(job)
  keeps_behind(job, step, other, goes_down, own)
}

// Each of these gives a reason why a step can't be shifted to some stations.

pub proof fn clash_is_waiting(
  job: Job,
  layout: Layout,
  step: Size,
  mover: Size,
  other: Size,
  goes_down: Bool,
) {
  require layout.station_of.size == job.times.size,
    mover < job.times.size,
    job.clashes[mover].has(other)
  require mover == step
    or (cannot_pass(job, step, mover, goes_down)
      and is_beyond(layout.station_of[other], layout.station_of[mover], goes_down))
  claim not layout.can_shift(job, step, layout.station_of[other])
}

pub proof fn movers_clash(
  job: Job,
  layout: Layout,
  step: Size,
  one: Size,
  other: Size,
  goes_down: Bool,
) {
  require layout.station_of.size == job.times.size,
    one < job.times.size,
    job.clashes[one].has(other)
  require cannot_pass(job, step, one, goes_down), cannot_pass(job, step, other, goes_down)
  claim every target in 0..layout.loads.size {
    if is_beyond(target, layout.station_of[one], goes_down)
        and is_beyond(target, layout.station_of[other], goes_down) {
      not layout.can_shift(job, step, target)
    }
  }
}

pub proof fn station_would_be_empty(
  job: Job,
  layout: Layout,
  step: Size,
  station: Size,
  goes_down: Bool,
) {
  require station < layout.loads.size
  require every other, own in layout.station_of {
    if own == station { other != step and cannot_pass(job, step, other, goes_down) }
  }

  claim every target in 0..layout.loads.size {
    if is_beyond(target, station, goes_down) { not layout.can_shift(job, step, target) }
  }
}
