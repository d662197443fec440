// What follows from a station's load.

part of layout

// A step isn't the only work at a station that has more work than that step.
proof fn has_company(order: [Size], station_of: [Size], times: [Int], step: Size) {
  require step < station_of.size, step < times.size, times[step] >= 0
  require every j in 0..order.size {
    every i in 0..j { order[i] != order[j] }
  }

  require times[step] < work_at(station_of[step], order, station_of, times)
  claim any other in order {
    other != step and station_of.get(other) == station_of[step] and (times.get(other) else 0) > 0
  }
}

// The step's own station has other work, and the rest have a step that isn't taken along.
pub proof fn stays_in_use(
  job: Job,
  before: Layout,
  now: Layout,
  step: Size,
  checkpoints: Set<Size>,
  target: Size,
  station: Size,
) {
  require before.places_all(job),
    now.order == before.order,
    now.has_moved(before, step, checkpoints, target)
  require step < job.times.size, job.times[step] < before.loads[before.station_of[step]]
  require every checkpoint in checkpoints { job.times.get(checkpoint) == 0 }
  require before.has_other_step(station, checkpoints)
  claim now.is_in_use(station)

  if station == before.station_of[step] {
    has_company(before.order, before.station_of, job.times, step)
  }
}

// Links put steps in each other's way.

pub proof fn cannot_pass_itself(job: Job, step: Size, goes_down: Bool) {
  require step < job.times.size
  claim cannot_pass(job, step, step, goes_down)
}

pub proof fn cannot_pass_link(job: Job, step: Size, other: Size, goes_down: Bool) {
  require is_link_ahead(job, step, other, goes_down)
  claim cannot_pass(job, step, other, goes_down)
}

// What's in the way of a step's obstacle is in the step's way too. If either of the two is a link,
// it isn't the step itself, since there are no circles.
pub proof fn cannot_pass_further(job: Job, step: Size, middle: Size, last: Size, goes_down: Bool) {
  require cannot_pass(job, step, middle, goes_down), cannot_pass(job, middle, last, goes_down)
  claim cannot_pass(job, step, last, goes_down)
  claim if is_link_ahead(job, step, middle, goes_down)
      or is_link_ahead(job, middle, last, goes_down) {
    last != step
  }

  spec ranks = Placement { station_of: range_list(0, job.times.size).map(each => rank(job, each)) }
  prove every later in 0..job.times.size {
    every need in job.needs[later] { rank(job, need) < rank(job, later) }
  } by {
    ranks_rise(job, need, later)
  }

  prove ranks.is_in_order(job)
  keeps_behind(job, step, middle, goes_down, ranks)
  keeps_behind(job, middle, last, goes_down, ranks)
}

spec fn rank(job: Job, step: Int) -> Int {
  job.dependency_order.find_where(each => each == step) else 0
}

proof fn ranks_rise(job: Job, need: Size, later: Size) {
  require later < job.times.size, job.needs[later].has(need)
  claim rank(job, need) < rank(job, later)
}

proof fn keeps_behind(job: Job, step: Size, other: Size, goes_down: Bool, placement: Placement) {
  require cannot_pass(job, step, other, goes_down), placement.is_in_order(job)
  claim step < job.times.size and other < job.times.size
  claim if goes_down {
    placement.station_of[step] <= placement.station_of[other]
  } else {
    placement.station_of[step] >= placement.station_of[other]
  }
}

// The layout itself is in order.
pub proof fn is_not_past(job: Job, layout: Layout, step: Size, other: Size, goes_down: Bool) {
  require layout.places_all(job), cannot_pass(job, step, other, goes_down)
  claim step < job.times.size and other < job.times.size
  claim not is_beyond(layout.station_of[step], layout.station_of[other], goes_down)

  spec own = Placement { station_of: layout.station_of.map(station => Int(station)) }
  prove own.is_in_order(job)
  keeps_behind(job, step, other, goes_down, own)
}

// Each of these gives a reason why a step can't be shifted to some stations.

pub proof fn clash_is_waiting(
  job: Job,
  layout: Layout,
  step: Size,
  mover: Size,
  other: Size,
  goes_down: Bool,
) {
  require layout.station_of.size == job.times.size,
    mover < job.times.size,
    job.clashes[mover].has(other)
  require mover == step
    or (cannot_pass(job, step, mover, goes_down)
      and is_beyond(layout.station_of[other], layout.station_of[mover], goes_down))
  claim not layout.can_shift(job, step, layout.station_of[other])
}

pub proof fn movers_clash(
  job: Job,
  layout: Layout,
  step: Size,
  one: Size,
  other: Size,
  goes_down: Bool,
) {
  require layout.station_of.size == job.times.size,
    one < job.times.size,
    job.clashes[one].has(other)
  require cannot_pass(job, step, one, goes_down), cannot_pass(job, step, other, goes_down)
  claim every target in 0..layout.loads.size {
    if not is_beyond(layout.station_of[one], target, goes_down)
        and not is_beyond(layout.station_of[other], target, goes_down) {
      not layout.can_shift(job, step, target)
    }
  }
}

pub proof fn station_would_be_empty(
  job: Job,
  layout: Layout,
  step: Size,
  station: Size,
  goes_down: Bool,
) {
  require station < layout.loads.size
  require every other, own in layout.station_of {
    if own == station { other != step and cannot_pass(job, step, other, goes_down) }
  }

  claim every target in 0..layout.loads.size {
    if is_beyond(target, station, goes_down) { not layout.can_shift(job, step, target) }
  }
}

// If no step is too long, there's a line that gives each a station of its own.
pub proof fn one_step_each(job: Job, cycle_time: Int) {
  require job.fits_in(cycle_time)
  claim not has_no_line(job, job.times.size, cycle_time)

  spec ranks = Placement { station_of: range_list(0, job.times.size).map(each => rank(job, each)) }
  prove every later in 0..job.times.size {
    every need in job.needs[later] { rank(job, need) < rank(job, later) }
  } by {
    ranks_rise(job, need, later)
  }

  prove every step, station in ranks.station_of {
    0 <= station < job.times.size and job.dependency_order[station] == step
  }

  prove every station in ranks.station_of {
    ranks.work_at(station, job.dependency_order, job.times) <= cycle_time
  } by {
    works_alone(ranks, job.dependency_order, job.times, station)
  }

  prove ranks.is_line(job, job.times.size, cycle_time)
}

proof fn works_alone(placement: Placement, order: [Size], times: [Int], station: Int) {
  require 0 <= station < order.size
  require every at, step in order { at == station or placement.station_of.get(step) != station }
  require every time in times { time >= 0 }
  claim placement.work_at(station, order, times) <= (times.get(order[station]) else 0)

  sum_differs_at(
    order,
    station,
    step => if placement.station_of.get(step) == station { times.get(step) else 0 } else { 0 },
    _ => 0,
  )
}

// No step takes longer than its station does.
pub proof fn holds_each_step(job: Job, layout: Layout) {
  require layout.is_complete(job)
  claim job.fits_in(layout.loads.max() else 0) and (layout.loads.max() else 0) <= job.cycle_time

  prove every step, time in job.times { time <= layout.loads[layout.station_of[step]] }
}

// There's no line if a step or the total time doesn't fit.
pub proof fn holds_all_work(job: Job, station_count: Int, cycle_time: Int) {
  require not job.fits_in(cycle_time) or station_count * cycle_time < job.times.sum()
  claim has_no_line(job, station_count, cycle_time)

  order_has_all_work(job)
  prove every placement: Placement {
    if placement.is_line(job, station_count, cycle_time) {
      job.fits_in(cycle_time) and job.times.sum() <= station_count * cycle_time
    }
  } by {
    prove every step, time in job.times { time <= cycle_time }

    first_stations_hold(job, placement, station_count, cycle_time, station_count)
  }
}

proof fn first_stations_hold(
  job: Job,
  placement: Placement,
  station_count: Int,
  cycle_time: Int,
  end: Int,
) {
  decreases end
  require placement.is_line(job, station_count, cycle_time), end >= 0
  claim work_before(placement, end, job.dependency_order, job.times) <= end * cycle_time

  if end > 0 {
    first_stations_hold(job, placement, station_count, cycle_time, end - 1)
  }
}

spec fn work_before(placement: Placement, end: Int, steps: [Size], times: [Int]) -> Int {
  steps.sum(step => if placement.station_of.get(step) is some(station) and 0 <= station < end {
    times.get(step) else 0
  } else {
    0
  })
}
