// Which station does each step, by number.

part proofs/layout

import ./job { Job, order_has_all_work }

pub data Layout {
  // The steps in the order that they were placed, which is the order to do them in at a station.
  order: List<Size>,
  station_of: List<Size>,
  // The total time of each station's steps.
  loads: List<Int>,
}

// The largest load, or 0 if there are no stations.
pub fn Layout.pace(self) -> Int { @loads.max() else 0 }

// Moves a step and some checkpoints to another station, even if that leaves theirs empty.
pub fn Layout.reassign(edit self, job: Job, step: Size, checkpoints: Set<Size>, target: Size) {
  proved require @places_all(job) and @allows(job, step, checkpoints, target)
  proved require target != @station_of[step] and @loads[target] + job.times[step] <= job.cycle_time
  claim @places_all(job) and @has_moved(old self, step, checkpoints, target)
  claim @loads.size == old @loads.size and every station, load in @loads {
    if station == target {
      load == (old @loads)[station] + job.times[step]
    } else if station == (old @station_of)[step] {
      load == (old @loads)[station] - job.times[step]
    } else {
      load == (old @loads)[station]
    }
  }

  source = @station_of[step]
  @station_of[step] = target
  @loads[source] -= job.times[step]
  @loads[target] += job.times[step]
  for checkpoint in checkpoints {
    invariant @station_of.size == job.times.size and @has_true_loads(job)
    invariant every other, station in @station_of {
      station
        == if other == step or (checkpoints.has(other) and not _rest.has(other)) {
          target
        } else {
          (old @station_of)[other]
        }
    }

    @station_of[checkpoint] = target
  }
}

// Whether a station is past another, for a step that's going down or up the line.
pub fn is_beyond(station: Size, other: Size, goes_down: Bool) -> Bool {
  if goes_down { station > other } else { station < other }
}

// Whether a step and these checkpoints would be in order at a station, and clash with nothing.
pub spec fn Layout.allows(
  self,
  job: Job,
  step: Size,
  checkpoints: Set<Size>,
  station: Size,
) -> Bool {
  @station_of.size == job.times.size
    and step < job.times.size
    and station < @loads.size
    and (every checkpoint in checkpoints {
      checkpoint < job.times.size and job.times[checkpoint] == 0
    })
    and every mover in 0..job.times.size {
      if is_moving(mover, step, checkpoints) {
        (every need in job.needs[mover] {
          is_moving(need, step, checkpoints) or @station_of[need] <= station
        })
          and (every follower in job.followers[mover] {
            is_moving(follower, step, checkpoints) or station <= @station_of[follower]
          })
          and every other in job.clashes[mover] {
            not is_moving(other, step, checkpoints) and @station_of[other] != station
          }
      }
    }
}

// Whether each station has a step other than these.
pub spec fn Layout.can_spare(self, checkpoints: Set<Size>) -> Bool {
  every station in 0..@loads.size { @has_other_step(station, checkpoints) }
}

pub spec fn Layout.has_other_step(self, station: Int, checkpoints: Set<Size>) -> Bool {
  any step, own in @station_of { own == station and not checkpoints.has(step) }
}

// Whether the step and the checkpoints are at the target, and the rest are where they were.
pub spec fn Layout.has_moved(
  self,
  before: Layout,
  step: Size,
  checkpoints: Set<Size>,
  target: Size,
) -> Bool {
  @station_of.size == before.station_of.size and every other, station in @station_of {
    station == if is_moving(other, step, checkpoints) { target } else { before.station_of[other] }
  }
}

pub spec fn is_moving(other: Size, step: Size, checkpoints: Set<Size>) -> Bool {
  other == step or checkpoints.has(other)
}

// Whether no station that may take the step would be left quieter than the step's own is now.
pub spec fn Layout.is_settled(self, job: Job, step: Size) -> Bool {
  step < job.times.size and every station, load in @loads {
    if @can_shift(job, step, station) and job.times[step] > 0 {
      load + job.times[step] >= (@loads.get(@station_of[step]) else 0)
    }
  }
}

// A station for each step, by number, which a proof only supposes.
pub spec data Placement { station_of: List<Int> }

// Whether there's any way to move a step to a station, with some checkpoints, and keep the rules.
pub spec fn Layout.can_shift(self, job: Job, step: Size, target: Int) -> Bool {
  opaque

  any moved: Placement { @is_shift(job, step, target, moved) }
}

// Whether only the step and some checkpoints have moved, all to the target. They're in order and
// clash with nothing, and no station has lost all its steps unless it's the step's own.
pub spec fn Layout.is_shift(self, job: Job, step: Size, target: Int, moved: Placement) -> Bool {
  step < job.times.size
    and @station_of.size == job.times.size
    and moved.is_in_order(job)
    and moved.station_of[step] == target
    and (every other, station in moved.station_of {
      other == step
        or station == @station_of[other]
        or (job.times[other] == 0 and station == target)
    })
    and (every one, station in moved.station_of {
      every other in job.clashes[one] { moved.station_of[other] != station }
    })
    and every station in 0..@loads.size {
      any other, own in @station_of {
        own == station and (other == step or moved.station_of[other] == station)
      }
    }
}

pub spec fn Placement.is_in_order(self, job: Job) -> Bool {
  @station_of.size == job.times.size and every step, station in @station_of {
    every need in job.needs[step] { @station_of[need] <= station }
  }
}

// Whether it fits the crew, no line that does is faster, and none that's as fast is shorter.
pub spec fn Layout.is_best(self, job: Job, crew: Int) -> Bool {
  pace = @loads.max() else 0

  @loads.size <= crew
    and has_no_line(job, crew, pace - 1)
    and has_no_line(job, @loads.size - 1, pace)
}

// Whether no line of at most that many stations can keep the cycle time.
pub spec fn has_no_line(job: Job, station_count: Int, cycle_time: Int) -> Bool {
  every placement: Placement { not placement.is_line(job, station_count, cycle_time) }
}

// Whether it keeps the rules with that many stations, of which some may be empty.
pub spec fn Placement.is_line(self, job: Job, station_count: Int, cycle_time: Int) -> Bool {
  station_count >= 0
    and cycle_time >= 0
    and @is_in_order(job)
    and every step, station in @station_of {
      0 <= station < station_count
        and @work_at(station, job.dependency_order, job.times) <= cycle_time
        and every other in job.clashes[step] { @station_of[other] != station }
    }
}

pub spec fn Placement.work_at(self, station: Int, steps: [Size], times: [Int]) -> Int {
  steps.sum(step => if @station_of.get(step) == station { times.get(step) else 0 } else { 0 })
}

// Whether no line lets a step get past the other, going down or up. So the other is the step
// itself, or is linked to it through any number of steps.
pub spec fn cannot_pass(job: Job, step: Size, other: Size, goes_down: Bool) -> Bool {
  opaque

  step < job.times.size and other < job.times.size and every placement: Placement {
    if placement.is_in_order(job) {
      if goes_down {
        placement.station_of[step] <= placement.station_of[other]
      } else {
        placement.station_of[step] >= placement.station_of[other]
      }
    }
  }
}

// Whether the other directly depends on the step, or going up the line, the step on it.
pub spec fn is_link_ahead(job: Job, step: Size, other: Size, goes_down: Bool) -> Bool {
  step < job.times.size
    and if goes_down { job.followers[step].has(other) } else { job.needs[step].has(other) }
}

// Whether the steps that have been placed so far keep the rules.
pub spec fn Layout.is_sound(self, job: Job) -> Bool {
  @fits(job)
    and @has_no_repeats()
    and @keeps_order(job)
    and @keeps_apart(job)
    and @has_true_loads(job)
    and every load in @loads { load <= job.cycle_time }
}

// Whether it's sound, and has every step.
pub spec fn Layout.places_all(self, job: Job) -> Bool {
  @is_sound(job) and every step in 0..job.times.size { @order.has(step) }
}

// Whether it's sound, and has every step and no empty station.
pub spec fn Layout.is_complete(self, job: Job) -> Bool {
  @places_all(job) and every station in 0..@loads.size { @is_in_use(station) }
}

pub spec fn Layout.is_in_use(self, station: Int) -> Bool {
  any step in @order { @station_of.get(step) == station }
}

// Whether the order takes one station's steps after another's, as it does before any shift.
pub spec fn Layout.goes_down_the_line(self) -> Bool {
  every j, later in @order {
    every i in 0..j {
      (@station_of.get(@order[i]) else 0) <= (@station_of.get(later) else 0)
    }
  }
}

// Whether a step only follows a later-numbered one at its station if it was still waiting, for that
// one or for another there.
pub spec fn Layout.goes_by_number(self, job: Job) -> Bool {
  @fits(job) and every j, later in @order {
    every i in 0..j {
      if @station_of[@order[i]] == @station_of[later] and later < @order[i] {
        any k in i..j {
          job.needs[later].has(@order[k]) and @station_of[@order[k]] == @station_of[later]
        }
      }
    }
  }
}

// Whether no further step could be done at the station, after those that are there.
pub spec fn Layout.is_full(self, job: Job, station: Int) -> Bool {
  0 <= station < @loads.size and every step in 0..job.times.size {
    @is_done_by(step, station)
      or (any need in job.needs[step] { not @is_done_by(need, station) })
      or @has_clash_at(job, step, station)
      or @loads[station] + job.times[step] > job.cycle_time
  }
}

// Whether the step has been placed at this station or an earlier one.
pub spec fn Layout.is_done_by(self, step: Size, station: Int) -> Bool {
  @order.has(step) and @station_of.get(step) is some(own) and own <= station
}

// Whether a step that this one clashes with has been placed at the station.
pub spec fn Layout.has_clash_at(self, job: Job, step: Size, station: Int) -> Bool {
  step < job.times.size
    and any other in job.clashes[step] { @order.has(other) and @station_of.get(other) == station }
}

// Whether it's the earlier layout, with any further steps at further stations.
pub spec fn Layout.extends(self, earlier: Layout) -> Bool {
  earlier.order.is_prefix_of(@order)
    and earlier.loads.is_prefix_of(@loads)
    and every step in @order {
      if earlier.order.has(step) {
        @station_of.get(step) == earlier.station_of.get(step)
      } else {
        @station_of.get(step) is some(station) and station >= earlier.loads.size
      }
    }
}

// Whether all its numbers refer to steps and stations that exist.
pub spec fn Layout.fits(self, job: Job) -> Bool {
  @station_of.size == job.times.size
    and every step in @order { step < job.times.size and @station_of[step] < @loads.size }
}

pub spec fn Layout.has_no_repeats(self) -> Bool {
  every j in 0..@order.size {
    every i in 0..j { @order[i] != @order[j] }
  }
}

pub spec fn Layout.keeps_order(self, job: Job) -> Bool {
  @fits(job) and every at, step in @order {
    every need in job.needs[step] {
      @order[..at].has(need) and @station_of[need] <= @station_of[step]
    }
  }
}

pub spec fn Layout.keeps_apart(self, job: Job) -> Bool {
  @fits(job) and every step in @order {
    every other in job.clashes[step] {
      if @order.has(other) { @station_of[other] != @station_of[step] }
    }
  }
}

pub spec fn Layout.has_true_loads(self, job: Job) -> Bool {
  every station, load in @loads { load == work_at(station, @order, @station_of, job.times) }
}

// The total time of those of `steps` that are at a station.
pub spec fn work_at(station: Int, steps: [Size], station_of: [Size], times: [Int]) -> Int {
  steps.sum(step => if station_of.get(step) == station { times.get(step) else 0 } else { 0 })
}

pub spec fn is_loose(job: Job, step: Size) -> Bool {
  step < job.times.size and job.needs[step].is_empty() and job.followers[step].is_empty()
}

// Whether it's a line of the same stations and order, and no slower.
pub spec fn is_smoothed_from(job: Job, before: Layout, now: Layout) -> Bool {
  now.is_complete(job)
    and now.order == before.order
    and now.loads.size == before.loads.size
    and is_no_slower(now.loads, before.loads)
    and keeps_loose_checkpoints(job, before, now)
}

// Whether the checkpoints that have no dependencies either way are where they were.
pub spec fn keeps_loose_checkpoints(job: Job, before: Layout, now: Layout) -> Bool {
  every step, time in job.times {
    if time == 0 and is_loose(job, step) { now.station_of.get(step) == before.station_of.get(step) }
  }
}

// Whether no load is more than the largest was before.
pub spec fn is_no_slower(loads: [Int], before: [Int]) -> Bool {
  every load in loads {
    any earlier in before { load <= earlier }
  }
}
