// The ranked positional weight method. It fills one station at a time, always with the heaviest
// step that's ready, fits, and is compatible with those already there.

import ./job { Job }
import ./layout { Layout }
import ./ready { ReadySteps }
import ./weights

pub fn fill(job: Job) -> Layout {
  var filler = Filler.new(job)
  for step in 0..job.step_count() { filler.offer(job, step) }
  while filler.layout.order.size < job.step_count() {
    placed_before = filler.layout.order.size
    filler.fill_station(job)
    if filler.layout.order.size == placed_before {
      panic("with no circle some step is ready, and any step fits an empty station")
    }
  }

  filler.layout
}

type Filler {
  // A step's station means nothing until it's placed.
  layout: Layout,
  is_placed: List<Bool>,
  // For each step, how many of its needs are known to be placed, counting from the first.
  needs_met: List<Size>,
  // For each step, the latest station that holds a step that it clashes with.
  barred_from: List<Size?>,
  ready: ReadySteps,
}

fn Filler.new(job: Job) -> Filler {
  count = job.step_count()
  Filler {
    layout: Layout { order: [], station_of: List.filled(count, Size(0)), loads: [] },
    is_placed: List.filled(count, false),
    needs_met: List.filled(count, Size(0)),
    barred_from: List<Size?>.filled(count, none),
    ready: ReadySteps.new(weights.heaviest_first(job)),
  }
}

// Opens a station at the end of the line, and adds steps until no more can go in.
fn Filler.fill_station(edit self, job: Job) {
  station = @layout.loads.size
  @layout.loads.push(0)
  var set_aside = List<Size>()
  while @ready.pop_fitting(job.cycle_time - @layout.loads[station]) is some(step) {
    if @barred_from[step] == station {
      set_aside.push(step)
    } else {
      @place(job, step, station)
      for follower in job.followers[step] { @offer(job, follower) }
    }
  }

  for step in set_aside { @offer(job, step) }
}

fn Filler.place(edit self, job: Job, step: Size, station: Size) {
  @layout.order.push(step)
  @layout.station_of[step] = station
  @layout.loads[station] += job.times[step]
  @is_placed[step] = true
  for other in job.clashes[step] { @barred_from[other] = station }
}

// Makes a step ready, if it's still to be placed and all that it needs has been.
fn Filler.offer(edit self, job: Job, step: Size) {
  needs = job.needs[step]
  var met = @needs_met[step]
  while met < needs.size and @is_placed[needs[met]] { met += 1 }
  @needs_met[step] = met
  if met == needs.size and not @is_placed[step] { @ready.add(step, job.times[step]) }
}
