// The ranked positional weight method. It fills one station at a time, always with the heaviest
// step that's ready, fits, and is compatible with those already there.

part proofs/filling

import ./checklist { Checklist, can_follow }
import ./job { Job }
import ./layout { Layout }
import ./ready { ReadySteps }
import ./weights

pub fn fill(job: Job) -> Layout { fill_by_rank(job, weights.heaviest_first(job)) }

// Ranking is the slow part, and is the same for any cycle time, so a caller that tries several can
// do it once.
pub fn fill_by_rank(job: Job, take by_rank: List<Size>) -> Layout {
  proved require weights.is_ranking(by_rank, job)
  claim result.is_complete(job) and result.goes_down_the_line()
  claim every station in 0..result.loads.size { result.is_full(job, station) }
  claim terminates

  var filler = Filler.new(job, by_rank)
  while filler.layout.order.size < job.step_count() {
    // Each station so far has a step, and could take no more.
    invariant every station in 0..filler.layout.loads.size { filler.layout.is_in_use(station) }
    invariant every station in 0..filler.layout.loads.size { filler.layout.is_full(job, station) }
    decreases job.step_count() - filler.layout.order.size

    proof some_step_is_ready(filler, job)
    spec before = filler.layout
    filler.fill_station(job)
    prove every station in 0..before.loads.size { filler.layout.is_full(job, station) } by {
      stays_full(before, filler.layout, job, station)
    }
  }

  proof pigeonhole_in_range(filler.layout.order, step => step, 0, job.step_count())
  filler.layout
}

type Filler {
  // A step's station means nothing until it's placed.
  layout: Layout,
  placed: Checklist,
  // For each step, the latest station that holds a step that it clashes with.
  barred_from: List<Size?>,
  ready: ReadySteps,
}

fn Filler.new(job: Job, take by_rank: List<Size>) -> Filler {
  proved require weights.is_ranking(by_rank, job)
  claim result.is_sound(job) and result.offers_all_but(job, []) and result.layout.loads.is_empty()

  count = job.step_count()
  var filler = Filler {
    layout: Layout { order: [], station_of: List.filled(count, Size(0)), loads: [] },
    placed: Checklist.new(job),
    barred_from: List<Size?>.filled(count, none),
    ready: ReadySteps.new(by_rank),
  }

  for step in 0..count {
    invariant every done in 0..step { filler.offers(job, done) }

    filler.offer(job, step)
  }

  filler
}

// Opens a station at the end of the line, and adds steps until no more can go in.
fn Filler.fill_station(edit self, job: Job) {
  proved require @is_sound(job) and @offers_all_but(job, [])
  proved require any step in 0..job.times.size { @can_place(job, step) }
  claim @is_sound(job) and @offers_all_but(job, [])
  claim @layout.loads.size == old @layout.loads.size + 1 and @layout.extends(old @layout)
  claim @layout.order.size > old @layout.order.size and @layout.is_in_use(old @layout.loads.size)
  claim @layout.is_full(job, old @layout.loads.size)
  claim terminates

  station = @layout.loads.size
  @layout.loads.push(0)
  var set_aside = List<Size>()
  while @ready.pop_fitting(job.cycle_time - @layout.loads[station]) is some(step) {
    invariant @is_sound(job) and @layout.loads.size == station + 1
    invariant @offers_all_but(job, set_aside) and @layout.extends(old @layout)
    invariant every aside in set_aside { aside < job.times.size and @barred_from[aside] == station }
    invariant if @layout.order.size == old @layout.order.size {
      @layout.order == old @layout.order and @layout.loads[station] == 0 and set_aside.is_empty()
    } else {
      @layout.is_in_use(station)
    }

    decreases (job.times.size - @layout.order.size, @ready.size())

    if @barred_from[step] == station {
      prove @layout.has_clash_at(job, step, station) and @layout.is_in_use(station)
      set_aside.push(step)
    } else {
      @place(job, step, station)
      proof pigeonhole_in_range(@layout.order, each => each, 0, job.times.size)
      @offer_each(job, job.followers[step])
    }
  }

  @offer_each(job, set_aside)
}

fn Filler.place(edit self, job: Job, step: Size, station: Size) {
  proved require @is_sound(job) and @layout.loads.size == station + 1
  proved require @can_place(job, step) and @ready.time_of(step) is none
  proved require @barred_from[step] != station
    and @layout.loads[station] + job.times[step] <= job.cycle_time
  claim @is_sound(job) and @layout.loads.size == station + 1
  claim @layout.order.size == old @layout.order.size + 1 and @layout.is_in_use(station)
  claim every other, latest in old @barred_from {
    latest != station or @barred_from[other] == station
  }

  @layout.order.push(step)
  @layout.station_of[step] = station
  @layout.loads[station] += job.times[step]
  @placed.tick(step)
  bar(edit @barred_from, job.clashes[step], station)
}

fn bar(edit barred_from: List<Size?>, steps: [Size], station: Size) {
  claim barred_from.size == old barred_from.size
  claim every step, latest in barred_from {
    latest == if steps.has(step) { some(station) } else { (old barred_from)[step] }
  }

  for step in steps { barred_from[step] = station }
}

fn Filler.offer_each(edit self, job: Job, steps: [Size]) {
  proved require @is_sound(job) and every step in steps { step < job.times.size }
  claim @is_sound(job) and @layout == old @layout and @barred_from == old @barred_from
  claim every step in 0..job.times.size {
    if steps.has(step) or (old self).offers(job, step) { @offers(job, step) }
  }

  for step in steps { @offer(job, step) }
}

// Makes a step ready, if it's still to be placed and all that it needs has been.
fn Filler.offer(edit self, job: Job, step: Size) {
  proved require @is_sound(job) and step < job.times.size
  claim @is_sound(job) and @layout == old @layout and @barred_from == old @barred_from
  claim every other in 0..job.times.size {
    if other == step or (old self).offers(job, other) { @offers(job, other) }
  }

  if @placed.is_ready(job, step) { @ready.add(step, job.times[step]) }
}

// Whether the layout is sound, and the other fields agree with it.
spec fn Filler.is_sound(self, job: Job) -> Bool {
  @layout.is_sound(job)
    and @layout.goes_down_the_line()
    and @placed.agrees_with(job, @layout.order)
    and @knows_bars(job)
    and @bars_only_clashes(job)
    and @offers_only_ready(job)
}

// Whether each step is barred from the last station if it clashes with one that's there.
spec fn Filler.knows_bars(self, job: Job) -> Bool {
  @layout.fits(job) and @barred_from.size == job.times.size and every step in @layout.order {
    if @layout.station_of[step] == @layout.loads.size - 1 {
      every other in job.clashes[step] { @barred_from[other] == @layout.station_of[step] }
    }
  }
}

spec fn Filler.bars_only_clashes(self, job: Job) -> Bool {
  @barred_from.size == job.times.size and every step, latest in @barred_from {
    if latest is some(station) { @layout.has_clash_at(job, step, station) }
  }
}

spec fn Filler.offers_all_but(self, job: Job, set_aside: [Size]) -> Bool {
  every step in 0..job.times.size { set_aside.has(step) or @offers(job, step) }
}

// Whether the step is among the ready ones, if it should be.
spec fn Filler.offers(self, job: Job, step: Size) -> Bool {
  not @can_place(job, step) or @ready.time_of(step) is not none
}

spec fn Filler.offers_only_ready(self, job: Job) -> Bool {
  @ready.step_count() == job.times.size and every step: Size {
    if @ready.time_of(step) is some(time) { @can_place(job, step) and time == job.times[step] }
  }
}

spec fn Filler.can_place(self, job: Job, step: Size) -> Bool {
  can_follow(step, @layout.order, job)
}
