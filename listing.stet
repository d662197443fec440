// Lists each station's steps in the order that the caller gave them, as far as they can be done in
// that order.

part proofs/listing

import ./checklist { Checklist, can_follow }
import ./job { Job }
import ./layout { Layout, work_at }
import ./min_tree { MinTree }

// Changes only the layout's order. Each station in turn lists the first of its steps that isn't
// waiting for another, until it has none left.
pub fn keep_given_order(job: Job, edit layout: Layout) {
  proved require layout.is_complete(job)
  claim layout.station_of == old layout.station_of and layout.loads == old layout.loads
  claim layout.is_complete(job) and layout.goes_by_number(job)
  claim every step in 0..job.times.size {
    if (old layout).is_settled(job, step) { layout.is_settled(job, step) }
  } by {
    stays_settled(job, old layout, layout, step)
  }

  claim every station in 0..layout.loads.size {
    if (old layout).is_full(job, station) { layout.is_full(job, station) }
  }

  claim terminates

  var lister = Lister.new(job, layout)
  for station in 0..layout.loads.size {
    // Earlier stations have no steps left, so the search below finds only this one's.
    invariant lister.is_sound(job, layout) and lister.offers_all(job)
    invariant lister.has_listed_before(layout, station)

    while lister.ready.find_at_most(station) is some(step) {
      decreases job.step_count() - lister.order.size

      lister.list(job, layout, step)
      proof pigeonhole_in_range(lister.order, each => each, 0, job.times.size)
    }

    proof station_is_done(lister, job, layout, station)
  }

  spec before = layout
  layout.order = lister.order
  proof stays_complete(job, before, layout)
  proof first_choices_go_by_number(job, layout)
}

type Lister {
  order: List<Size>,
  listed: Checklist,
  // For each step, its station if it could be listed next, and otherwise none.
  ready: MinTree,
}

fn Lister.new(job: Job, layout: Layout) -> Lister {
  proved require layout.station_of.size == job.times.size
  claim result.is_sound(job, layout) and result.offers_all(job)

  count = job.step_count()
  var lister = Lister { order: [], listed: Checklist.new(job), ready: MinTree.new(count) }
  for step in 0..count { lister.offer(job, layout, step) }
  lister
}

fn Lister.list(edit self, job: Job, layout: Layout, step: Size) {
  proved require @is_sound(job, layout) and @offers_all(job)
  proved require can_follow(step, @order, job)
    and is_first_choice(step, @order, job, layout.station_of)
  claim @is_sound(job, layout) and @offers_all(job) and @order == old @order + [step]

  @order.push(step)
  @listed.tick(step)
  @ready.set(step, none)
  for at, follower in job.followers[step] {
    invariant @is_sound(job, layout) and @order == old @order + [step]
    invariant every other in 0..job.times.size {
      job.followers[step][at..].has(other) or @offers(job, other)
    }

    @offer(job, layout, follower)
  }
}

// Makes a step ready, if it's still to be listed and all that it needs has been.
fn Lister.offer(edit self, job: Job, layout: Layout, step: Size) {
  proved require @is_sound(job, layout) and step < job.times.size
  claim @is_sound(job, layout) and @order == old @order
  claim every other in 0..job.times.size {
    if other == step or (old self).offers(job, other) { @offers(job, other) }
  }

  if @listed.is_ready(job, step) { @ready.set(step, layout.station_of[step]) }
}

// Whether the order so far is right, and the other fields agree with it.
spec fn Lister.is_sound(self, job: Job, layout: Layout) -> Bool {
  layout.station_of.size == job.times.size
    and are_first_choices(@order, job, layout.station_of)
    and @listed.agrees_with(job, @order)
    and @ready.values.size == job.times.size
    and every step, value in @ready.values {
      if value is some(station) {
        can_follow(step, @order, job) and station == layout.station_of[step]
      }
    }
}

spec fn Lister.offers_all(self, job: Job) -> Bool {
  every step in 0..job.times.size { @offers(job, step) }
}

// Whether the step is among the ready ones, if it should be.
spec fn Lister.offers(self, job: Job, step: Size) -> Bool {
  not can_follow(step, @order, job)
    or (step < @ready.values.size and @ready.values[step] is not none)
}

spec fn Lister.has_listed_before(self, layout: Layout, station: Int) -> Bool {
  every step, own in layout.station_of { own >= station or @order.has(step) }
}

spec fn are_first_choices(order: [Size], job: Job, station_of: [Size]) -> Bool {
  every at, step in order {
    can_follow(step, order[..at], job) and is_first_choice(step, order[..at], job, station_of)
  }
}

// Whether earlier stations are all listed, and no earlier step of the same station could be next.
spec fn is_first_choice(step: Size, listed: [Size], job: Job, station_of: [Size]) -> Bool {
  step < station_of.size and every other, station in station_of {
    (station >= station_of[step] or listed.has(other))
      and not (station == station_of[step] and other < step and can_follow(other, listed, job))
  }
}
