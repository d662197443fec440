// Lists each station's steps in the order that the caller gave them, as far as they can be done in
// that order.

import ./job { Job }
import ./layout { Layout }
import ./min_tree { MinTree }

// Changes only the layout's order. Each station in turn lists the first of its steps that isn't
// waiting for another, until it has none left.
pub fn keep_given_order(job: Job, edit layout: Layout) {
  var lister = Lister.new(job, layout)
  for station in 0..layout.loads.size {
    while lister.ready.find_at_most(station) is some(step) { lister.list(job, layout, step) }
  }

  layout.order = lister.order
}

type Lister {
  order: List<Size>,
  is_listed: List<Bool>,
  // For each step, how many of its needs are known to be listed, counting from the first.
  needs_met: List<Size>,
  // For each step, its station if it could be listed next, and otherwise none.
  ready: MinTree,
}

fn Lister.new(job: Job, layout: Layout) -> Lister {
  count = job.step_count()
  var lister = Lister {
    order: [],
    is_listed: List.filled(count, false),
    needs_met: List.filled(count, Size(0)),
    ready: MinTree.new(count),
  }

  for step in 0..count { lister.offer(job, layout, step) }
  lister
}

fn Lister.list(edit self, job: Job, layout: Layout, step: Size) {
  @order.push(step)
  @is_listed[step] = true
  @ready.set(step, none)
  for follower in job.followers[step] { @offer(job, layout, follower) }
}

// Makes a step ready, if it's still to be listed and all that it needs has been.
fn Lister.offer(edit self, job: Job, layout: Layout, step: Size) {
  needs = job.needs[step]
  var met = @needs_met[step]
  while met < needs.size and @is_listed[needs[met]] { met += 1 }
  @needs_met[step] = met
  if met == needs.size and not @is_listed[step] { @ready.set(step, layout.station_of[step]) }
}
