// Works out which checkpoints a step would have to take along to another station, and whether they
// may go. A checkpoint is a step that takes no time.

part of smoothing

// The stations that haven't been ruled out for a step: those from earliest to latest, other than
// the avoided ones. Its own is always among them.
type Choices { earliest: Size, latest: Size, avoided: BitSet = BitSet.new() }

fn Choices.stations(self) -> BitSet {
  var stations = stations_in(@earliest, @latest + 1)
  stations.remove_all(@avoided)
  stations
}

// Rules out the stations beyond this one.
fn Choices.stop_at(edit self, station: Size, goes_down: Bool) {
  if goes_down { @latest = min(@latest, station) } else { @earliest = max(@earliest, station) }
}

// Rules out this station too.
fn Choices.stop_before(edit self, station: Size, goes_down: Bool) {
  @stop_at(if goes_down { station - 1 } else { station + 1 }, goes_down)
}

fn Choices.spans(self, station: Size) -> Bool { @earliest <= station <= @latest }

// Returns the checkpoints in a step's way to the target. If they can't all go there in order and
// without a clash, it returns none, and rules out the target and others that fail for that reason.
fn gather_checkpoints(
  job: Job,
  edit draft: Draft,
  step: Size,
  target: Size,
  edit choices: Choices,
) -> Set<Size>? {
  proved require draft.is_sound(job) and step < job.times.size
  proved require target < draft.layout.loads.size
    and target != draft.layout.station_of[step]
    and choices.fits(draft.layout)
    and choices.has(target)
  claim draft.is_sound(job)
  claim if result is some(checkpoints) {
    identical(choices, old choices)
      and draft.layout.allows(job, step, checkpoints, target)
      and every checkpoint in checkpoints {
        is_in_the_way(job, draft.layout, step, target, checkpoint)
      }
  } else {
    choices.narrows(old choices, job, draft.layout, step, target)
  }

  claim if result is none {
    choices.count(draft.layout) < (old choices).count(draft.layout)
  } by {
    fewer_choices(choices, old choices, job, draft.layout, step, target)
  }

  claim terminates

  goes_down = target > draft.layout.station_of[step]
  draft.adopt_last_pair(job, step, goes_down)
  var found = Set<Size>(), pending = List<Size>(), mover = step
  proof cannot_pass_itself(job, step, goes_down)
  loop {
    invariant draft.is_sound(job) and identical(choices, old choices)
    invariant every checkpoint in found {
      is_in_the_way(job, draft.layout, step, target, checkpoint)
    }

    invariant is_moving(mover, step, found) and every waiting in pending { found.has(waiting) }
    invariant every other in 0..job.times.size {
      if is_moving(other, step, found) and other != mover and not pending.has(other) {
        is_clear(job, draft.layout, step, target, found, pending + [mover], other)
      }
    }

    decreases job.times.size - found.size + pending.size

    // A milestone can have a great many links, so the quick refusals come first.
    if meets_pair(job, draft, step, mover, target, edit choices)
        or meets_clash(job, edit draft, step, mover, target, edit choices) {
      return none
    }

    if add_links(job, draft.layout, step, target, mover, edit found, edit pending)
        is some(station) {
      choices.stop_at(station, goes_down)
      return none
    }

    // If two that would move are to be kept apart, the step can't pass them both.
    if job.clashes[mover].first_where(other => other == step or found.has(other)) is some(other) {
      proof movers_clash(job, draft.layout, step, mover, other, goes_down)
      pair = BlockingPair { one: mover, other }
      choices.stop_at(pair.station(draft.layout, goes_down), goes_down)
      survey(job, edit draft, step, goes_down, pair, edit choices)
      return none
    }

    proof pigeonhole_in_range(found.keys(), each => each, 0, job.times.size)
    prove if pending.is_empty() { draft.layout.allows(job, step, found, target) } by {
      all_clear(job, draft.layout, step, target, found)
    }

    mover = pending.pop() else return found
  }
}

// Whether the target is at or past a pair that a mover remembers. If so, it rules out all such
// stations.
fn meets_pair(
  job: Job,
  draft: Draft,
  step: Size,
  mover: Size,
  target: Size,
  edit choices: Choices,
) -> Bool {
  proved require draft.is_sound(job)
  proved require step < job.times.size and mover < job.times.size
  proved require cannot_pass(job, step, mover, target > draft.layout.station_of[step])
  proved require is_on_the_way(
    draft.layout.station_of[step],
    target,
    draft.layout.station_of[mover],
  )
  proved require choices.fits(draft.layout)
  claim if result {
    choices.narrows(old choices, job, draft.layout, step, target)
  } else {
    identical(choices, old choices)
  }

  goes_down = target > draft.layout.station_of[step]
  pair = draft.pair_ahead_of(mover, goes_down) else return false
  station = pair.station(draft.layout, goes_down)
  if is_beyond(station, target, goes_down) { return false }
  proof is_out_of_reach(job, draft.layout, step, pair, goes_down)
  choices.stop_before(station, goes_down)
  true
}

// Whether a mover would clash at the target. If so, it rules out the target and others.
fn meets_clash(
  job: Job,
  edit draft: Draft,
  step: Size,
  mover: Size,
  target: Size,
  edit choices: Choices,
) -> Bool {
  proved require draft.is_sound(job)
  proved require step < job.times.size and mover < job.times.size
  proved require cannot_pass(job, step, mover, target > draft.layout.station_of[step])
  proved require is_on_the_way(
    draft.layout.station_of[step],
    target,
    draft.layout.station_of[mover],
  )
  proved require choices.fits(draft.layout)
  claim draft.is_sound(job)
  claim if result {
    choices.narrows(old choices, job, draft.layout, step, target)
  } else {
    identical(choices, old choices)
      and every other in job.clashes[mover] { draft.layout.station_of[other] != target }
  }

  goes_down = target > draft.layout.station_of[step]
  if not draft.clashes_at(job, mover, target) { return false }

  // One clash is common, but a second may be one of thousands.
  is_first_clash = choices.avoided.is_empty()
  avoid_clashes(job, edit draft, step, mover, goes_down, edit choices)
  if not is_first_clash { survey(job, edit draft, step, goes_down, none, edit choices) }

  true
}

// Rules out the stations that a mover would have to go along to, and would clash at.
fn avoid_clashes(
  job: Job,
  edit draft: Draft,
  step: Size,
  mover: Size,
  goes_down: Bool,
  edit choices: Choices,
) {
  proved require draft.is_sound(job) and choices.fits(draft.layout)
  proved require mover < job.times.size and cannot_pass(job, step, mover, goes_down)
  claim draft.is_sound(job) and choices.keeps_shifts_of(old choices, job, draft.layout, step)
  claim every other in job.clashes[mover] {
    if is_beyond(draft.layout.station_of[other], draft.layout.station_of[mover], goes_down) {
      not choices.has(draft.layout.station_of[other])
    }
  }

  proof is_not_past(job, draft.layout, step, mover, goes_down)

  // No shift is lost, since the mover would meet the step that's waiting there.
  prove every other in job.clashes[mover] {
    if is_beyond(draft.layout.station_of[other], draft.layout.station_of[mover], goes_down) {
      not draft.layout.can_shift(job, step, draft.layout.station_of[other])
    }
  } by {
    clash_is_waiting(job, draft.layout, step, mover, other, goes_down)
  }

  draft.add_clashes_ahead(job, mover, goes_down, edit choices.avoided)
}

// Adds the checkpoints that a mover would pass on its way to the target. If it would pass a step
// that takes time, returns that step's station.
fn add_links(
  job: Job,
  layout: Layout,
  step: Size,
  target: Size,
  mover: Size,
  edit found: Set<Size>,
  edit pending: List<Size>,
) -> Size? {
  proved require layout.places_all(job) and step < job.times.size and mover < job.times.size
  proved require cannot_pass(job, step, mover, target > layout.station_of[step])
  proved require every checkpoint in found { is_in_the_way(job, layout, step, target, checkpoint) }
  claim every checkpoint in found { is_in_the_way(job, layout, step, target, checkpoint) }
  claim found.size - pending.size == old found.size - old pending.size
  claim every other in found { (old found).has(other) or pending.has(other) }
  claim every other in old found { found.has(other) }
  claim every other in old pending { pending.has(other) }
  claim every other in pending { (old pending).has(other) or found.has(other) }
  claim if result is some(station) {
    is_on_the_way(layout.station_of[step], target, station)
      and every beyond in 0..layout.loads.size {
        if is_beyond(beyond, station, target > layout.station_of[step]) {
          not layout.can_shift(job, step, beyond)
        }
      }
  } else {
    every next in job.links_ahead(mover, target > layout.station_of[step]) {
      found.has(next)
        or not is_beyond(target, layout.station_of[next], target > layout.station_of[step])
    }
  }

  goes_down = target > layout.station_of[step]
  for next in job.links_ahead(mover, goes_down) {
    if not is_beyond(target, layout.station_of[next], goes_down) { continue }
    proof cannot_pass_link(job, mover, next, goes_down)
    proof cannot_pass_further(job, step, mover, next, goes_down)
    proof is_not_past(job, layout, step, next, goes_down)
    if job.times[next] > 0 { return layout.station_of[next] }

    if found.add(next) { pending.push(next) }
  }

  none
}

// Returns a station that has no steps but these checkpoints, if there is one.
fn find_emptied(layout: Layout, checkpoints: Set<Size>) -> Size? {
  proved require every checkpoint in checkpoints {
    checkpoint < layout.station_of.size and layout.station_of[checkpoint] < layout.loads.size
  }

  claim if result is some(station) {
    (any checkpoint in checkpoints { layout.station_of[checkpoint] == station })
      and every step, own in layout.station_of { own != station or checkpoints.has(step) }
  } else {
    every checkpoint in checkpoints {
      layout.loads[layout.station_of[checkpoint]] != 0
        or layout.has_other_step(layout.station_of[checkpoint], checkpoints)
    }
  }

  var searched = Set<Size>()
  for checkpoint in checkpoints {
    invariant every station in searched { layout.has_other_step(station, checkpoints) }

    // A station with work keeps it, so the search through all the steps is rare.
    station = layout.station_of[checkpoint]
    if layout.loads[station] == 0 and searched.add(station) {
      if not keeps_a_step(layout, station, checkpoints) { return station }
    }
  }

  none
}

fn keeps_a_step(layout: Layout, station: Size, leaving: Set<Size>) -> Bool {
  claim result == layout.has_other_step(station, leaving)

  for step, own in layout.station_of {
    if own == station and not leaving.has(step) { return true }
  }

  false
}

// Whether it's a checkpoint that the step can't pass, and would have to on its way to the target.
spec fn is_in_the_way(
  job: Job,
  layout: Layout,
  step: Size,
  target: Size,
  checkpoint: Size,
) -> Bool {
  layout.station_of.size == job.times.size
    and step < job.times.size
    and checkpoint < job.times.size
    and checkpoint != step
    and job.times[checkpoint] == 0
    and not is_loose(job, checkpoint)
    and cannot_pass(job, step, checkpoint, target > layout.station_of[step])
    and is_on_the_way(layout.station_of[step], target, layout.station_of[checkpoint])
}

spec fn is_on_the_way(source: Int, target: Int, station: Int) -> Bool {
  source <= station < target or target < station <= source
}

// Whether a mover would pass only what's been found, and would clash with nothing at the target,
// nor with any mover that has been looked at.
spec fn is_clear(
  job: Job,
  layout: Layout,
  step: Size,
  target: Size,
  found: Set<Size>,
  waiting: [Size],
  mover: Size,
) -> Bool {
  layout.station_of.size == job.times.size
    and step < job.times.size
    and mover < job.times.size
    and (every next in job.links_ahead(mover, target > layout.station_of[step]) {
      found.has(next)
        or not is_beyond(target, layout.station_of[next], target > layout.station_of[step])
    })
    and every other in job.clashes[mover] {
      layout.station_of[other] != target
        and (waiting.has(other) or not is_moving(other, step, found))
    }
}

spec fn Choices.has(self, station: Int) -> Bool {
  @earliest <= station <= @latest and not @avoided.has(station)
}

spec fn Choices.fits(self, layout: Layout) -> Bool { @latest < layout.loads.size }

// Whether the target has been ruled out, but not the step's own station or any that could take it.
spec fn Choices.narrows(
  self,
  before: Choices,
  job: Job,
  layout: Layout,
  step: Size,
  target: Size,
) -> Bool {
  not @has(target) and @keeps_shifts_of(before, job, layout, step)
}

// Whether it has no new station, and has kept the step's own and any that could take it.
spec fn Choices.keeps_shifts_of(
  self,
  before: Choices,
  job: Job,
  layout: Layout,
  step: Size,
) -> Bool {
  @fits(layout) and every station in 0..layout.loads.size {
    if @has(station) {
      before.has(station)
    } else {
      not (before.has(station)
        and (layout.station_of.get(step) == station or layout.can_shift(job, step, station)))
    }
  }
}

spec fn Choices.count(self, layout: Layout) -> Int {
  claim result >= 0

  range_list(0, layout.loads.size).count(station => @has(station))
}
