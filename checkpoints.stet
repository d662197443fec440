// Works out which checkpoints a step would have to take along to another station, and whether they
// may go. A checkpoint is a step that takes no time.

part of smoothing

// The stations that haven't been ruled out for a step: those from earliest to latest, other than
// the avoided ones. Its own is always among them.
type Choices { earliest: Size, latest: Size, avoided: List<Size> }

// The stations in a step's window where it would clash with nothing. Its checkpoints may yet rule
// out more.
fn Choices.new(job: Job, layout: Layout, step: Size, earliest: Size, latest: Size) -> Choices {
  Choices { earliest, latest, avoided: job.clashes[step].map(other => layout.station_of[other]) }
}

// Rules out the stations beyond this one.
fn Choices.stop_at(edit self, station: Size, goes_down: Bool) {
  if goes_down { @latest = min(@latest, station) } else { @earliest = max(@earliest, station) }
}

// Returns the checkpoints in a step's way to the target. If they can't all go there in order and
// without a clash, it returns none, and rules out the target and others that fail for that reason.
fn gather_checkpoints(
  job: Job,
  layout: Layout,
  edit fences: Fences,
  step: Size,
  target: Size,
  edit choices: Choices,
) -> Set<Size>? {
  goes_down = target > layout.station_of[step]
  var found = Set<Size>(), pending = List<Size>(), mover = step
  loop {
    // A milestone can have a great many links and clashes, so the quick refusals come first.
    if fences.recalls_clash(layout, mover, target) {
      choices.avoided.push(target)
      return none
    }

    if fences.finds_clash(job, layout, mover, target) {
      avoid_clashes(job, layout, mover, goes_down, edit choices)
      return none
    }

    for next in links_ahead(job, mover, goes_down) {
      if not is_beyond(target, layout.station_of[next], goes_down) { continue }
      if job.times[next] > 0 {
        choices.stop_at(layout.station_of[next], goes_down)
        return none
      }

      if found.add(next) { pending.push(next) }
    }

    // If two that would move are to be kept apart, the step can't pass them both.
    if job.clashes[mover].first_where(other => other == step or found.has(other)) is some(other) {
      one = layout.station_of[mover]
      another = layout.station_of[other]
      choices.stop_at(if is_beyond(one, another, goes_down) { one } else { another }, goes_down)
      return none
    }

    mover = pending.pop() else return found
  }
}

// Rules out the stations that a checkpoint would have to go along to, and would clash at.
fn avoid_clashes(
  job: Job,
  layout: Layout,
  checkpoint: Size,
  goes_down: Bool,
  edit choices: Choices,
) {
  for other in job.clashes[checkpoint] {
    station = layout.station_of[other]
    if is_beyond(station, layout.station_of[checkpoint], goes_down) {
      choices.avoided.push(station)
    }
  }
}

// Returns a station that has no steps but these checkpoints, if there is one.
fn find_emptied(layout: Layout, checkpoints: Set<Size>) -> Size? {
  var searched = Set<Size>()
  for checkpoint in checkpoints {
    // A station with work keeps it, so the search through all the steps is rare.
    station = layout.station_of[checkpoint]
    if layout.loads[station] == 0 and searched.add(station) {
      if not keeps_a_step(layout, station, checkpoints) { return station }
    }
  }

  none
}

fn keeps_a_step(layout: Layout, station: Size, leaving: Set<Size>) -> Bool {
  for step, own in layout.station_of {
    if own == station and not leaving.has(step) { return true }
  }

  false
}

// The steps that a step may not pass as it goes one way along the line.
fn links_ahead(job: Job, step: Size, goes_down: Bool) -> [Size] {
  if goes_down { job.followers[step] } else { job.needs[step] }
}

spec fn Choices.has(self, station: Int) -> Bool {
  @earliest <= station <= @latest and every avoided in @avoided { avoided != station }
}
