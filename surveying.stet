// Looks over all the checkpoints that a step might take along. That rules out at once the stations
// that would otherwise be tried, and refused, one after another.

part of smoothing

// For each step that a survey has reached, those that it was reached from.
type Trail = Map<Size, List<Size>>

// Rules out the stations where the step's checkpoints would clash, and those from its nearest
// barrier on. `known` is the nearest so far. All that lead to that barrier then remember it.
fn survey(
  job: Job,
  layout: Layout,
  edit fences: Fences,
  step: Size,
  goes_down: Bool,
  known: Barrier?,
  edit choices: Choices,
) {
  var nearest = known, trail = Trail(), pending: List<Size> = [step]
  trail[step] = []
  while pending.pop() is some(mover) {
    // The known barrier's own station is only surveyed until the trail has reached it.
    if known is some(barrier) and trail.has(barrier.one) and trail.has(barrier.other) {
      choices.stop_before(barrier.station(layout, goes_down), goes_down)
    }

    if not choices.spans(layout.station_of[mover]) { continue }
    fences.bars.add_those_ahead(job, layout, mover, goes_down, edit choices.avoided)

    // A great many clashes would take longer than the rest of the survey. Missing a barrier here
    // does no harm, since gathering still finds it.
    if job.clashes[mover].size <= trail.size {
      for other in job.clashes[mover] {
        if choices.spans(layout.station_of[other]) and trail.has(other) {
          barrier = Barrier { one: mover, other }
          choices.stop_before(barrier.station(layout, goes_down), goes_down)
          nearest = barrier
        }
      }
    }

    for next in job.links_ahead(mover, goes_down) {
      if job.times[next] > 0 or not choices.spans(layout.station_of[next]) { continue }
      if not trail.has(next) { pending.push(next) }
      trail.get_or_insert(next, []).push(mover)
    }
  }

  barrier = nearest else return
  for behind in leading_to(barrier.one, trail).intersection(leading_to(barrier.other, trail)) {
    fences.barriers.remember(behind, goes_down, barrier)
  }
}

// The step, and all that it was reached through.
fn leading_to(step: Size, trail: Trail) -> Set<Size> {
  var found = Set.of([step]), pending: List<Size> = [step]
  while pending.pop() is some(later) {
    for earlier in trail.get(later) else continue {
      if found.add(earlier) { pending.push(earlier) }
    }
  }

  found
}
