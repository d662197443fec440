import ./helpers { filled_draft }
import ./samples { sample }

test "pouring takes a checkpoint only as far as a step that it's in the way of" (seed: u64) {
  given = sample(seed, 40).with_checkpoints(seed)
  job = Job.new(given.steps, given.cycle_time)
  var draft = filled_draft(job)
  if draft.layout.loads.is_empty() { return }

  stretch = Stretch { first: 0, end: draft.layout.loads.size }
  goes_down = each(true, false)
  before = copy draft.layout.station_of
  steps = if goes_down { draft.layout.order.reversed() } else { copy draft.layout.order }
  pour(job, edit draft, stretch, steps, goes_down)

  // One that moved is with a step that came up behind it, which also moved.
  for step, station in draft.layout.station_of {
    if job.times[step] > 0 or station == before[step] { continue }
    behind = if goes_down { job.needs[step] } else { job.followers[step] }
    expect behind.any(
      other => draft.layout.station_of[other] == station and before[other] != station
    )
  }
}
