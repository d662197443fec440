// Finds a fast line for a crew by filling stations under one cycle time after another.

import ./bound
import ./filling
import ./job { Job }
import ./layout { Layout }
import ./smoothing
import ./weights

// Returns the fastest smoothed line that any cycle time gives the crew, and the shortest of those
// that tie. A good start spares it from smoothing most of them, and stays unless it's beaten.
pub fn try_every_cycle_time(job: Job, take start: Layout, crew: Int, floor: Int) -> Layout {
  proved require start.is_complete(job) and start.loads.size <= crew and floor >= 0
  proved require every step in 0..job.times.size { start.is_settled(job, step) }
  claim result.is_complete(job) and result.loads.size <= crew
  claim every step in 0..job.times.size { result.is_settled(job, step) }
  claim terminates

  by_rank = weights.heaviest_first(job)
  var best = start, cycle_time = job.cycle_time
  while cycle_time >= floor {
    decreases cycle_time + 1

    var layout = fill_within(job, by_rank, cycle_time, job.step_count()) else break

    // Each cycle time from here down to the pace fills the same line, since every step that was
    // placed still fits, and none that was passed over does.
    cycle_time = layout.pace() - 1
    if layout.loads.size > crew or not could_beat(job, layout.loads.size, best) { continue }
    smoothing.smooth(job, edit layout)
    if (layout.pace(), layout.loads.size) < (best.pace(), best.loads.size) { best = layout }
  }

  best
}

// Whether that many stations would do better, if their work could be shared out evenly.
fn could_beat(job: Job, station_count: Size, best: Layout) -> Bool {
  station_count > 0
    and bound.pace_floor(job.times, station_count) is some(pace)
    and (pace, station_count) < (best.pace(), best.loads.size)
}

// Speeds up a line that fits the crew, and smooths it. In the end, filling doesn't fit the crew at
// one less than its pace, and at its pace needs no fewer stations. No line can beat the floor.
pub fn bisect_and_smooth(job: Job, take start: Layout, crew: Int, floor: Int) -> Layout {
  proved require start.is_complete(job) and start.loads.size <= crew and floor >= 0
  claim result.is_complete(job) and result.loads.size <= crew
  claim every step in 0..job.times.size { result.is_settled(job, step) }
  claim terminates

  by_rank = weights.heaviest_first(job)
  var best = start
  loop {
    invariant best.is_complete(job) and best.loads.size <= crew
    decreases (best.pace(), best.loads.size)

    best = bisect(job, by_rank, best, crew, floor)
    smoothing.smooth(job, edit best)

    // A shorter cycle time can need fewer stations than a longer one. So filling may yet do better
    // at the pace that smoothing has reached, though it failed above that.
    pace = best.pace()
    best = fill_within(job, by_rank, pace - 1, crew)
      else fill_within(job, by_rank, pace, best.loads.size - 1)
      else return best
  }
}

// Returns the fastest line that it meets on the way to a cycle time where filling stops fitting the
// crew. It tries the floor first, since a large crew usually reaches that.
fn bisect(job: Job, by_rank: [Size], take start: Layout, crew: Int, floor: Int) -> Layout {
  proved require weights.is_ranking(by_rank, job)
  proved require start.is_complete(job) and start.loads.size <= crew and floor >= 0
  claim result.is_complete(job) and result.loads.size <= crew
  claim result == old start or result.pace() < (old start).pace()

  var best = start, low = floor, cycle_time = floor
  while low < best.pace() {
    invariant best.is_complete(job) and best.loads.size <= crew and low >= 0
    invariant low >= best.pace() or low <= cycle_time < best.pace()
    decreases best.pace() - low

    if fill_within(job, by_rank, cycle_time, crew) is some(faster) {
      best = faster
    } else {
      low = cycle_time + 1
    }

    cycle_time = low + (best.pace() - low) / 2
  }

  best
}

// The line that filling makes, unless the cycle time is refused or it has too many stations.
fn fill_within(job: Job, by_rank: [Size], cycle_time: Int, max_stations: Int) -> Layout? {
  proved require weights.is_ranking(by_rank, job) and cycle_time <= job.cycle_time
  claim if result is some(found) {
    found.is_complete(job) and found.loads.size <= max_stations and 0 <= found.pace() <= cycle_time
  }

  filled = filling.fill_by_rank(try job.with_cycle_time(cycle_time), by_rank)
  if filled.loads.size <= max_stations { filled } else { none }
}
