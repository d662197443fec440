// Finds the stations that hold a step that a given one clashes with. It remembers them for a step
// with many clashes, so that each try needn't go through those again.

part proofs/clash_stations

import bitset { BitSet }
import ./job { Job }
import ./layout { Layout, is_beyond, is_moving }

// It's quicker to go through this many clashes than to keep track of their stations.
const few_clashes = 8

// A step has none until they're needed, and again after a step that it clashes with has moved.
pub type ClashStations { kept: List<BitSet?> }

pub fn ClashStations.new(job: Job) -> ClashStations {
  claim every station_of: List<Size> {
    if station_of.size == job.times.size { result.is_current(job, station_of) }
  }

  ClashStations { kept: List<BitSet?>.filled(job.step_count(), none) }
}

pub fn ClashStations.has(edit self, job: Job, layout: Layout, step: Size, station: Size) -> Bool {
  proved require @is_current(job, layout.station_of) and step < job.times.size
  claim @is_current(job, layout.station_of)
  claim result == any other in job.clashes[step] { layout.station_of[other] == station }

  @keep_if_many(job, layout, step)
  if @kept[step] is some(stations) { return stations.has(station) }
  job.clashes[step].any(other => layout.station_of[other] == station)
}

// Adds the stations where a step would clash on its way down or up the line.
pub fn ClashStations.add_those_ahead(
  edit self,
  job: Job,
  layout: Layout,
  step: Size,
  goes_down: Bool,
  edit stations: BitSet,
) {
  proved require @is_current(job, layout.station_of) and step < job.times.size
  proved require every station in layout.station_of { station < layout.loads.size }
  claim @is_current(job, layout.station_of)
  claim every station: Size {
    stations.has(station)
      == ((old stations).has(station)
        or (is_beyond(station, layout.station_of[step], goes_down)
          and any other in job.clashes[step] { layout.station_of[other] == station }))
  }

  own = layout.station_of[step]
  @keep_if_many(job, layout, step)
  if @kept[step] is some(all) {
    var ahead = if goes_down {
      stations_in(own + 1, layout.loads.size)
    } else {
      stations_in(0, own)
    }

    ahead.retain_all(all)
    stations.add_all(ahead)
    return
  }

  for other in job.clashes[step] {
    station = layout.station_of[other]
    if is_beyond(station, own, goes_down) { stations.add(station) }
  }
}

// Drops what may have stopped being true, now that these steps have moved.
pub fn ClashStations.forget(edit self, job: Job, moved: [Size]) {
  proved require @fits(job) and every step in moved { step < job.times.size }
  claim @has_forgotten(old self, job, moved)

  for step in moved {
    for other in job.clashes[step] { @kept[other] = none }
  }
}

pub fn ClashStations.forget_shift(edit self, job: Job, step: Size, checkpoints: Set<Size>) {
  proved require @fits(job) and step < job.times.size
  proved require every checkpoint in checkpoints { checkpoint < job.times.size }
  claim every homes: List<Size> {
    every station_of: List<Size> {
      if (old self).is_current(job, homes) and only_moves(homes, station_of, step, checkpoints) {
        @is_current(job, station_of)
      }
    }
  }

  var moved = checkpoints.keys()
  moved.push(step)
  @forget(job, moved)
  prove every homes: List<Size> {
    every station_of: List<Size> {
      if (old self).is_current(job, homes) and only_moves(homes, station_of, step, checkpoints) {
        @is_current(job, station_of)
      }
    }
  } by {
    stays_current(job, old self, self, moved, homes, station_of)
  }
}

// A set takes a word for each 64 stations, so it's never larger than the step's list of clashes.
inline fn ClashStations.keep_if_many(edit self, job: Job, layout: Layout, step: Size) {
  proved require @is_current(job, layout.station_of) and step < job.times.size
  claim @is_current(job, layout.station_of)

  clashes = job.clashes[step]
  if clashes.size > few_clashes + layout.loads.size / 64 and @kept[step] is none {
    @kept[step] = BitSet.of(clashes.map(other => layout.station_of[other]))
  }
}

// The stations from..to.
pub fn stations_in(from: Size, to: Size) -> BitSet {
  claim every station: Int { result.has(station) == (from <= station < to) }

  BitSet.new().complement(from).complement(to)
}

// Whether what it remembers is true, with the steps at these stations.
pub spec fn ClashStations.is_current(self, job: Job, station_of: [Size]) -> Bool {
  @fits(job) and station_of.size == job.times.size and are_true(@kept, job, station_of)
}

pub spec fn ClashStations.fits(self, job: Job) -> Bool { @kept.size == job.times.size }

spec fn are_true(kept: [BitSet?], job: Job, station_of: [Size]) -> Bool {
  opaque

  kept.size == job.times.size and station_of.size == job.times.size and every step, known in kept {
    if known is some(stations) {
      every station: Int {
        stations.has(station) == any other in job.clashes[step] { station_of[other] == station }
      }
    }
  }
}

// Whether it remembers nothing new, and nothing that depends on where these steps are.
pub spec fn ClashStations.has_forgotten(
  self,
  before: ClashStations,
  job: Job,
  moved: [Size],
) -> Bool {
  @fits(job)
    and before.fits(job)
    and (every step, known in @kept { known is none or identical(known, before.kept[step]) })
    and every step in moved {
      step < job.times.size and every other in job.clashes[step] { @kept[other] is none }
    }
}

pub spec fn only_moves(
  homes: [Size],
  station_of: [Size],
  step: Size,
  checkpoints: Set<Size>,
) -> Bool {
  station_of.size == homes.size and every other, station in station_of {
    station == homes[other] or is_moving(other, step, checkpoints)
  }
}
