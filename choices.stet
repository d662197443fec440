// The stations that a step might still move to. The search for a move starts with the step's whole
// window, tries the best of them, and narrows them each time that one is refused.

part proofs/choices

import bitset { BitSet }
import ./blocking_pairs { BlockingPair, is_out_of_reach }
import ./clash_stations { stations_in }
import ./draft { Draft }
import ./job { Job }
import ./layout { Layout, cannot_pass, clash_is_waiting, is_beyond, is_not_past }

// The stations from earliest to latest, other than the avoided ones. The step's own is always among
// them.
pub type Choices {
  pub readonly earliest: Size,
  pub readonly latest: Size,
  pub readonly avoided: BitSet = BitSet.new(),
}

pub fn Choices.new(earliest: Size, latest: Size) -> Choices { Choices { earliest, latest } }

pub fn Choices.stations(self) -> BitSet {
  var stations = stations_in(@earliest, @latest + 1)
  stations.remove_all(@avoided)
  stations
}

pub fn Choices.spans(self, station: Size) -> Bool { @earliest <= station <= @latest }

// Rules out the stations beyond this one.
pub fn Choices.stop_at(edit self, station: Size, goes_down: Bool) {
  if goes_down { @latest = min(@latest, station) } else { @earliest = max(@earliest, station) }
}

// Rules out the stations from a pair's on, where the step would bring the two together.
pub fn Choices.stop_before_pair(
  edit self,
  job: Job,
  layout: Layout,
  step: Size,
  pair: BlockingPair,
  goes_down: Bool,
) {
  proved require layout.places_all(job) and @fits(layout)
  proved require step < job.times.size and pair.stops(job, step, goes_down)
  claim @keeps_shifts_of(old self, job, layout, step)
  claim every station: Int {
    if @has(station) {
      if goes_down {
        station < pair.station(layout, goes_down)
      } else {
        station > pair.station(layout, goes_down)
      }
    }
  }

  proof is_out_of_reach(job, layout, step, pair, goes_down)
  station = pair.station(layout, goes_down)
  @stop_at(if goes_down { station - 1 } else { station + 1 }, goes_down)
}

// Rules out the stations that a mover would have to go along to, and would clash at.
pub fn Choices.avoid_clashes(
  edit self,
  job: Job,
  edit draft: Draft,
  step: Size,
  mover: Size,
  goes_down: Bool,
) {
  proved require draft.is_sound(job) and @fits(draft.layout)
  proved require mover < job.times.size and cannot_pass(job, step, mover, goes_down)
  claim draft.is_sound(job) and @keeps_shifts_of(old self, job, draft.layout, step)
  claim every other in job.clashes[mover] {
    if is_beyond(draft.layout.station_of[other], draft.layout.station_of[mover], goes_down) {
      not @has(draft.layout.station_of[other])
    }
  }

  proof is_not_past(job, draft.layout, step, mover, goes_down)

  // No shift is lost, since the mover would meet the step that's waiting there.
  prove every other in job.clashes[mover] {
    if is_beyond(draft.layout.station_of[other], draft.layout.station_of[mover], goes_down) {
      not draft.layout.can_shift(job, step, draft.layout.station_of[other])
    }
  } by {
    clash_is_waiting(job, draft.layout, step, mover, other, goes_down)
  }

  draft.add_clashes_ahead(job, mover, goes_down, edit @avoided)
}

pub spec fn Choices.has(self, station: Int) -> Bool {
  @earliest <= station <= @latest and not @avoided.has(station)
}

pub spec fn Choices.fits(self, layout: Layout) -> Bool { @latest < layout.loads.size }

// Whether the target has been ruled out, but not the step's own station or any that could take it.
pub spec fn Choices.narrows(
  self,
  before: Choices,
  job: Job,
  layout: Layout,
  step: Size,
  target: Size,
) -> Bool {
  not @has(target) and @keeps_shifts_of(before, job, layout, step)
}

// Whether it has no new station, and has kept the step's own and any that could take it.
pub spec fn Choices.keeps_shifts_of(
  self,
  before: Choices,
  job: Job,
  layout: Layout,
  step: Size,
) -> Bool {
  @fits(layout) and every station in 0..layout.loads.size {
    if @has(station) {
      before.has(station)
    } else {
      not (before.has(station)
        and (layout.station_of.get(step) == station or layout.can_shift(job, step, station)))
    }
  }
}

pub spec fn Choices.count(self, layout: Layout) -> Int {
  claim result >= 0

  range_list(0, layout.loads.size).count(station => @has(station))
}
