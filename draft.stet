// A line while it's being smoothed, with all that's kept beside it to make the search for a move
// quick. Steps only move through this module, which keeps the rest up to date.

import bitset { BitSet }
import ./blocking_pairs { BlockingPair, BlockingPairs }
import ./clash_stations { ClashStations, stays_current }
import ./job { Job }
import ./layout { Layout }
import ./min_tree { MinTree }
import ./nearest_work { NearestWork }

pub type Draft {
  pub readonly layout: Layout,
  // A searchable copy of the layout's loads.
  pub readonly load_tree: MinTree,
  // How far a step can go before it meets linked work.
  nearest_work: NearestWork,
  // Which stations on the way hold a step that it clashes with.
  clash_stations: ClashStations,
  // Which two steps ahead of it are kept apart, so that it can't take both along.
  blocking_pairs: BlockingPairs,
}

pub fn Draft.new(job: Job, take layout: Layout) -> Draft {
  proved require layout.places_all(job)
  claim result.is_sound(job) and result.layout == old layout

  var load_tree = MinTree.new(layout.loads.size)
  for station, load in layout.loads { load_tree.set(station, load) }

  nearest_work = NearestWork.new(job, layout)
  Draft {
    layout,
    load_tree,
    nearest_work,
    clash_stations: ClashStations.new(job),
    blocking_pairs: BlockingPairs.new(job),
  }
}

// Drops what has been remembered, which is still true after many moves, but no longer the nearest.
pub fn Draft.start_afresh(edit self, job: Job) {
  proved require @is_sound(job)
  claim @is_sound(job) and @layout == old @layout

  @nearest_work = NearestWork.new(job, @layout)
  @clash_stations = ClashStations.new(job)
  @blocking_pairs = BlockingPairs.new(job)
}

// Moves a step and some checkpoints to another station, even if that leaves theirs empty.
pub fn Draft.move(edit self, job: Job, step: Size, checkpoints: Set<Size>, target: Size) {
  proved require @is_sound(job) and @layout.allows(job, step, checkpoints, target)
  proved require target != @layout.station_of[step]
    and @layout.loads[target] + job.times[step] <= job.cycle_time
  claim @is_sound(job)

  source = @layout.station_of[step]
  @layout.reassign(job, step, checkpoints, target)
  @load_tree.set(source, @layout.loads[source])
  @load_tree.set(target, @layout.loads[target])
  @clash_stations.forget_shift(job, step, checkpoints)
}

// Where some steps were, and the loads of the stations from `first` on that they may move among.
pub type Snapshot { steps: [Size], homes: List<Size>, first: Size, pub readonly loads: List<Int> }

pub fn Draft.snapshot(self, steps: [Size], first: Size, end: Size) -> Snapshot {
  from steps
  proved require first <= end <= @layout.loads.size
  proved require every step in steps { step < @layout.station_of.size }

  homes = steps.map(step => @layout.station_of[step])
  Snapshot { steps, homes, first, loads: @layout.loads[first..end] }
}

// Takes back the moves since the snapshot. `earlier` is the layout as it was then.
pub fn Draft.restore(edit self, job: Job, snapshot: Snapshot, earlier: ProofOnly<Layout>) {
  proved require @is_sound(job) and earlier.places_all(job)
  proved require snapshot.covers_changes(earlier, @layout)
  claim @is_sound(job) and @layout == earlier

  for at, step in snapshot.steps { @layout.station_of[step] = snapshot.homes[at] }
  @clash_stations.forget(job, snapshot.steps)
  for at, load in snapshot.loads {
    @layout.loads[snapshot.first + at] = load
    @load_tree.set(snapshot.first + at, load)
  }

  prove @layout == earlier
  proof stays_current(
    job,
    old @clash_stations,
    @clash_stations,
    snapshot.steps,
    old @layout.station_of,
    @layout.station_of,
  )
}

// The rest asks what's remembered, or adds to it. Each one's own module explains it.

pub fn Draft.window(self, job: Job, step: Size) -> (Size, Size) {
  proved require @is_sound(job) and step < job.times.size

  @nearest_work.window(job, @layout, step)
}

pub fn Draft.refresh_window(edit self, job: Job, step: Size) {
  proved require @is_sound(job) and step < job.times.size

  @nearest_work.refresh(job, @layout, step)
}

pub fn Draft.clashes_at(edit self, job: Job, step: Size, station: Size) -> Bool {
  proved require @is_sound(job) and step < job.times.size

  @clash_stations.has(job, @layout, step, station)
}

pub fn Draft.add_clashes_ahead(
  edit self,
  job: Job,
  step: Size,
  goes_down: Bool,
  edit stations: BitSet,
) {
  proved require @is_sound(job) and step < job.times.size

  @clash_stations.add_those_ahead(job, @layout, step, goes_down, edit stations)
}

pub fn Draft.pair_ahead_of(self, step: Size, goes_down: Bool) -> BlockingPair? {
  @blocking_pairs.ahead_of(step, goes_down)
}

pub fn Draft.remember_pair(edit self, job: Job, step: Size, goes_down: Bool, pair: BlockingPair) {
  proved require @is_sound(job) and step < job.times.size and pair.stops(job, step, goes_down)

  @blocking_pairs.remember(step, goes_down, pair)
}

pub fn Draft.adopt_last_pair(edit self, job: Job, step: Size, goes_down: Bool) {
  proved require @is_sound(job) and step < job.times.size

  @blocking_pairs.adopt_last(job, step, goes_down)
}

// Whether the layout keeps the rules, except that a station may be empty, and the rest is true of
// it.
pub spec fn Draft.is_sound(self, job: Job) -> Bool {
  @layout.places_all(job)
    and mirrors(@load_tree, @layout)
    and @nearest_work.is_sound(job)
    and @clash_stations.is_current(job, @layout.station_of)
    and @blocking_pairs.is_sound(job)
}

// Whether it was taken of the earlier layout, and has all that differs now.
pub spec fn Snapshot.covers_changes(self, earlier: Layout, now: Layout) -> Bool {
  now.order == earlier.order
    and now.station_of.size == earlier.station_of.size
    and now.loads.size == earlier.loads.size
    and @homes.size == @steps.size
    and (every at, step in @steps { earlier.station_of.get(step) == @homes[at] })
    and (every step, station in now.station_of {
      @steps.has(step) or station == earlier.station_of[step]
    })
    and @first + @loads.size <= earlier.loads.size
    and every station, load in earlier.loads {
      load
        == if @first <= station < @first + @loads.size {
          @loads[station - @first]
        } else {
          now.loads[station]
        }
    }
}

pub spec fn mirrors(loads: MinTree, layout: Layout) -> Bool {
  loads.values.size == layout.loads.size
    and every station, load in layout.loads { loads.values[station] == load }
}
