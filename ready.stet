// The steps that may be placed next, kept so that the best one that fits is quick to find.

part proofs/ready

import bitset { BitSet }
import ./min_tree { MinTree }

pub type ReadySteps {
  by_rank: List<Size>,
  rank_of: List<Size>,
  // The ranks of the steps that are ready, and a rank that none of them is below.
  ranks: BitSet = BitSet.new(),
  lowest: Size = 0,
  // In order of rank. A step's time stays until a search trips over it, since one that clashes is
  // taken out and put back at station after station.
  times: MinTree,
}
  claim every rank: Int {
    if @ranks.has(rank) {
      @lowest <= rank < @times.values.size and @times.values[rank] is not none
    }
  }
  claim @rank_of.size == @by_rank.size and @times.values.size == @by_rank.size
  claim every step, rank in @rank_of { rank < @by_rank.size and @by_rank[rank] == step }
  claim every rank, time in @times.values {
    if time is not none {
      @by_rank[rank] < @rank_of.size and @rank_of[@by_rank[rank]] == rank
    }
  }

// `by_rank` has every step, best first. None of them is ready yet.
pub fn ReadySteps.new(take by_rank: List<Size>) -> ReadySteps {
  proved require every step in 0..by_rank.size { by_rank.has(step) }
  proved require every step in by_rank { step < by_rank.size }
  claim result.step_count() == (old by_rank).size
    and every step: Size { result.time_of(step) is none }

  var rank_of = List.filled(by_rank.size, Size(0))
  for rank, step in by_rank { rank_of[step] = rank }

  ReadySteps { times: MinTree.new(by_rank.size), by_rank, rank_of }
}

pub fn ReadySteps.add(edit self, step: Size, time: Int) {
  proved require step < @step_count()
  claim @step_count() == (old self).step_count()
  claim every other: Size {
    @time_of(other) == if other == step { some(time) } else { (old self).time_of(other) }
  }

  rank = @rank_of[step]
  if @times.values[rank] != time { @times.set(rank, time) }
  @ranks.add(rank)
  @lowest = min(@lowest, rank)
}

// Removes and returns the best step that takes no longer than `room`.
pub fn ReadySteps.pop_fitting(edit self, room: Int) -> Size? {
  claim @step_count() == (old self).step_count()
  claim result is none or @size() < (old self).size()
  claim if result is some(step) { (old self).time_of(step) is some(time) and time <= room }
  claim if result is none {
    every step: Size {
      if @time_of(step) is some(time) { time > room }
    }
  }

  claim every step: Size {
    @time_of(step) == if result == step { none } else { (old self).time_of(step) }
  }

  @lowest = try @ranks.first_from(@lowest)
  loop {
    invariant every rank, time in @times.values {
      time == (old @times.values)[rank] or (time is none and not @ranks.has(rank))
    }

    decreases @times.values.count(time => time is not none)

    rank = if @times.values[@lowest] is some(time) and time <= room {
      @lowest
    } else {
      try @times.find_at_most(room)
    }

    if @ranks.remove(rank) {
      proof fewer_ranks(@ranks, old @ranks, rank, @by_rank.size)
      return @by_rank[rank]
    }

    @times.set(rank, none)
  }
}

// The time that a step was added with, or none if it isn't ready.
pub spec fn ReadySteps.time_of(self, step: Size) -> Int? {
  opaque

  if @rank_of.get(step) is some(rank) and rank < @times.values.size and @ranks.has(rank) {
    @times.values[rank]
  } else {
    none
  }
}

// The number of steps that are ready.
pub spec fn ReadySteps.size(self) -> Int {
  claim result >= 0

  count_below(@ranks, @by_rank.size)
}

spec fn count_below(ranks: BitSet, end: Size) -> Int {
  claim result >= 0

  if end == 0 { 0 } else { count_below(ranks, end - 1) + Int(ranks.has(end - 1)) }
}

// The number of steps, ready or not.
pub spec fn ReadySteps.step_count(self) -> Int { @rank_of.size }
