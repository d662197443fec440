// The steps that may be placed next, kept so that the best one that fits is quick to find.

import ./min_tree { MinTree }

// `times` is in order of rank, and has none for a step that isn't ready.
pub type ReadySteps { by_rank: List<Size>, rank_of: List<Size>, times: MinTree }

// `by_rank` has every step, best first. None of them is ready yet.
pub fn ReadySteps.new(take by_rank: List<Size>) -> ReadySteps {
  var rank_of = List.filled(by_rank.size, Size(0))
  for rank, step in by_rank { rank_of[step] = rank }
  ReadySteps { times: MinTree.new(by_rank.size), by_rank, rank_of }
}

pub fn ReadySteps.add(edit self, step: Size, time: Int) { @times.set(@rank_of[step], time) }

// Removes and returns the best step that takes no longer than `room`.
pub fn ReadySteps.pop_fitting(edit self, room: Int) -> Size? {
  rank = try @times.find_at_most(room)
  @times.set(rank, none)
  @by_rank[rank]
}
