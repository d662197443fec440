// Why taking a step leaves fewer that are ready.

part of ready

proof fn fewer_ranks(now: BitSet, before: BitSet, taken: Size, end: Size) {
  require every rank: Int { before.has(rank) or not now.has(rank) }
  require before.has(taken), not now.has(taken)
  claim count_below(now, end) + Int(taken < end) <= count_below(before, end)

  if end > 0 { fewer_ranks(now, before, taken, end - 1) }
}
