// Why narrowing the choices can't go on forever.

part of choices

pub proof fn fewer_choices(
  now: Choices,
  before: Choices,
  job: Job,
  layout: Layout,
  step: Size,
  target: Size,
) {
  require now.narrows(before, job, layout, step, target),
    before.has(target),
    target < layout.loads.size
  claim now.count(layout) < before.count(layout)

  fewer_of(range_list(0, layout.loads.size), now, before, target)

  // The target is among those that are counted. Saying where spares the prover a long search.
  prove range_list(0, layout.loads.size)[target] == target
  prove range_list(0, layout.loads.size).has(target)
}

proof fn fewer_of(stations: [Int], now: Choices, before: Choices, target: Int) {
  require every station in stations { before.has(station) or not now.has(station) }
  require before.has(target), not now.has(target)
  claim stations.count(station => now.has(station)) + Int(stations.has(target))
    <= stations.count(station => before.has(station))

  if stations.size > 0 { fewer_of(stations[..stations.size - 1], now, before, target) }
}
