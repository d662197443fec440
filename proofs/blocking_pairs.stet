// Why a pair blocks a step.

part of blocking_pairs

// A pair lies ahead of the step, which can't be shifted to its station or past it.
pub proof fn is_out_of_reach(
  job: Job,
  layout: Layout,
  step: Size,
  pair: BlockingPair,
  goes_down: Bool,
) {
  require layout.places_all(job), step < job.times.size, pair.stops(job, step, goes_down)
  claim is_beyond(pair.station(layout, goes_down), layout.station_of[step], goes_down)
  claim pair.station(layout, goes_down) < layout.loads.size
  claim every target in 0..layout.loads.size {
    if layout.can_shift(job, step, target) {
      is_beyond(pair.station(layout, goes_down), target, goes_down)
    }
  }

  is_not_past(job, layout, step, pair.one, goes_down)
  is_not_past(job, layout, step, pair.other, goes_down)

  // Both of the pair would end up at the target.
  movers_clash(job, layout, step, pair.one, pair.other, goes_down)
}
