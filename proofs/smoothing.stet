// Why smoothing ends.

part of smoothing

// Moving some time from one load to another lowers the sum of their squares, if it's less than the
// gap between them.
proof fn evener(before: [Int], now: [Int], source: Int, target: Int, time: Int) {
  require 0 <= source < before.size,
    0 <= target < before.size,
    0 < time <= before[source] - before[target]
  require now == before
    .with_item_at(source, before[source] - time)
    .with_item_at(target, before[target] + time)
  claim now.sum(load => load * load) + Int(time < before[source] - before[target])
    <= before.sum(load => load * load)
}
