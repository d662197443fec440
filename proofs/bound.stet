// Why no packing has fewer groups than the bounds say.

part of bound

proof fn work_fits(groups: [List<Int>], times: [Int], cycle_time: Int) {
  require is_packing(groups, times, cycle_time)
  claim times.sum() <= groups.size * cycle_time

  spec all = groups.flat_map(group => group)
  sum_by_pieces(all, groups, time => time)
}

// Each group holds at most cycle_time / long of the times that are `long` or more.
proof fn long_steps_fit(groups: [List<Int>], times: [Int], cycle_time: Int, long: Int) {
  require is_packing(groups, times, cycle_time), long > 0, every time in times { time >= 0 }
  claim times.count(time => time >= long) <= groups.size * (cycle_time / long)

  few_in_all(groups, cycle_time, long)
}

proof fn few_in_all(groups: [List<Int>], cycle_time: Int, long: Int) {
  require long > 0, every group in groups { group.sum() <= cycle_time }
  require every time in groups.flat_map(group => group) { time >= 0 }
  claim groups.flat_map(group => group).count(time => time >= long)
    <= groups.size * (cycle_time / long)

  if groups.last() is some(last) {
    few_in_all(groups[..groups.size - 1], cycle_time, long)
    few_in_one(last, long)
  }
}

proof fn few_in_one(group: [Int], long: Int) {
  require long > 0, every time in group { time >= 0 }
  claim group.count(time => time >= long) * long <= group.sum()
}

proof fn rest_is_no_less(ascending: [Int], at: Int) {
  require 0 <= at < ascending.size, every i in at..ascending.size { ascending[i] >= ascending[at] }
  claim ascending.count(time => time >= ascending[at]) >= ascending.size - at
}

proof fn only_rest_is_no_less(ascending: [Int], at: Int) {
  require 0 <= at < ascending.size, every i in 0..at { ascending[i] < ascending[at] }
  claim ascending.count(time => time >= ascending[at]) <= ascending.size - at
}
