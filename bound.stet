// A number of stations that no line can do without, and a pace that no crew's line can beat. Both
// go by the steps' times alone.

part proofs/bound

pub fn lower_bound(times: [Int], cycle_time: Int) -> Int {
  require cycle_time > 0
  proved require every time in times { 0 <= time <= cycle_time }
  claim is_least_with_room(result, times, cycle_time)
  claim every groups: List<List<Int>> {
    if is_packing(groups, times, cycle_time) { groups.size >= result }
  }

  if times.is_empty() { return 0 }

  // Even steps that take no time need a station.
  max(1, max(by_total_work(times, cycle_time), by_long_steps(times, cycle_time)))
}

// All the work has to fit in the stations' time.
fn by_total_work(times: [Int], cycle_time: Int) -> Int {
  proved require cycle_time > 0 and every time in times { time >= 0 }
  claim (result - 1) * cycle_time < times.sum() <= result * cycle_time
  claim every groups: List<List<Int>> {
    if is_packing(groups, times, cycle_time) { groups.size >= result }
  } by {
    work_fits(groups, times, cycle_time)
  }

  var total = i128(0)
  for time in times { total += time }
  Int((total + cycle_time - 1) / cycle_time)
}

// A step can't be split, so a station holds at most cycle_time / time of the steps that take that
// time or longer. This tries each step's time.
fn by_long_steps(times: [Int], cycle_time: Int) -> Int {
  proved require every time in times { 0 <= time <= cycle_time }
  claim result >= 0 and every time in times { holds_long_steps(result, times, cycle_time, time) }
  claim result == 0
    or any time in times { not holds_long_steps(result - 1, times, cycle_time, time) }
  claim every groups: List<List<Int>> {
    if is_packing(groups, times, cycle_time) { groups.size >= result }
  }

  ascending = times.sorted()
  var bound = 0
  for at, time in ascending {
    invariant bound >= 0
      and every done in ascending[..at] { holds_long_steps(bound, times, cycle_time, done) }
    invariant bound == 0
      or any long in times { not holds_long_steps(bound - 1, times, cycle_time, long) }

    if time == 0 { continue }
    needed = (ascending.size - at).ceil_div(cycle_time / time)
    prove times.count(other => other >= time) >= ascending.size - at by {
      rest_is_no_less(ascending, at)
    }

    prove every groups: List<List<Int>> {
      if is_packing(groups, times, cycle_time) { groups.size >= needed }
    } by {
      long_steps_fit(groups, times, cycle_time, time)
    }

    // Of several equal times, the first is the one that counts them all.
    prove if at == 0 or ascending[at - 1] < time {
      holds_long_steps(needed, times, cycle_time, time)
    } by {
      only_rest_is_no_less(ascending, at)
    }

    prove not holds_long_steps(needed - 1, times, cycle_time, time)

    bound = max(bound, needed)
  }

  bound
}

// The longest step, or an even share of the work if that's more. It's none if the total time is
// more than an Int holds.
pub fn pace_floor(times: [Int], crew: Int) -> Int? {
  proved require crew > 0 and every time in times { time >= 0 }
  claim (result is none) == (times.sum() > Int.max_value())
  claim if result is some(floor) {
    floor >= 0 and floor * crew >= times.sum() and every time in times { time <= floor }
  }

  claim if result is some(floor) {
    floor == 0 or times.has(floor) or (floor - 1) * crew < times.sum()
  }

  var total = 0
  for time in times { total = try total.checked_add(time) }
  max(times.max() else 0, total.ceil_div(crew))
}

// Whether the groups have just these times between them, and each fits in the cycle time.
pub spec fn is_packing(groups: [List<Int>], times: [Int], cycle_time: Int) -> Bool {
  is_permutation(groups.flat_map(group => group), times)
    and every group in groups { group.sum() <= cycle_time }
}

// Whether this is the least number of stations that passes each of the bound's three tests.
pub spec fn is_least_with_room(stations: Int, times: [Int], cycle_time: Int) -> Bool {
  has_room(stations, times, cycle_time) and not has_room(stations - 1, times, cycle_time)
}

spec fn has_room(stations: Int, times: [Int], cycle_time: Int) -> Bool {
  times.sum() <= stations * cycle_time
    and (every time in times { holds_long_steps(stations, times, cycle_time, time) })
    and (times.is_empty() or stations >= 1)
}

// Whether that many stations would hold the steps that take `long` or more, if each took just that.
spec fn holds_long_steps(stations: Int, times: [Int], cycle_time: Int, long: Int) -> Bool {
  long <= 0 or times.count(time => time >= long) <= stations * (cycle_time / long)
}
