// A number of stations that no line can do without. It goes by the steps' times alone.

part proofs/bound

pub fn lower_bound(times: [Int], cycle_time: Int) -> Int {
  require cycle_time > 0
  proved require every time in times { 0 <= time <= cycle_time }
  claim result * cycle_time >= times.sum()
  claim every groups: List<List<Int>> {
    if is_packing(groups, times, cycle_time) { groups.size >= result }
  }

  if times.is_empty() { return 0 }

  // Even steps that take no time need a station.
  max(1, max(by_total_work(times, cycle_time), by_long_steps(times, cycle_time)))
}

// All the work has to fit in the stations' time.
fn by_total_work(times: [Int], cycle_time: Int) -> Int {
  proved require cycle_time > 0 and every time in times { time >= 0 }
  claim result * cycle_time >= times.sum()
  claim every groups: List<List<Int>> {
    if is_packing(groups, times, cycle_time) { groups.size >= result }
  } by {
    work_fits(groups, times, cycle_time)
  }

  var total = i128(0)
  for time in times { total += time }
  Int((total + cycle_time - 1) / cycle_time)
}

// A step can't be split, so a station holds at most cycle_time / time of the steps that take that
// time or longer. This tries each step's time.
fn by_long_steps(times: [Int], cycle_time: Int) -> Int {
  proved require every time in times { 0 <= time <= cycle_time }
  claim every groups: List<List<Int>> {
    if is_packing(groups, times, cycle_time) { groups.size >= result }
  }

  ascending = times.sorted()
  var bound = 0
  for at, time in ascending {
    if time == 0 { continue }
    needed = (ascending.size - at).ceil_div(cycle_time / time)
    prove times.count(other => other >= time) >= ascending.size - at by {
      rest_is_no_less(ascending, at)
    }

    prove every groups: List<List<Int>> {
      if is_packing(groups, times, cycle_time) { groups.size >= needed }
    } by {
      long_steps_fit(groups, times, cycle_time, time)
    }

    bound = max(bound, needed)
  }

  bound
}

// Whether the groups have just these times between them, and each fits in the cycle time.
pub spec fn is_packing(groups: [List<Int>], times: [Int], cycle_time: Int) -> Bool {
  is_permutation(groups.flat_map(group => group), times)
    and every group in groups { group.sum() <= cycle_time }
}
