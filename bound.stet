// A number of stations that no line can do without. It goes by the steps' times alone.

pub fn lower_bound(times: [Int], cycle_time: Int) -> Int {
  require cycle_time > 0

  if times.is_empty() { return 0 }

  // Even steps that take no time need a station.
  max(1, max(by_total_work(times, cycle_time), by_long_steps(times, cycle_time)))
}

// All the work has to fit in the stations' time.
fn by_total_work(times: [Int], cycle_time: Int) -> Int {
  var total = i128(0)
  for time in times { total += time }
  Int((total + cycle_time - 1) / cycle_time)
}

// A step can't be split, so a station holds at most cycle_time / time of the steps that take that
// time or longer. This tries each step's time.
fn by_long_steps(times: [Int], cycle_time: Int) -> Int {
  ascending = times.sorted()
  var bound = 0
  for at, time in ascending {
    if time > 0 {
      bound = max(bound, (ascending.size - at).ceil_div(cycle_time / time))
    }
  }

  bound
}
