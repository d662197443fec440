// What follows from a station's load.

part of layout

// A step isn't alone at a station that has more work than that step.
proof fn has_company(order: [Size], station_of: [Size], times: [Int], step: Size) {
  require step < station_of.size, step < times.size, times[step] >= 0
  require every j in 0..order.size {
    every i in 0..j { order[i] != order[j] }
  }

  require times[step] < work_at(station_of[step], order, station_of, times)
  claim any other in order { other != step and station_of.get(other) == station_of[step] }
}
