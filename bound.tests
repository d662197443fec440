test lower_bound {
  [], 10                    => 0
  [0, 0], 10                => 1
  [5, 5], 10                => 1
  [5, 5, 1], 10             => 2
  [6, 6, 6], 10             => 3
  [4, 1, 4, 4, 4, 4], 11    => 3
  [3, 3, 3, 3, 3, 3, 3], 11 => 3
}

test pace_floor {
  [], 3                       => 0
  [2, 9, 3, 1], 5             => 9
  [3, 3, 3], 2                => 5
  [1, 1], Int.max_value()     => 1
  [1 << 62, (1 << 62) - 1], 1 => Int.max_value()
  [1 << 62, 1 << 62], 2       => none
}

test "the total can be more than an Int holds" {
  most = Int.max_value()
  expect lower_bound([most, most, 1], most) == 3
}

type Time = Int where 0 <= it <= 12
type FewTimes = List<Time> where it.size <= 7

test "the bound lies between the total work and the best packing" (times: FewTimes, spare: Time) {
  cycle_time = max(1, times.max() else 0) + spare
  var plain = List<Int>()
  for time in times { plain.push(time) }
  bound = lower_bound(plain, cycle_time)
  expect bound * cycle_time >= plain.sum()
  expect bound <= fewest_stations(plain, [], cycle_time)
}

// Tries each time in every station that has room for it, and in a new one.
fn fewest_stations(times: [Int], loads: [Int], cycle_time: Int) -> Int {
  time = times.first() else return loads.size
  var fewest = fewest_stations(times[1..], loads + [time], cycle_time)
  for station, load in loads {
    if load + time > cycle_time { continue }
    var next = copy loads
    next[station] += time
    fewest = min(fewest, fewest_stations(times[1..], next, cycle_time))
  }

  fewest
}
