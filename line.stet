// The finished line, as the caller sees it.

import ./job { Step }
import ./layout { Layout }

pub data Station {
  // In an order that they can be done in.
  steps: List<Step>,
  // The total time of the steps, and what that leaves of the cycle time.
  load: Int,
  idle_time: Int,
}

pub data Line {
  // In the order that the work passes through them.
  stations: List<Station>,
  // The total for all stations in one cycle, which can be more than an Int holds.
  idle_time: i128,
  // The index of the slowest station, or of the first if several tie. It's none if there are no
  // steps.
  pace_setter: Size?,
  // No line for these steps has fewer stations. There may be none with as few.
  lower_bound: Int,
}

// The load of the slowest station, which is the shortest cycle time that this line could keep. It's
// 0 if there are no stations.
pub fn Line.pace(self) -> Int {
  if @pace_setter is some(slowest) { @stations[slowest].load } else { 0 }
}

pub fn describe(steps: [Step], cycle_time: Int, layout: Layout, lower_bound: Int) -> Line {
  var stations = layout.loads.map(load => Station { steps: [], load, idle_time: cycle_time - load })
  for step in layout.order { stations[layout.station_of[step]].steps.push(steps[step]) }

  var idle_time = i128(0)
  for station in stations { idle_time += station.idle_time }
  Line {
    pace_setter: stations.find_max_by(station => station.load),
    stations,
    idle_time,
    lower_bound,
  }
}
