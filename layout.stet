// Which station does each step, by number.

pub data Layout {
  // The steps in the order that they were placed, which is the order to do them in at a station.
  order: List<Size>,
  station_of: List<Size>,
  // The total time of each station's steps.
  loads: List<Int>,
}
