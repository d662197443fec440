// Divides dependent steps among a line of stations, so that no station takes longer than the cycle
// time.

pub module

import ./bound
import ./filling
import ./job { Job }
import ./line
import ./smoothing

pub type Step = job.Step
pub type Problem = job.Problem
pub type Line = line.Line
pub type Station = line.Station

// Fills stations with the steps that have the most work depending on them, and then shifts steps to
// smooth the loads. The steps can be listed in any order, and that order only breaks ties.
pub fn balance(steps: [Step], cycle_time: Int, should_smooth: Bool = true) -> Line fails Problem {
  numbered = Job.new(steps, cycle_time)
  var layout = filling.fill(numbered)
  if should_smooth { smoothing.smooth(numbered, edit layout) }
  line.describe(steps, cycle_time, layout, bound.lower_bound(numbered.times, cycle_time))
}
