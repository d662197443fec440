// Divides dependent steps among a line of stations, so that no station takes longer than the cycle
// time.

pub module

import ./bound
import ./filling
import ./job { Job }
import ./line

pub type Step = job.Step
pub type Problem = job.Problem
pub type Line = line.Line
pub type Station = line.Station

// Fills stations with the steps that have the most work depending on them. The steps can be listed
// in any order, and that order only breaks ties.
pub fn balance(steps: [Step], cycle_time: Int) -> Line fails Problem {
  numbered = Job.new(steps, cycle_time)
  layout = filling.fill(numbered)
  line.describe(steps, cycle_time, layout, bound.lower_bound(numbered.times, cycle_time))
}
