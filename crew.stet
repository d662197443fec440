// Plans a line for a crew, which is the most stations that it may have.

import ./bound
import ./exact
import ./filling
import ./job { Job, Problem, Step }
import ./layout { Layout }
import ./line { Line }
import ./pacing
import ./smoothing
import ./step_sets { StepSets }

pub data CrewLine {
  // Its cycle time is its own pace.
  line: Line,
  // How many of the stations allowed aren't used.
  spare_crew: Int,
  // No line for this crew has a faster pace.
  floor: Int,
}

// Why a crew gets no line. A fault in the steps is a `Problem`.
pub type CrewProblem =
  | crew_not_positive
  | total_time_too_long
  // Steps that are kept apart need more stations. This is the smallest crew that has a line.
  | no_line_exists(Int)
  // The same, of a job that's too large to be sure. There may be a line, and this larger crew gets
  // a line.
  | no_line_found(Int)

pub CrewProblem is Shown {
  fn text(self) -> Text {
    match self {
      :crew_not_positive => "the crew has to be at least 1"
      :total_time_too_long => "the steps' total time is more than {Int.max_value()}"
      :no_line_exists(smallest) => "no line exists that keeps the steps apart with this crew, and the smallest crew that has one is {smallest}"
      :no_line_found(larger) => "no line was found that keeps the steps apart with this crew, but a crew of {larger} gets one"
    }
  }
}

pub fn plan(steps: [Step], crew: Int) -> CrewLine fails Problem | CrewProblem {
  if crew < 1 { fail CrewProblem.crew_not_positive }
  job = Job.new(steps, Int.max_value())
  floor = bound.pace_floor(job.times, crew) else fail CrewProblem.total_time_too_long
  is_small = steps.size <= step_sets.max_steps
  layout = if is_small { best_line(job, crew, floor) } else { good_line(job, crew, floor) }
  CrewLine {
    line: describe(steps, job, layout),
    spare_crew: crew - layout.loads.size,
    floor: if is_small { layout.pace() } else { floor },
  }
}

fn best_line(job: Job, crew: Int, floor: Int) -> Layout fails CrewProblem {
  sets = StepSets.new(job)
  shortest = exact.fewest_stations(job, sets, job.cycle_time, job.step_count())
    else panic("each step could have a station to itself")
  if shortest.loads.size > crew { fail :no_line_exists(shortest.loads.size) }

  // The way for larger jobs costs next to nothing here, and its pace spares the search many tries.
  guess = good_line(job, crew, floor).pace() catch _ { shortest.pace() }
  start = exact.fewest_stations(job, sets, guess, crew) else shortest
  var layout = exact.speed_up(job, sets, start, crew, floor)
  smoothing.smooth(job, edit layout)
  layout
}

fn good_line(job: Job, crew: Int, floor: Int) -> Layout fails CrewProblem {
  start = filling.fill(job)
  if start.loads.size > crew { fail :no_line_found(start.loads.size) }
  pacing.speed_up(job, start, crew, floor)
}

// The line, with its pace as its cycle time.
fn describe(steps: [Step], job: Job, layout: Layout) -> Line {
  pace = layout.pace()

  // If no step takes time, the bound is the same for any cycle time.
  line.describe(steps, job, layout, pace, bound.lower_bound(job.times, max(pace, 1)))
}
