// Plans a line for a crew, which is the most stations that it may have.

import ./bound
import ./filling
import ./job { Job, Problem, Step }
import ./layout { Layout }
import ./line { Line }
import ./pacing

pub data CrewLine {
  // Its cycle time is its own pace.
  line: Line,
  // How many of the stations allowed aren't used.
  spare_crew: Int,
  // No line for this crew has a faster pace.
  floor: Int,
}

// Why a crew gets no line. A fault in the steps is a `Problem`.
pub type CrewProblem =
  | crew_not_positive
  | total_time_too_long
  // Steps that are kept apart may need more stations. This larger crew gets a line.
  | no_line_found(Int)

pub CrewProblem is Shown {
  fn text(self) -> Text {
    match self {
      :crew_not_positive => "the crew has to be at least 1"
      :total_time_too_long => "the steps' total time is more than {Int.max_value()}"
      :no_line_found(larger) => "no line was found that keeps the steps apart with this crew, but a crew of {larger} gets one"
    }
  }
}

pub fn plan(steps: [Step], crew: Int) -> CrewLine fails Problem | CrewProblem {
  if crew < 1 { fail CrewProblem.crew_not_positive }
  job = Job.new(steps, Int.max_value())
  floor = bound.pace_floor(job.times, crew) else fail CrewProblem.total_time_too_long
  start = filling.fill(job)
  if start.loads.size > crew { fail CrewProblem.no_line_found(start.loads.size) }

  layout = pacing.speed_up(job, start, crew, floor)
  CrewLine { line: describe(steps, job, layout), spare_crew: crew - layout.loads.size, floor }
}

// The line, with its pace as its cycle time.
fn describe(steps: [Step], job: Job, layout: Layout) -> Line {
  pace = layout.pace()

  // If no step takes time, the bound is the same for any cycle time.
  line.describe(steps, job, layout, pace, bound.lower_bound(job.times, max(pace, 1)))
}
