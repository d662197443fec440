// Plans a line for a crew, which is the most stations that it may have.

part proofs/crew

import ./bound
import ./exact
import ./filling
import ./job { Job, Problem, Step, has_circle, is_well_formed }
import ./layout { Layout, has_no_line, holds_all_work, holds_each_step }
import ./line { Line, can_keep, is_placement }
import ./listing
import ./pacing
import ./smoothing
import ./step_sets { StepSets }

pub data CrewLine {
  // Its cycle time is its own pace.
  line: Line,
  // How many of the stations allowed aren't used.
  spare_crew: Int,
  // No line for this crew has a faster pace.
  floor: Int,
}

// Why a crew gets no line. A fault in the steps is a `Problem`.
pub type CrewProblem =
  | crew_not_positive
  | total_time_too_long
  // Steps that are kept apart need more stations. This is the smallest crew that has a line.
  | no_line_exists(Int)
  // The same, of a job that's too large to be sure. There may be a line for this crew, and the
  // larger one that's given gets one.
  | no_line_found(Int)

pub CrewProblem is Shown {
  fn text(self) -> Text {
    match self {
      :crew_not_positive => "the crew has to be at least 1"
      :total_time_too_long => "the steps' total time is more than {Int.max_value()}"
      :no_line_exists(smallest) => "no line exists that keeps the steps apart with this crew, and the smallest crew that has one is {smallest}"
      :no_line_found(larger) => "no line was found that keeps the steps apart with this crew, but a crew of {larger} gets one"
    }
  }
}

// The larger a job is, the less thoroughly its crew's line is searched for.
type JobSize =
  // Every set of steps is tried, which finds the best line there is.
  | small
  // Every cycle time is tried.
  | medium
  // Only the cycle times that bisection comes to are tried.
  | large

// Within these limits, it takes seconds at most to try every cycle time.
const max_medium_steps = 100
const max_medium_total_time = 100_000

fn size_of(job: Job) -> JobSize {
  if job.step_count() <= step_sets.max_set_size { return :small }
  total_time = job.times.sum(time => i128(time))
  if job.step_count() <= max_medium_steps and total_time <= max_medium_total_time { return :medium }
  :large
}

pub fn plan(steps: [Step], crew: Int, should_keep_order: Bool) -> CrewLine
    fails Problem | CrewProblem {
  claim if succeeds { not can_keep(steps, crew, result.floor - 1) }
  claim if succeeds { has_no_fault(steps, crew) }

  if crew < 1 { fail CrewProblem.crew_not_positive }
  job = Job.new(steps, Int.max_value())
  prove job.times == steps.map(step => step.time)
  prove job.times.sum() == line.total_time(steps)
  prove every count: Int {
    every pace: Int {
      if can_keep(steps, count, pace) { not has_no_line(job, count, pace) }
    }
  } by {
    is_placement(steps, job, count, pace)
  }

  floor = bound.pace_floor(job.times, crew) else fail CrewProblem.total_time_too_long
  prove has_no_line(job, crew, floor - 1) by { holds_all_work(job, crew, floor - 1) }
  size = size_of(job)
  var layout = find_line(job, size, crew, floor)
  if should_keep_order { listing.keep_given_order(job, edit layout) }
  CrewLine {
    line: describe(steps, job, layout),
    spare_crew: crew - layout.loads.size,
    floor: if size == :small { layout.pace() } else { floor },
  }
}

fn find_line(job: Job, size: JobSize, crew: Int, floor: Int) -> Layout fails CrewProblem {
  proved require size == size_of(job) and job.times.sum() <= Int.max_value()
  proved require job.fits_in(floor) and has_no_line(job, crew, floor - 1)

  match size {
    :small => best_line(job, crew, floor)
    :medium => pacing.try_every_cycle_time(job, good_line(job, crew, floor), crew, floor)
    :large => good_line(job, crew, floor)
  }
}

fn best_line(job: Job, crew: Int, floor: Int) -> Layout fails CrewProblem {
  proved require job.times.size <= step_sets.max_set_size and job.times.sum() <= Int.max_value()
  proved require job.fits_in(floor) and has_no_line(job, crew, floor - 1)
  claim if succeeds {
    is_smoothed_for(job, crew, result) and result.is_best(job, crew)
  }

  claim if fails problem {
    problem is :no_line_exists(smallest)
      and crew < smallest
      and has_no_line(job, smallest - 1, job.cycle_time)
  }

  sets = StepSets.new(job)
  shortest = exact.fewest_stations(job, sets, job.cycle_time, job.step_count())
    else panic("each step could have a station to itself")
  if shortest.loads.size > crew { fail :no_line_exists(shortest.loads.size) }

  // The way for large jobs costs next to nothing here, and its pace spares the search many tries.
  guess = good_line(job, crew, floor) catch _ { shortest }
  proof holds_each_step(job, guess)
  start = exact.fewest_stations(job, sets, guess.pace(), crew) else shortest
  var layout = exact.fastest_line(job, sets, start, crew, floor)
  smoothing.smooth(job, edit layout)
  layout
}

fn good_line(job: Job, crew: Int, floor: Int) -> Layout fails CrewProblem {
  proved require floor >= 0
  claim if succeeds { is_smoothed_for(job, crew, result) }
  claim if fails problem { problem is :no_line_found(larger) and crew < larger }

  start = filling.fill(job)
  if start.loads.size > crew { fail :no_line_found(start.loads.size) }
  pacing.bisect_and_smooth(job, start, crew, floor)
}

// The line, with its pace as its cycle time.
fn describe(steps: [Step], job: Job, layout: Layout) -> Line {
  proved require job.stands_for(steps) and layout.is_complete(job)
  claim describes(result, steps, layout)

  pace = layout.pace()
  proof holds_each_step(job, layout)

  // If no step takes time, the bound is the same for any cycle time.
  line.describe(steps, job, layout, pace, bound.lower_bound(job.times, max(pace, 1)))
}

spec fn is_smoothed_for(job: Job, crew: Int, layout: Layout) -> Bool {
  layout.is_complete(job)
    and layout.loads.size <= crew
    and every step in 0..job.times.size { layout.is_settled(job, step) }
}

// Whether what the problem says of the input is so.
pub spec fn CrewProblem.is_true_of(self, steps: [Step], crew: Int) -> Bool {
  match self {
    :crew_not_positive => crew < 1
    :total_time_too_long => line.total_time(steps) > Int.max_value()
    :no_line_exists(smallest) => has_no_fault(steps, crew)
      and steps.size <= 20
      and crew < smallest
      and not can_keep(steps, smallest - 1, Int.max_value())
    :no_line_found(larger) => has_no_fault(steps, crew) and steps.size > 20 and crew < larger
  }
}

// Whether nothing is wrong with the input, unless the crew is too small to keep steps apart.
pub spec fn has_no_fault(steps: [Step], crew: Int) -> Bool {
  crew >= 1
    and is_well_formed(steps, Int.max_value())
    and not has_circle(steps)
    and line.total_time(steps) <= Int.max_value()
}
