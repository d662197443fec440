// Divides dependent steps among a line of stations, so that no station takes longer than the cycle
// time, or so that a given crew goes as fast as it can.

pub module

import ./bound
import ./crew as crews
import ./filling
import ./job { Job }
import ./line
import ./listing
import ./smoothing

pub type Step = job.Step
pub type Problem = job.Problem
pub type Line = line.Line
pub type Station = line.Station
pub type CrewLine = crews.CrewLine
pub type CrewProblem = crews.CrewProblem

// Fills stations with the steps that have the most work depending on them, and then shifts steps to
// smooth the loads. The steps can be listed in any order, and that order only breaks ties.
// With `should_keep_order`, each station also lists its steps in that order, except that a step
// waits for those that it depends on.
pub fn balance(
  steps: [Step],
  cycle_time: Int,
  should_smooth: Bool = true,
  should_keep_order: Bool = false,
) -> Line fails Problem {
  // Every call ends in a line or a refusal. Only the search tree recurses, by halving a list.
  claim never panics except ["deep recursion"]
  claim terminates

  // All sound input is accepted, and all other input is refused.
  claim succeeds == (job.is_well_formed(steps, cycle_time) and not job.has_circle(steps))

  // The steps that a refusal names have the fault that it says they have.
  claim if fails problem { problem.is_true_of(steps, cycle_time) }

  // Every step is at exactly one station, once.
  claim if succeeds { line.has_each_once(result.stations, steps) }

  // No step comes before one that it depends on.
  claim if succeeds { line.keeps_order(result.stations) }

  // If asked, a station departs from the caller's order only where a step has to wait.
  claim if succeeds and should_keep_order { line.keeps_given_order(result.stations, steps) }

  // No station's steps take longer than the cycle time.
  claim if succeeds { line.keeps_within(result.stations, cycle_time) }

  // No station holds steps that are to be kept apart.
  claim if succeeds { line.keeps_apart(result.stations) }

  // Every station has a step.
  claim if succeeds { line.has_no_empty_station(result.stations) }

  // Filling doesn't open a station while a step could still go in an earlier one.
  claim if succeeds and not should_smooth { line.has_full_stations(result.stations, cycle_time) }

  // Smoothing doesn't stop while one shift would bring two loads closer together.
  claim if succeeds and should_smooth { line.has_no_helpful_shift(result.stations) }

  // The loads, the idle times and the pace setter are right.
  claim if succeeds { result.has_true_figures(cycle_time) }

  // The pace is the largest load.
  claim if succeeds {
    result.pace() == (result.stations.map(station => station.load).max() else 0)
  }

  // However the steps are grouped within the cycle time, there are at least `lower_bound` groups.
  claim if succeeds {
    every groups: List<List<Int>> {
      if bound.is_packing(groups, steps.map(step => step.time), cycle_time) {
        groups.size >= result.lower_bound
      }
    }
  }

  // The bound is no weaker than the total time over the cycle time.
  claim if succeeds { result.lower_bound * cycle_time >= line.total_time(steps) }

  // It's the one that NOTES.md gives, which also counts the long steps.
  claim if succeeds {
    bound.is_least_with_room(result.lower_bound, steps.map(step => step.time), cycle_time)
  }

  // The line itself is such a grouping, so it doesn't beat the bound.
  claim if succeeds { result.lower_bound <= result.stations.size } by {
    line.line_is_a_packing(result.stations, steps, cycle_time)
  }

  numbered = Job.new(steps, cycle_time)
  var layout = filling.fill(numbered)
  if should_smooth { smoothing.smooth(numbered, edit layout) }
  if should_keep_order { listing.keep_given_order(numbered, edit layout) }
  line.describe(steps, numbered, layout, cycle_time, bound.lower_bound(numbered.times, cycle_time))
}

// Finds a fast line that has no more stations than the crew. For up to 20 steps it's the fastest
// there is, with the fewest stations that can keep that pace. `should_keep_order` is as for
// `balance`.
pub fn balance_for_crew(steps: [Step], crew: Int, should_keep_order: Bool = false) -> CrewLine
    fails Problem | CrewProblem {
  // Every call ends in a line or a refusal. What recurses does so by halving a list.
  claim never panics except ["deep recursion"]
  claim terminates

  // The line has no more stations than the crew, and the rest of the crew is spare.
  claim if succeeds {
    result.line.stations.size <= crew and result.spare_crew == crew - result.line.stations.size
  }

  // Each step is done once and in order, steps are kept apart, and no station is slower than the
  // pace.
  claim if succeeds {
    line.is_line_for(result.line.stations, steps, result.line.pace())
  }

  claim if succeeds { line.has_no_empty_station(result.line.stations) }
  claim if succeeds { line.has_no_helpful_shift(result.line.stations) }

  // If asked, a station departs from the caller's order only where a step has to wait.
  claim if succeeds and should_keep_order { line.keeps_given_order(result.line.stations, steps) }

  // The figures are right, with the pace as the cycle time.
  claim if succeeds { result.line.has_true_figures(result.line.pace()) }
  claim if succeeds {
    bound.is_least_with_room(
      result.line.lower_bound,
      steps.map(step => step.time),
      max(result.line.pace(), 1),
    )
  }

  // However the steps are grouped within that pace, there are at least `lower_bound` groups.
  claim if succeeds {
    every groups: List<List<Int>> {
      if bound.is_packing(groups, steps.map(step => step.time), result.line.pace()) {
        groups.size >= result.line.lower_bound
      }
    }
  }

  // No line for this crew is faster than the floor.
  claim if succeeds { not line.can_keep(steps, crew, result.floor - 1) }
  claim if succeeds { result.floor <= result.line.pace() }

  // The floor is at least the longest step, and an even share of the work.
  claim if succeeds {
    result.floor * crew >= line.total_time(steps)
      and every step in steps { step.time <= result.floor }
  }

  // Up to 20 steps, no line is faster, and none with fewer stations is as fast.
  claim if succeeds and steps.size <= 20 {
    result.floor == result.line.pace()
      and not line.can_keep(steps, result.line.stations.size - 1, result.line.pace())
  }

  // Input with a fault is refused, and a refusal is true. If it says that no line exists, none
  // does.
  claim if succeeds { crews.has_no_fault(steps, crew) }
  claim if fails Problem(problem) { problem.is_true_of(steps, Int.max_value()) }
  claim if fails CrewProblem(problem) { problem.is_true_of(steps, crew) }

  crews.plan(steps, crew, should_keep_order)
}

// Keeping the caller's order never moves a step to another station, and never changes a figure or a
// refusal.
pub proof fn keeping_order_only_relists(steps: [Step], cycle_time: Int, should_smooth: Bool) {
  claim if balance(steps, cycle_time, should_smooth, false) returns usual {
    balance(steps, cycle_time, should_smooth, true) returns kept
      and kept.differs_only_in_listing(usual)
  }

  claim if balance(steps, cycle_time, should_smooth, false) fails problem {
    balance(steps, cycle_time, should_smooth, true) fails refusal and refusal == problem
  }

  if balance(steps, cycle_time, should_smooth, false) returns usual
      and balance(steps, cycle_time, should_smooth, true) returns kept {
    prove kept.stations.size == usual.stations.size and kept.lower_bound == usual.lower_bound
    prove every index, station in kept.stations { station.load == usual.stations[index].load }
    prove every index, station in kept.stations {
      every step in station.steps { usual.stations[index].steps.has(step) }
    }

    prove every index, station in usual.stations {
      every step in station.steps { kept.stations[index].steps.has(step) }
    }
  }
}

// The same holds for a crew.
pub proof fn keeping_order_only_relists_for_crew(steps: [Step], crew: Int) {
  claim if balance_for_crew(steps, crew, false) returns usual {
    balance_for_crew(steps, crew, true) returns kept
      and kept.line.differs_only_in_listing(usual.line)
      and kept.floor == usual.floor
      and kept.spare_crew == usual.spare_crew
  }

  claim if balance_for_crew(steps, crew, false) fails Problem(problem) {
    balance_for_crew(steps, crew, true) fails Problem(refusal) and refusal == problem
  }

  claim if balance_for_crew(steps, crew, false) fails CrewProblem(problem) {
    balance_for_crew(steps, crew, true) fails CrewProblem(refusal) and refusal == problem
  }

  crews.keeping_order_only_relists(steps, crew)
}

// A station whose steps can be done in the caller's order lists them in just that order.
pub proof fn workable_order_is_kept_exactly(stations: [Station], steps: [Step], index: Size) {
  require line.keeps_given_order(stations, steps), index < stations.size

  spec listed = stations[index].steps

  require every step in listed {
    every need in listed {
      if step.after.has(need.name) { line.is_given_before(need, step, steps) }
    }
  }

  claim every at in 1..listed.size { line.is_given_before(listed[at - 1], listed[at], steps) }
}

// Smoothing never adds a station, and never makes the slowest one slower.
pub proof fn smoothing_does_no_harm(steps: [Step], cycle_time: Int) {
  claim if balance(steps, cycle_time, false) returns filled
      and balance(steps, cycle_time, true) returns smoothed {
    smoothed.stations.size == filled.stations.size and smoothed.pace() <= filled.pace()
  }
}

// Unless the caller's order is kept, a station lists its steps in the order that filling placed
// them, even after smoothing.
pub proof fn smoothing_keeps_the_sequence(steps: [Step], cycle_time: Int) {
  claim if balance(steps, cycle_time, false) returns filled
      and balance(steps, cycle_time, true) returns smoothed {
    line.keeps_sequence_of(smoothed.stations, filled.stations)
  }

  if balance(steps, cycle_time, false) returns filled
      and balance(steps, cycle_time, true) returns smoothed
      and Job.new(steps, cycle_time) returns numbered
      and filling.fill(numbered) returns layout {
    line.same_order_same_sequence(smoothed.stations, filled.stations, steps, numbered, layout)
  }
}

// Smoothing never moves a checkpoint that depends on nothing, and that nothing depends on.
pub proof fn loose_checkpoints_stay(steps: [Step], cycle_time: Int) {
  claim if balance(steps, cycle_time, false) returns filled
      and balance(steps, cycle_time, true) returns smoothed {
    every index, station in filled.stations {
      every step in station.steps {
        if step.time == 0
            and step.after.is_empty()
            and every other in steps { not other.after.has(step.name) } {
          index < smoothed.stations.size and smoothed.stations[index].steps.has(step)
        }
      }
    }
  }

  if Job.new(steps, cycle_time) returns numbered {
    prove every number, step in steps {
      if step.after.is_empty() and every other in steps { not other.after.has(step.name) } {
        numbered.needs[number].is_empty() and numbered.followers[number].is_empty()
      }
    } by {
      if numbered.followers[number].first() is some(follower) {
        prove numbered.needs[follower].has(number)
        prove steps[follower].after.has(step.name)
      }
    }
  }
}

// Unless steps are kept apart, a line has fewer than twice the stations that any line needs.
// Smoothing keeps the number of stations, so this holds for a smoothed line too.
pub proof fn stations_are_few(steps: [Step], cycle_time: Int) {
  require steps.size > 0, every step in steps { step.apart_from.is_empty() }
  claim if balance(steps, cycle_time, false) returns filled {
    filled.stations.size < 2 * filled.lower_bound
  }

  if balance(steps, cycle_time, false) returns filled {
    line.full_stations_are_few(filled.stations, steps, cycle_time)
  }
}

// The crew that a refusal gives gets a line.
pub proof fn larger_crew_gets_a_line(steps: [Step], crew: Int) {
  claim if balance_for_crew(steps, crew) fails CrewProblem.no_line_exists(smallest) {
    balance_for_crew(steps, smallest) succeeds
  }

  claim if balance_for_crew(steps, crew) fails CrewProblem.no_line_found(larger) {
    balance_for_crew(steps, larger) succeeds
  }
}

// No line is found only if the largest cycle time wouldn't fit the crew. A shorter one still may.
pub proof fn refusal_goes_by_largest_cycle_time(steps: [Step], crew: Int) {
  claim if balance_for_crew(steps, crew) fails CrewProblem.no_line_found(_)
      and balance(steps, Int.max_value()) returns slowest {
    slowest.stations.size > crew
  }
}

// The lemma above under its former name, which callers' proofs may cite. It says no more than that
// one does.
pub proof fn no_cycle_time_is_overlooked(steps: [Step], crew: Int) {
  claim if balance_for_crew(steps, crew) fails CrewProblem.no_line_found(_)
      and balance(steps, Int.max_value()) returns slowest {
    slowest.stations.size > crew
  }

  // The two claims are the same.
  refusal_goes_by_largest_cycle_time(steps, crew)
}
