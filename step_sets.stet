// Tables about every set of a small job's steps. A set is a number with a bit for each step.

import ./job { Job }

// The tables have 2 to this power entries.
pub const max_steps = 20

pub type StepSets {
  // The total time of each set's steps.
  pub readonly loads: List<Int>,
  // Whether no two of its steps are to be kept apart.
  pub readonly is_clash_free: List<Bool>,
  // Whether it has all that its steps need, as the steps of a line's first few stations do.
  pub readonly is_closed: List<Bool>,
}

pub fn StepSets.new(job: Job) -> StepSets {
  count = 1 << job.step_count()
  clashes = job.clashes.map(set_of)
  needs = job.needs.map(set_of)
  StepSets {
    loads: List.filled_by(count, set => load_of(job, set)),
    is_clash_free: List.filled_by(count, set => linked_to(set, clashes) & set == 0),
    is_closed: List.filled_by(count, set => linked_to(set, needs) | set == set),
  }
}

// For each set, whether one station could do it.
pub fn StepSets.fitting(self, cycle_time: Int) -> List<Bool> {
  List.filled_by(@loads.size, set => @is_clash_free[set] and @loads[set] <= cycle_time)
}

// The different loads that a station could have, in order.
pub fn StepSets.station_loads(self) -> List<Int> {
  var found = List<Int>()
  for set, load in @loads {
    if @is_clash_free[set] { found.push(load) }
  }

  found.sort_by_int(load => load)
  found.dedup()
  found
}

pub fn has(set: Int, step: Size) -> Bool { (set >> step) & 1 == 1 }

fn set_of(steps: [Size]) -> Int {
  var set = 0
  for step in steps { set |= 1 << step }
  set
}

fn load_of(job: Job, set: Int) -> Int {
  job.dependency_order.sum(step => if has(set, step) { job.times[step] } else { 0 })
}

// The steps that any in the set has a link to.
fn linked_to(set: Int, links: [Int]) -> Int {
  var linked = 0
  for step, others in links {
    if has(set, step) { linked |= others }
  }

  linked
}
