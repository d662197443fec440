// Tables about every set of a small job's steps. A set is a number with a bit for each step.

part proofs/step_sets

import ./job { Job, order_has_all_work }

// The most steps that a set may have. The tables have up to 2 to this power entries.
pub const max_set_size = 20

pub type StepSets {
  // The total time of each set's steps.
  pub readonly loads: List<Int>,
  // Whether no two of its steps are to be kept apart.
  pub readonly is_clash_free: List<Bool>,
  // Whether it has all that its steps need, as the steps of a line's first few stations do.
  pub readonly is_closed: List<Bool>,
}
  claim @is_clash_free.size == @loads.size

pub fn StepSets.new(job: Job) -> StepSets {
  proved require job.times.size <= max_set_size and job.times.sum() <= Int.max_value()
  claim result.describes(job)

  count = 1 << job.step_count()
  clashes = job.clashes.map(set_of)
  needs = job.needs.map(set_of)
  StepSets {
    loads: List.filled_by(count, set => load_of(job, set)),
    is_clash_free: List.filled_by(count, set => are_disjoint(linked_to(set, clashes), set)),
    is_closed: List.filled_by(count, set => is_part(linked_to(set, needs), set)),
  }
}

// For each set, whether one station could do it.
pub fn StepSets.fitting(self, cycle_time: Int) -> List<Bool> {
  claim result.size == @loads.size
  claim every set, fits in result { fits == (@is_clash_free[set] and @loads[set] <= cycle_time) }

  List.filled_by(@loads.size, set => @is_clash_free[set] and @loads[set] <= cycle_time)
}

// The different loads that a station could have, in order.
pub fn StepSets.station_loads(self) -> List<Int> {
  var found = List<Int>()
  for set, load in @loads {
    if @is_clash_free[set] { found.push(load) }
  }

  found.sort_by_int(load => load)
  found.dedup()
  found
}

pub fn has(set: Int, step: Size) -> Bool {
  proved require step < max_set_size
  claim result == is_in(set, step)

  (set >> step) & 1 == 1
}

// Whether the set has all the steps of the part.
pub fn is_part(part: Int, set: Int) -> Bool {
  proved require is_set(part) and is_set(set)
  claim result == is_within(part, set)

  part | set == set
}

fn are_disjoint(one: Int, other: Int) -> Bool {
  proved require is_set(one) and is_set(other)
  claim result == every step in 0..max_set_size { not (is_in(one, step) and is_in(other, step)) }

  one & other == 0
}

fn set_of(steps: [Size]) -> Int {
  proved require every step in steps { step < max_set_size }
  claim is_set(result) and every step in 0..max_set_size { is_in(result, step) == steps.has(step) }

  var set = 0
  for step in steps {
    proof union_has_both(set, 1 << step)
    set |= 1 << step
  }

  set
}

fn load_of(job: Job, set: Int) -> Int {
  proved require job.times.size <= max_set_size and job.times.sum() <= Int.max_value()
  claim result == work_in(set, job.dependency_order, job.times)

  var load = 0
  for at, step in job.dependency_order {
    invariant load == work_in(set, job.dependency_order[..at], job.times)

    proof is_part_of_total(job, set, at + 1)
    if has(set, step) { load += job.times[step] }
  }

  load
}

// The steps that any in the set has a link to.
fn linked_to(set: Int, links: [Int]) -> Int {
  proved require links.size <= max_set_size and every others in links { is_set(others) }
  claim is_set(result) and every other in 0..max_set_size {
    is_in(result, other) == any step, others in links { is_in(set, step) and is_in(others, other) }
  }

  var linked = 0
  for step, others in links {
    proof union_has_both(linked, others)
    if has(set, step) { linked |= others }
  }

  linked
}

// Whether the tables are right for this job.
pub spec fn StepSets.describes(self, job: Job) -> Bool {
  job.times.size <= max_set_size
    and @loads.size == 1 << job.times.size
    and @is_clash_free.size == @loads.size
    and @is_closed.size == @loads.size
    and (every set, load in @loads { load == work_in(set, job.dependency_order, job.times) })
    and (every set, is_free in @is_clash_free { is_free == has_no_clash(job, set) })
    and every set, is_closed in @is_closed { is_closed == has_its_needs(job, set) }
}

pub spec fn could_be_station(job: Job, set: Int, cycle_time: Int) -> Bool {
  has_no_clash(job, set) and work_in(set, job.dependency_order, job.times) <= cycle_time
}

pub spec fn has_no_clash(job: Job, set: Int) -> Bool {
  every step, others in job.clashes {
    every other in others { not (is_in(set, step) and is_in(set, other)) }
  }
}

pub spec fn has_its_needs(job: Job, set: Int) -> Bool {
  every step, needs in job.needs {
    every need in needs { is_in(set, need) or not is_in(set, step) }
  }
}

// The total time of those of `steps` that are in the set.
pub spec fn work_in(set: Int, steps: [Size], times: [Int]) -> Int {
  steps.sum(step => if is_in(set, step) { times.get(step) else 0 } else { 0 })
}

pub spec fn is_set(set: Int) -> Bool { 0 <= set < 1 << max_set_size }

pub spec fn is_within(part: Int, set: Int) -> Bool {
  every step in 0..max_set_size { is_in(set, step) or not is_in(part, step) }
}

pub spec fn is_in(set: Int, step: Int) -> Bool {
  opaque

  0 <= step < max_set_size and (set >> step) & 1 == 1
}
