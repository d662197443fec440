// What the operations on bits do to the steps of a set.

part of step_sets

pub proof fn empty_has_none() {
  claim every step in 0..max_set_size { not is_in(0, step) }
}

pub proof fn single_has_one(step: Int) {
  require 0 <= step < max_set_size
  claim is_set(1 << step)
  claim every other in 0..max_set_size { is_in(1 << step, other) == (other == step) }
}

// The numbers below 2^count are the sets of the first `count` steps, and the last has them all.
pub proof fn sets_of_first(count: Int, set: Int) {
  require 0 <= count <= max_set_size, is_set(set)
  claim 1 <= 1 << count <= 1 << max_set_size
  claim every step in 0..max_set_size { is_in((1 << count) - 1, step) == (step < count) }
  claim (set < 1 << count) == every step in 0..max_set_size { step < count or not is_in(set, step) }
}

pub proof fn union_has_both(one: Int, other: Int) {
  require is_set(one), is_set(other)
  claim is_set(one | other)
  claim every step in 0..max_set_size {
    is_in(one | other, step) == (is_in(one, step) or is_in(other, step))
  }
}

pub proof fn rest_has_others(set: Int, part: Int) {
  require is_set(set), is_set(part), is_within(part, set)
  claim 0 <= set ^ part <= set and part <= set
  claim every step in 0..max_set_size {
    is_in(set ^ part, step) == (is_in(set, step) and not is_in(part, step))
  }

  within_by_bits(part, set)
}

pub proof fn same_steps_same_set(one: Int, other: Int) {
  require is_set(one), is_set(other)
  claim (one == other) == every step in 0..max_set_size { is_in(one, step) == is_in(other, step) }

  within_by_bits(one, other)
  within_by_bits(other, one)
}

proof fn within_by_bits(part: Int, set: Int) {
  require is_set(part), is_set(set)
  claim (part | set == set) == is_within(part, set)
}

// That's why no load overflows.
proof fn is_part_of_total(job: Job, set: Int, count: Int) {
  require 0 <= count <= job.dependency_order.size
  claim work_in(set, job.dependency_order[..count], job.times) <= job.times.sum()

  order_has_all_work(job)
  is_part_of_work(set, job.dependency_order, job.times, count)
}

proof fn is_part_of_work(set: Int, steps: [Size], times: [Int], count: Int) {
  require 0 <= count <= steps.size, every time in times { time >= 0 }
  claim work_in(set, steps[..count], times) <= steps.sum(step => times.get(step) else 0)
}
