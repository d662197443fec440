// Checks the caller's steps, and replaces their names with numbers for the other modules.

part proofs/job

import ./ordering { are_links }

// One piece of work that can't be split between stations.
pub data Step {
  name: Text,
  // In any unit, as long as the cycle time is in the same one.
  time: Int,
  // The steps that have to be finished before this one starts.
  after: List<Text> = [],
  // The steps that can't share its station. It's enough for one of a pair to name the other.
  apart_from: List<Text> = [],
}

// Why no line can be made. Each Text is the name of a step.
pub type Problem =
  | cycle_time_not_positive
  | duplicate_name(Text)
  | negative_time(Text)
  | longer_than_cycle(Text)
  // A step, and the name in its `after` or `apart_from` that no step has.
  | unknown_name(Text, Text)
  | apart_from_itself(Text)
  // Each of these comes after the next, and the last comes after the first.
  | circular(List<Text>)

pub Problem is Shown {
  fn text(self) -> Text {
    match self {
      :cycle_time_not_positive => "the cycle time has to be more than 0"
      :duplicate_name(step) => "more than one step is named '{step}'"
      :negative_time(step) => "'{step}' has a negative time"
      :longer_than_cycle(step) => "'{step}' takes longer than the cycle time"
      :unknown_name(step, name) => "'{step}' refers to '{name}', which isn't a step"
      :apart_from_itself(step) => "'{step}' can't be kept apart from itself"
      :circular(steps) => {
        circle = steps + steps.first_items(1)
        "steps depend on each other in a circle: '{circle.join("' after '")}'"
      }
    }
  }
}

// Steps that some line can hold. A step's number is its position in the caller's list.
pub type Job {
  pub readonly cycle_time: Int,
  pub readonly times: List<Int>,
  // For each step, those that it directly depends on, and those that directly depend on it.
  pub readonly needs: List<List<Size>>,
  pub readonly followers: List<List<Size>>,
  // For each step, those that can't share its station, whichever of the two said so.
  pub readonly clashes: List<List<Size>>,
  // All the steps, each after those that it needs.
  pub readonly dependency_order: List<Size>,
}
  claim @cycle_time > 0 and every time in @times { 0 <= time <= @cycle_time }
  claim are_links(@needs, @times.size) and are_links(@followers, @times.size)
  claim is_reversed_in(@needs, @followers) and is_reversed_in(@followers, @needs)
  claim are_clashes(@clashes, @times.size)
  claim ordering.is_dependency_order(@dependency_order, @needs)

pub fn Job.new(steps: [Step], cycle_time: Int) -> Job fails Problem {
  claim if succeeds { result.cycle_time == cycle_time and result.stands_for(steps) }
  claim succeeds == (is_well_formed(steps, cycle_time) and not has_circle(steps))
  claim if fails problem { problem.is_true_of(steps, cycle_time) }

  if cycle_time <= 0 { fail :cycle_time_not_positive }
  times = checked_times(steps, cycle_time)
  numbers = number_by_name(steps)
  needs = find_needs(steps, numbers)
  Job {
    cycle_time,
    times,
    followers: reverse_links(needs),
    clashes: find_clashes(steps, numbers),
    dependency_order: sort_by_dependency(steps, needs),
    needs,
  }
}

// The same steps under another cycle time, or none if `Job.new` would refuse it.
pub fn Job.with_cycle_time(self, cycle_time: Int) -> Job? {
  claim if result is some(other) { other.cycle_time == cycle_time and other.has_steps_of(self) }

  if cycle_time <= 0 or @times.any(time => time > cycle_time) { return none }
  Job { ..self, cycle_time }
}

pub fn Job.step_count(self) -> Size { @times.size }

// The steps that a step may not pass, as it goes down the line or up it.
pub fn Job.links_ahead(self, step: Size, goes_down: Bool) -> [Size] {
  if goes_down { @followers[step] } else { @needs[step] }
}

fn checked_times(steps: [Step], cycle_time: Int) -> List<Int> fails Problem {
  claim succeeds == every step in steps { 0 <= step.time <= cycle_time }
  claim if fails problem { problem.is_true_of(steps, cycle_time) }
  claim if succeeds {
    result.size == steps.size
      and every i, time in result { time == steps[i].time and 0 <= time <= cycle_time }
  }

  for step in steps {
    if step.time < 0 { fail :negative_time(step.name) }
    if step.time > cycle_time { fail :longer_than_cycle(step.name) }
  }

  steps.map(step => step.time)
}

fn number_by_name(steps: [Step]) -> Map<Text, Size> fails Problem {
  claim if has_distinct_names(steps) { succeeds }
  claim if succeeds { is_numbering(result, steps) and has_distinct_names(steps) }
  claim if fails problem {
    problem is :duplicate_name(name) and is_repeated(name, steps)
  }

  var numbers = Map<Text, Size>()
  for number, step in steps {
    if numbers.has(step.name) { fail :duplicate_name(step.name) }
    numbers[step.name] = number
  }

  numbers
}

fn find_needs(steps: [Step], numbers: Map<Text, Size>) -> List<List<Size>> fails Problem {
  proved require is_numbering(numbers, steps)
  claim succeeds == every step in steps { are_known(step.after, steps) }
  claim if fails problem {
    problem is :unknown_name(step, name) and is_unknown(step, name, steps)
  }

  claim if succeeds {
    are_links(result, steps.size) and has_all_needs(result, steps)
  }

  var needs = List<List<Size>>()
  for number, step in steps {
    invariant needs.size == number
    invariant every done in 0..number { are_numbers_of(needs[done], steps[done].after, steps) }

    needs.push(look_up(numbers, step.after, step.name))
  }

  needs
}

fn find_clashes(steps: [Step], numbers: Map<Text, Size>) -> List<List<Size>> fails Problem {
  proved require is_numbering(numbers, steps) and has_distinct_names(steps)
  claim succeeds == every step in steps {
    are_known(step.apart_from, steps) and not step.apart_from.has(step.name)
  }

  claim if fails problem {
    match problem {
      :unknown_name(step, name) => is_unknown(step, name, steps)
      :apart_from_itself(name) => avoids_itself(name, steps)
      else => false
    }
  }

  claim if succeeds {
    are_clashes(result, steps.size) and has_same_clashes(result, steps)
  }

  var avoided = List<List<Size>>()
  for number, step in steps {
    invariant avoided.size == number
    invariant every done in 0..number {
      are_numbers_of(avoided[done], steps[done].apart_from, steps) and not avoided[done].has(done)
    }

    // This is probably a slip for another name, and ignoring it would let the real pair meet.
    if step.apart_from.has(step.name) { fail :apart_from_itself(step.name) }
    avoided.push(look_up(numbers, step.apart_from, step.name))
  }

  in_both_directions(avoided)
}

fn look_up(numbers: Map<Text, Size>, names: [Text], named_by: Str) -> List<Size> fails Problem {
  claim if fails problem {
    problem is :unknown_name(step, name)
      and step == named_by
      and names.has(name)
      and not numbers.has(name)
  }

  claim if succeeds {
    result.size == names.size and every at, name in names { numbers.get(name) == result[at] }
  }

  var found = List<Size>()
  for name in names {
    number = numbers.get(name) else fail :unknown_name(named_by, name)
    found.push(number)
  }

  found
}

fn in_both_directions(links: [List<Size>]) -> List<List<Size>> {
  proved require are_links(links, links.size)
  claim result.size == links.size
  claim are_links(result, links.size) and is_reversed_in(result, result)
  claim every a in 0..links.size {
    every b in 0..links.size { result[a].has(b) == (links[a].has(b) or links[b].has(a)) }
  }

  reversed = reverse_links(links)
  List.filled_by(links.size, step => links[step] + reversed[step])
}

// Given the steps that each step links to, returns the steps that link to it.
fn reverse_links(links: [List<Size>]) -> List<List<Size>> {
  proved require are_links(links, links.size)
  claim are_links(result, links.size)
  claim is_reversed_in(links, result) and is_reversed_in(result, links)

  var sources = List.filled(links.size, List<Size>())
  for source, targets in links {
    for target in targets { sources[target].push(source) }
  }

  sources
}

fn sort_by_dependency(steps: [Step], needs: [List<Size>]) -> List<Size> fails Problem {
  proved require are_links(needs, steps.size)
    and has_all_needs(needs, steps)
    and has_distinct_names(steps)
  claim if succeeds {
    ordering.is_dependency_order(result, needs) and not has_circle(steps)
  }

  claim if fails problem {
    problem is :circular(names) and is_circle(names, steps) and has_circle(steps)
  }

  order = ordering.sort(needs) catch circle {
    fail :circular(circle.steps.map(step => steps[step].name))
  }

  prove every names: List<Text> { not is_circle(names, steps) } by {
    order_rules_out_circle(order, needs, steps, names)
  }

  order
}

// Whether what the problem says of the input is so.
pub spec fn Problem.is_true_of(self, steps: [Step], cycle_time: Int) -> Bool {
  match self {
    :cycle_time_not_positive => cycle_time <= 0
    :duplicate_name(name) => is_repeated(name, steps)
    :negative_time(name) => any step in steps { step.name == name and step.time < 0 }
    :longer_than_cycle(name) => any step in steps { step.name == name and step.time > cycle_time }
    :unknown_name(step, name) => is_unknown(step, name, steps)
    :apart_from_itself(name) => avoids_itself(name, steps)
    :circular(names) => is_circle(names, steps)
  }
}

spec fn is_repeated(name: Text, steps: [Step]) -> Bool {
  any j in 0..steps.size {
    any i in 0..j { steps[i].name == name and steps[j].name == name }
  }
}

// Whether the step `named_by` refers to this name, and no step has it.
spec fn is_unknown(named_by: Text, name: Text, steps: [Step]) -> Bool {
  (every step in steps { step.name != name }) and any step in steps {
    step.name == named_by and (step.after.has(name) or step.apart_from.has(name))
  }
}

spec fn avoids_itself(name: Text, steps: [Step]) -> Bool {
  any step in steps { step.name == name and step.apart_from.has(name) }
}

pub spec fn has_circle(steps: [Step]) -> Bool {
  any names: List<Text> { is_circle(names, steps) }
}

// Whether these are different steps, each comes after the next, and the last comes after the first.
spec fn is_circle(names: [Text], steps: [Step]) -> Bool {
  names.size > 0
    and names.all_distinct(name => name)
    and (every at in 1..names.size { comes_after(names[at - 1], names[at], steps) })
    and comes_after(names[names.size - 1], names[0], steps)
}

spec fn comes_after(name: Text, need: Text, steps: [Step]) -> Bool {
  any step in steps { step.name == name and step.after.has(need) }
}

// Whether nothing is wrong with the input, unless its steps depend on each other in a circle.
pub spec fn is_well_formed(steps: [Step], cycle_time: Int) -> Bool {
  cycle_time > 0 and has_distinct_names(steps) and every step in steps {
    0 <= step.time <= cycle_time
      and are_known(step.after, steps)
      and are_known(step.apart_from, steps)
      and not step.apart_from.has(step.name)
  }
}

spec fn are_known(names: [Text], steps: [Step]) -> Bool {
  every name in names {
    any step in steps { step.name == name }
  }
}

pub spec fn Job.has_steps_of(self, other: Job) -> Bool {
  @times == other.times
    and @needs == other.needs
    and @followers == other.followers
    and @clashes == other.clashes
}

// Whether no step is longer than this cycle time, which may be 0.
pub spec fn Job.fits_in(self, cycle_time: Int) -> Bool {
  cycle_time >= 0 and every time in @times { time <= cycle_time }
}

// Whether the job has these steps' times, dependencies and incompatible pairs, and no others.
pub spec fn Job.stands_for(self, steps: [Step]) -> Bool {
  @times.size == steps.size
    and (every i, step in steps { @times[i] == step.time })
    and has_distinct_names(steps)
    and has_all_needs(@needs, steps)
    and has_same_clashes(@clashes, steps)
}

spec fn has_distinct_names(steps: [Step]) -> Bool {
  every i, a in steps {
    every j, b in steps {
      if a.name == b.name { i == j }
    }
  }
}

spec fn has_all_needs(needs: [List<Size>], steps: [Step]) -> Bool {
  needs.size == steps.size
    and every i, step in steps { are_numbers_of(needs[i], step.after, steps) }
}

spec fn has_same_clashes(clashes: [List<Size>], steps: [Step]) -> Bool {
  clashes.size == steps.size and every i, a in steps {
    every j, b in steps { clashes[i].has(j) == a.clashes_with(b) }
  }
}

pub spec fn Step.clashes_with(self, other: Step) -> Bool {
  @apart_from.has(other.name) or other.apart_from.has(@name)
}

spec fn is_numbering(numbers: Map<Text, Size>, steps: [Step]) -> Bool {
  (every number, step in steps { numbers.get(step.name) == number })
    and every name, number in numbers { number < steps.size and steps[number].name == name }
}

// Whether these are links that go both ways, and never from a step to itself.
spec fn are_clashes(links: [List<Size>], step_count: Int) -> Bool {
  are_links(links, step_count)
    and is_reversed_in(links, links)
    and every step, others in links { not others.has(step) }
}

spec fn are_numbers_of(numbers: [Size], names: [Text], steps: [Step]) -> Bool {
  numbers.size == names.size
    and every at, number in numbers { number < steps.size and steps[number].name == names[at] }
}

// Whether each link from a to b has one from b to a in `back`.
spec fn is_reversed_in(links: [List<Size>], back: [List<Size>]) -> Bool {
  every source, targets in links {
    every target in targets { target < back.size and back[target].has(source) }
  }
}
