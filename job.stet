// Checks the caller's steps, and replaces their names with numbers for the other modules.

import graph

// One piece of work that can't be split between stations.
pub data Step {
  name: Text,
  // In any unit, as long as the cycle time is in the same one.
  time: Int,
  // The steps that have to be finished before this one starts.
  after: List<Text> = [],
  // The steps that can't share its station. It's enough for one of a pair to name the other.
  apart_from: List<Text> = [],
}

// Why no line can be made. Each Text is the name of a step.
pub type Problem =
  | cycle_time_not_positive
  | duplicate_name(Text)
  | negative_time(Text)
  | longer_than_cycle(Text)
  // A step, and the name in its `after` or `apart_from` that no step has.
  | unknown_name(Text, Text)
  | apart_from_itself(Text)
  // Each of these comes after the next, and the last comes after the first.
  | circular(List<Text>)

pub Problem is Shown {
  fn text(self) -> Text {
    match self {
      :cycle_time_not_positive => "the cycle time has to be more than 0"
      :duplicate_name(step) => "more than one step is named '{step}'"
      :negative_time(step) => "'{step}' has a negative time"
      :longer_than_cycle(step) => "'{step}' takes longer than the cycle time"
      :unknown_name(step, name) => "'{step}' refers to '{name}', which isn't a step"
      :apart_from_itself(step) => "'{step}' can't be kept apart from itself"
      :circular(steps) => {
        circle = steps + steps.first_items(1)
        "steps depend on each other in a circle: '{circle.join("' after '")}'"
      }
    }
  }
}

// Steps that some line can hold. A step's number is its position in the caller's list.
pub type Job {
  pub readonly cycle_time: Int,
  pub readonly times: List<Int>,
  // For each step, those that it directly depends on, and those that directly depend on it.
  pub readonly needs: List<List<Size>>,
  pub readonly followers: List<List<Size>>,
  // For each step, those that can't share its station, whichever of the two said so.
  pub readonly clashes: List<List<Size>>,
  // All the steps, each after those that it needs.
  pub readonly dependency_order: List<Size>,
}

pub fn Job.new(steps: [Step], cycle_time: Int) -> Job fails Problem {
  if cycle_time <= 0 { fail :cycle_time_not_positive }
  for step in steps {
    if step.time < 0 { fail :negative_time(step.name) }
    if step.time > cycle_time { fail :longer_than_cycle(step.name) }

    // This is probably a slip for another name, and ignoring it would let the real pair meet.
    if step.apart_from.has(step.name) { fail :apart_from_itself(step.name) }
  }

  numbers = number_by_name(steps)
  var needs = List<List<Size>>(), avoided = List<List<Size>>()
  for step in steps {
    needs.push(look_up(numbers, step.after, step.name))
    avoided.push(look_up(numbers, step.apart_from, step.name))
  }

  avoided_by = reverse_links(avoided)
  Job {
    cycle_time,
    times: steps.map(step => step.time),
    followers: reverse_links(needs),
    clashes: List.filled_by(steps.size, step => avoided[step] + avoided_by[step]),
    dependency_order: sort_by_dependency(steps, needs),
    needs,
  }
}

pub fn Job.step_count(self) -> Size { @times.size }

fn number_by_name(steps: [Step]) -> Map<Text, Size> fails Problem {
  var numbers = Map<Text, Size>()
  for number, step in steps {
    if numbers.has(step.name) { fail :duplicate_name(step.name) }
    numbers[step.name] = number
  }

  numbers
}

fn look_up(numbers: Map<Text, Size>, names: [Text], named_by: Str) -> List<Size> fails Problem {
  var found = List<Size>()
  for name in names {
    number = numbers.get(name) else fail :unknown_name(named_by, name)
    found.push(number)
  }

  found
}

// Given the steps that each step links to, returns the steps that link to it.
fn reverse_links(links: [List<Size>]) -> List<List<Size>> {
  var sources = List.filled(links.size, List<Size>())
  for source, targets in links {
    for target in targets { sources[target].push(source) }
  }

  sources
}

fn sort_by_dependency(steps: [Step], needs: [List<Size>]) -> List<Size> fails Problem {
  dependencies = graph.Graph.of(needs, (edges, needed) => for step in needed { edges.add(step) })
  order = dependencies.reverse_toposort() catch circle {
    fail :circular(circle.nodes.map(step => steps[step].name))
  }

  order.map(step => Size(step))
}
