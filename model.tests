// A slow, plain version of the package, written from the spec's words. It works on names, and calls
// none of the package's code.
import ./job { Problem, Step }

// The time of the step and of all the work that depends on it.
pub fn weight(steps: [Step], step: Step) -> i128 {
  var reached: List<Step> = [step]
  var total = i128(0), at = 0
  while at < reached.size {
    total += reached[at].time
    name = copy reached[at].name
    for other in steps {
      if other.after.has(name) { _ = reached.push_unique(other) }
    }

    at += 1
  }

  total
}

// Fills each station in turn with the heaviest step that can go in. The first in the list wins a
// tie.
pub fn fill(steps: [Step], cycle_time: Int) -> List<List<Step>> {
  var left = steps.sorted_by(step => -weight(steps, step))
  var stations = List<List<Step>>()
  while not left.is_empty() {
    var station = List<Step>()
    while left.find_where(step => is_ready(step, left) and can_join(step, station, cycle_time))
        is some(at) {
      station.push(left.remove(at))
    }

    stations.push(station)
  }

  stations
}

fn is_ready(step: Step, left: [Step]) -> Bool { not left.any(other => step.after.has(other.name)) }

fn can_join(step: Step, station: [Step], cycle_time: Int) -> Bool {
  step.time <= cycle_time - load(station) and not station.any(other => clash(step, other))
}

fn clash(a: Step, b: Step) -> Bool { a.apart_from.has(b.name) or b.apart_from.has(a.name) }

pub fn load(station: [Step]) -> Int { station.sum(step => step.time) }

// A station's steps in the order of the caller's list, except that each waits for what it depends
// on.
pub fn in_given_order(station: [Step], steps: [Step]) -> List<Step> {
  var left = steps.filter(step => station.has(step)), listed = List<Step>()
  while left.find_where(step => is_ready(step, left)) is some(at) { listed.push(left.remove(at)) }
  listed
}

// Whether these stations keep the spec's rules for the steps.
pub fn is_valid(stations: [List<Step>], steps: [Step], cycle_time: Int) -> Bool {
  in_order = stations.flat_map(station => station)
  if in_order.size != steps.size or not steps.all(step => in_order.has(step)) { return false }
  for at, step in in_order {
    if not is_ready(step, in_order[at..]) { return false }
  }

  stations.all(station => {
    load(station) <= cycle_time and not station.any(a => station.any(b => clash(a, b)))
  })
}

// Whether some step could move to another station, with the checkpoints in its way, and bring the
// two stations' loads closer together.
pub fn has_helpful_shift(stations: [List<Step>]) -> Bool {
  for from, source in stations {
    for step in source {
      for to, target in stations {
        gap = i128(load(source)) - load(target)
        if (gap - 2 * i128(step.time)).abs() < gap and may_take(stations, from, to, step) {
          return true
        }
      }
    }
  }

  false
}

// Where the rule in NOTES.md puts a step that's at the station `from`, which may be to leave it.
pub fn shift(stations: [List<Step>], from: Size, step: Step) -> Size {
  var quietest = from
  for to, target in stations {
    if (load(target), -to) < (load(stations[quietest]), -quietest)
        and may_take(stations, from, to, step) {
      quietest = to
    }
  }

  gap = load(stations[from]) - load(stations[quietest])
  is_closer = (gap - 2 * step.time).abs() < gap
  is_swap_down = step.time == gap and quietest > from
  leaves_work = load(stations[from]) > step.time
  if step.time > 0 and leaves_work and (is_closer or is_swap_down) { quietest } else { from }
}

// The stations after a step has moved, with the checkpoints in its way.
pub fn shifted(stations: [List<Step>], from: Size, to: Size, step: Step) -> List<List<Step>> {
  passed = if to > from { stations[..to] } else { stations[to + 1..] }
  moving = with_checkpoints(stations, step, goes_down: to > from)
    .filter(other => other == step or passed.any(station => station.has(other)))
  var result = stations.map(station => station.filter(other => not moving.has(other)))
  result[to].extend(moving)
  result
}

// The step, and the checkpoints that depend on it directly or through other checkpoints. Going up
// the line, it's those that it depends on.
fn with_checkpoints(stations: [List<Step>], step: Step, goes_down: Bool) -> List<Step> {
  checkpoints = stations.flat_map(station => station).filter(other => other.time == 0)
  var reached: List<Step> = [step]
  var at = 0
  while at < reached.size {
    linked = copy reached[at]
    for other in checkpoints {
      is_next = if goes_down { other.after.has(linked.name) } else { linked.after.has(other.name) }
      if is_next { _ = reached.push_unique(other) }
    }

    at += 1
  }

  reached
}

// Makes the shift, and looks at the whole line that it leaves.
fn may_take(stations: [List<Step>], from: Size, to: Size, step: Step) -> Bool {
  after = shifted(stations, from, to, step)
  for index, station in after {
    later = after[index + 1..].flat_map(other => other)
    if station.is_empty() or not station.all(each => is_ready(each, later)) { return false }
  }

  not after[to].any(a => after[to].any(b => clash(a, b)))
}

// Whether the input has none of the faults that README.md lists.
pub fn is_acceptable(steps: [Step], cycle_time: Int) -> Bool {
  cycle_time > 0 and not has_circle(steps) and steps.all(step => {
    0 <= step.time <= cycle_time
      and count_named(steps, step.name) == 1
      and (step.after + step.apart_from).all(name => count_named(steps, name) > 0)
      and not step.apart_from.has(step.name)
  })
}

// Takes out ready steps for as long as there are any. Only a circle leaves some behind.
fn has_circle(steps: [Step]) -> Bool {
  var left = copy steps
  while left.find_where(step => is_ready(step, left)) is some(at) { _ = left.remove(at) }
  not left.is_empty()
}

// Whether what the problem says of the input is true.
pub fn is_true(problem: Problem, steps: [Step], cycle_time: Int) -> Bool {
  match problem {
    :cycle_time_not_positive => cycle_time <= 0
    :duplicate_name(name) => count_named(steps, name) > 1
    :negative_time(name) => steps.any(step => step.name == name and step.time < 0)
    :longer_than_cycle(name) => steps.any(step => step.name == name and step.time > cycle_time)
    :unknown_name(name, unknown) => count_named(steps, unknown) == 0
      and steps.any(step => step.name == name and (step.after + step.apart_from).has(unknown))
    :apart_from_itself(name) => steps.any(step => step.name == name and step.apart_from.has(name))
    :circular(names) => is_circle(names, steps)
  }
}

fn is_circle(names: [Text], steps: [Step]) -> Bool {
  for at, name in names {
    next = names[(at + 1) % names.size]
    if not steps.any(step => step.name == name and step.after.has(next)) { return false }
  }

  names.size > 0 and Set.of(names).size == names.size
}

fn count_named(steps: [Step], name: Text) -> Int { steps.count(step => step.name == name) }

// The bound that NOTES.md gives. It deals out the long steps, as if each were as short as the
// shortest of them, and counts the stations that they take.
pub fn lower_bound(times: [Int], cycle_time: Int) -> Int {
  var bound = min(times.size, 1)
  while bound * cycle_time < times.sum() { bound += 1 }
  for long in times {
    var stations = 1, room = cycle_time
    for _ in 0..times.count(time => time >= long) {
      if room < long {
        stations += 1
        room = cycle_time
      }

      room -= long
    }

    bound = max(bound, stations)
  }

  bound
}

// Whether asking by cycle time would get the crew a faster line, or as fast a one with fewer
// stations.
pub fn is_shown_up(steps: [Step], crew: Int, pace: Int, station_count: Int) -> Bool {
  (is_acceptable(steps, pace - 1) and fill(steps, pace - 1).size <= crew)
    or (is_acceptable(steps, pace) and fill(steps, pace).size < station_count)
}

// For each number of stations from 0 up, the fastest pace of any line that has just that many.
pub fn best_paces(steps: [Step]) -> List<Int?> {
  var best = List<Int?>.filled(steps.size + 1, none)
  try_every_line(steps, 0, 0, edit best)
  best
}

// Tries each group of the steps that are left as the next station.
fn try_every_line(left: [Step], station_count: Int, pace: Int, edit best: List<Int?>) {
  if left.is_empty() {
    best[station_count] = min(pace, best[station_count] else pace)
  }

  for choice in 1..1 << left.size {
    var station = List<Step>(), rest = List<Step>()
    for at, step in left {
      if (choice >> at) % 2 == 1 { station.push(step) } else { rest.push(step) }
    }

    if station.all(step => is_ready(step, rest) and not station.any(other => clash(step, other))) {
      try_every_line(rest, station_count + 1, max(pace, load(station)), edit best)
    }
  }
}
