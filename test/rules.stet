// The check of a line that the scripts here share. Unlike the one in model.tests, it's quick enough
// for 100,000 steps.
import stations { Line, Step }

pub fn keeps_the_rules(line: Line, steps: [Step], cycle_time: Int) -> Bool {
  var station_of = Map<Text, Int>()
  for index, station in line.stations {
    if station.steps.is_empty() or station.steps.sum(step => step.time) > cycle_time {
      return false
    }

    for step in station.steps {
      if station_of.has(step.name) or not step.after.all(name => station_of.has(name)) {
        return false
      }

      station_of[step.name] = index
    }

    for step in station.steps {
      if step.apart_from.any(name => station_of.get(name) == index) { return false }
    }
  }

  station_of.size == steps.size and line.lower_bound <= line.stations.size
}
