// Small jobs for the other tests, and ways to read the lines that they get.
import ./draft { Draft }
import ./filling
import ./job { Job, Step }
import ./layout { Layout }
import ./line { Line }
import ./smoothing { default_patience, smooth }

// Steps with these names and times, and no links.
pub fn unlinked(timed: [(Text, Int)]) -> List<Step> {
  timed.map(((name, time)) => Step { name, time })
}

// Steps with these times and no links. Each is named by the prefix and its position.
pub fn numbered(times: [Int], prefix: Str = "") -> List<Step> {
  List.filled_by(times.size, at => Step { name: "{prefix}{at}", time: times[at] })
}

// The same steps, each after the one before it.
pub fn chain(take steps: List<Step>) -> List<Step> {
  for at in 1..steps.size { steps[at].after.push(steps[at - 1].name) }
  steps
}

// The names of each station's steps, as in "chop, fry".
pub fn names(line: Line) -> List<Text> {
  line.stations.map(station => station.steps.map(step => step.name).join(", "))
}

pub fn loads_of(line: Line) -> List<Int> { line.stations.map(station => station.load) }

// The job in README.md's first examples.
pub fn dinner() -> List<Step> {
  [
    Step { name: "chop", time: 4 },
    Step { name: "fry", time: 5, after: ["chop"] },
    Step { name: "whip cream", time: 1, apart_from: ["fry"] },
    Step { name: "plate", time: 2, after: ["fry", "whip cream"] },
  ]
}

// The job's line as filling leaves it, ready for smoothing.
pub fn filled_draft(job: Job) -> Draft { Draft.new(job, filling.fill(job)) }

// Each station's steps, in the form that the model takes.
pub fn stations_of(layout: Layout, steps: [Step]) -> List<List<Step>> {
  var stations = List.filled(layout.loads.size, List<Step>())
  for step in layout.order { stations[layout.station_of[step]].push(steps[step]) }
  stations
}

// The job's smoothed line. With little patience, even a small job gets leveled.
pub fn smoothed(steps: [Step], cycle_time: Int, patience: Size = default_patience) -> Layout {
  job = Job.new(steps, cycle_time)
  var layout = filling.fill(job)
  smooth(job, edit layout, patience)
  layout
}
