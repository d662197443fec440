// Small jobs for the other tests, and ways to read the lines that they get.
import ./job { Step }
import ./line { Line }

// Steps with these names and times, and no links.
pub fn unlinked(timed: [(Text, Int)]) -> List<Step> {
  timed.map(((name, time)) => Step { name, time })
}

// Steps with these times and no links. Each is named by the prefix and its position.
pub fn numbered(times: [Int], prefix: Str = "") -> List<Step> {
  List.filled_by(times.size, at => Step { name: "{prefix}{at}", time: times[at] })
}

// The same steps, each after the one before it.
pub fn chain(take steps: List<Step>) -> List<Step> {
  for at in 1..steps.size { steps[at].after.push(steps[at - 1].name) }
  steps
}

// The names of each station's steps, as in "chop, fry".
pub fn names(line: Line) -> List<Text> {
  line.stations.map(station => station.steps.map(step => step.name).join(", "))
}

pub fn loads_of(line: Line) -> List<Int> { line.stations.map(station => station.load) }

// The job in README.md's first examples.
pub fn dinner() -> List<Step> {
  [
    Step { name: "chop", time: 4 },
    Step { name: "fry", time: 5, after: ["chop"] },
    Step { name: "whip cream", time: 1, apart_from: ["fry"] },
    Step { name: "plate", time: 2, after: ["fry", "whip cream"] },
  ]
}
