// A slow, plain version of the package, written from the spec's words. It works on names, and calls
// none of the package's code.
import ./job { Step }

// The time of the step and of all the work that depends on it.
pub fn weight(steps: [Step], step: Step) -> i128 {
  var reached: List<Step> = [step]
  var total = i128(0), at = 0
  while at < reached.size {
    total += reached[at].time
    name = copy reached[at].name
    for other in steps {
      if other.after.has(name) { _ = reached.push_unique(other) }
    }

    at += 1
  }

  total
}
