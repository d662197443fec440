// Random steps for the other tests.
import random
import ./job { Step }

pub data Sample { steps: List<Step>, cycle_time: Int }

// Returns up to max_steps steps that some line can hold, in no particular order. Seeds differ in
// how many links there are, and in how long the steps are next to the cycle time. Ties, times of 0
// and names that are listed twice are all common.
pub fn sample(seed: u64, max_steps: Size) -> Sample {
  var rng = random.new(seed)
  longest = 1 + rng.below(12)
  max_needs = rng.below(4)
  max_avoided = rng.below(3)
  var steps = List<Step>()
  for number in 0..rng.below(max_steps + 1) {
    time = rng.below(longest + 1)
    after = pick_names(edit rng, steps, max_needs)
    apart_from = pick_names(edit rng, steps, max_avoided)
    steps.push(Step { name: "step {number}", time, after, apart_from })
  }

  rng.shuffle(edit steps)
  Sample { steps, cycle_time: longest + rng.below(2 * longest) }
}

fn pick_names(edit rng: random.Rng, steps: [Step], max_count: Int) -> List<Text> {
  var names = List<Text>()
  for _ in 0..rng.below(max_count + 1) {
    if rng.choice(steps) is some(step) { names.push(step.name) }
  }

  names
}
