// Random steps for the other tests.
import random
import ./job { Step }

pub data Sample { steps: List<Step>, cycle_time: Int }

// Returns up to max_steps steps that some line can hold, in no particular order. Seeds differ in
// how many links there are, and in how long the steps are next to the cycle time. Ties, times of 0
// and names that are listed twice are all common.
pub fn sample(seed: u64, max_steps: Size) -> Sample {
  var rng = random.new(seed)
  longest = 1 + rng.below(12)
  max_needs = rng.below(4)
  max_avoided = rng.below(3)
  var steps = List<Step>()
  for number in 0..rng.below(max_steps + 1) {
    time = rng.below(longest + 1)
    after = pick_names(edit rng, steps, max_needs)
    apart_from = pick_names(edit rng, steps, max_avoided)
    steps.push(Step { name: "step {number}", time, after, apart_from })
  }

  rng.shuffle(edit steps)
  Sample { steps, cycle_time: longest + rng.below(2 * longest) }
}

// The same steps, with about half of them made checkpoints.
pub fn Sample.with_checkpoints(self, seed: u64) -> Sample {
  var rng = random.new(seed), steps = copy @steps
  for edit step in steps {
    if rng.below(2) == 0 { step.time = 0 }
  }

  Sample { steps, cycle_time: @cycle_time }
}

// The same steps, with up to half of all their pairs kept apart as well.
pub fn Sample.with_clashes(self, seed: u64) -> Sample {
  var rng = random.new(seed), steps = copy @steps
  rarity = 2 << rng.below(5)
  for at, step in @steps {
    for other in 0..at {
      if rng.below(rarity) == 0 { steps[other].apart_from.push(step.name) }
    }
  }

  Sample { steps, cycle_time: @cycle_time }
}

// The same steps in a much finer unit of time, so that two times can overflow an Int.
pub fn Sample.scaled_up(self) -> Sample {
  factor = Int.max_value() / @cycle_time
  Sample {
    steps: @steps.map(step => Step { ..step, time: step.time * factor }),
    cycle_time: @cycle_time * factor,
  }
}

// The steps in a much finer unit of time, with a total that only just fits in an Int. Those that
// take time are also made a little shorter, so that there are no ties.
pub fn Sample.with_largest_total(self, seed: u64) -> List<Step> {
  var rng = random.new(seed)
  factor = Int.max_value() / max(@steps.sum(step => step.time), 1)
  @steps.map(step => Step { ..step, time: step.time * (factor - rng.below(factor / 10)) })
}

pub type Flaw =
  | no_cycle_time
  | repeated_name
  | negative_time
  | long_step
  | unknown_need
  | unknown_clash
  | clash_with_itself
  | circle

// Gives a random step of the sample this flaw. The sample has to have a step.
pub fn Sample.spoil(edit self, flaw: Flaw, edit rng: random.Rng) {
  at = rng.below(@steps.size)
  name = copy @steps[at].name
  match flaw {
    :no_cycle_time => @cycle_time = -rng.below(3)
    :repeated_name => @steps.insert(rng.below(@steps.size + 1), Step { name, time: 0 })
    :negative_time => @steps[at].time = -1 - rng.below(3)
    :long_step => @steps[at].time = @cycle_time + 1 + rng.below(3)
    :unknown_need => insert_anywhere(edit @steps[at].after, name.upper_ascii(), edit rng)
    :unknown_clash => insert_anywhere(edit @steps[at].apart_from, "{name} ", edit rng)
    :clash_with_itself => insert_anywhere(edit @steps[at].apart_from, name, edit rng)
    :circle => {
      // Follows needs back from the step, and has the one where that stops depend on it.
      var earliest = at
      for _ in 0..@steps.size {
        need = rng.choice(@steps[earliest].after) else break
        earliest = @steps.find_where(step => step.name == need) else break
      }

      insert_anywhere(edit @steps[earliest].after, name, edit rng)
    }
  }
}

fn insert_anywhere(edit names: List<Text>, take name: Text, edit rng: random.Rng) {
  names.insert(rng.below(names.size + 1), name)
}

fn pick_names(edit rng: random.Rng, steps: [Step], max_count: Int) -> List<Text> {
  var names = List<Text>()
  for _ in 0..rng.below(max_count + 1) {
    if rng.choice(steps) is some(step) { names.push(step.name) }
  }

  names
}
