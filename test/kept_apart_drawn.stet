// Draws large jobs of each kind in kept_apart.stet, with other sizes, times, links and pairs, and
// checks that each takes seconds.
import random
import stations { Step }

const jobs_of_each_kind = 6
const time_limit = 20s

type Kind = two_groups | sign_offs | row_of_sign_offs | neighbors

// Steps are named by their numbers.
fn names(from: Int, to: Int) -> List<Text> { List.filled_by(to - from, at => "{from + at}") }

// Adds steps whose times are equal, rising, falling or scattered. Returns the number of the first.
fn add_group(
  edit steps: List<Step>,
  count: Int,
  shortest: Int,
  longest: Int,
  edit rng: random.Rng,
) -> Int {
  first = steps.size
  spread = longest - shortest + 1
  pattern = rng.below(4)
  for at in 0..count {
    time = match pattern {
      0 => longest
      1 => shortest + at * spread / count
      2 => longest - at * spread / count
      else => shortest + rng.below(spread)
    }

    steps.push(Step { name: "{steps.size}", time })
  }

  first
}

fn link_in_a_chain(edit steps: [Step]) {
  for at in 1..steps.size { steps[at].after.push(steps[at - 1].name) }
}

fn keep_neighbors_apart(edit steps: [Step], distance: Int) {
  for at in distance..steps.size { steps[at].apart_from.push(steps[at - distance].name) }
}

// There are about two million pairs, whether the chain is short or long.
fn two_groups(edit steps: List<Step>, edit rng: random.Rng) {
  chain_size = 3000 << rng.below(5)
  _ = add_group(edit steps, chain_size, 1, 1 + rng.below(3), edit rng)
  link_in_a_chain(edit steps)
  _ = add_group(edit steps, chain_size / 3, 55, 55 + rng.below(10), edit rng)

  var long_steps = List.filled_by(chain_size / 3, at => chain_size + at)
  if rng.below(2) == 0 { rng.shuffle(edit long_steps) }
  for step in long_steps.last_items(2_000_000 / chain_size) {
    steps[step].apart_from = names(0, chain_size)
  }
}

// Each sign-off comes after all the prep or a share of it, and is kept apart from all the cooking
// or a share of it.
fn sign_offs(edit steps: List<Step>, edit rng: random.Rng) {
  prep_count = 10_000 + rng.below(15_000)
  _ = add_group(edit steps, prep_count, 1, 1 + rng.below(10), edit rng)
  count = 1 + rng.below(4)
  _ = add_group(edit steps, count, 0, 0, edit rng)
  cooking = add_group(edit steps, 3 * prep_count, 51, 90, edit rng)
  for step in cooking..steps.size { steps[step].after = ["{(step - cooking) / 3}"] }

  prep_shares = [1, count][rng.below(2)]
  cooking_shares = [1, count][rng.below(2)]
  for sign_off in prep_count..cooking {
    for step in 0..prep_count {
      if (sign_off - step) % prep_shares == 0 { steps[sign_off].after.push("{step}") }
    }

    for step in cooking..steps.size {
      if (step - sign_off) % cooking_shares == 0 { steps[step].apart_from.push("{sign_off}") }
    }
  }
}

// There may be a whole chain of milestones, and the row may be listed in any order.
fn row_of_sign_offs(edit steps: List<Step>, edit rng: random.Rng) {
  row_size = 100 << rng.below(9)
  _ = add_group(edit steps, 90_000 - row_size, 1, 10 + rng.below(50), edit rng)
  milestone = add_group(edit steps, [1, 1, 10_000][rng.below(3)], 0, 0, edit rng)
  steps[milestone].after = names(0, milestone)
  row = add_group(edit steps, row_size, 0, 0, edit rng)
  for step in row..steps.size { steps[step].after = ["{row - 1}"] }
  link_in_a_chain(edit steps[milestone..])
  keep_neighbors_apart(edit steps[row..], 1 + rng.below(3))
  if rng.below(2) == 0 { rng.shuffle(edit steps[row..]) }
}

// One or two other chains have to spread out along the one that's kept apart.
fn neighbors(edit steps: List<Step>, edit rng: random.Rng) {
  apart_count = 20_000 + rng.below(50_000)
  _ = add_group(edit steps, apart_count, 1, 50_000, edit rng)
  link_in_a_chain(edit steps)
  keep_neighbors_apart(edit steps, 1 + rng.below(2))
  chain_count = 1 + rng.below(2)
  for _ in 0..chain_count {
    first = add_group(edit steps, (100_000 - apart_count) / chain_count, 1, 50_000, edit rng)
    link_in_a_chain(edit steps[first..])
  }
}

fn is_quick(kind: Kind, seed: u64) -> Bool {
  var rng = random.new(seed), steps = List<Step>()
  match kind {
    :two_groups => two_groups(edit steps, edit rng)
    :sign_offs => sign_offs(edit steps, edit rng)
    :row_of_sign_offs => row_of_sign_offs(edit steps, edit rng)
    :neighbors => neighbors(edit steps, edit rng)
  }

  cycle_time = match kind {
    :two_groups => 90 + rng.below(20)
    :sign_offs | :row_of_sign_offs => 100 + rng.below(100)
    :neighbors => 1_000_000 << rng.below(10)
  }

  started = Clock.monotonic()
  _ = stations.balance(steps, cycle_time)
  elapsed = Clock.monotonic() - started
  Console.print("{kind.name}, seed {seed}, {steps.size} steps: {elapsed.ms()} ms")
  elapsed <= time_limit
}

fn main() -> u8 {
  for seed in 0..jobs_of_each_kind {
    for kind in Kind.all {
      if not is_quick(kind, u64(seed)) {
        Log.line("that took too long")
        return 1
      }
    }
  }

  0
}
