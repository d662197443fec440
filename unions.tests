import random

test "two members have four sets" {
  expect of([false, true, true, false], [false, true, false, false]) == [false, true, false, true]
}

test "the unions are those that trying every pair finds" (seed: u64) {
  var rng = random.new(seed)
  size = 1 << rng.below(7)
  rarity = 1 + rng.below(size)
  first = List.filled_by(size, _ => rng.below(rarity) == 0)
  second = List.filled_by(size, _ => rng.below(rarity) == 0)
  var expected = List.filled(size, false)
  for a in 0..size {
    for b in 0..size {
      if first[a] and second[b] { expected[a | b] = true }
    }
  }

  expect of(first, second) == expected
}
