import random

test "an empty tree finds nothing" {
  tree = MinTree.new(each(0, 1, 5))
  expect tree.find_at_most(Int.max_value()) is none
  expect tree.find_least(0, tree.values.size) is none
}

type Length = Int where 1 <= it <= 13
type Value = Int where 0 <= it <= 5

test "searches agree with a plain list" (size: Length, writes: List<(u8, Value?)>) {
  var tree = MinTree.new(size), plain = List<Int?>.filled(size, none)
  for (pick, value) in writes {
    at = Int(pick) % size
    tree.set(at, value)
    plain[at] = value
    for limit in -1..=5 {
      expect tree.find_at_most(limit) == plain.find_where(item => item is some(n) and n <= limit)
    }

    for to in 0..=size {
      for from in 0..=to {
        expect tree.find_least(from, to) == last_least(plain, from, to)
        fitting = List
          .filled_by(to - from, offset => from + offset)
          .filter(index => plain[index] is some(n) and n <= 2)
        expect tree.find(Query { limit: 2, from, to, wants_last: false }) == fitting.first()
        expect tree.find(Query { limit: 2, from, to, wants_last: true }) == fitting.last()
      }
    }
  }
}

fn last_least(values: [Int?], from: Size, to: Size) -> Size? {
  least = try values[from..to].filter_map(value => value).min()
  from + try values[from..to].find_last_where(value => value == least)
}

test "a search among some positions agrees with a plain list" (seed: u64) {
  var rng = random.new(seed)
  size = rng.below(600)
  largest = 1 << rng.below(12)
  rarity = 1 << rng.below(9)
  var tree = MinTree.new(size), plain = List<Int?>.filled(size, none), among = BitSet.new()
  for at in 0..size {
    if rng.below(10) > 0 { tree.set(at, rng.below(largest)) }
    if rng.below(rarity) == 0 {
      among.add(at)
      plain[at] = tree.values[at]
    }
  }

  expect tree.find_least_among(among) == last_least(plain, 0, size)
}
