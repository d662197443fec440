// Why counting pairs by halves finds just the unions.

part of unions

// How many pairs have the set as their union, by which of the two have the last member.
spec fn pairs(first: [Int], second: [Int], set: Int) -> Int {
  decreases first.size

  half = first.size / 2
  if first.size == 0 or second.size != first.size {
    0
  } else if first.size == 1 {
    first[0] * second[0]
  } else if set < half {
    pairs(first[..half], second[..half], set)
  } else {
    pairs(first[..half], second[half..], set - half)
      + pairs(first[half..], second[..half], set - half)
      + pairs(first[half..], second[half..], set - half)
  }
}

spec fn are_few(counts: [Int]) -> Bool {
  every count in counts { 0 <= count and count * counts.size <= max_sets }
}

spec fn is_sum(totals: [Int], a: [Int], b: [Int]) -> Bool {
  a.size == totals.size
    and b.size == totals.size
    and every at, total in totals { total == a[at] + b[at] }
}

spec fn has_pair(first: [Int], second: [Int], set: Int) -> Bool {
  any a, one in first {
    any b, other in second { one > 0 and other > 0 and a | b == set }
  }
}

proof fn halves(count: Int) {
  require is_set_count(count), count > 1
  claim count == 2 * (count / 2) and is_set_count(count / 2)
}

proof fn last_member(half: Int, a: Int, b: Int) {
  require is_set_count(half), 0 <= a < half, 0 <= b < half
  claim 0 <= a | b < half
  claim (a + half) | b == (a | b) + half
  claim a | (b + half) == (a | b) + half
  claim (a + half) | (b + half) == (a | b) + half
}

proof fn pairs_add_up(totals: [Int], a: [Int], b: [Int], other: [Int], set: Int) {
  decreases totals.size
  require is_sum(totals, a, b), other.size == totals.size
  claim pairs(totals, other, set) == pairs(a, other, set) + pairs(b, other, set)
  claim pairs(other, totals, set) == pairs(other, a, set) + pairs(other, b, set)

  if totals.size > 1 {
    half = totals.size / 2
    pairs_add_up(totals[..half], a[..half], b[..half], other[..half], set)
    if totals.size == 2 * half {
      pairs_add_up(totals[..half], a[..half], b[..half], other[half..], set - half)
      pairs_add_up(totals[half..], a[half..], b[half..], other[..half], set - half)
    }

    pairs_add_up(totals[half..], a[half..], b[half..], other[half..], set - half)
  }
}

proof fn upper_pairs(first: [Int], second: [Int], first_sums: [Int], second_sums: [Int], set: Int) {
  require is_set_count(first.size),
    first.size > 1,
    second.size == first.size,
    0 <= set < first.size / 2
  require are_few(first), are_few(second)
  require is_sum(first_sums, first[first.size / 2..], first[..first.size / 2])
  require is_sum(second_sums, second[first.size / 2..], second[..first.size / 2])
  claim pairs(first, second, set) == pairs(first[..first.size / 2], second[..first.size / 2], set)
  claim pairs(first_sums, second_sums, set)
    == pairs(first, second, set) + pairs(first, second, first.size / 2 + set)
  claim pairs(first, second, first.size / 2 + set) >= 0

  half = first.size / 2
  pairs_add_up(first_sums, first[half..], first[..half], second_sums, set)
  pairs_add_up(second_sums, second[half..], second[..half], first[..half], set)
  pairs_add_up(second_sums, second[half..], second[..half], first[half..], set)
  pairs_are_unions(first, second, half + set)
}

proof fn pairs_are_unions(first: [Int], second: [Int], set: Int) {
  decreases first.size
  require is_set_count(first.size), second.size == first.size, 0 <= set < first.size
  require (every count in first { count >= 0 }), every count in second { count >= 0 }
  claim pairs(first, second, set) >= 0
  claim (pairs(first, second, set) > 0) == has_pair(first, second, set)

  if first.size > 1 {
    half = first.size / 2
    pair_is_in_halves(first, second, half, set)
    halves_have_pair(first, second, half, set)
    if set < half {
      pairs_are_unions(first[..half], second[..half], set)
    } else {
      pairs_are_unions(first[..half], second[half..], set - half)
      pairs_are_unions(first[half..], second[..half], set - half)
      pairs_are_unions(first[half..], second[half..], set - half)
    }
  }
}

spec fn has_pair_by_halves(first: [Int], second: [Int], half: Int, set: Int) -> Bool {
  0 <= half <= first.size
    and half <= second.size
    and if set < half {
      has_pair(first[..half], second[..half], set)
    } else {
      has_pair(first[..half], second[half..], set - half)
        or has_pair(first[half..], second[..half], set - half)
        or has_pair(first[half..], second[half..], set - half)
    }
}

proof fn pair_is_in_halves(first: [Int], second: [Int], half: Int, set: Int) {
  require is_set_count(half), first.size == 2 * half, second.size == 2 * half
  claim if has_pair(first, second, set) { has_pair_by_halves(first, second, half, set) }

  prove every a, one in first {
    every b, other in second {
      if one > 0 and other > 0 and a | b == set { has_pair_by_halves(first, second, half, set) }
    }
  } by {
    low_a = if a < half { a } else { a - half }
    low_b = if b < half { b } else { b - half }
    last_member(half, low_a, low_b)
  }
}

proof fn halves_have_pair(first: [Int], second: [Int], half: Int, set: Int) {
  require is_set_count(half), first.size == 2 * half, second.size == 2 * half
  claim if has_pair_by_halves(first, second, half, set) { has_pair(first, second, set) }
}
