// Finds every set that's the union of a set of one kind and a set of another. A set is a number
// with a bit for each member, and a kind is a list that says which numbers are of it.
//
// With n members, trying the pairs would take 3^n steps or more. Counting them takes n * 2^n.

part proofs/unions

// The number of pairs of sets has to fit in an Int.
const max_sets = 1 << 31

pub fn of(first: [Bool], second: [Bool]) -> List<Bool> {
  proved require is_set_count(first.size) and second.size == first.size
  claim result.size == first.size
  claim every set, is_found in result { is_found == is_union(first, second, set) }

  var counts = first.map(is_in => Int(is_in)), others = second.map(is_in => Int(is_in))
  spec first_counts = counts
  spec second_counts = others
  count_pairs(edit counts, edit others)
  prove every set, count in counts { (count > 0) == is_union(first, second, set) } by {
    pairs_are_unions(first_counts, second_counts, set)
  }

  counts.map(count => count > 0)
}

// Each list says how many copies of each set there are. This leaves in the first how many pairs,
// one from each list, have that set as their union. It uses up the second.
fn count_pairs(edit first: [Int], edit second: [Int]) {
  decreases first.size
  proved require is_set_count(first.size) and second.size == first.size
  proved require are_few(first) and are_few(second)
  claim every set, count in first { count == pairs(old first, old second, set) }
  claim every count in first { 0 <= count <= max_sets * max_sets }

  if first.all(count => count == 0) {
    prove every set in 0..first.size { pairs(first, second, set) == 0 } by {
      pairs_are_unions(first, second, set)
    }

    return
  }

  if first.size == 1 {
    first[0] *= second[0]
    return
  }

  // The sets in the upper half have the last member. The pairs that have it in their union are all
  // the pairs, less those where both are from the lower half.
  half = first.size / 2
  proof halves(first.size)
  add(edit first[half..], first[..half])
  add(edit second[half..], second[..half])
  spec first_sums = first[half..]
  spec second_sums = second[half..]
  prove are_few(first_sums) and are_few(second_sums)
  prove first[..half] == (old first)[..half] and second[..half] == (old second)[..half]
  prove are_few(first[..half]) and are_few(second[..half])
  count_pairs(edit first[..half], edit second[..half])
  prove first[half..] == first_sums and second[half..] == second_sums
  count_pairs(edit first[half..], edit second[half..])
  prove every set in 0..half {
    first[set] == pairs(old first, old second, set)
      and first[half + set] - first[set] == pairs(old first, old second, half + set)
      and first[half + set] >= first[set]
  } by {
    upper_pairs(old first, old second, first_sums, second_sums, set)
  }

  subtract(edit first[half..], first[..half])
}

fn add(edit totals: [Int], amounts: [Int]) {
  claim every at, amount in amounts { totals[at] == (old totals)[at] + amount }

  for at, amount in amounts { totals[at] += amount }
}

fn subtract(edit totals: [Int], amounts: [Int]) {
  claim every at, amount in amounts { totals[at] == (old totals)[at] - amount }

  for at, amount in amounts { totals[at] -= amount }
}

// Whether it's the number of sets of some members, which is a power of two.
pub spec fn is_set_count(count: Int) -> Bool { 1 <= count <= max_sets and count & (count - 1) == 0 }

pub spec fn is_union(first: [Bool], second: [Bool], set: Int) -> Bool {
  any a, is_first in first {
    any b, is_second in second { is_first and is_second and a | b == set }
  }
}
