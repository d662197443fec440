// Finds every set that's the union of a set of one kind and a set of another. A set is a number
// with a bit for each member, and a kind is a list that says which numbers are of it.
//
// With n members, trying the pairs would take 3^n steps or more. Counting them takes n * 2^n.

pub fn of(first: [Bool], second: [Bool]) -> List<Bool> {
  var counts = first.map(is_in => Int(is_in)), others = second.map(is_in => Int(is_in))
  count_pairs(edit counts, edit others)
  counts.map(count => count > 0)
}

// Each list says how many copies of each set there are. This leaves in the first how many pairs,
// one from each list, have that set as their union. It uses up the second.
fn count_pairs(edit first: [Int], edit second: [Int]) {
  claim terminates

  if first.all(count => count == 0) { return }
  if first.size == 1 {
    first[0] *= second[0]
    return
  }

  // The sets in the upper half have the last member. The pairs that have it in their union are all
  // the pairs, less those where both are from the lower half.
  half = first.size / 2
  add(edit first[half..], first[..half])
  add(edit second[half..], second[..half])
  count_pairs(edit first[..half], edit second[..half])
  count_pairs(edit first[half..], edit second[half..])
  subtract(edit first[half..], first[..half])
}

fn add(edit totals: [Int], amounts: [Int]) {
  for at, amount in amounts { totals[at] += amount }
}

fn subtract(edit totals: [Int], amounts: [Int]) {
  for at, amount in amounts { totals[at] -= amount }
}
