// Why a span's minimums stay right.

part of min_tree

proof fn blank_has_minimums(blank: [Int?], low: Int, high: Int) {
  decreases high - low
  require 0 <= low <= high <= blank.size, every value in blank { value is none }
  claim has_minimums(blank, blank, low, high)

  if high - low > 1 {
    blank_has_minimums(blank, low, (low + high) / 2)
    blank_has_minimums(blank, (low + high) / 2, high)
  }
}

// A change outside a span doesn't affect it.
proof fn keeps_minimums(
  values: [Int?],
  minimums: [Int?],
  new_values: [Int?],
  new_minimums: [Int?],
  low: Int,
  high: Int,
) {
  decreases high - low
  require 0 <= low <= high <= values.size, minimums.size == values.size
  require new_values.size == values.size, new_minimums.size == values.size
  require has_minimums(values, minimums, low, high)
  require every at in low..high { new_values[at] == values[at] }
  require every at in low + 1..high { new_minimums[at] == minimums[at] }
  claim has_minimums(new_values, new_minimums, low, high)

  if high - low > 1 {
    keeps_minimums(values, minimums, new_values, new_minimums, low, (low + high) / 2)
    keeps_minimums(values, minimums, new_values, new_minimums, (low + high) / 2, high)
  }
}
