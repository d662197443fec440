// A list of optional numbers, which can be changed and searched for small ones in logarithmic time.

part proofs/min_tree

import bitset { BitSet }

// Reading this many values in a row is quicker than going down the tree to each.
const short_span = 64

// This is a segment tree. Each span of two or more values is split at its middle, and no two spans
// have the same middle, so that's where `minimums` keeps the span's least value.
pub type MinTree { pub readonly values: List<Int?>, minimums: List<Int?> }
  where minimums.size == values.size
  claim has_minimums(@values, @minimums, 0, @values.size)

// Every value starts as none.
pub fn MinTree.new(size: Size) -> MinTree {
  claim result.values.size == size and every value in result.values { value is none }

  proof blank_has_minimums(List<Int?>.filled(size, none), 0, size)
  MinTree { values: List<Int?>.filled(size, none), minimums: List<Int?>.filled(size, none) }
}

pub fn MinTree.set(edit self, at: Size, value: Int?) {
  require at < @values.size
  claim @values == (old @values).with_item_at(at, value)

  size = @values.size
  write(edit @values, edit @minimums, at, value, 0, size)
}

// Returns where the first value is that's no more than the limit.
pub fn MinTree.find_at_most(self, limit: Int) -> Size? {
  claim if result is some(at) { @has_at_most(at, limit) }
  claim every at in 0..@values.size {
    if @has_at_most(at, limit) { result is some(first) and first <= at }
  }

  @search(Query { limit, from: 0, to: @values.size, wants_last: false }, 0, @values.size)
}

// Asks for the first or the last value in from..to that's no more than the limit.
pub data Query { limit: Int, from: Size, to: Size, wants_last: Bool }

pub fn MinTree.find(self, query: Query) -> Size? {
  claim if result is some(at) {
    query.from <= at < query.to and @has_at_most(at, query.limit)
  }

  @search(query, 0, @values.size)
}

// Returns where the least value in from..to is. If several tie, it's the last of them.
pub fn MinTree.find_least(self, from: Size, to: Size) -> Size? {
  claim if result is some(at) {
    from <= at < to and at < @values.size and @values[at] is not none
  }

  claim every at in 0..@values.size {
    if from <= at < to and @values[at] is some(value) {
      result is some(best) and @has_at_most(best, if at > best { value - 1 } else { value })
    }
  }

  least = try @least_in(from, to, 0, @values.size)
  @search(Query { limit: least, from, to, wants_last: true }, 0, @values.size)
}

// The same, among the values at these positions.
pub fn MinTree.find_least_among(self, among: BitSet) -> Size? {
  claim @is_least_among(result, among, 0, @values.size)

  @least_among(among, 0, @values.size)
}

// Each function below works on one span of the tree, low..high.

fn minimum(values: [Int?], minimums: [Int?], low: Size, high: Size) -> Int? {
  require low < high <= values.size and minimums.size == values.size
  claim if has_minimums(values, minimums, low, high) { is_least(result, values, low, high) }

  if high - low == 1 { values[low] } else { minimums[(low + high) / 2] }
}

// This takes the tree's fields, since they don't make a valid tree until it has finished.
fn write(edit values: [Int?], edit minimums: [Int?], at: Size, value: Int?, low: Size, high: Size) {
  decreases high - low
  require low <= at < high <= values.size and minimums.size == values.size
  proved require has_minimums(values, minimums, low, high)
  claim values == (old values).with_item_at(at, value) and has_minimums(values, minimums, low, high)
  claim every i, least in minimums { low < i < high or least == (old minimums)[i] }

  if high - low == 1 {
    values[at] = value
    return
  }

  middle = (low + high) / 2
  if at < middle {
    write(edit values, edit minimums, at, value, low, middle)
    proof keeps_minimums(old values, old minimums, values, minimums, middle, high)
  } else {
    write(edit values, edit minimums, at, value, middle, high)
    proof keeps_minimums(old values, old minimums, values, minimums, low, middle)
  }

  spec before = minimums
  minimums[middle] =
    lesser(minimum(values, minimums, low, middle), minimum(values, minimums, middle, high))
  proof keeps_minimums(values, before, values, minimums, low, middle)
  proof keeps_minimums(values, before, values, minimums, middle, high)
}

fn MinTree.least_in(self, from: Size, to: Size, low: Size, high: Size) -> Int? {
  decreases high - low
  require high <= @values.size
  proved require has_minimums(@values, @minimums, low, high)
  claim is_least(result, @values, max(from, low), min(to, high))

  if max(from, low) >= min(to, high) { return none }
  if from <= low and high <= to { return minimum(@values, @minimums, low, high) }
  middle = (low + high) / 2
  lesser(@least_in(from, to, low, middle), @least_in(from, to, middle, high))
}

fn MinTree.least_among(self, among: BitSet, low: Size, high: Size) -> Size? {
  decreases high - low
  require low <= high <= @values.size
  proved require has_minimums(@values, @minimums, low, high)
  claim @is_least_among(result, among, low, high)

  first = try among.first_from(low)
  if first >= high { return none }
  if high - low <= short_span { return @scan(among, low, high) }

  // The half with the lesser minimum goes first, and usually leaves no need to search the other.
  middle = (low + high) / 2
  left_least = minimum(@values, @minimums, low, middle)
  right_least = minimum(@values, @minimums, middle, high)
  if is_less(left_least, right_least) {
    left = @least_among(among, low, middle)
    if is_less(@value_at(left), right_least) { return left }
    @better(left, @least_among(among, middle, high))
  } else {
    right = @least_among(among, middle, high)
    if not is_less(left_least, @value_at(right)) { return right }
    @better(@least_among(among, low, middle), right)
  }
}

fn MinTree.scan(self, among: BitSet, low: Size, high: Size) -> Size? {
  require low <= high <= @values.size
  claim @is_least_among(result, among, low, high)

  var best: Size? = none, least = Int.max_value()
  for at in low..high {
    invariant least == (@value_at(best) else Int.max_value())

    if among.has(at) and @values[at] is some(value) and value <= least {
      best = at
      least = value
    }
  }

  best
}

fn MinTree.better(self, left: Size?, right: Size?) -> Size? {
  if is_less(@value_at(left), @value_at(right)) { left } else { right }
}

fn MinTree.value_at(self, at: Size?) -> Int? { @values[try at] }

fn MinTree.search(self, query: Query, low: Size, high: Size) -> Size? {
  decreases high - low
  require high <= @values.size
  proved require has_minimums(@values, @minimums, low, high)
  claim if result is some(at) {
    max(query.from, low) <= at < min(query.to, high) and @has_at_most(at, query.limit)
  }

  claim every at in max(query.from, low)..min(query.to, high) {
    if @has_at_most(at, query.limit) {
      result is some(found) and if query.wants_last { at <= found } else { found <= at }
    }
  }

  if max(query.from, low) >= min(query.to, high) { return none }
  least = try minimum(@values, @minimums, low, high)
  if least > query.limit { return none }
  if high - low == 1 { return low }
  middle = (low + high) / 2
  if query.wants_last {
    @search(query, middle, high) else @search(query, low, middle)
  } else {
    @search(query, low, middle) else @search(query, middle, high)
  }
}

fn lesser(a: Int?, b: Int?) -> Int? {
  first = a else return b
  second = b else return a
  min(first, second)
}

// Any number is less than none.
fn is_less(a: Int?, b: Int?) -> Bool {
  first = a else return false
  second = b else return true
  first < second
}

// Whether it's the last of those positions in low..high with the least value, if any has a value.
pub spec fn MinTree.is_least_among(self, best: Size?, among: BitSet, low: Int, high: Int) -> Bool {
  0 <= low
    and high <= @values.size
    and (if best is some(at) {
      low <= at < high and among.has(at) and @values[at] is not none
    })
    and every at in low..high {
      if among.has(at) and @values[at] is some(value) {
        best is some(found) and @has_at_most(found, if at > found { value - 1 } else { value })
      }
    }
}

pub spec fn MinTree.has_at_most(self, at: Int, limit: Int) -> Bool {
  0 <= at < @values.size and @values[at] is some(value) and value <= limit
}

// Whether the span's least value is kept at its middle, and so on for each of its halves.
spec fn has_minimums(values: [Int?], minimums: [Int?], low: Int, high: Int) -> Bool {
  decreases high - low

  middle = (low + high) / 2
  high - low <= 1
    or (0 <= low
      and high <= minimums.size
      and is_least(minimums[middle], values, low, high)
      and has_minimums(values, minimums, low, middle)
      and has_minimums(values, minimums, middle, high))
}

// Whether this is the least of the values in low..high, or none if they're all none.
spec fn is_least(least: Int?, values: [Int?], low: Int, high: Int) -> Bool {
  0 <= low
    and high <= values.size
    and (least is none or any at in low..high { values[at] == least })
    and every at in low..high {
      if values[at] is some(value) { least is some(bound) and bound <= value }
    }
}
