// A list of optional numbers, which can be changed and searched for small ones in logarithmic time.

// This is a segment tree. Each span of two or more values is split at its middle, and no two spans
// have the same middle, so that's where `minimums` keeps the span's least value.
pub type MinTree { pub readonly values: List<Int?>, minimums: List<Int?> }
  where minimums.size == values.size

// Every value starts as none.
pub fn MinTree.new(size: Size) -> MinTree {
  claim result.values.size == size and every value in result.values { value is none }

  MinTree { values: List<Int?>.filled(size, none), minimums: List<Int?>.filled(size, none) }
}

pub fn MinTree.set(edit self, at: Size, value: Int?) {
  require at < @values.size
  claim @values == (old @values).with_item_at(at, value)

  @values[at] = value
  @refresh(at, 0, @values.size)
}

// Returns where the first value is that's no more than the limit.
pub fn MinTree.find_at_most(self, limit: Int) -> Size? {
  claim if result is some(at) { @has_at_most(at, limit) }

  @search(Query { limit, from: 0, to: @values.size, wants_last: false }, 0, @values.size)
}

// Returns where the least value in from..to is. If several tie, it's the last of them.
pub fn MinTree.find_least(self, from: Size, to: Size) -> Size? {
  claim if result is some(at) {
    from <= at < to and at < @values.size and @values[at] is not none
  }

  least = try @least_in(from, to, 0, @values.size)
  @search(Query { limit: least, from, to, wants_last: true }, 0, @values.size)
}

// Each method below works on one span of the tree, low..high.

fn MinTree.minimum(self, low: Size, high: Size) -> Int? {
  require low < high <= @values.size

  if high - low == 1 { @values[low] } else { @minimums[(low + high) / 2] }
}

fn MinTree.refresh(edit self, changed: Size, low: Size, high: Size) {
  decreases high - low
  require low < high <= @values.size
  claim @values == old @values

  if high - low == 1 { return }
  middle = (low + high) / 2
  if changed < middle { @refresh(changed, low, middle) } else { @refresh(changed, middle, high) }
  @minimums[middle] = lesser(@minimum(low, middle), @minimum(middle, high))
}

fn MinTree.least_in(self, from: Size, to: Size, low: Size, high: Size) -> Int? {
  decreases high - low
  require high <= @values.size

  if max(from, low) >= min(to, high) { return none }
  if from <= low and high <= to { return @minimum(low, high) }
  middle = (low + high) / 2
  lesser(@least_in(from, to, low, middle), @least_in(from, to, middle, high))
}

// Asks for the first or the last value in from..to that's no more than the limit.
type Query { limit: Int, from: Size, to: Size, wants_last: Bool }

fn MinTree.search(self, query: Query, low: Size, high: Size) -> Size? {
  decreases high - low
  require high <= @values.size
  claim if result is some(at) {
    query.from <= at < query.to and @has_at_most(at, query.limit)
  }

  if max(query.from, low) >= min(query.to, high) { return none }
  least = try @minimum(low, high)
  if least > query.limit { return none }
  if high - low == 1 { return low }
  middle = (low + high) / 2
  if query.wants_last {
    @search(query, middle, high) else @search(query, low, middle)
  } else {
    @search(query, low, middle) else @search(query, middle, high)
  }
}

fn lesser(a: Int?, b: Int?) -> Int? {
  first = a else return b
  second = b else return a
  min(first, second)
}

pub spec fn MinTree.has_at_most(self, at: Size, limit: Int) -> Bool {
  at < @values.size and @values[at] is some(value) and value <= limit
}
