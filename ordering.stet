// Puts steps in an order that they can be done in, or finds a circle that rules that out.
// The package `graph` does the same search, but claims nothing of the circle that it reports.

// Each of these needs the next, and the last needs the first.
pub data Circle { steps: List<Size> }

// Given what each step needs, returns all the steps, each after those that it needs.
pub fn sort(needs: [List<Size>]) -> List<Size> fails Circle {
  proved require are_links(needs, needs.size)
  claim if succeeds { is_dependency_order(result, needs) }
  claim if fails Circle { steps } { is_circle(steps, needs) }
  claim never panics
  claim terminates

  var search = Search.new(needs)
  for step in 0..needs.size {
    invariant search.is_sound(needs) and search.path.is_empty()
    invariant every earlier in 0..step { search.marks[earlier] == :sorted }

    if search.marks[step] == :unseen { search.sort_from(needs, step) }
  }

  proof pigeonhole_in_range(search.order, step => step, 0, needs.size)
  proof pigeonhole(range_list(0, needs.size), step => step, search.order.map(step => Int(step)))
  search.order
}

type Mark = unseen | on_path | sorted

// A depth-first search. It keeps its own stack, since a chain of steps can be any length.
type Search {
  order: List<Size>,
  // The steps that are waiting to be sorted. Each needs the next.
  path: List<Size>,
  marks: List<Mark>,
  // For each step, how many of its needs are known to have been seen, counting from the first.
  needs_seen: List<Size>,
}

fn Search.new(needs: [List<Size>]) -> Search {
  Search {
    order: [],
    path: [],
    marks: List.filled(needs.size, Mark.unseen),
    needs_seen: List.filled(needs.size, Size(0)),
  }
}

// Sorts a step, and first all that it depends on.
fn Search.sort_from(edit self, needs: [List<Size>], start: Size) fails Circle {
  proved require @is_sound(needs) and @path.is_empty()
  proved require start < needs.size and @marks[start] == :unseen
  claim if succeeds {
    @is_sound(needs) and @path.is_empty() and @marks[start] == :sorted
  }

  claim if succeeds { (old @order).is_prefix_of(@order) }
  claim if fails Circle { steps } { is_circle(steps, needs) }

  @enter(start)
  while @path.last() is some(step) {
    invariant @is_sound(needs) and @marks[start] != :unseen
    decreases (@marks.count(mark => mark == :unseen), @path.size)

    if @first_unseen(needs, step) is some(need) {
      @enter(need)
    } else if needs[step].first_where(need => @marks[need] == :on_path) is some(need) {
      at = @path.find(need) else panic("a step is on the path if it's marked so")
      fail Circle { steps: @path[at..] }
    } else {
      _ = @path.pop()
      @marks[step] = :sorted
      @order.push(step)
    }
  }
}

fn Search.enter(edit self, step: Size) {
  @path.push(step)
  @marks[step] = :on_path
}

// Returns the first of a step's needs that the search hasn't reached.
fn Search.first_unseen(edit self, needs: [List<Size>], step: Size) -> Size? {
  proved require @is_sound(needs) and step < needs.size
  claim @is_sound(needs)
  claim if result is some(need) {
    needs[step].has(need) and @marks[need] == :unseen
  } else {
    every need in needs[step] { @marks[need] != :unseen }
  }

  var seen = @needs_seen[step]
  while seen < needs[step].size and @marks[needs[step][seen]] != :unseen { seen += 1 }
  @needs_seen[step] = seen
  needs[step].get(seen)
}

spec fn Search.is_sound(self, needs: [List<Size>]) -> Bool {
  are_links(needs, needs.size)
    and @marks.size == needs.size
    and (every step, mark in @marks {
      (mark == :sorted) == @order.has(step) and (mark == :on_path) == @path.has(step)
    })
    and is_in_order(@order, needs)
    and is_path(@path, needs)
    and @needs_seen.size == needs.size
    and every step, seen in @needs_seen {
      seen <= needs[step].size and every at in 0..seen { @marks[needs[step][at]] != :unseen }
    }
}

// Whether it has every step once, after those that it needs.
pub spec fn is_dependency_order(order: [Size], needs: [List<Size>]) -> Bool {
  order.size == needs.size
    and is_in_order(order, needs)
    and every step in 0..needs.size { order.has(step) }
}

spec fn is_in_order(order: [Size], needs: [List<Size>]) -> Bool {
  are_distinct_steps(order, needs.size) and every at, step in order {
    every need in needs[step] { order[..at].has(need) }
  }
}

pub spec fn is_circle(steps: [Size], needs: [List<Size>]) -> Bool {
  steps.size > 0 and is_path(steps, needs) and needs[steps[steps.size - 1]].has(steps[0])
}

// Whether each of these steps needs the next.
spec fn is_path(steps: [Size], needs: [List<Size>]) -> Bool {
  are_distinct_steps(steps, needs.size)
    and every at in 1..steps.size { needs[steps[at - 1]].has(steps[at]) }
}

spec fn are_distinct_steps(steps: [Size], step_count: Int) -> Bool {
  every j, step in steps {
    step < step_count and every i in 0..j { steps[i] != step }
  }
}

// Whether there's a list for each step, and it only has numbers of steps.
pub spec fn are_links(links: [List<Size>], step_count: Int) -> Bool {
  links.size == step_count and every targets in links {
    every target in targets { target < step_count }
  }
}
