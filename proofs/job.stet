// Why steps that can be put in order have no circle.

part of job

// Along a circle, each step would be earlier in the order than the one before it.
proof fn order_rules_out_circle(order: [Size], needs: [List<Size>], steps: [Step], names: [Text]) {
  require ordering.is_dependency_order(order, needs)
  require has_all_needs(needs, steps), has_distinct_names(steps)
  claim not is_circle(names, steps)

  if is_circle(names, steps) {
    spec places = names.map(name => place_of(name, order, steps))
    prove every at in 1..names.size { places[at] < places[at - 1] } by {
      need_is_earlier(order, needs, steps, names[at - 1], names[at])
    }

    // But the link that closes the circle puts the first before the last.
    need_is_earlier(order, needs, steps, names[names.size - 1], names[0])
    last_is_least(places)
  }
}

proof fn need_is_earlier(
  order: [Size],
  needs: [List<Size>],
  steps: [Step],
  name: Text,
  need: Text,
) {
  require ordering.is_dependency_order(order, needs)
  require has_all_needs(needs, steps), has_distinct_names(steps), comes_after(name, need, steps)
  claim place_of(need, order, steps) < place_of(name, order, steps)
}

proof fn last_is_least(places: [Int]) {
  require places.size > 0, every at in 1..places.size { places[at] < places[at - 1] }
  claim places[places.size - 1] <= places[0]
}

spec fn place_of(name: Text, order: [Size], steps: [Step]) -> Int {
  order.find_where(step => step < steps.size and steps[step].name == name) else order.size
}
