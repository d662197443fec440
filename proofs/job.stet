// Why steps that can be put in order have no circle, and what else follows from that order.

part of job

// Along a circle, each step would be earlier in the order than the one before it.
proof fn order_rules_out_circle(order: [Size], needs: [List<Size>], steps: [Step], names: [Text]) {
  require ordering.is_dependency_order(order, needs)
  require has_all_needs(needs, steps), has_distinct_names(steps)
  claim not is_circle(names, steps)

  if is_circle(names, steps) {
    spec places = names.map(name => place_of(name, order, steps))
    prove every at in 1..names.size { places[at] < places[at - 1] } by {
      need_is_earlier(order, needs, steps, names[at - 1], names[at])
    }

    // But the link that closes the circle puts the first before the last.
    need_is_earlier(order, needs, steps, names[names.size - 1], names[0])
    last_is_least(places)
  }
}

proof fn need_is_earlier(
  order: [Size],
  needs: [List<Size>],
  steps: [Step],
  name: Text,
  need: Text,
) {
  require ordering.is_dependency_order(order, needs)
  require has_all_needs(needs, steps), has_distinct_names(steps), comes_after(name, need, steps)
  claim place_of(need, order, steps) < place_of(name, order, steps)
}

proof fn last_is_least(places: [Int]) {
  require places.size > 0, every at in 1..places.size { places[at] < places[at - 1] }
  claim places[places.size - 1] <= places[0]
}

spec fn place_of(name: Text, order: [Size], steps: [Step]) -> Int {
  order.find_where(step => step < steps.size and steps[step].name == name) else order.size
}

// The dependency order has each step once, so its times add up to the total.
pub proof fn order_has_all_work(job: Job) {
  claim job.dependency_order.sum(step => job.times.get(step) else 0) == job.times.sum()

  spec numbers = job.dependency_order.map(step => Int(step))
  spec all = range_list(0, job.times.size)
  prove every number in all { numbers.has(number) } by { prove job.dependency_order.has(number) }

  prove every number in numbers { all.has(number) } by { prove all[number] == number }
  prove every number in numbers + all { numbers.count_of(number) == all.count_of(number) } by {
    is_listed_once(numbers, number)
  }

  permutation_sum(numbers, all, number => job.times.get(number) else 0)
}

proof fn is_listed_once(numbers: [Int], number: Int) {
  require every j in 0..numbers.size {
    every i in 0..j { numbers[i] != numbers[j] }
  }

  claim numbers.count_of(number) == Int(numbers.has(number))
}
