import graph

test "steps come after what they need, and otherwise in the order that they're reached" {
  expect sort([]) == []
  expect sort([[3, 2, 3], [], [], [2]]) == [2, 3, 0, 1]
}

test "a circle starts where the search came upon it" {
  expect sort([[0]]) fails Circle { steps: [0] }
  expect sort([[2], [2], [3, 1], []]) fails Circle { steps: [2, 1] }
}

type Node = Int where 0 <= it < 8

test "the order or the circle is the one that the graph package finds" (links: List<(Node, Node)>) {
  var needs = List.filled(8, List<Size>())
  for (step, need) in links { needs[step].push(need) }
  reference = graph.Graph.of(needs, (edges, needed) => for step in needed { edges.add(step) })
  expected = reference.reverse_toposort() catch cycle {
    circle = cycle.nodes.map(step => Size(step))
    expect sort(needs) fails Circle { steps: circle }
    return
  }

  expect sort(needs) == expected.map(step => Size(step))
}
