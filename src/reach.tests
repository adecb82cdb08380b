import random

// Marks the goal's nodes, and then whatever has an edge to a marked node, until nothing changes.
fn plain_count(node_count: Size, edges: [(Int, Int)], goal: [Int]) -> Int {
  var marked = Set.of(goal)
  for _ in 0..node_count {
    for (from, to) in edges {
      if marked.has(to) { marked.add(from) }
    }
  }

  marked.size
}

test "a node counts once, however many ways it leads to the goal" {
  links = Graph.of_lists([[1, 2], [3], [3], [4], [3], []])
  expect count_leading_to(links, [[4, 3, 4], [1], [5], []]) == [5, 2, 1, 0]
  expect count_leading_to(Graph(), []) == []
}

test "counts agree with a plain search, over several batches of goals" {
  var rng = random.new(each(0..20))
  node_count = 1 + rng.below(30)
  edges = List.filled_by(rng.below(50), _ => (rng.below(node_count), rng.below(node_count)))
  goals = List.filled_by(150, _ => List.filled_by(rng.below(3), _ => rng.below(node_count)))
  links = Graph.from_edges(node_count, edges) else panic("the edges are in range")
  expect count_leading_to(links, goals) == goals.map(goal => plain_count(node_count, edges, goal))
}

test "counts agree with a search for each goal, in graphs that a pass mostly skips" (seed: u32) {
  var rng = random.new(seed)
  (node_count, spread) = (1 + rng.below(1_500), 1 << rng.below(11))
  edges = List.filled_by(rng.below(2 * node_count), _ => {
    from = rng.below(node_count)
    (from, (from + rng.below(2 * spread + 1) - spread).floor_mod(node_count))
  })

  goals = List.filled_by(
    150,
    at => List.filled_by(rng.below(3), _ => (at + rng.below(spread)) % node_count),
  )
  links = graph_of(node_count, edges)
  referrers = links.reversed()
  expect count_leading_to(links, goals) == goals.map(goal => referrers.reachable(goal).size)
}

test "each node of a chain counts for every goal that's ahead of it" {
  count = each(63, 64, 65, 128, 300)
  links = graph_of(count, List.filled_by(count - 1, node => (node + 1, node)))
  goals = List.filled_by(count, node => List.filled(1, node))
  expect count_leading_to(links, goals) == List.filled_by(count, node => count - node)
}

// The proof of the counts supposes this, as `are_components`.
test "the graph library's groups are circles, numbered so that no edge goes up" (seed: u32) {
  var rng = random.new(seed)
  node_count = 1 + rng.below(30)
  edges = List.filled_by(rng.below(50), _ => (rng.below(node_count), rng.below(node_count)))
  links = graph_of(node_count, edges)
  groups = links.strongly_connected_components()
  expect edges.all(((from, to)) => groups.labels[to] <= groups.labels[from])
  for node, group in groups.labels {
    expect groups.members(group).size == groups.labels.count(label => label == group)
    is_reached = links.reached([node])
    for other, label in groups.labels { expect label != group or is_reached[other] }
  }
}
