// Counts the nodes of a graph that lead to each of many goals.
import graph { Graph }

const batch_size = 64  // Each goal in a batch has one bit of a u64.

// Each goal is a list of nodes. A node counts once for a goal if it's in that list or leads to a
// node that is. One search for each goal would be too slow where most nodes lead to most goals, so
// circles are merged, and each pass over what's left serves a whole batch.
pub fn count_leading_to(links: Graph, goals: [List<Int>]) -> List<Int> {
  groups = links.strongly_connected_components()
  referrers = referrers_of_groups(links, groups)
  var counts = List<Int>()
  for batch in goals.chunks(batch_size) {
    var masks = List.filled(groups.count, u64(0)), tally = Tally {}
    for bit, goal in batch {
      for node in goal { masks[groups.labels[node]] |= u64(1) << bit }
    }

    // A group's referrers have higher numbers, so its mask is complete by the time it's reached.
    for group in 0..groups.count {
      mask = masks[group]
      if mask == 0 { continue }
      tally.add(mask, groups.members(group).size)
      for referrer in referrers.successors(group) { masks[referrer] |= mask }
    }

    for bit in 0..batch.size { counts.push(tally.total(bit)) }
  }

  counts
}

// Returns a graph with a node for each group, and an edge to each other group that refers to it.
fn referrers_of_groups(links: Graph, groups: graph.Components) -> Graph {
  reversed = links.reversed()
  Graph.filled_by(groups.count, (referrers, group) => {
    for member in groups.members(group) {
      for node in reversed.successors(member) {
        if groups.labels[node] != group { referrers.add(groups.labels[node]) }
      }
    }
  })
}

// A total for each bit of a mask. It's kept by the value of each byte, so adding takes 8 steps.
type Tally { by_byte: [[Int; 256]; 8] = [[0; 256]; 8] }

fn Tally.add(edit self, mask: u64, amount: Int) {
  for index, byte in mask.le_bytes() { @by_byte[index][byte] += amount }
}

fn Tally.total(self, bit: Int) -> Int {
  var total = 0
  for byte, amount in @by_byte[bit / 8] {
    if ((byte >> (bit % 8)) & 1) == 1 { total += amount }
  }

  total
}
