// Counts the nodes of a graph that lead to each of many goals.
part reach/masks, reach/proofs

import bitset { BitSet }
import graph { Components, Graph }

const batch_size = 64  // Each goal in a batch has one bit of a u64.

// Each goal is a list of nodes. A node counts once for a goal if it's in that list or leads to a
// node that is. One search for each goal would be too slow where most nodes lead to most goals, so
// circles are merged, and each pass over what's left serves a whole batch. A pass skips what its
// batch doesn't reach, which is nearly everything where each goal has few nodes that lead to it.
pub fn count_leading_to(links: Graph, goals: [List<Int>]) -> List<Int> {
  claim result.size == goals.size
  claim if library_is_right(links) { are_counts(result, links, goals) }

  merged = merge_circles(links)
  var counts = List<Int>(), masks = Masks(merged.groups.count)
  while counts.size < goals.size {
    batch = goals[counts.size..min(counts.size + batch_size, goals.size)]
    masks.clear()
    masks.mark_goals(merged.groups, batch)
    counts.append(count_batch(merged, batch, edit masks))
  }

  counts
}

// Spreads each goal's bit from the groups that have its nodes to all that lead to them. A group's
// referrers have higher numbers, so its mask is complete by the time it's reached.
fn count_batch(merged: Merged, batch: [List<Int>], edit masks: Masks) -> List<Int> {
  require batch.size <= batch_size, masks.by_group.size == merged.groups.count
  proved require marks_goals(masks.by_group, merged.groups, batch)
  claim result.size == batch.size and masks.by_group.size == merged.groups.count
  claim if merged.is_right() { are_counts(result, merged.links, batch) }

  var tally = Tally.new(), group: Size = 0
  proof spreading_starts(merged, batch, masks.by_group)
  while group < masks.by_group.size {
    invariant group <= masks.by_group.size == merged.groups.count
    invariant if merged.is_right() { has_counted(merged, batch, masks.by_group, tally, group) }

    mask = masks.by_group[group]
    if mask == 0 {
      next = masks.skip_empty(group)
      proof skips(merged, batch, masks.by_group, tally, group, next)
      group = next
    } else {
      spec earlier = masks.by_group
      tally.add(mask, merged.sizes[group])
      masks.add(successors(merged.referrers, group), mask)
      proof after_group(merged, batch, earlier, masks.by_group, group)
      group += 1
    }
  }

  List.filled_by(batch.size, bit => tally.total(bit))
}

// A graph with each of its circles merged into one group. Any other node is a group by itself.
type Merged { links: ProofOnly<Graph>, groups: Components, sizes: List<Int>, referrers: Graph }
  where sizes.size == groups.count

fn merge_circles(links: Graph) -> Merged {
  claim identical(result.links, links)
  claim if library_is_right(links) { result.is_right() }

  groups = links.strongly_connected_components()
  referrers = referrers_of_groups(links, groups)
  sizes = List.filled_by(groups.count, group => groups.members(group).size)
  Merged { links: proof_only(links), groups, sizes, referrers }
}

// Returns a graph with a node for each group, and an edge to each other group that refers to it.
fn referrers_of_groups(links: Graph, groups: Components) -> Graph {
  require groups.labels.size == links.node_count
  claim if are_components(links, groups) { condenses(links, groups, result) }

  var edges = List<(Int, Int)>()
  for node in 0..links.node_count {
    invariant every edge in edges { edge.0 != edge.1 and joins(links, groups, edge.1, edge.0) }

    targets = successors(links, node)
    for done, target in targets {
      invariant every a in 0..=node {
        every b in 0..links.node_count {
          if links_to(links, a, b)
              and label(groups, a) != label(groups, b)
              and (a < node or targets[..done].any(each => Int(each) == b)) {
            edges.has((label(groups, b), label(groups, a)))
          }
        }
      }

      (from, to) = (Int(groups.labels[node]), Int(groups.labels[target]))
      if from != to { edges.push((to, from)) }
    }
  }

  graph_of(groups.count, edges)
}

pub fn graph_of(node_count: Size, edges: [(Int, Int)]) -> Graph {
  claim result.node_count == node_count
  claim every from in 0..node_count {
    every to in 0..node_count { links_to(result, from, to) == edges.has((from, to)) }
  }

  Graph.from_edges(node_count, edges) else panic("each edge is between two of the nodes")
}

inline fn successors(links: Graph, node: Size) -> [u32] {
  claim every next: Int {
    links_to(links, node, next) == result.any(each => Int(each) == next)
  }

  links.successors(node)
}
