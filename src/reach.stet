// Counts the nodes of a graph that lead to each of many goals.
part reach/proofs

import bitset { BitSet }
import graph { Components, Graph }

const batch_size = 64  // Each goal in a batch has one bit of a u64.
const block_size = 64  // A pass skips groups this many at a time.

// Each goal is a list of nodes. A node counts once for a goal if it's in that list or leads to a
// node that is. One search for each goal would be too slow where most nodes lead to most goals, so
// circles are merged, and each pass over what's left serves a whole batch. A pass skips what its
// batch doesn't reach, which is nearly everything where each goal has few nodes that lead to it.
pub fn count_leading_to(links: Graph, goals: [List<Int>]) -> List<Int> {
  claim result.size == goals.size
  claim if library_is_right(links) { are_counts(result, links, goals) }

  groups = links.strongly_connected_components()
  referrers = referrers_of_groups(links, groups)
  sizes = List.filled_by(groups.count, group => groups.members(group).size)
  var counts = List<Int>(), masks = List.filled(groups.count, u64(0))
  while counts.size < goals.size {
    batch = goals[counts.size..min(counts.size + batch_size, goals.size)]
    counts.append(count_batch(proof_only(links), groups, sizes, referrers, batch, edit masks))
  }

  counts
}

// `masks` has a zero for each group, both before and after.
fn count_batch(
  links: ProofOnly<Graph>,
  groups: Components,
  sizes: [Int],
  referrers: Graph,
  batch: [List<Int>],
  edit masks: List<u64>,
) -> List<Int> {
  require batch.size <= batch_size, masks.size == groups.count, sizes.size == groups.count
  proved require every group, size in sizes {
    groups.members(group) returns _ and size == groups.members(group).size
  }

  proved require every mask in masks { mask == 0 }
  spec is_condensed = condenses(links, groups, referrers)
  claim result.size == batch.size
  claim if is_condensed { are_counts(result, links, batch) }
  claim masks.size == groups.count and every mask in masks { mask == 0 }

  var blocks = mark_goals(groups, batch, edit masks), tally = Tally.new(), next_block: Size = 0
  proof spreading_starts(links, groups, referrers, batch, masks)

  // A group's referrers have higher numbers, so its mask is complete by the time it's reached.
  while blocks.first_from(next_block) is some(block) {
    invariant masks.size == groups.count and has_all_marked(blocks, masks)
    invariant if is_condensed {
      has_counted(links, groups, batch, masks, tally, block_start(groups, next_block))
    }

    (start, end) = (block_start(groups, block), block_start(groups, block + 1))
    proof skips(
      links,
      groups,
      referrers,
      batch,
      masks,
      tally,
      block_start(groups, next_block),
      start,
    )
    for group in start..end {
      invariant masks.size == groups.count and has_all_marked(blocks, masks)
      invariant if is_condensed { has_counted(links, groups, batch, masks, tally, group) }

      spec earlier = masks
      mask = masks[group]
      if mask != 0 {
        tally.add(mask, sizes[group])
        add_to_masks(edit masks, edit blocks, successors(referrers, group), mask)
      }

      proof zero_has_no_bits()
      proof after_group(links, groups, referrers, batch, earlier, masks, group)
    }

    next_block = block + 1
  }

  proof skips(
    links,
    groups,
    referrers,
    batch,
    masks,
    tally,
    block_start(groups, next_block),
    groups.count,
  )
  clear_blocks(edit masks, blocks)
  List.filled_by(batch.size, bit => tally.total(bit))
}

fn block_start(groups: Components, block: Size) -> Size { min(block * block_size, groups.count) }

// Gives each goal's bit to the groups that its own nodes are in, and returns their blocks.
fn mark_goals(groups: Components, batch: [List<Int>], edit masks: List<u64>) -> BitSet {
  require batch.size <= batch_size
  proved require every mask in masks { mask == 0 }
  claim masks.size == old masks.size and has_all_marked(result, masks)
  claim every group, mask in masks {
    every bit, goal in batch { has_bit(mask, bit) == is_in_group(groups, goal, group) }
  }

  var blocks = BitSet()
  for bit, goal in batch {
    invariant every group, mask in masks {
      every other in 0..batch.size {
        has_bit(mask, other) == (other < bit and is_in_group(groups, batch[other], group))
      }
    }

    add_to_masks(edit masks, edit blocks, goal.map(node => groups.labels[node]), u64(1) << bit)
  }

  blocks
}

inline fn add_to_masks(edit masks: List<u64>, edit blocks: BitSet, groups: [u32], mask: u64) {
  claim masks.size == old masks.size
  claim if has_all_marked(old blocks, old masks) { has_all_marked(blocks, masks) }
  claim every group in 0..masks.size {
    every bit in 0..64 {
      has_bit(masks[group], bit)
        == (has_bit((old masks)[group], bit)
          or (has_bit(mask, bit) and groups.any(each => Int(each) == group)))
    }
  }

  for group in groups {
    masks[group] |= mask
    block = Int(group) / block_size
    if not blocks.has(block) { blocks.add(block) }
  }
}

fn clear_blocks(edit masks: List<u64>, blocks: BitSet) {
  proved require has_all_marked(blocks, masks)
  claim masks.size == old masks.size and every mask in masks { mask == 0 }

  listed = blocks.list()
  for done, block in listed {
    invariant every group, mask in masks { mask == 0 or listed[done..].has(group / block_size) }

    for group in block * block_size..min((block + 1) * block_size, masks.size) { masks[group] = 0 }
  }
}

// Returns a graph with a node for each group, and an edge to each other group that refers to it.
fn referrers_of_groups(links: Graph, groups: Components) -> Graph {
  require groups.labels.size == links.node_count
  claim if are_components(links, groups) { condenses(links, groups, result) }

  var edges = List<(Int, Int)>()
  for node in 0..links.node_count {
    invariant every edge in edges { edge.0 != edge.1 and joins(links, groups, edge.1, edge.0) }

    targets = successors(links, node)
    for done, target in targets {
      invariant every a in 0..=node {
        every b in 0..links.node_count {
          if links_to(links, a, b)
              and label(groups, a) != label(groups, b)
              and (a < node or targets[..done].any(each => Int(each) == b)) {
            edges.has((label(groups, b), label(groups, a)))
          }
        }
      }

      (from, to) = (Int(groups.labels[node]), Int(groups.labels[target]))
      if from != to { edges.push((to, from)) }
    }
  }

  graph_of(groups.count, edges)
}

pub fn graph_of(node_count: Size, edges: [(Int, Int)]) -> Graph {
  claim result.node_count == node_count
  claim every from in 0..node_count {
    every to in 0..node_count { links_to(result, from, to) == edges.has((from, to)) }
  }

  Graph.from_edges(node_count, edges) else panic("each edge is between two of the nodes")
}

inline fn successors(links: Graph, node: Size) -> [u32] {
  claim every next: Int {
    links_to(links, node, next) == result.any(each => Int(each) == next)
  }

  links.successors(node)
}

// A total for each bit of a mask. It's kept by the value of each byte, so adding takes 8 steps.
// Where a pass is long, most masks have every bit, so those are kept apart and take one.
type Tally { by_byte: [[Int; 256]; 8], for_all: Int = 0 }

fn Tally.new() -> Tally {
  claim every bit in 0..64 { result.sum(bit) == 0 }

  Tally { by_byte: [[0; 256]; 8] }
}

fn Tally.add(edit self, mask: u64, amount: Int) {
  claim every bit in 0..64 {
    @sum(bit) == (old self).sum(bit) + if has_bit(mask, bit) { amount } else { 0 }
  } by {
    if mask != u64.max_value() {
      one_byte_grows((old @by_byte)[bit / 8], @by_byte[bit / 8], mask, bit, amount)
    }
  }

  if mask == u64.max_value() {
    @for_all += amount
  } else {
    for index, byte in mask.le_bytes() { @by_byte[index][byte] += amount }
  }
}

fn Tally.total(self, bit: Int) -> Int {
  require 0 <= bit < 64
  claim result == @sum(bit)

  var total = @for_all
  for byte, amount in @by_byte[bit / 8] {
    if ((byte >> (bit % 8)) & 1) == 1 { total += amount }
  }

  total
}
