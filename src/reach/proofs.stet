// What the counts mean, and why they're right. None of this runs.
part of reach

pub spec data Steps { count: Int }

pub spec fn links_to(links: Graph, from: Int, to: Int) -> Bool {
  opaque
  0 <= to < 1 << 32 and links.has_edge(from, u32(to))
}

pub spec fn leads_within(links: Graph, goal: [Int], node: Int, steps: Int) -> Bool {
  decreases steps

  goal.has(node)
    or (steps > 0 and any next in 0..links.node_count {
      links_to(links, node, next) and leads_within(links, goal, next, steps - 1)
    })
}

pub spec fn leads_to(links: Graph, goal: [Int], node: Int) -> Bool {
  opaque
  any steps: Steps { leads_within(links, goal, node, steps.count) }
}

pub spec fn are_counts(counts: [Int], links: Graph, goals: [List<Int>]) -> Bool {
  counts.size <= goals.size and every at, count in counts {
    count == range_list(0, links.node_count).count(node => leads_to(links, goals[at], node))
  }
}

// The graph library documents this, but doesn't prove it, so the proof of the counts supposes it.
pub spec fn library_is_right(links: Graph) -> Bool {
  if links.strongly_connected_components() returns groups { are_components(links, groups) }
}

spec fn label(groups: Components, node: Int) -> Int {
  if groups.labels.get(node) is some(group) { Int(group) } else { -1 }
}

// No edge goes to a higher group, a group's nodes all lead to one another, and `members` has them.
spec fn are_components(links: Graph, groups: Components) -> Bool {
  groups.labels.size == links.node_count
    and (every a in 0..links.node_count {
      every b in 0..links.node_count {
        (not links_to(links, a, b) or label(groups, b) <= label(groups, a))
          and (label(groups, a) != label(groups, b) or leads_to(links, [b], a))
      }
    })
    and every group in 0..groups.count {
      if groups.members(group) returns members {
        members.size == range_list(0, links.node_count).count(node => label(groups, node) == group)
      }
    }
}

spec fn joins(links: Graph, groups: Components, from: Int, to: Int) -> Bool {
  any a in 0..links.node_count {
    any b in 0..links.node_count {
      links_to(links, a, b) and label(groups, a) == from and label(groups, b) == to
    }
  }
}

// `referrers` has an edge from each group to just the other groups that link to it.
spec fn condenses(links: Graph, groups: Components, referrers: Graph) -> Bool {
  are_components(links, groups) and every group in 0..groups.count {
    every other in 0..groups.count {
      links_to(referrers, group, other) == (other != group and joins(links, groups, other, group))
    }
  }
}

spec fn is_in_group(groups: Components, nodes: [Int], group: Int) -> Bool {
  any node in nodes { label(groups, node) == group }
}

spec fn is_marked(groups: Components, masks: [u64], bit: Int, node: Int) -> Bool {
  masks.get(label(groups, node)) is some(mask) and has_bit(mask, bit)
}

// Only nodes that lead to the goal have its bit, and those of the first `done` groups have passed
// it on to their referrers.
spec fn has_spread(
  links: Graph,
  groups: Components,
  goal: [Int],
  masks: [u64],
  bit: Int,
  done: Int,
) -> Bool {
  opaque
  every node in 0..links.node_count {
    if is_marked(groups, masks, bit, node) {
      leads_to(links, goal, node)
    } else {
      not goal.has(node) and every next in 0..links.node_count {
        not (links_to(links, node, next)
          and label(groups, next) < done
          and is_marked(groups, masks, bit, next))
      }
    }
  }
}

spec fn count_below(links: Graph, groups: Components, goal: [Int], done: Int) -> Int {
  range_list(0, links.node_count)
    .count(node => label(groups, node) < done and leads_to(links, goal, node))
}

proof fn leads_from_goal(links: Graph, goal: [Int], node: Int) {
  require goal.has(node)
  claim leads_to(links, goal, node)
}

proof fn leads_somehow(links: Graph, goal: [Int], node: Int, steps: Steps) {
  require leads_within(links, goal, node, steps.count)
  claim leads_to(links, goal, node)
}

proof fn leads_by_link(links: Graph, goal: [Int], node: Int, next: Int) {
  require links_to(links, node, next), 0 <= next < links.node_count, leads_to(links, goal, next)
  claim leads_to(links, goal, node)

  prove every steps: Steps {
    if leads_within(links, goal, next, steps.count) { leads_to(links, goal, node) }
  } by {
    if leads_within(links, goal, next, steps.count) {
      prove leads_within(links, goal, next, max(steps.count, 0))
      leads_somehow(links, goal, node, Steps { count: max(steps.count, 0) + 1 })
    }
  }
}

proof fn leads_by_path(links: Graph, goal: [Int], node: Int, via: Int, steps: Int) {
  require leads_within(links, [via], node, steps), leads_to(links, goal, via)
  claim leads_to(links, goal, node)
  decreases steps

  if node != via {
    prove every next in 0..links.node_count {
      if links_to(links, node, next) and leads_within(links, [via], next, steps - 1) {
        leads_to(links, goal, node)
      }
    } by {
      if links_to(links, node, next) and leads_within(links, [via], next, steps - 1) {
        leads_by_path(links, goal, next, via, steps - 1)
        leads_by_link(links, goal, node, next)
      }
    }
  }
}

// If one node of a group leads to the goal, they all do.
proof fn group_leads(links: Graph, groups: Components, goal: [Int], via: Int) {
  require are_components(links, groups), 0 <= via < links.node_count, leads_to(links, goal, via)
  claim every node in 0..links.node_count {
    if label(groups, node) == label(groups, via) { leads_to(links, goal, node) }
  } by {
    if label(groups, node) == label(groups, via) {
      prove every steps: Steps {
        if leads_within(links, [via], node, steps.count) { leads_to(links, goal, node) }
      } by {
        if leads_within(links, [via], node, steps.count) {
          leads_by_path(links, goal, node, via, steps.count)
        }
      }
    }
  }
}

proof fn spreading_starts(
  links: Graph,
  groups: Components,
  referrers: Graph,
  batch: [List<Int>],
  masks: [u64],
) {
  require masks.size == groups.count, batch.size <= batch_size
  require every group, mask in masks {
    every bit, goal in batch { has_bit(mask, bit) == is_in_group(groups, goal, group) }
  }

  claim if condenses(links, groups, referrers) {
    every bit in 0..batch.size { has_spread(links, groups, batch[bit], masks, bit, 0) }
  }

  if condenses(links, groups, referrers) {
    prove every bit in 0..batch.size { has_spread(links, groups, batch[bit], masks, bit, 0) } by {
      prove every via in batch[bit] {
        every node in 0..links.node_count {
          if label(groups, node) == label(groups, via) { leads_to(links, batch[bit], node) }
        }
      } by {
        if 0 <= via < links.node_count {
          leads_from_goal(links, batch[bit], via)
          group_leads(links, groups, batch[bit], via)
        }
      }
    }
  }
}

// By a group's turn, it has the bit of every goal that it leads to.
proof fn mask_is_complete(
  links: Graph,
  groups: Components,
  goal: [Int],
  masks: [u64],
  bit: Int,
  group: Int,
  node: Int,
  steps: Int,
) {
  require are_components(links, groups), has_spread(links, groups, goal, masks, bit, group)
  require 0 <= node < links.node_count,
    label(groups, node) <= group,
    leads_within(links, goal, node, steps)
  claim is_marked(groups, masks, bit, node)
  decreases steps

  if not goal.has(node) {
    prove every next in 0..links.node_count {
      if links_to(links, node, next) and leads_within(links, goal, next, steps - 1) {
        is_marked(groups, masks, bit, node)
      }
    } by {
      if links_to(links, node, next) and leads_within(links, goal, next, steps - 1) {
        mask_is_complete(links, groups, goal, masks, bit, group, next, steps - 1)
      }
    }
  }
}

proof fn group_counts(
  links: Graph,
  groups: Components,
  goal: [Int],
  masks: [u64],
  bit: Int,
  group: Int,
) {
  require are_components(links, groups),
    has_spread(links, groups, goal, masks, bit, group),
    0 <= group < masks.size
  claim count_below(links, groups, goal, group + 1)
    == count_below(links, groups, goal, group)
      + if has_bit(masks[group], bit) {
        range_list(0, links.node_count).count(node => label(groups, node) == group)
      } else {
        0
      }

  prove every node in 0..links.node_count {
    if label(groups, node) == group { leads_to(links, goal, node) == has_bit(masks[group], bit) }
  } by {
    if label(groups, node) == group {
      prove every steps: Steps {
        if leads_within(links, goal, node, steps.count) { has_bit(masks[group], bit) }
      } by {
        if leads_within(links, goal, node, steps.count) {
          mask_is_complete(links, groups, goal, masks, bit, group, node, steps.count)
        }
      }
    }
  }
}

spec fn passes_on(referrers: Graph, earlier: [u64], masks: [u64], bit: Int, group: Int) -> Bool {
  0 <= group < earlier.size and masks.size == earlier.size and every other in 0..masks.size {
    has_bit(masks[other], bit)
      == (has_bit(earlier[other], bit)
        or (has_bit(earlier[group], bit) and links_to(referrers, group, other)))
  }
}

proof fn spreads(
  links: Graph,
  groups: Components,
  referrers: Graph,
  goal: [Int],
  earlier: [u64],
  masks: [u64],
  bit: Int,
  group: Int,
) {
  require condenses(links, groups, referrers), has_spread(links, groups, goal, earlier, bit, group)
  require masks.size == groups.count, passes_on(referrers, earlier, masks, bit, group)
  claim has_spread(links, groups, goal, masks, bit, group + 1)

  prove every a in 0..links.node_count {
    every b in 0..links.node_count {
      if links_to(links, a, b) and is_marked(groups, earlier, bit, b) {
        every node in 0..links.node_count {
          if label(groups, node) == label(groups, a) { leads_to(links, goal, node) }
        }
      }
    }
  } by {
    if links_to(links, a, b) and is_marked(groups, earlier, bit, b) {
      leads_by_link(links, goal, a, b)
      group_leads(links, groups, goal, a)
    }
  }

  prove every node in 0..links.node_count {
    if label(groups, node) <= group {
      is_marked(groups, masks, bit, node) == is_marked(groups, earlier, bit, node)
    }
  }
}

proof fn after_group(
  links: Graph,
  groups: Components,
  referrers: Graph,
  batch: [List<Int>],
  earlier: [u64],
  masks: [u64],
  group: Int,
) {
  require masks.size == groups.count, 0 <= group < earlier.size, batch.size <= batch_size
  require every bit in 0..batch.size { passes_on(referrers, earlier, masks, bit, group) }
  require if condenses(links, groups, referrers) {
    every bit in 0..batch.size { has_spread(links, groups, batch[bit], earlier, bit, group) }
  }

  claim every bit in 0..batch.size {
    if condenses(links, groups, referrers) {
      has_spread(links, groups, batch[bit], masks, bit, group + 1)
        and count_below(links, groups, batch[bit], group + 1)
          == count_below(links, groups, batch[bit], group)
            + if has_bit(earlier[group], bit) {
              range_list(0, links.node_count).count(node => label(groups, node) == group)
            } else {
              0
            }
    }
  } by {
    if condenses(links, groups, referrers) {
      spreads(links, groups, referrers, batch[bit], earlier, masks, bit, group)
      group_counts(links, groups, batch[bit], earlier, bit, group)
    }
  }
}

spec fn has_all_marked(blocks: BitSet, masks: [u64]) -> Bool {
  every group, mask in masks { mask == 0 or blocks.has(group / block_size) }
}

// The first `done` groups have passed on their masks, and are in the tally.
spec fn has_counted(
  links: Graph,
  groups: Components,
  batch: [List<Int>],
  masks: [u64],
  tally: Tally,
  done: Int,
) -> Bool {
  every bit in 0..batch.size {
    has_spread(links, groups, batch[bit], masks, bit, done)
      and tally.sum(bit) == count_below(links, groups, batch[bit], done)
  }
}

// Groups with empty masks have nothing to pass on or to count.
proof fn skips(
  links: Graph,
  groups: Components,
  referrers: Graph,
  batch: [List<Int>],
  masks: [u64],
  tally: Tally,
  from: Int,
  to: Int,
) {
  require masks.size == groups.count, 0 <= from <= to <= masks.size, batch.size <= batch_size
  require every group in from..to { masks[group] == 0 }
  require if condenses(links, groups, referrers) {
    has_counted(links, groups, batch, masks, tally, from)
  }

  claim if condenses(links, groups, referrers) {
    has_counted(links, groups, batch, masks, tally, to)
  }

  decreases to

  if from < to {
    skips(links, groups, referrers, batch, masks, tally, from, to - 1)
    after_group(links, groups, referrers, batch, masks, masks, to - 1)
  }
}

spec fn share(amounts: [Int; 256], byte: Int, bit: Int) -> Int {
  if 0 <= byte < 256 and 0 <= bit and ((byte >> (bit % 8)) & 1) == 1 { amounts[byte] } else { 0 }
}

spec fn Tally.sum(self, bit: Int) -> Int {
  opaque
  if 0 <= bit < 64 {
    @for_all + range_list(0, 256).sum(byte => share(@by_byte[bit / 8], byte, bit))
  } else {
    0
  }
}

proof fn one_byte_grows(was: [Int; 256], now: [Int; 256], mask: u64, bit: Int, amount: Int) {
  require 0 <= bit < 64
  require every byte in 0..256 {
    now[byte] == was[byte] + if byte == mask.le_bytes()[bit / 8] { amount } else { 0 }
  }

  claim range_list(0, 256).sum(byte => share(now, byte, bit))
    == range_list(0, 256).sum(byte => share(was, byte, bit))
      + if has_bit(mask, bit) { amount } else { 0 }

  at = Int(mask.le_bytes()[bit / 8])
  prove has_bit(mask, bit) == (((at >> (bit % 8)) & 1) == 1)
  sum_differs_at(
    range_list(0, 256),
    at,
    byte => share(now, byte, bit),
    byte => share(was, byte, bit),
  )
}
