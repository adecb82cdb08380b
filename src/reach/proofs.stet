// What the counts mean, and why they're right. None of this runs.
part of reach

pub spec data Steps { count: Int }

pub spec fn links_to(links: Graph, from: Int, to: Int) -> Bool {
  opaque
  0 <= to < 1 << 32 and links.has_edge(from, u32(to))
}

pub spec fn leads_within(links: Graph, goal: [Int], node: Int, steps: Int) -> Bool {
  decreases steps

  goal.has(node)
    or (steps > 0 and any next in 0..links.node_count {
      links_to(links, node, next) and leads_within(links, goal, next, steps - 1)
    })
}

pub spec fn leads_to(links: Graph, goal: [Int], node: Int) -> Bool {
  opaque
  any steps: Steps { leads_within(links, goal, node, steps.count) }
}

pub spec fn are_counts(counts: [Int], links: Graph, goals: [List<Int>]) -> Bool {
  counts.size <= goals.size and every at, count in counts {
    count == range_list(0, links.node_count).count(node => leads_to(links, goals[at], node))
  }
}

// The graph library documents this, but doesn't prove it, so the proof of the counts supposes it.
pub spec fn library_is_right(links: Graph) -> Bool {
  if links.strongly_connected_components() returns groups { are_components(links, groups) }
}

spec fn label(groups: Components, node: Int) -> Int {
  if groups.labels.get(node) is some(group) { Int(group) } else { -1 }
}

// No edge goes to a higher group, a group's nodes all lead to one another, and `members` has them.
spec fn are_components(links: Graph, groups: Components) -> Bool {
  groups.labels.size == links.node_count
    and (every a in 0..links.node_count {
      every b in 0..links.node_count {
        (not links_to(links, a, b) or label(groups, b) <= label(groups, a))
          and (label(groups, a) != label(groups, b) or leads_to(links, [b], a))
      }
    })
    and every group in 0..groups.count {
      if groups.members(group) returns members {
        members.size == range_list(0, links.node_count).count(node => label(groups, node) == group)
      }
    }
}

spec fn joins(links: Graph, groups: Components, from: Int, to: Int) -> Bool {
  any a in 0..links.node_count {
    any b in 0..links.node_count {
      links_to(links, a, b) and label(groups, a) == from and label(groups, b) == to
    }
  }
}

// `referrers` has an edge from each group to just the other groups that link to it.
spec fn condenses(links: Graph, groups: Components, referrers: Graph) -> Bool {
  are_components(links, groups) and every group in 0..groups.count {
    every other in 0..groups.count {
      links_to(referrers, group, other) == (other != group and joins(links, groups, other, group))
    }
  }
}

spec fn Merged.node_count(self) -> Int { @links.node_count }

spec fn Merged.label(self, node: Int) -> Int { label(@groups, node) }

spec fn Merged.size_of(self, group: Int) -> Int {
  range_list(0, @node_count()).count(node => @label(node) == group)
}

spec fn Merged.is_right(self) -> Bool {
  condenses(@links, @groups, @referrers)
    and @sizes.size == @groups.count
    and every group, size in @sizes { size == @size_of(group) }
}

spec fn is_in_group(groups: Components, nodes: [Int], group: Int) -> Bool {
  any node in nodes { label(groups, node) == group }
}

spec fn marks_goals(masks: [u64], groups: Components, batch: [List<Int>]) -> Bool {
  every group, mask in masks {
    every bit, goal in batch { has_bit(mask, bit) == is_in_group(groups, goal, group) }
  }
}

spec fn is_marked(merged: Merged, masks: [u64], bit: Int, node: Int) -> Bool {
  masks.get(merged.label(node)) is some(mask) and has_bit(mask, bit)
}

// Only nodes that lead to the goal have its bit, and those of the first `done` groups have passed
// it on to their referrers.
spec fn has_spread(merged: Merged, goal: [Int], masks: [u64], bit: Int, done: Int) -> Bool {
  opaque
  every node in 0..merged.node_count() {
    if is_marked(merged, masks, bit, node) {
      leads_to(merged.links, goal, node)
    } else {
      not goal.has(node) and every next in 0..merged.node_count() {
        not (links_to(merged.links, node, next)
          and merged.label(next) < done
          and is_marked(merged, masks, bit, next))
      }
    }
  }
}

spec fn count_below(merged: Merged, goal: [Int], done: Int) -> Int {
  range_list(0, merged.node_count())
    .count(node => merged.label(node) < done and leads_to(merged.links, goal, node))
}

proof fn leads_from_goal(links: Graph, goal: [Int], node: Int) {
  require goal.has(node)
  claim leads_to(links, goal, node)
}

proof fn leads_somehow(links: Graph, goal: [Int], node: Int, steps: Steps) {
  require leads_within(links, goal, node, steps.count)
  claim leads_to(links, goal, node)
}

proof fn leads_by_link(links: Graph, goal: [Int], node: Int, next: Int) {
  require links_to(links, node, next), 0 <= next < links.node_count, leads_to(links, goal, next)
  claim leads_to(links, goal, node)

  prove every steps: Steps {
    if leads_within(links, goal, next, steps.count) { leads_to(links, goal, node) }
  } by {
    if leads_within(links, goal, next, steps.count) {
      prove leads_within(links, goal, next, max(steps.count, 0))
      leads_somehow(links, goal, node, Steps { count: max(steps.count, 0) + 1 })
    }
  }
}

proof fn leads_by_path(links: Graph, goal: [Int], node: Int, via: Int, steps: Int) {
  require leads_within(links, [via], node, steps), leads_to(links, goal, via)
  claim leads_to(links, goal, node)
  decreases steps

  if node != via {
    prove every next in 0..links.node_count {
      if links_to(links, node, next) and leads_within(links, [via], next, steps - 1) {
        leads_to(links, goal, node)
      }
    } by {
      if links_to(links, node, next) and leads_within(links, [via], next, steps - 1) {
        leads_by_path(links, goal, next, via, steps - 1)
        leads_by_link(links, goal, node, next)
      }
    }
  }
}

// If one node of a group leads to the goal, they all do.
proof fn group_leads(merged: Merged, goal: [Int], via: Int) {
  require merged.is_right(), 0 <= via < merged.node_count(), leads_to(merged.links, goal, via)
  claim every node in 0..merged.node_count() {
    if merged.label(node) == merged.label(via) { leads_to(merged.links, goal, node) }
  } by {
    if merged.label(node) == merged.label(via) {
      prove every steps: Steps {
        if leads_within(merged.links, [via], node, steps.count) {
          leads_to(merged.links, goal, node)
        }
      } by {
        if leads_within(merged.links, [via], node, steps.count) {
          leads_by_path(merged.links, goal, node, via, steps.count)
        }
      }
    }
  }
}

proof fn spreading_starts(merged: Merged, batch: [List<Int>], masks: [u64]) {
  require masks.size == merged.groups.count, batch.size <= batch_size
  require marks_goals(masks, merged.groups, batch)
  claim if merged.is_right() {
    every bit in 0..batch.size { has_spread(merged, batch[bit], masks, bit, 0) }
  }

  if merged.is_right() {
    prove every bit in 0..batch.size { has_spread(merged, batch[bit], masks, bit, 0) } by {
      prove every via in batch[bit] {
        every node in 0..merged.node_count() {
          if merged.label(node) == merged.label(via) { leads_to(merged.links, batch[bit], node) }
        }
      } by {
        if 0 <= via < merged.node_count() {
          leads_from_goal(merged.links, batch[bit], via)
          group_leads(merged, batch[bit], via)
        }
      }
    }
  }
}

// By a group's turn, it has the bit of every goal that it leads to.
proof fn mask_is_complete(
  merged: Merged,
  goal: [Int],
  masks: [u64],
  bit: Int,
  group: Int,
  node: Int,
  steps: Int,
) {
  require merged.is_right(), has_spread(merged, goal, masks, bit, group)
  require 0 <= node < merged.node_count(),
    merged.label(node) <= group,
    leads_within(merged.links, goal, node, steps)
  claim is_marked(merged, masks, bit, node)
  decreases steps

  if not goal.has(node) {
    prove every next in 0..merged.node_count() {
      if links_to(merged.links, node, next) and leads_within(merged.links, goal, next, steps - 1) {
        is_marked(merged, masks, bit, node)
      }
    } by {
      if links_to(merged.links, node, next) and leads_within(merged.links, goal, next, steps - 1) {
        mask_is_complete(merged, goal, masks, bit, group, next, steps - 1)
      }
    }
  }
}

proof fn group_counts(merged: Merged, goal: [Int], masks: [u64], bit: Int, group: Int) {
  require merged.is_right(), has_spread(merged, goal, masks, bit, group), 0 <= group < masks.size
  claim count_below(merged, goal, group + 1)
    == count_below(merged, goal, group)
      + if has_bit(masks[group], bit) { merged.size_of(group) } else { 0 }

  prove every node in 0..merged.node_count() {
    if merged.label(node) == group {
      leads_to(merged.links, goal, node) == has_bit(masks[group], bit)
    }
  } by {
    if merged.label(node) == group {
      prove every steps: Steps {
        if leads_within(merged.links, goal, node, steps.count) { has_bit(masks[group], bit) }
      } by {
        if leads_within(merged.links, goal, node, steps.count) {
          mask_is_complete(merged, goal, masks, bit, group, node, steps.count)
        }
      }
    }
  }
}

spec fn passes_on(referrers: Graph, earlier: [u64], masks: [u64], bit: Int, group: Int) -> Bool {
  0 <= group < earlier.size and masks.size == earlier.size and every other in 0..masks.size {
    has_bit(masks[other], bit)
      == (has_bit(earlier[other], bit)
        or (has_bit(earlier[group], bit) and links_to(referrers, group, other)))
  }
}

proof fn spreads(merged: Merged, goal: [Int], earlier: [u64], masks: [u64], bit: Int, group: Int) {
  require merged.is_right(), has_spread(merged, goal, earlier, bit, group)
  require masks.size == merged.groups.count, passes_on(merged.referrers, earlier, masks, bit, group)
  claim has_spread(merged, goal, masks, bit, group + 1)

  prove every a in 0..merged.node_count() {
    every b in 0..merged.node_count() {
      if links_to(merged.links, a, b) and is_marked(merged, earlier, bit, b) {
        every node in 0..merged.node_count() {
          if merged.label(node) == merged.label(a) { leads_to(merged.links, goal, node) }
        }
      }
    }
  } by {
    if links_to(merged.links, a, b) and is_marked(merged, earlier, bit, b) {
      leads_by_link(merged.links, goal, a, b)
      group_leads(merged, goal, a)
    }
  }

  prove every node in 0..merged.node_count() {
    if merged.label(node) <= group {
      is_marked(merged, masks, bit, node) == is_marked(merged, earlier, bit, node)
    }
  }
}

proof fn after_group(merged: Merged, batch: [List<Int>], earlier: [u64], masks: [u64], group: Int) {
  require masks.size == merged.groups.count, 0 <= group < earlier.size, batch.size <= batch_size
  require every bit in 0..batch.size { passes_on(merged.referrers, earlier, masks, bit, group) }
  require if merged.is_right() {
    every bit in 0..batch.size { has_spread(merged, batch[bit], earlier, bit, group) }
  }

  claim every bit in 0..batch.size {
    if merged.is_right() {
      has_spread(merged, batch[bit], masks, bit, group + 1)
        and count_below(merged, batch[bit], group + 1)
          == count_below(merged, batch[bit], group)
            + if has_bit(earlier[group], bit) { merged.size_of(group) } else { 0 }
    }
  } by {
    if merged.is_right() {
      spreads(merged, batch[bit], earlier, masks, bit, group)
      group_counts(merged, batch[bit], earlier, bit, group)
    }
  }
}

// The first `done` groups have passed on their masks, and are in the tally.
spec fn has_counted(
  merged: Merged,
  batch: [List<Int>],
  masks: [u64],
  tally: Tally,
  done: Int,
) -> Bool {
  every bit in 0..batch.size {
    has_spread(merged, batch[bit], masks, bit, done)
      and tally.sum(bit) == count_below(merged, batch[bit], done)
  }
}

// Groups with empty masks have nothing to pass on or to count.
proof fn skips(merged: Merged, batch: [List<Int>], masks: [u64], tally: Tally, from: Int, to: Int) {
  require masks.size == merged.groups.count, 0 <= from <= to <= masks.size, batch.size <= batch_size
  require every group in from..to { masks[group] == 0 }
  require if merged.is_right() { has_counted(merged, batch, masks, tally, from) }

  claim if merged.is_right() { has_counted(merged, batch, masks, tally, to) }

  decreases to

  if from < to {
    skips(merged, batch, masks, tally, from, to - 1)
    after_group(merged, batch, masks, masks, to - 1)
  }
}

spec fn share(amounts: [Int; 256], byte: Int, bit: Int) -> Int {
  if 0 <= byte < 256 and 0 <= bit and ((byte >> (bit % 8)) & 1) == 1 { amounts[byte] } else { 0 }
}

spec fn Tally.sum(self, bit: Int) -> Int {
  opaque
  if 0 <= bit < 64 {
    @for_all + range_list(0, 256).sum(byte => share(@by_byte[bit / 8], byte, bit))
  } else {
    0
  }
}

proof fn one_byte_grows(was: [Int; 256], now: [Int; 256], mask: u64, bit: Int, amount: Int) {
  require 0 <= bit < 64
  require every byte in 0..256 {
    now[byte] == was[byte] + if byte == mask.le_bytes()[bit / 8] { amount } else { 0 }
  }

  claim range_list(0, 256).sum(byte => share(now, byte, bit))
    == range_list(0, 256).sum(byte => share(was, byte, bit))
      + if has_bit(mask, bit) { amount } else { 0 }

  at = Int(mask.le_bytes()[bit / 8])
  prove has_bit(mask, bit) == (((at >> (bit % 8)) & 1) == 1)
  sum_differs_at(
    range_list(0, 256),
    at,
    byte => share(now, byte, bit),
    byte => share(was, byte, bit),
  )
}
