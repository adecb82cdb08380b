// What it is to be stuck behind a hole, and why the backlog's graph counts that. None of this runs.
part of ranking

spec fn chunk_for(span: Span) -> ChunkId {
  ChunkId { table: span.table, first: span.first, last: span.last }
}

spec fn is_hole(state: State, stuck: Stuck, hole: Span) -> Bool {
  match stuck {
    :held => is_missing(state, chunk_for(hole))
    :stranded => hole.first == hole.last and is_gap(state, hole.first_id())
  }
}

spec fn is_in_hole(state: State, stuck: Stuck, id: RecordId, hole: Span) -> Bool {
  match stuck {
    :held => is_awaited_in(state, id, chunk_for(hole))
    :stranded => is_gap(state, id) and hole == id.span()
  }
}

// The record is stuck, and refers into the hole directly or through at most `steps` others that are
// stuck in the same way.
spec fn is_behind_within(state: State, stuck: Stuck, id: RecordId, hole: Span, steps: Int) -> Bool {
  decreases steps

  is_stuck(state, id, stuck) and any target: RecordId {
    refers_to(state, id, target)
      and (hole.covers(target)
        or (steps > 0 and is_behind_within(state, stuck, target, hole, steps - 1)))
  }
}

spec fn is_behind(state: State, stuck: Stuck, id: RecordId, hole: Span) -> Bool {
  opaque
  any steps: Steps { is_behind_within(state, stuck, id, hole, steps.count) }
}

pub spec fn number_behind(state: State, stuck: Stuck, hole: Span) -> Int {
  opaque
  state.records.contents().keys().count(id => is_behind(state, stuck, id, hole))
}

// Every saved state is proved to meet the first two. The last is supposed.
pub spec fn can_count(state: State, stuck: Stuck) -> Bool {
  is_sound(state)
    and has_one_plan(state)
    and if backlog_of(state, stuck) returns backlog { reach.library_is_right(backlog.links) }
}

spec fn goal_of(referrers: Map<Span, List<Int>>, hole: Span) -> [Int] {
  if referrers.get(hole) is some(nodes) { nodes } else { [] }
}

spec fn has_no_empty_goal(referrers: Map<Span, List<Int>>) -> Bool {
  every hole: Span { not referrers.has(hole) or goal_of(referrers, hole).size > 0 }
}

spec fn refers_into(state: State, stuck: Stuck, id: RecordId, hole: Span) -> Bool {
  any target: RecordId {
    refers_to(state, id, target)
      and not is_stuck(state, target, stuck)
      and is_in_hole(state, stuck, target, hole)
  }
}

spec fn describes(backlog: Backlog, state: State, stuck: Stuck) -> Bool {
  ids = backlog.ids
  ids.all_distinct(id => id)
    and (every id: RecordId { ids.has(id) == is_stuck(state, id, stuck) })
    and backlog.links.node_count == ids.size
    and (every from in 0..ids.size {
      every to in 0..ids.size {
        links_to(backlog.links, from, to) == refers_to(state, ids[from], ids[to])
      }
    })
    and every hole: Span {
      every node: Int {
        goal_of(backlog.referrers, hole).has(node)
          == (0 <= node < ids.size and refers_into(state, stuck, ids[node], hole))
      }
    }
}

spec fn adds_edges(
  was: [(Int, Int)],
  now: [(Int, Int)],
  nodes: Map<RecordId, Int>,
  node: Int,
  targets: [RecordId],
) -> Bool {
  every from: Int {
    every to: Int {
      now.has((from, to))
        == (was.has((from, to))
          or (from == node and any target in targets { nodes.get(target) == to }))
    }
  }
}

spec fn adds_referrers(
  was: Map<Span, List<Int>>,
  now: Map<Span, List<Int>>,
  state: State,
  stuck: Stuck,
  nodes: Map<RecordId, Int>,
  node: Int,
  targets: [RecordId],
) -> Bool {
  every hole: Span {
    every from: Int {
      goal_of(now, hole).has(from)
        == (goal_of(was, hole).has(from)
          or (from == node and any target in targets {
            not nodes.has(target) and is_in_hole(state, stuck, target, hole)
          }))
    }
  }
}

proof fn leading_is_being_behind(
  state: State,
  stuck: Stuck,
  backlog: Backlog,
  hole: Span,
  node: Int,
  steps: Int,
) {
  require is_sound(state),
    has_one_plan(state),
    is_hole(state, stuck, hole),
    describes(backlog, state, stuck)
  require 0 <= node < backlog.ids.size
  claim leads_within(backlog.links, goal_of(backlog.referrers, hole), node, steps)
    == is_behind_within(state, stuck, backlog.ids[node], hole, steps)
  decreases steps

  prove every target: RecordId {
    hole.covers(target)
      == (not is_stuck(state, target, stuck) and is_in_hole(state, stuck, target, hole))
  }

  if steps > 0 {
    prove every next, id in backlog.ids {
      leads_within(backlog.links, goal_of(backlog.referrers, hole), next, steps - 1)
        == is_behind_within(state, stuck, id, hole, steps - 1)
    } by {
      leading_is_being_behind(state, stuck, backlog, hole, next, steps - 1)
    }
  }
}

proof fn nodes_count_records(state: State, stuck: Stuck, backlog: Backlog, hole: Span) {
  require is_sound(state),
    has_one_plan(state),
    is_hole(state, stuck, hole),
    describes(backlog, state, stuck)

  spec goal = goal_of(backlog.referrers, hole)
  claim number_behind(state, stuck, hole)
    == range_list(0, backlog.links.node_count).count(node => leads_to(backlog.links, goal, node))
  claim if goal.size == 0 { number_behind(state, stuck, hole) == 0 }

  prove every node, id in backlog.ids {
    leads_to(backlog.links, goal, node) == is_behind(state, stuck, id, hole)
  } by {
    prove every steps: Steps {
      leads_within(backlog.links, goal, node, steps.count)
        == is_behind_within(state, stuck, id, hole, steps.count)
    } by {
      leading_is_being_behind(state, stuck, backlog, hole, node, steps.count)
    }
  }

  prove every id: RecordId {
    if is_behind(state, stuck, id, hole) { is_stuck(state, id, stuck) }
  }

  listed = backlog.ids.filter(id => is_behind(state, stuck, id, hole))
  all = state.records.contents().keys().filter(id => is_behind(state, stuck, id, hole))
  pigeonhole(listed, id => id, all)
  pigeonhole(all, id => id, listed)
  if goal.size == 0 {
    prove every node in 0..backlog.links.node_count { not leads_to(backlog.links, goal, node) } by {
      prove every steps: Steps { not leads_within(backlog.links, goal, node, steps.count) } by {
        nothing_leads_nowhere(backlog.links, goal, node, steps.count)
      }
    }
  }
}

proof fn nothing_leads_nowhere(links: Graph, goal: [Int], node: Int, steps: Int) {
  require goal.size == 0
  claim not leads_within(links, goal, node, steps)
  decreases steps

  if steps > 0 {
    prove every next in 0..links.node_count { not leads_within(links, goal, next, steps - 1) } by {
      nothing_leads_nowhere(links, goal, next, steps - 1)
    }
  }
}
