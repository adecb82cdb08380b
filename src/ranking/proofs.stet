// What it is to wait on a chunk, and why the backlog's graph counts that. None of this runs.
part of ranking

// The record is held, and refers into the chunk directly or through at most `steps` held others.
spec fn waits_within(state: State, id: RecordId, chunk: ChunkId, steps: Int) -> Bool {
  decreases steps

  is_held(state, id) and any target: RecordId {
    refers_to(state, id, target)
      and (chunk.covers(target) or (steps > 0 and waits_within(state, target, chunk, steps - 1)))
  }
}

spec fn waits_on(state: State, id: RecordId, chunk: ChunkId) -> Bool {
  opaque
  any steps: Steps { waits_within(state, id, chunk, steps.count) }
}

pub spec fn waiting_count(state: State, chunk: ChunkId) -> Int {
  opaque
  state.records.contents().keys().count(id => waits_on(state, id, chunk))
}

// Every saved state is proved to meet the first two. The last is supposed.
pub spec fn can_count(state: State) -> Bool {
  is_sound(state)
    and has_one_plan(state)
    and if backlog_of(state) returns backlog { reach.library_is_right(backlog.links) }
}

spec fn goal_of(referrers: Map<ChunkId, List<Int>>, chunk: ChunkId) -> [Int] {
  if referrers.get(chunk) is some(nodes) { nodes } else { [] }
}

spec fn refers_into(state: State, id: RecordId, chunk: ChunkId) -> Bool {
  any target: RecordId {
    refers_to(state, id, target)
      and not is_held(state, target)
      and is_awaited_in(state, target, chunk)
  }
}

spec fn describes(backlog: Backlog, state: State) -> Bool {
  ids = backlog.ids
  ids.all_distinct(id => id)
    and (every id: RecordId { ids.has(id) == is_held(state, id) })
    and backlog.links.node_count == ids.size
    and (every from in 0..ids.size {
      every to in 0..ids.size {
        links_to(backlog.links, from, to) == refers_to(state, ids[from], ids[to])
      }
    })
    and every chunk: ChunkId {
      every node: Int {
        goal_of(backlog.referrers, chunk).has(node)
          == (0 <= node < ids.size and refers_into(state, ids[node], chunk))
      }
    }
}

spec fn adds_edges(
  was: [(Int, Int)],
  now: [(Int, Int)],
  nodes: Map<RecordId, Int>,
  node: Int,
  targets: [RecordId],
) -> Bool {
  every from: Int {
    every to: Int {
      now.has((from, to))
        == (was.has((from, to))
          or (from == node and any target in targets { nodes.get(target) == to }))
    }
  }
}

spec fn adds_referrers(
  was: Map<ChunkId, List<Int>>,
  now: Map<ChunkId, List<Int>>,
  state: State,
  nodes: Map<RecordId, Int>,
  node: Int,
  targets: [RecordId],
) -> Bool {
  every chunk: ChunkId {
    every from: Int {
      goal_of(now, chunk).has(from)
        == (goal_of(was, chunk).has(from)
          or (from == node and any target in targets {
            not nodes.has(target) and is_awaited_in(state, target, chunk)
          }))
    }
  }
}

proof fn leading_is_waiting(state: State, backlog: Backlog, chunk: ChunkId, node: Int, steps: Int) {
  require is_sound(state), has_one_plan(state), is_missing(state, chunk), describes(backlog, state)
  require 0 <= node < backlog.ids.size
  claim leads_within(backlog.links, goal_of(backlog.referrers, chunk), node, steps)
    == waits_within(state, backlog.ids[node], chunk, steps)
  decreases steps

  prove every target: RecordId {
    chunk.covers(target) == (not is_held(state, target) and is_awaited_in(state, target, chunk))
  }

  if steps > 0 {
    prove every next, id in backlog.ids {
      leads_within(backlog.links, goal_of(backlog.referrers, chunk), next, steps - 1)
        == waits_within(state, id, chunk, steps - 1)
    } by {
      leading_is_waiting(state, backlog, chunk, next, steps - 1)
    }
  }
}

proof fn nodes_count_records(state: State, backlog: Backlog, chunk: ChunkId) {
  require is_sound(state), has_one_plan(state), is_missing(state, chunk), describes(backlog, state)

  spec goal = goal_of(backlog.referrers, chunk)
  claim waiting_count(state, chunk)
    == range_list(0, backlog.links.node_count).count(node => leads_to(backlog.links, goal, node))
  claim if goal.size == 0 { waiting_count(state, chunk) == 0 }

  prove every node, id in backlog.ids {
    leads_to(backlog.links, goal, node) == waits_on(state, id, chunk)
  } by {
    prove every steps: Steps {
      leads_within(backlog.links, goal, node, steps.count)
        == waits_within(state, id, chunk, steps.count)
    } by {
      leading_is_waiting(state, backlog, chunk, node, steps.count)
    }
  }

  prove every id: RecordId {
    if waits_on(state, id, chunk) { is_held(state, id) }
  }

  held = backlog.ids.filter(id => waits_on(state, id, chunk))
  all = state.records.contents().keys().filter(id => waits_on(state, id, chunk))
  pigeonhole(held, id => id, all)
  pigeonhole(all, id => id, held)
  if goal.size == 0 {
    prove every node in 0..backlog.links.node_count { not leads_to(backlog.links, goal, node) } by {
      prove every steps: Steps { not leads_within(backlog.links, goal, node, steps.count) } by {
        nothing_leads_nowhere(backlog.links, goal, node, steps.count)
      }
    }
  }
}

proof fn nothing_leads_nowhere(links: Graph, goal: [Int], node: Int, steps: Int) {
  require goal.size == 0
  claim not leads_within(links, goal, node, steps)
  decreases steps

  if steps > 0 {
    prove every next in 0..links.node_count { not leads_within(links, goal, next, steps - 1) } by {
      nothing_leads_nowhere(links, goal, next, steps - 1)
    }
  }
}
