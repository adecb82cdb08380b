// Decides which missing chunks to ask for first, and which gaps to fill first. Both are *holes*:
// spans of keys with no records. Held records are stuck behind chunks, and stranded ones behind
// gaps.
part ranking/proofs

import graph { Graph }
import ./guarantees {
  has_one_plan, is_awaited_in, is_gap, is_missing, is_sound, is_stranded, is_stuck, refers_to,
}
import ./ids { ChunkId, RecordId, Span }
import ./reach { leads_to, leads_within, links_to, Steps }
import ./state { Standing, State, Stuck }

// `waiting` counts the held records that refer into the chunk, directly or through other held ones.
pub data Want { chunk: ChunkId, waiting: Int }

// `stranded` counts the stranded records that refer to the gap, directly or through other such.
pub data Gap { id: RecordId, standing: Standing, stranded: Int }

// Returns every missing chunk, with the most waited for first. Ties go by table and then by key.
pub fn rank(state: State) -> List<Want> {
  claim every id: ChunkId {
    result.any(want => want.chunk == id)
      == (state.checksums.row(id) is not none and state.arrivals.row(id) is none)
  }

  claim every i in 1..result.size { result[i - 1].waiting >= result[i].waiting }

  // Each count is exact, so none has more records waiting on it than the first.
  claim if can_count(state, :held) {
    every want in result {
      want.waiting == number_behind(state, :held, want.chunk.span())
    }
  }

  claim if can_count(state, :held) {
    every chunk: ChunkId {
      if is_missing(state, chunk) {
        result.first() is some(first)
          and number_behind(state, :held, chunk.span())
            <= number_behind(state, :held, first.chunk.span())
      }
    }
  }

  waiting = count_behind(state, :held)
  wants =
    state.missing_chunks().map(chunk => Want { chunk, waiting: waiting.get(chunk.span()) else 0 })
  wants.sorted_by(want => -want.waiting)
}

// Returns every gap that a record refers to, with the costliest first. Ties go by table and key.
pub fn rank_gaps(state: State) -> List<Gap> {
  claim every id: RecordId {
    result.any(gap => gap.id == id)
      == (is_gap(state, id)
        and any other: RecordId { is_stranded(state, other) and refers_to(state, other, id) })
  }

  claim every i in 1..result.size { result[i - 1].stranded >= result[i].stranded }

  // Each count is exact, so no gap has more records behind it than the first.
  claim if can_count(state, :stranded) {
    every gap in result {
      gap.stranded == number_behind(state, :stranded, gap.id.span())
    }
  }

  claim if can_count(state, :stranded) {
    every id: RecordId {
      if is_gap(state, id) and number_behind(state, :stranded, id.span()) > 0 {
        result.first() is some(first)
          and number_behind(state, :stranded, id.span()) <= first.stranded
      }
    }
  }

  behind = count_behind(state, :stranded)
  gaps = behind.map((hole, stranded) => {
    Gap { id: hole.first_id(), standing: state.standing(hole.first_id()), stranded }
  })

  prove every id: RecordId {
    every other: RecordId {
      if is_gap(state, id) and is_stranded(state, other) and refers_to(state, other, id) {
        gaps.any(gap => gap.id == id)
      }
    }
  } by {
    if is_gap(state, id) and is_stranded(state, other) and refers_to(state, other, id) {
      prove refers_into(state, :stranded, other, id.span())
      prove behind.has(id.span())
    }
  }

  gaps.sorted_by(gap => (-gap.stranded, gap.id))
}

// Leaves out the holes that nothing is stuck behind.
fn count_behind(state: State, stuck: Stuck) -> Map<Span, Int> {
  claim every hole: Span {
    result.has(hole) == any id: RecordId {
      is_stuck(state, id, stuck) and refers_into(state, stuck, id, hole)
    }
  }

  claim if can_count(state, stuck) {
    every hole: Span {
      if is_hole(state, stuck, hole) {
        (result.get(hole) else 0) == number_behind(state, stuck, hole)
      }
    }
  }

  backlog = backlog_of(state, stuck)
  counts = reach.count_leading_to(backlog.links, backlog.referrers.values())
  var behind = Map<Span, Int>()
  holes = backlog.referrers.keys()
  for index, hole in holes {
    invariant every at in 0..index { behind.get(holes[at]) == counts[at] }
    invariant every other: Span { not behind.has(other) or backlog.referrers.has(other) }

    behind[hole] = counts[index]
  }

  prove every hole: Span {
    if can_count(state, stuck) and is_hole(state, stuck, hole) {
      (behind.get(hole) else 0) == number_behind(state, stuck, hole)
    }
  } by {
    if can_count(state, stuck) and is_hole(state, stuck, hole) {
      nodes_count_records(state, stuck, backlog, hole)
    }
  }

  prove every hole: Span {
    if behind.has(hole) {
      any id: RecordId {
        is_stuck(state, id, stuck) and refers_into(state, stuck, id, hole)
      }
    }
  } by {
    prove goal_of(backlog.referrers, hole).size > 0
    prove goal_of(backlog.referrers, hole).has(goal_of(backlog.referrers, hole)[0])
    prove refers_into(state, stuck, backlog.ids[goal_of(backlog.referrers, hole)[0]], hole)
  }

  behind
}

// A graph with a node for each record that's stuck in one way, and for each hole, the nodes that
// refer straight into it.
type Backlog { ids: ProofOnly<List<RecordId>>, links: Graph, referrers: Map<Span, List<Int>> }

fn backlog_of(state: State, stuck: Stuck) -> Backlog {
  claim describes(result, state, stuck) and has_no_empty_goal(result.referrers)

  ids = state.stuck_ids(stuck)
  nodes = number(ids)
  var edges = List<(Int, Int)>(), referrers = Map<Span, List<Int>>()
  for node, id in ids {
    invariant every from in 0..ids.size {
      every to in 0..ids.size {
        edges.has((from, to)) == (from < node and refers_to(state, ids[from], ids[to]))
      }
    }

    invariant every hole: Span {
      every from: Int {
        goal_of(referrers, hole).has(from)
          == (0 <= from < node and refers_into(state, stuck, ids[from], hole))
      }
    }

    targets = state.record(id).references
    add_references(edit edges, edit referrers, state, stuck, nodes, node, targets)
  }

  Backlog { ids: proof_only(ids), links: reach.graph_of(ids.size, edges), referrers }
}

fn number(ids: [RecordId]) -> Map<RecordId, Int> {
  proved require ids.all_distinct(id => id)
  claim every id: RecordId { result.has(id) == ids.has(id) }
  claim every node, id in ids { result.get(id) == node }

  var nodes = Map<RecordId, Int>()
  for node, id in ids { nodes[id] = node }
  nodes
}

fn add_references(
  edit edges: List<(Int, Int)>,
  edit referrers: Map<Span, List<Int>>,
  state: State,
  stuck: Stuck,
  nodes: Map<RecordId, Int>,
  node: Int,
  targets: [RecordId],
) {
  claim adds_edges(old edges, edges, nodes, node, targets)
  claim adds_referrers(old referrers, referrers, state, stuck, nodes, node, targets)
  claim if has_no_empty_goal(old referrers) { has_no_empty_goal(referrers) }

  for done, target in targets {
    invariant if has_no_empty_goal(old referrers) { has_no_empty_goal(referrers) }
    invariant adds_edges(old edges, edges, nodes, node, targets[..done])
    invariant adds_referrers(old referrers, referrers, state, stuck, nodes, node, targets[..done])

    if nodes.get(target) is some(other) {
      edges.push((node, other))
    } else if hole_at(state, stuck, target) is some(hole) {
      referrers.get_or_insert(hole, []).push(node)
    }
  }
}

fn hole_at(state: State, stuck: Stuck, id: RecordId) -> Span? {
  claim every hole: Span { (result == hole) == is_in_hole(state, stuck, id, hole) }

  match stuck {
    :held => state.awaited_chunk(id)?.span()
    :stranded => if state.is_gap(id) { id.span() } else { none }
  }
}
