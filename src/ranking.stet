// Decides which missing chunks to ask for first.
part ranking/proofs

import graph { Graph }
import ./guarantees { has_one_plan, is_awaited_in, is_held, is_missing, is_sound, refers_to }
import ./ids { ChunkId, RecordId }
import ./reach { leads_to, leads_within, links_to, Steps }
import ./state { State }

// `waiting` counts the held records that refer into the chunk, directly or through other held ones.
pub data Want { chunk: ChunkId, waiting: Int }

// Returns every missing chunk, with the most waited for first. Ties go by table and then by key.
pub fn rank(state: State) -> List<Want> {
  claim every id: ChunkId {
    result.any(want => want.chunk == id)
      == (state.checksums.row(id) is not none and state.arrivals.row(id) is none)
  }

  claim every i in 1..result.size { result[i - 1].waiting >= result[i].waiting }

  // Each count is exact, so none has more records waiting on it than the first.
  claim if can_count(state) {
    every want in result { want.waiting == waiting_count(state, want.chunk) }
  }

  claim if can_count(state) {
    every chunk: ChunkId {
      if is_missing(state, chunk) {
        result.first() is some(first)
          and waiting_count(state, chunk) <= waiting_count(state, first.chunk)
      }
    }
  }

  waiting = count_waiting(state)
  wants = state.missing_chunks().map(chunk => Want { chunk, waiting: waiting.get(chunk) else 0 })
  wants.sorted_by(want => -want.waiting)
}

// Leaves out the chunks that nothing waits on.
fn count_waiting(state: State) -> Map<ChunkId, Int> {
  claim if can_count(state) {
    every chunk: ChunkId {
      if is_missing(state, chunk) { (result.get(chunk) else 0) == waiting_count(state, chunk) }
    }
  }

  backlog = backlog_of(state)
  counts = reach.count_leading_to(backlog.links, backlog.referrers.values())
  var waiting = Map<ChunkId, Int>()
  chunks = backlog.referrers.keys()
  for index, chunk in chunks {
    invariant every at in 0..index { waiting.get(chunks[at]) == counts[at] }
    invariant every other: ChunkId { not waiting.has(other) or backlog.referrers.has(other) }

    waiting[chunk] = counts[index]
  }

  prove every chunk: ChunkId {
    if can_count(state) and is_missing(state, chunk) {
      (waiting.get(chunk) else 0) == waiting_count(state, chunk)
    }
  } by {
    if can_count(state) and is_missing(state, chunk) { nodes_count_records(state, backlog, chunk) }
  }

  waiting
}

// A graph with a node for each held record, and for each missing chunk, the nodes that refer
// straight into it.
type Backlog { ids: ProofOnly<List<RecordId>>, links: Graph, referrers: Map<ChunkId, List<Int>> }

fn backlog_of(state: State) -> Backlog {
  claim describes(result, state)

  ids = state.held_ids()
  nodes = number(ids)
  var edges = List<(Int, Int)>(), referrers = Map<ChunkId, List<Int>>()
  for node, id in ids {
    invariant every from in 0..ids.size {
      every to in 0..ids.size {
        edges.has((from, to)) == (from < node and refers_to(state, ids[from], ids[to]))
      }
    }

    invariant every chunk: ChunkId {
      every from: Int {
        goal_of(referrers, chunk).has(from)
          == (0 <= from < node and refers_into(state, ids[from], chunk))
      }
    }

    add_references(edit edges, edit referrers, state, nodes, node, state.record(id).references)
  }

  Backlog { ids: proof_only(ids), links: reach.graph_of(ids.size, edges), referrers }
}

fn number(ids: [RecordId]) -> Map<RecordId, Int> {
  proved require ids.all_distinct(id => id)
  claim every id: RecordId { result.has(id) == ids.has(id) }
  claim every node, id in ids { result.get(id) == node }

  var nodes = Map<RecordId, Int>()
  for node, id in ids { nodes[id] = node }
  nodes
}

fn add_references(
  edit edges: List<(Int, Int)>,
  edit referrers: Map<ChunkId, List<Int>>,
  state: State,
  nodes: Map<RecordId, Int>,
  node: Int,
  targets: [RecordId],
) {
  claim adds_edges(old edges, edges, nodes, node, targets)
  claim adds_referrers(old referrers, referrers, state, nodes, node, targets)

  for done, target in targets {
    invariant adds_edges(old edges, edges, nodes, node, targets[..done])
    invariant adds_referrers(old referrers, referrers, state, nodes, node, targets[..done])

    if nodes.get(target) is some(other) {
      edges.push((node, other))
    } else if state.awaited_chunk(target) is some(chunk) {
      referrers.get_or_insert(chunk, []).push(node)
    }
  }
}
