// Decides which missing chunks to ask for first.
import graph { Graph }
import ./ids { ChunkId, RecordId }
import ./reach
import ./state { State }

// `waiting` counts the held records that refer into the chunk, directly or through other held ones.
pub data Want { chunk: ChunkId, waiting: Int }

// Returns every missing chunk, with the most waited for first. Ties go by table and then by key.
pub fn rank(state: State) -> List<Want> {
  claim every id: ChunkId {
    result.any(want => want.chunk == id)
      == (state.checksums.row(id) is not none and state.arrivals.row(id) is none)
  }

  claim every i in 1..result.size { result[i - 1].waiting >= result[i].waiting }

  backlog = backlog_of(state)
  counts = reach.count_leading_to(backlog.links, backlog.referrers.values())
  var waiting = Map<ChunkId, Int>()
  for index, chunk in backlog.referrers.keys() { waiting[chunk] = counts[index] }

  wants = state.missing_chunks().map(chunk => Want { chunk, waiting: waiting.get(chunk) else 0 })
  wants.sorted_by(want => -want.waiting)
}

// A graph of the held records, and for each missing chunk, the nodes that refer straight into it.
type Backlog { links: Graph = Graph(), referrers: Map<ChunkId, List<Int>> = Map() }

fn backlog_of(state: State) -> Backlog {
  var nodes = Map<RecordId, Int>(), backlog = Backlog {}
  for node, id in state.held_ids() { nodes[id] = node }

  for id, node in nodes {
    for target in state.record(id).references {
      if nodes.get(target) is some(other) {
        backlog.links.add(other)
      } else if state.awaited_chunk(target) is some(chunk) {
        backlog.referrers.get_or_insert(chunk, []).push(node)
      }
    }

    backlog.links.end_node()
  }

  backlog
}
