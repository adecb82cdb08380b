// Finds the records that a new chunk sets free, and admits them in groups.
import graph { Graph }
import ./ids { RecordId }
import ./state { State }

// A group is a set of records that all lead to one another, or else a single record. Each group is
// tried after those that it refers to, so one pass is enough.
pub fn admit_freed_records(edit state: State, arrived: [RecordId]) {
  candidates = candidates_from(state, arrived)
  groups = links_among(state, candidates).strongly_connected_components()
  for group in 0..groups.count {
    _ = state.admit_if_ready(groups.members(group).map(node => candidates[node]))
  }
}

// Only a record that leads to a new one can have been set free.
fn candidates_from(state: State, arrived: [RecordId]) -> List<RecordId> {
  var found = copy arrived, seen = Set.of(arrived), next = 0
  while next < found.size {
    for referrer in state.held_referrers(found[next]) {
      if seen.add(referrer) { found.push(referrer) }
    }

    next += 1
  }

  found
}

// Node n is `records[n]`. References to other records are left out.
fn links_among(state: State, records: [RecordId]) -> Graph {
  var nodes = Map<RecordId, Int>()
  for node, id in records { nodes[id] = node }

  Graph.of(records, (links, id) => {
    for target in state.record(id).references {
      if nodes.get(target) is some(node) { links.add(node) }
    }
  })
}
