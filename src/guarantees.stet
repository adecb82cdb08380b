// What every saved state is proved to satisfy, and what follows from that. None of this runs.
import ./ids { ChunkId, RecordId }
import ./state { Record, State }

// Whether the plan has this chunk, and it covers the id.
pub spec fn is_covered_by(state: State, id: RecordId, chunk: ChunkId) -> Bool {
  chunk.table == id.table
    and chunk.first <= id.key <= chunk.last
    and state.ranges.row(id.table) is some(ranges)
    and any range in ranges.items { range.first == chunk.first and range.last == chunk.last }
}

pub spec fn is_awaited(state: State, id: RecordId) -> Bool {
  any chunk: ChunkId {
    is_covered_by(state, id, chunk) and state.arrivals.row(chunk) is none
  }
}

// A key that has no record, and no chunk still to come.
pub spec fn is_gap(state: State, id: RecordId) -> Bool {
  state.records.row(id) is none and not is_awaited(state, id)
}

pub spec fn is_admitted(state: State, id: RecordId) -> Bool {
  state.records.row(id) is some(record) and record.status is :admitted(_, _)
}

pub spec fn is_stranded_nearer(state: State, id: RecordId, limit: Int) -> Bool {
  state.records.row(id) is some(record)
    and record.status is :stranded(distance)
    and distance < limit
}

pub spec fn deserves_status(state: State, record: Record) -> Bool {
  match record.status {
    :held => true
    // An admitted record never points to one that hasn't been admitted.
    :admitted(_, _) => every target in record.references { is_admitted(state, target) }
    // The distances go down, so records can't be stranded just by blaming one another.
    :stranded(distance) => any target in record.references {
      is_gap(state, target) or is_stranded_nearer(state, target, distance)
    }
  }
}

pub spec fn is_sound(state: State) -> Bool {
  every id: RecordId {
    if state.records.row(id) is some(record) {
      state.arrivals.size() > 0 and not is_awaited(state, id) and deserves_status(state, record)
    }
  }
}

pub proof fn a_new_state_is_sound() { claim is_sound(State.new()) }

spec fn have_same_records(a: State, b: State) -> Bool {
  every id: RecordId {
    a.records.row(id)?.references == b.records.row(id)?.references
  }
}

spec fn holds_nothing(state: State) -> Bool {
  every id: RecordId { state.records.row(id)?.status is not some(:held) }
}

// The final admitted set is the same in any arrival order: two servers that have received the same
// records, and hold none of them any longer, have admitted the same ones.
pub proof fn order_does_not_matter(a: State, b: State, id: RecordId) {
  require is_sound(a), is_sound(b), have_same_records(a, b), holds_nothing(a), holds_nothing(b)
  claim is_admitted(a, id) == is_admitted(b, id)

  // Whichever of them stranded the record, the other can't have admitted it.
  if a.records.row(id)?.status is some(:stranded(distance)) {
    stranded_in_both(a, b, id, distance + 1)
  }

  if b.records.row(id)?.status is some(:stranded(distance)) {
    stranded_in_both(b, a, id, distance + 1)
  }
}

proof fn stranded_in_both(a: State, b: State, id: RecordId, limit: Int) {
  require is_sound(a), is_sound(b), have_same_records(a, b), is_stranded_nearer(a, id, limit)
  claim not is_admitted(b, id)
  decreases limit

  if a.records.row(id) is some(record) and record.status is :stranded(distance) {
    prove every target in record.references {
      if is_stranded_nearer(a, target, distance) { not is_admitted(b, target) }
    } by {
      if is_stranded_nearer(a, target, distance) { stranded_in_both(a, b, target, distance) }
    }
  }
}
