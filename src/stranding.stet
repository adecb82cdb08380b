// Finds the held records that a new chunk or supply shows to lead to a gap.
import ./guarantees {
  has_whole_feed, holds_none_in_vain, is_gap, is_held, is_held_in_vain, is_sound, is_stranded,
  only_strands, refers_to, walks_miss_nothing,
}
import ./ids { ChunkId, RecordId }
import ./state { State }

// The chunk's own records may have broken references, and it breaks any reference to a key that it
// covers but doesn't have.
//
// `before` is the state before the chunk, as for `admission.admit_freed_records`.
pub fn strand_records(edit state: State, before: State, chunk: ChunkId, arrived: [RecordId]) {
  claim if is_sound(old state) { is_sound(state) }
  claim if has_whole_feed(old state) { has_whole_feed(state) }
  claim only_strands(old state, state)
  claim if follows(before, old state, chunk, arrived) { holds_none_in_vain(state) }

  strand_from(edit state, referrers_to_gaps(before, chunk, arrived) + arrived)
}

// Strands each suspect that has a broken reference, which breaks the references to it in turn.
pub fn strand_from(edit state: State, take suspects: List<RecordId>) {
  claim if is_sound(old state) { is_sound(state) }
  claim if has_whole_feed(old state) { has_whole_feed(state) }
  claim only_strands(old state, state)
  claim if has_all_held_in_vain(old suspects, old state) { holds_none_in_vain(state) }

  while suspects.pop() is some(id) {
    invariant only_strands(old state, state)
    invariant if has_all_held_in_vain(old suspects, old state) {
      has_all_held_in_vain(suspects, state)
    }

    if state.strand_if_broken(id) { suspects.append(state.referrers(id)) }
  }
}

pub spec fn has_all_held_in_vain(suspects: [RecordId], state: State) -> Bool {
  every id: RecordId { not is_held_in_vain(state, id) or suspects.has(id) }
}

// `state` is `before` with these records added and held, and with the rest of the chunk as gaps.
spec fn follows(before: State, state: State, chunk: ChunkId, arrived: [RecordId]) -> Bool {
  holds_none_in_vain(before) and walks_miss_nothing(before) and every id: RecordId {
    if arrived.has(id) {
      is_held(state, id)
    } else {
      state.records.row(id) == before.records.row(id)
        and (chunk.covers(id) or is_gap(state, id) == is_gap(before, id))
    }
  }
}

// Returns the held and stranded records that refer to a key which this chunk covers but left out.
fn referrers_to_gaps(state: State, chunk: ChunkId, arrived: [RecordId]) -> List<RecordId> {
  require arrived.all(id => chunk.covers(id))
  claim if walks_miss_nothing(state) {
    has_referrers_to_gaps(result, state, chunk, arrived, chunk.last)
  }

  var referrers = List<RecordId>(), next = chunk.first
  for key in arrived.map(id => id.key).sorted() {
    invariant if walks_miss_nothing(state) {
      has_referrers_to_gaps(referrers, state, chunk, arrived, next - 1)
    }

    prove arrived.has(RecordId { table: chunk.table, key })
    if next < key {
      referrers.append(state.referrers_in(ChunkId { ..chunk, first: next, last: key - 1 }))
    }

    if key == chunk.last { return referrers }  // There may be no integer after it.
    next = key + 1
  }

  referrers + state.referrers_in(ChunkId { ..chunk, first: next })
}

spec fn has_referrers_to_gaps(
  found: [RecordId],
  state: State,
  chunk: ChunkId,
  arrived: [RecordId],
  last: Int,
) -> Bool {
  every id: RecordId {
    every target: RecordId {
      if is_held(state, id)
          and refers_to(state, id, target)
          and chunk.covers(target)
          and target.key <= last {
        arrived.has(target) or found.has(id)
      }
    }
  }
}
