// Finds the undecided records that a change shows to lead to a gap.
part stranding/proofs

import ./guarantees {
  has_whole_feed, has_none_to_strand, is_gap, is_undecided, is_left_to_strand, is_sound,
  is_stranded, only_strands, refers_to, walks_miss_nothing,
}
import ./ids { ChunkId, RecordId, Span }
import ./state { State }

// Strands each suspect that has a broken reference, which breaks the references to it in turn.
//
// `before` is the state before the change, as for `admission.admit_freed_records`.
pub fn strand_from(edit state: State, before: State, arrived: [RecordId], suspects: [RecordId]) {
  spec misses_none =
    has_all_to_strand(suspects, old state) and knows_referrers(before, old state, arrived)
  claim if is_sound(old state) { is_sound(state) }
  claim if has_whole_feed(old state) { has_whole_feed(state) }
  claim only_strands(old state, state)
  claim if misses_none { has_none_to_strand(state) }

  var stranded = List<RecordId>()
  strand_each(edit state, suspects, edit stranded)
  if stranded.is_empty() { return }

  new_referrers = referrers_among(state, arrived)
  while stranded.pop() is some(id) {
    invariant only_strands(old state, state) and has_referrers(new_referrers, state, arrived)
    invariant every other in stranded { is_stranded(state, other) }
    invariant if misses_none { has_all_causes(stranded, state) }

    var referrers = before.referrers(id)
    if new_referrers.get(id) is some(others) { referrers.extend(others) }
    prove every other: RecordId {
      if misses_none and is_undecided(state, other) and refers_to(state, other, id) {
        referrers.has(other)
      }
    }

    strand_each(edit state, referrers, edit stranded)
  }
}

fn strand_each(edit state: State, suspects: [RecordId], edit stranded: List<RecordId>) {
  claim if is_sound(old state) { is_sound(state) }
  claim if has_whole_feed(old state) { has_whole_feed(state) }
  claim only_strands(old state, state)
  claim every id in suspects {
    not is_left_to_strand(old state, id) or not is_undecided(state, id)
  }

  claim notes_strandings(old state, state, old stranded, stranded)

  for done, id in suspects {
    invariant only_strands(old state, state)
    invariant every other in suspects[..done] {
      not is_left_to_strand(old state, other) or not is_undecided(state, other)
    }

    if state.strand_if_broken(id) { stranded.push(id) }
  }
}

// The index doesn't have the records that are arriving. So for each record that isn't admitted,
// this returns those of them that are undecided and refer to it.
fn referrers_among(state: State, arrived: [RecordId]) -> Map<RecordId, List<RecordId>> {
  claim has_referrers(result, state, arrived)

  var referrers = Map<RecordId, List<RecordId>>()
  for done, id in arrived {
    if not state.is_undecided(id) { continue }
    targets = state.record(id).references
    for at, target in targets {
      invariant has_referrers(referrers, state, arrived[..done])
      invariant every other in targets[..at] {
        not is_unadmitted(state, other) or lists(referrers, other, id)
      }

      if state.status(target) is some(status) and status is not :admitted(_, _) {
        referrers.get_or_insert(target, []).push(id)
      }
    }
  }

  referrers
}

// Returns the held and stranded records that refer to a key which this chunk covers but left out.
pub fn referrers_to_gaps(state: State, chunk: ChunkId, arrived: [RecordId]) -> List<RecordId> {
  require arrived.all(id => chunk.covers(id))
  claim if walks_miss_nothing(state) {
    has_referrers_to_gaps(result, state, chunk, arrived, chunk.last)
  }

  var referrers = List<RecordId>(), next = chunk.first
  for key in arrived.map(id => id.key).sorted() {
    invariant if walks_miss_nothing(state) {
      has_referrers_to_gaps(referrers, state, chunk, arrived, next - 1)
    }

    prove arrived.has(RecordId { table: chunk.table, key })
    if next < key {
      referrers.append(state.referrers_in(Span { ..chunk.span(), first: next, last: key - 1 }))
    }

    if key == chunk.last { return referrers }  // There may be no integer after it.
    next = key + 1
  }

  referrers + state.referrers_in(Span { ..chunk.span(), first: next })
}
