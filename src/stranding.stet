// Finds the records that a new chunk shows can never be admitted.
import ./guarantees { has_whole_feed, is_sound, only_strands }
import ./ids { ChunkId, RecordId }
import ./state { State }

// The chunk's own records may have broken references, and it breaks any reference to a key that it
// covers but doesn't have. A stranded record breaks the references to it in turn.
pub fn strand_records(edit state: State, chunk: ChunkId, arrived: [RecordId]) {
  claim if is_sound(old state) { is_sound(state) }
  claim if has_whole_feed(old state) { has_whole_feed(state) }
  claim only_strands(old state, state)

  var suspects = state.held_referrers_to_gaps(chunk) + arrived
  while suspects.pop() is some(id) {
    if state.strand_if_broken(id) { suspects.append(state.held_referrers(id)) }
  }
}
