// A record is stranded as soon as it has a broken reference, so none is held for ever.
part of guarantees

pub spec fn is_stranded(state: State, id: RecordId) -> Bool {
  state.records.row(id)?.status is some(:stranded(_))
}

// A chunk that covers the key has arrived, and still it has no record.
pub spec fn is_absent(state: State, id: RecordId) -> Bool {
  state.records.row(id) is none
    and any chunk: ChunkId { state.arrivals.row(chunk) is not none and chunk.covers(id) }
}

pub spec fn is_hopeless(state: State, id: RecordId) -> Bool {
  is_gap(state, id) or is_stranded(state, id)
}

// The record has a broken reference, and is still undecided.
pub spec fn is_left_to_strand(state: State, id: RecordId) -> Bool {
  is_undecided(state, id)
    and any target: RecordId { refers_to(state, id, target) and is_hopeless(state, target) }
}

pub spec fn has_none_to_strand(state: State) -> Bool {
  every id: RecordId { not is_left_to_strand(state, id) }
}

pub spec fn has_referrers_in(found: [RecordId], state: State, span: Span) -> Bool {
  every id: RecordId {
    every target: RecordId {
      if is_held(state, id) and refers_to(state, id, target) and span.covers(target) {
        found.has(id)
      }
    }
  }
}

// The proof that every change keeps `has_none_to_strand` supposes this. It's what the store's
// `all_by` is documented to do, but a proof doesn't know it of an index with many keys to a row.
pub spec fn walks_miss_nothing(state: State) -> Bool {
  every span: Span {
    if state.referrers_in(span) returns found { has_referrers_in(found, state, span) }
  }
}

// `BROKEN` only reads the stranded records, and so misses nothing.
pub proof fn only_stranded_have_broken_references(state: State, id: RecordId, target: RecordId) {
  require is_sound(state), has_none_to_strand(state), refers_to(state, id, target)
  claim if state.standing(target).is_broken() { is_stranded(state, id) }
}

// Once no chunk is missing, every record is either admitted or stranded.
pub proof fn nothing_is_held_at_the_end(state: State, id: RecordId) {
  require is_sound(state), has_one_plan(state), is_prompt(state), has_none_to_strand(state)
  require every chunk: ChunkId { not is_missing(state, chunk) }
  claim not is_undecided(state, id)

  // The records that aren't stranded are a complete family, so none of them is blocked.
  family = Family {
    ids: state.records.contents().keys().filter(each => not is_stranded(state, each)),
  }

  prove every other: RecordId { not is_awaited(state, other) }
  prove is_complete(state, family)
}
