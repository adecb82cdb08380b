// Why no record is left undecided with a broken reference. None of this runs.
part of stranding

spec fn is_unadmitted(state: State, id: RecordId) -> Bool {
  is_undecided(state, id) or is_stranded(state, id)
}

spec fn lists(referrers: Map<RecordId, List<RecordId>>, target: RecordId, id: RecordId) -> Bool {
  referrers.get(target) is some(ids) and ids.has(id)
}

// `referrers` has each reference from one of these that's undecided to a record that isn't
// admitted.
spec fn has_referrers(
  referrers: Map<RecordId, List<RecordId>>,
  state: State,
  ids: [RecordId],
) -> Bool {
  every id in ids {
    every target: RecordId {
      if is_undecided(state, id) and refers_to(state, id, target) and is_unadmitted(state, target) {
        lists(referrers, target, id)
      }
    }
  }
}

// Each undecided record is new, or else the index of `before` has its references.
spec fn knows_referrers(before: State, state: State, arrived: [RecordId]) -> Bool {
  guarantees.keeps_records(before, state) and every id: RecordId {
    if is_undecided(state, id) { arrived.has(id) or guarantees.is_indexed(before, id) }
  }
}

// Whether every broken reference of an undecided record is to one of these.
spec fn has_all_causes(causes: [RecordId], state: State) -> Bool {
  every id: RecordId {
    every target: RecordId {
      if is_undecided(state, id)
          and refers_to(state, id, target)
          and guarantees.is_hopeless(state, target) {
        causes.has(target)
      }
    }
  }
}

spec fn notes_strandings(start: State, state: State, was: [RecordId], now: [RecordId]) -> Bool {
  every id: RecordId {
    now.has(id) == (was.has(id) or (is_undecided(start, id) and is_stranded(state, id)))
  }
}

pub spec fn has_all_to_strand(suspects: [RecordId], state: State) -> Bool {
  every id: RecordId { not is_left_to_strand(state, id) or suspects.has(id) }
}

spec fn has_referrers_to_gaps(
  found: [RecordId],
  state: State,
  chunk: ChunkId,
  arrived: [RecordId],
  last: Int,
) -> Bool {
  every id: RecordId {
    every target: RecordId {
      if guarantees.is_held(state, id)
          and refers_to(state, id, target)
          and chunk.covers(target)
          and target.key <= last {
        arrived.has(target) or found.has(id)
      }
    }
  }
}
