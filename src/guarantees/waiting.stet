// No record is kept waiting once everything that it leads to has arrived.
part of guarantees

pub spec data Family { ids: List<RecordId> }

// All of the family have arrived, and they refer only to one another.
spec fn is_complete(state: State, family: Family) -> Bool {
  every id in family.ids {
    state.records.row(id) is some(record)
      and every target in record.references { family.ids.has(target) }
  }
}

// The record, or something that it leads to, hasn't arrived.
pub spec fn is_blocked(state: State, id: RecordId) -> Bool {
  opaque
  every family: Family { not (is_complete(state, family) and family.ids.has(id)) }
}

// Every record that isn't blocked has been admitted.
pub spec fn is_prompt(state: State) -> Bool {
  every id: RecordId { is_admitted(state, id) or is_blocked(state, id) }
}

// Those of the family that have arrived refer only to the family.
spec fn is_closed(state: State, family: Family) -> Bool {
  every id in family.ids {
    if state.records.row(id) is some(record) {
      every target in record.references { family.ids.has(target) }
    }
  }
}

// The one is the other or leads to it: no family is closed with the one and without the other.
pub spec fn needs(state: State, id: RecordId, other: RecordId) -> Bool {
  opaque
  every family: Family {
    if is_closed(state, family) and family.ids.has(id) { family.ids.has(other) }
  }
}

// A record needs each of its leads, so it's never kept waiting for a stranger.
pub spec fn has_true_leads(state: State) -> Bool {
  every id: RecordId {
    if state.leads.row(id) is some(leads) {
      every lead in leads { needs(state, id, lead) }
    }
  }
}

pub proof fn leads_stay_true(before: State, after: State) {
  require keeps_records(before, after), identical(before.leads, after.leads)
  claim if has_true_leads(before) { has_true_leads(after) }

  // New records only rule families out, so what a record needed, it still needs.
  prove every family: Family {
    if is_closed(after, family) { is_closed(before, family) }
  }
}

pub proof fn statuses_do_not_matter(a: State, b: State) {
  require have_same_records(a, b)
  claim every id: RecordId { is_blocked(a, id) == is_blocked(b, id) }
  claim every id: RecordId {
    every other: RecordId { needs(a, id, other) == needs(b, id, other) }
  }
}

pub proof fn the_rest_are_blocked(state: State, id: RecordId) {
  claim if is_sound(state) and not is_undecided(state, id) and not is_admitted(state, id) {
    is_blocked(state, id)
  }

  prove every steps: Steps {
    is_blocked(state, id) or not leads_to_gap_within(state, id, steps.count)
  } by {
    gaps_block(state, id, steps.count)
  }
}

proof fn gaps_block(state: State, id: RecordId, steps: Int) {
  claim is_blocked(state, id) or not leads_to_gap_within(state, id, steps)
  decreases steps

  if steps > 0 {
    prove every target: RecordId {
      is_blocked(state, target) or not leads_to_gap_within(state, target, steps - 1)
    } by {
      gaps_block(state, target, steps - 1)
    }
  }
}

pub proof fn admitted_is_not_blocked(state: State, id: RecordId) {
  require is_sound(state), is_admitted(state, id)
  claim not is_blocked(state, id)

  family = Family { ids: state.records.contents().keys().filter(each => is_admitted(state, each)) }
  prove is_complete(state, family) and family.ids.has(id)
}

// Every earlier record is still there, with the same references.
pub spec fn keeps_records(before: State, after: State) -> Bool {
  every id: RecordId {
    if before.records.row(id) is some(record) {
      after.records.row(id)?.references == record.references
    }
  }
}

// It was held before, and nothing that it refers to has been admitted since.
pub spec fn is_untouched(before: State, after: State, id: RecordId) -> Bool {
  is_held(before, id) and every target: RecordId {
    if refers_to(before, id, target) and is_admitted(after, target) { is_admitted(before, target) }
  }
}

// So a search can leave out the untouched records: a family that they completed was complete
// before.
pub proof fn untouched_stay_blocked(before: State, after: State) {
  require is_sound(before), is_prompt(before), is_sound(after), keeps_records(before, after)
  require every id: RecordId {
    if is_undecided(after, id) { is_blocked(after, id) or is_untouched(before, after, id) }
  }

  claim is_prompt(after)

  prove every id: RecordId {
    is_undecided(after, id) or is_admitted(after, id) or is_blocked(after, id)
  } by {
    the_rest_are_blocked(after, id)
  }

  prove every family: Family {
    if is_complete(after, family) {
      every id in family.ids { not is_undecided(after, id) }
    }
  } by {
    if is_complete(after, family) {
      prove every id in family.ids { not is_blocked(after, id) }
      earlier = Family {
        ids: family.ids.filter(id => is_undecided(after, id) or is_admitted(before, id)),
      }

      prove is_complete(before, earlier)
      prove every id in earlier.ids { not is_blocked(before, id) }
    }
  }
}
