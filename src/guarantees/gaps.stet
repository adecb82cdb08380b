// A record is stranded just while it leads to a gap.
part of guarantees

// The record refers to a gap, directly or through at most `steps` others.
pub spec fn leads_to_gap_within(state: State, id: RecordId, steps: Int) -> Bool {
  decreases steps

  any target: RecordId {
    refers_to(state, id, target)
      and (is_gap(state, target) or (steps > 0 and leads_to_gap_within(state, target, steps - 1)))
  }
}

pub spec fn leads_to_gap(state: State, id: RecordId) -> Bool {
  opaque
  any steps: Steps { leads_to_gap_within(state, id, steps.count) }
}

pub proof fn stranded_just_while_it_leads_to_a_gap(state: State, id: RecordId) {
  require is_sound(state), has_none_to_strand(state)
  claim is_stranded(state, id) == leads_to_gap(state, id)

  prove every steps: Steps {
    is_stranded(state, id) or not leads_to_gap_within(state, id, steps.count)
  } by {
    only_stranded_lead_to_gaps(state, id, steps.count)
  }
}

pub proof fn only_stranded_lead_to_gaps(state: State, id: RecordId, steps: Int) {
  require is_sound(state)
  claim if leads_to_gap_within(state, id, steps) {
    not is_admitted(state, id) and (is_stranded(state, id) or not has_none_to_strand(state))
  }

  decreases steps

  if steps > 0 {
    prove every target: RecordId {
      if leads_to_gap_within(state, target, steps - 1) {
        not is_admitted(state, target)
          and (is_stranded(state, target) or not has_none_to_strand(state))
      }
    } by {
      only_stranded_lead_to_gaps(state, target, steps - 1)
    }
  }
}

pub proof fn referrers_lead_to_gaps(state: State, id: RecordId, target: RecordId) {
  about refers_to(state, id, target), leads_to_gap(state, id)
  claim if refers_to(state, id, target) and (is_gap(state, target) or leads_to_gap(state, target)) {
    leads_to_gap(state, id)
  }

  if refers_to(state, id, target) {
    if is_gap(state, target) { is_a_way(state, id, Steps { count: 0 }) }
    prove every steps: Steps {
      if leads_to_gap_within(state, target, steps.count) { leads_to_gap(state, id) }
    } by {
      prove leads_to_gap_within(state, target, max(steps.count, 0))
      is_a_way(state, id, Steps { count: max(steps.count, 0) + 1 })
    }
  }
}

proof fn is_a_way(state: State, id: RecordId, steps: Steps) {
  require leads_to_gap_within(state, id, steps.count)
  claim leads_to_gap(state, id)
}

// No record is lost, and no gap is filled.
pub spec fn keeps_gaps(before: State, after: State) -> Bool {
  keeps_records(before, after)
    and every id: RecordId { not is_gap(before, id) or is_gap(after, id) }
}

pub proof fn ways_to_gaps_remain(before: State, after: State) {
  require keeps_gaps(before, after)
  claim every id: RecordId { not leads_to_gap(before, id) or leads_to_gap(after, id) }

  prove every id: RecordId {
    every steps: Steps {
      not leads_to_gap_within(before, id, steps.count)
        or leads_to_gap_within(after, id, steps.count)
    }
  } by {
    way_remains(before, after, id, steps.count)
  }
}

proof fn way_remains(before: State, after: State, id: RecordId, steps: Int) {
  require keeps_gaps(before, after)
  claim not leads_to_gap_within(before, id, steps) or leads_to_gap_within(after, id, steps)
  decreases steps

  if steps > 0 {
    prove every target: RecordId {
      not leads_to_gap_within(before, target, steps - 1)
        or leads_to_gap_within(after, target, steps - 1)
    } by {
      way_remains(before, after, target, steps - 1)
    }
  }
}
