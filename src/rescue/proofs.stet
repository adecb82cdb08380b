// Why every record that the search leaves stranded still leads to a gap. None of this runs.
part of rescue

// `state` has every record of `before`, and of the gaps that they refer to, all but these.
pub spec fn closes_only(before: State, state: State, closed: [RecordId]) -> Bool {
  guarantees.is_at_rest(before) and guarantees.keeps_records(before, state) and every id: RecordId {
    every target: RecordId {
      if refers_to(before, id, target) and is_gap(before, target) {
        is_gap(state, target) or closed.has(target)
      }
    }
  }
}

spec fn is_newly_planned(before: State, state: State, id: RecordId) -> Bool {
  not guarantees.is_planned(before, id) and guarantees.is_planned(state, id)
}

spec fn has_covered_gaps(
  covered: Set<RecordId>,
  before: State,
  state: State,
  ids: [RecordId],
) -> Bool {
  every id in ids {
    every target: RecordId {
      if refers_to(before, id, target) and is_newly_planned(before, state, target) {
        covered.has(target)
      }
    }
  }
}

spec fn Verdicts.are_true(self, state: State) -> Bool {
  every id: RecordId { not @still_stranded.has(id) or leads_to_gap(state, id) }
}

spec fn are_referrers(referrers: Map<RecordId, List<RecordId>>, state: State) -> Bool {
  every target: RecordId {
    if referrers.get(target) is some(ids) {
      every id in ids { refers_to(state, id, target) }
    }
  }
}

spec fn has_referrers(suspects: [RecordId], state: State, targets: [RecordId]) -> Bool {
  every id: RecordId {
    every target: RecordId {
      if targets.has(target) and refers_to(state, id, target) {
        not is_indexed(state, id) or suspects.has(id)
      }
    }
  }
}

// Each referrer of a closed gap or a rescued record has a verdict, or is still to be looked at.
spec fn misses_none(
  before: State,
  closed: [RecordId],
  verdicts: Verdicts,
  suspects: [RecordId],
) -> Bool {
  every id: RecordId {
    every target: RecordId {
      if (closed.has(target) or verdicts.rescued.has(target)) and refers_to(before, id, target) {
        not is_indexed(before, id) or suspects.has(id) or verdicts.has(id)
      }
    }
  }
}

proof fn finish(
  before: State,
  state: State,
  closed: [RecordId],
  verdicts: Verdicts,
  suspects: [RecordId],
) {
  require suspects.size == 0,
    verdicts.are_true(state),
    misses_none(before, closed, verdicts, suspects)
  claim if closes_only(before, state, closed) {
    every id: RecordId {
      if is_stranded(before, id) { verdicts.rescued.has(id) or leads_to_gap(state, id) }
    }
  }

  if closes_only(before, state, closed) {
    prove every id: RecordId {
      every steps: Steps {
        not leads_to_gap_within(before, id, steps.count)
          or verdicts.rescued.has(id)
          or leads_to_gap(state, id)
      }
    } by {
      retrace(before, state, closed, verdicts, id, steps.count)
    }
  }
}

// Going back along a record's old way to a gap, each is either rescued or still leads to a gap.
proof fn retrace(
  before: State,
  state: State,
  closed: [RecordId],
  verdicts: Verdicts,
  id: RecordId,
  steps: Int,
) {
  require closes_only(before, state, closed), verdicts.are_true(state)
  require misses_none(before, closed, verdicts, [])
  claim not leads_to_gap_within(before, id, steps)
    or verdicts.rescued.has(id)
    or leads_to_gap(state, id)
  decreases steps

  // The index has no admitted records, but none of those is on the way.
  guarantees.only_stranded_lead_to_gaps(before, id, steps)
  prove every target: RecordId {
    if refers_to(before, id, target) and (is_gap(state, target) or leads_to_gap(state, target)) {
      leads_to_gap(state, id)
    }
  }

  if steps > 0 {
    prove every target: RecordId {
      not leads_to_gap_within(before, target, steps - 1)
        or verdicts.rescued.has(target)
        or leads_to_gap(state, target)
    } by {
      retrace(before, state, closed, verdicts, target, steps - 1)
    }
  }
}
