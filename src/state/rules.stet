// The rules that every change has to follow. Each has a function, which is inline so that the proof
// of a change can see into it.
part of state

pub State is saved_state.Stored {
  // This runs after every change, and nothing is saved if a rule is broken.
  fn rules(before: State, after: State, edit tx: saved_state.Tx) {
    kept_arrivals = tx.keeps_rule(
      "a chunk that has arrived is never forgotten or altered",
      arrivals_are_final(before, after),
    )
    proved require kept_arrivals

    kept_supplies = tx.keeps_rule(
      "a supply fills only gaps, and is never forgotten",
      supplies_fill_gaps(before, after),
    )
    proved require kept_supplies

    tx.guard_rule(
      "once the plan is fixed, it keeps each chunk, and each arrived one's checksum",
      respects_fixed_plan(before, after),
    )

    kept_outcomes = tx.keeps_rule(
      "a record only changes by ceasing to be held, or by being rescued by a supply or a plan",
      outcomes_are_final(before, after),
    )
    proved require kept_outcomes

    tx.guard_rule(
      "an admitted record refers only to admitted ones",
      admitted_are_complete(before, after),
    )
    tx.guard_rule("a stranded record leads to a gap", stranded_have_cause(before, after))
    tx.guard_rule("nothing is held after the last chunk", holds_none_at_the_end(after))

    kept_revision = tx.keeps_rule(
      "whatever could change a ranking raises the revision",
      is_revised(before, after),
    )
    proved require kept_revision

    if not tx.skips_proof {
      proved require if has_one_plan(before) {
        has_one_plan(after) and respects_fixed_plan(before, after)
      }

      proved require if has_one_plan(before) and is_at_rest(before) { is_at_rest(after) }
      proved require admits_on_time(before, after)
      proved require if has_one_plan(before) and walks_miss_nothing(before) {
        strands_on_time(before, after)
      }
    }
  }
}

inline fn arrivals_are_final(before: State, after: State) -> Bool {
  after.arrivals.all_old_rows(before.arrivals, _ => false)
    and after.contents.all_old_rows(before.contents, _ => false)
}

inline fn supplies_fill_gaps(before: State, after: State) -> Bool {
  after.suppliers.all_changes(before.suppliers, (id, was, _) => {
    was is none and before.is_gap(id) and after.records.has(id)
  })
}

inline fn respects_fixed_plan(before: State, after: State) -> Bool {
  if not before.is_plan_fixed() { return true }

  keeps_ranges = after.ranges.all_changes(before.ranges, (_, was, now) => {
    earlier = was else return true
    now is some(later) and later.has_all(earlier)
  })

  keeps_ranges and after.checksums.all_changes(before.checksums, (id, _, now) => {
    now is not none and not before.arrivals.has(id)
  })
}

inline fn outcomes_are_final(before: State, after: State) -> Bool {
  may_rescue =
    after.suppliers.size() > before.suppliers.size() or after.chunk_count() > before.chunk_count()
  after.records.all_changes(before.records, (_, was, now) => {
    earlier = was else return true
    may_change = earlier.status.is_undecided() or (earlier.status is :stranded(_) and may_rescue)
    may_change and now is some(later) and later.references == earlier.references
  })
}

inline fn admitted_are_complete(before: State, after: State) -> Bool {
  after.records.all_changes(before.records, (_, _, now) => {
    record = now else return true
    record.status is not :admitted(_, _)
      or record.references.all(target => after.is_admitted(target))
  })
}

inline fn stranded_have_cause(before: State, after: State) -> Bool {
  after.records.all_changes(before.records, (_, _, now) => {
    record = now else return true
    :stranded(distance) = record.status else return true
    record.references.any(target => {
      after.distance_to_gap(target) is some(rest) and rest < distance
    })
  })
}

inline fn holds_none_at_the_end(state: State) -> Bool {
  state.missing_count() != 0 or state.held_count() == 0
}

// A ranking is reused for as long as the revision stays the same.
inline fn is_revised(before: State, after: State) -> Bool {
  after.revision > before.revision
    or (after.revision == before.revision
      and after.ranges.all_changes(before.ranges, (_, _, _) => false)
      and after.checksums.all_changes(before.checksums, (_, _, _) => false)
      and after.arrivals.all_changes(before.arrivals, (_, _, _) => false)
      and after.records.all_changes(before.records, (_, _, _) => false))
}
