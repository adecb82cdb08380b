// The rules that every change has to follow.
part of state

pub State is saved_state.Stored {
  // This runs after every change, and nothing is saved if a rule is broken.
  fn rules(before: State, after: State, edit tx: saved_state.Tx) {
    chunks_are_kept = after.arrivals.all_old_rows(before.arrivals, _ => false)
      and after.contents.all_old_rows(before.contents, _ => false)
    kept_chunks =
      tx.keeps_rule("a chunk that has arrived is never forgotten or altered", chunks_are_kept)
    proved require kept_chunks

    supplies_fill_gaps = after.suppliers.all_changes(before.suppliers, (id, was, _) => {
      was is none and before.is_gap(id) and after.records.has(id)
    })

    kept_supplies =
      tx.keeps_rule("a supply fills only gaps, and is never forgotten", supplies_fill_gaps)
    proved require kept_supplies

    plan_is_fixed = not before.is_plan_fixed()
      or (after.ranges.all_changes(before.ranges, (_, was, now) => {
        earlier = was else return true
        now is some(later) and later.has_all(earlier)
      })
        and after.checksums.all_changes(before.checksums, (id, _, now) => {
          now is not none and not before.arrivals.has(id)
        }))

    tx.guard_rule(
      "once the plan is fixed, it keeps each chunk, and each arrived one's checksum",
      plan_is_fixed,
    )

    may_rescue =
      after.suppliers.size() > before.suppliers.size() or after.chunk_count() > before.chunk_count()
    outcomes_are_final = after.records.all_changes(before.records, (_, was, now) => {
      earlier = was else return true
      may_change = earlier.status.is_held() or (earlier.status is :stranded(_) and may_rescue)
      may_change and now is some(later) and later.references == earlier.references
    })

    kept_outcomes = tx.keeps_rule(
      "a record only changes by ceasing to be held, or by being rescued by a supply or a plan",
      outcomes_are_final,
    )
    proved require kept_outcomes

    admitted_are_complete = after.records.all_changes(before.records, (_, _, now) => {
      record = now else return true
      record.status is not :admitted(_, _)
        or record.references.all(target => after.is_admitted(target))
    })

    tx.guard_rule("an admitted record refers only to admitted ones", admitted_are_complete)

    stranded_have_cause = after.records.all_changes(before.records, (_, _, now) => {
      record = now else return true
      :stranded(distance) = record.status else return true
      record.references.any(target => {
        after.distance_to_gap(target) is some(rest) and rest < distance
      })
    })

    tx.guard_rule("a stranded record leads to a gap", stranded_have_cause)

    is_finished = after.missing_count() == 0
    tx.guard_rule(
      "nothing is held after the last chunk",
      not is_finished or after.held_count() == 0,
    )

    // A ranking is reused for as long as the revision stays the same.
    is_revised = after.revision > before.revision
      or (after.revision == before.revision
        and after.ranges.all_changes(before.ranges, (_, _, _) => false)
        and after.checksums.all_changes(before.checksums, (_, _, _) => false)
        and after.arrivals.all_changes(before.arrivals, (_, _, _) => false)
        and after.records.all_changes(before.records, (_, _, _) => false))
    kept_revision = tx.keeps_rule("whatever could change a ranking raises the revision", is_revised)
    proved require kept_revision

    if not tx.skips_proof {
      proved require if has_one_plan(before) { has_one_plan(after) and plan_is_fixed }
      proved require if has_one_plan(before) and is_at_rest(before) { is_at_rest(after) }
      proved require if has_whole_feed(before) { has_whole_feed(after) }
      proved require if has_true_leads(before) { has_true_leads(after) }
      proved require if is_at_rest(before) and has_true_leads(before) and is_prompt(before) {
        is_prompt(after)
      }

      proved require if is_at_rest(before)
          and has_one_plan(before)
          and holds_none_in_vain(before)
          and guarantees.walks_miss_nothing(before) {
        holds_none_in_vain(after)
      }
    }
  }
}
