// What every saved state is proved to satisfy, and what follows from that. None of this runs.
part guarantees/broken, guarantees/feed, guarantees/gaps, guarantees/plans, guarantees/waiting

import ./chunk { RecordLine }
import ./ids { ChunkId, RecordId, Span, TableName }
import ./plan { Plan }
import ./reach { Steps }
import ./rejection { Conflict }
import ./state { Record, State, Status, Stuck }

pub spec fn is_in_ranges(state: State, chunk: ChunkId) -> Bool {
  state.ranges.row(chunk.table) is some(ranges) and plan.has_range(ranges.items, chunk)
}

// The plan's two copies have the same chunks, and every chunk that has arrived is one of those.
pub spec fn has_one_plan(state: State) -> Bool {
  every chunk: ChunkId {
    is_in_ranges(state, chunk) == (state.checksums.row(chunk) is not none)
      and (state.arrivals.row(chunk) is none or state.checksums.row(chunk) is not none)
  }
}

// Whether the plan has this chunk, and it covers the id.
pub spec fn is_covered_by(state: State, id: RecordId, chunk: ChunkId) -> Bool {
  chunk.table == id.table and chunk.first <= id.key <= chunk.last and is_in_ranges(state, chunk)
}

pub spec fn is_planned(state: State, id: RecordId) -> Bool {
  any chunk: ChunkId { is_covered_by(state, id, chunk) }
}

pub spec fn is_missing(state: State, chunk: ChunkId) -> Bool {
  state.checksums.row(chunk) is not none and state.arrivals.row(chunk) is none
}

pub spec fn is_awaited_in(state: State, id: RecordId, chunk: ChunkId) -> Bool {
  is_covered_by(state, id, chunk) and state.arrivals.row(chunk) is none
}

pub spec fn is_awaited(state: State, id: RecordId) -> Bool {
  any chunk: ChunkId { is_awaited_in(state, id, chunk) }
}

// A key that has no record, and no chunk still to come.
pub spec fn is_gap(state: State, id: RecordId) -> Bool {
  state.records.row(id) is none and not is_awaited(state, id)
}

pub spec fn is_admitted(state: State, id: RecordId) -> Bool {
  state.records.row(id) is some(record) and record.status is :admitted(_, _)
}

pub spec fn refers_to(state: State, id: RecordId, target: RecordId) -> Bool {
  state.records.row(id) is some(record) and record.references.has(target)
}

pub spec fn is_held(state: State, id: RecordId) -> Bool {
  state.records.row(id)?.status is some(:held)
}

pub spec fn is_pending(state: State, id: RecordId) -> Bool {
  state.records.row(id)?.status is some(:arriving | :rescued)
}

pub spec fn is_undecided(state: State, id: RecordId) -> Bool {
  state.records.row(id)?.status is some(:held | :arriving | :rescued)
}

pub spec fn has_none_pending(state: State) -> Bool {
  every id: RecordId { not is_pending(state, id) }
}

// Whether the index has the record's references.
pub spec fn is_indexed(state: State, id: RecordId) -> Bool {
  state.records.row(id)?.status is some(:held | :stranded(_) | :rescued)
}

pub spec fn is_stuck(state: State, id: RecordId, stuck: Stuck) -> Bool {
  match stuck {
    :held => is_held(state, id)
    :stranded => is_stranded(state, id)
  }
}

pub spec fn deserves_status(state: State, id: RecordId, record: Record) -> Bool {
  match record.status {
    :held | :arriving | :rescued => true
    // An admitted record never points to one that hasn't been admitted.
    :admitted(_, _) => every target in record.references { is_admitted(state, target) }
    :stranded(_) => leads_to_gap(state, id)
  }
}

pub spec fn is_sound(state: State) -> Bool {
  every id: RecordId {
    if state.records.row(id) is some(record) {
      state.is_plan_fixed() and not is_awaited(state, id) and deserves_status(state, id, record)
    }
  }
}

// A state is sound even partway through a change, and is at rest between changes.
pub spec fn is_at_rest(state: State) -> Bool { is_sound(state) and has_none_pending(state) }

// The change keeps the feed whole and the leads true, and admits all that it sets free.
pub spec fn admits_on_time(before: State, after: State) -> Bool {
  (if has_whole_feed(before) { has_whole_feed(after) })
    and (if has_true_leads(before) { has_true_leads(after) })
    and if is_at_rest(before) and has_true_leads(before) and is_prompt(before) { is_prompt(after) }
}

// The change strands each record that it leaves with a broken reference.
pub spec fn strands_on_time(before: State, after: State) -> Bool {
  if is_at_rest(before) and has_none_to_strand(before) { has_none_to_strand(after) }
}

pub proof fn a_new_state_is_sound() {
  claim is_at_rest(State.new()) and has_one_plan(State.new()) and has_whole_feed(State.new())
  claim is_prompt(State.new()) and has_none_to_strand(State.new())
  claim has_true_leads(State.new())
}

pub proof fn missing_and_arrived_add_up(state: State) {
  claim if has_one_plan(state) {
    state.checksums.contents().keys().count(chunk => is_missing(state, chunk))
        + state.arrivals.size()
      == state.checksums.size()
  }

  if has_one_plan(state) {
    arrived = state.checksums.contents().keys().filter(chunk => not is_missing(state, chunk))
    pigeonhole(arrived, chunk => chunk, state.arrivals.contents().keys())
    pigeonhole(state.arrivals.contents().keys(), chunk => chunk, arrived)
  }
}

pub spec fn have_same_plan(a: State, b: State) -> Bool {
  identical(a.ranges, b.ranges) and identical(a.checksums, b.checksums)
}

spec fn is_saved(state: State, line: RecordLine) -> Bool {
  state.records.row(line.id)?.references == line.references
    and state.contents.row(line.id) == line.data
}

// The chunk has arrived, each of its lines is saved whole, and no other record is added or altered.
pub spec fn adds_chunk(before: State, after: State, chunk: ChunkId, lines: [RecordLine]) -> Bool {
  have_same_plan(before, after)
    and identical(before.suppliers, after.suppliers)
    and before.arrivals.row(chunk) is none
    and after.arrivals.row(chunk) is not none
    and after.arrivals.differs_only_at(before.arrivals, chunk)
    and (every line in lines {
      before.records.row(line.id) is none
        and before.contents.row(line.id) is none
        and is_saved(after, line)
    })
    and every id: RecordId {
      (any line in lines { line.id == id })
        or (after.records.row(id)?.references == before.records.row(id)?.references
          and after.contents.row(id) == before.contents.row(id))
    }
}

pub spec fn is_supplied(state: State, line: RecordLine) -> Bool {
  state.suppliers.row(line.id) is not none and is_saved(state, line)
}

// Each line had been supplied already, or else it fills a gap and is saved whole, with its sender's
// name. No other record is added or altered.
pub spec fn adds_supply(before: State, after: State, lines: [RecordLine], sender: Str) -> Bool {
  have_same_plan(before, after)
    and identical(before.arrivals, after.arrivals)
    and (every line in lines {
      is_supplied(before, line)
        or (is_gap(before, line.id)
          and before.contents.row(line.id) is none
          and before.suppliers.row(line.id) is none
          and is_saved(after, line)
          and after.suppliers.row(line.id) == sender)
    })
    and every id: RecordId {
      (is_gap(before, id) and any line in lines { line.id == id })
        or (after.records.row(id)?.references == before.records.row(id)?.references
          and after.contents.row(id) == before.contents.row(id)
          and after.suppliers.row(id) == before.suppliers.row(id))
    }
}

pub spec fn only_changes_statuses(before: State, after: State) -> Bool {
  have_same_plan(before, after)
    and identical(before.arrivals, after.arrivals)
    and identical(before.contents, after.contents)
    and identical(before.suppliers, after.suppliers)
    and before.revision == after.revision
    and have_same_records(before, after)
}

// Nothing changes but the statuses of records that were undecided, and none becomes pending.
pub spec fn only_decides(before: State, after: State) -> Bool {
  only_changes_statuses(before, after) and every id: RecordId {
    (is_undecided(before, id) and not is_pending(after, id))
      or after.records.row(id) == before.records.row(id)
  }
}

pub spec fn only_strands(before: State, after: State) -> Bool {
  only_decides(before, after) and have_same_feed(before, after)
}

// Nothing changes, except that those of these records that were stranded have this status.
pub spec fn rescues(before: State, after: State, ids: [RecordId], status: Status) -> Bool {
  only_changes_statuses(before, after)
    and before.admitted_count == after.admitted_count
    and identical(before.leads, after.leads)
    and every id: RecordId {
      if ids.has(id) and is_stranded(before, id) {
        after.records.row(id)?.status == status
      } else {
        after.records.row(id) == before.records.row(id)
      }
    }
}

// Nothing changes, except that those of these records that were pending are held.
pub spec fn holds_pending(before: State, after: State, ids: [RecordId]) -> Bool {
  only_changes_statuses(before, after)
    and before.admitted_count == after.admitted_count
    and identical(before.leads, after.leads)
    and every id: RecordId {
      if ids.has(id) and is_pending(before, id) {
        is_held(after, id)
      } else {
        after.records.row(id) == before.records.row(id)
      }
    }
}

// `state` is `before` partway through a change, and each record that differs is in `pending`.
// Those that aren't in `arrived` too were rescued.
pub spec fn has_pending(
  before: State,
  state: State,
  arrived: [RecordId],
  pending: [RecordId],
) -> Bool {
  keeps_records(before, state)
    and have_same_feed(before, state)
    and identical(before.leads, state.leads)
    and (if is_at_rest(before) { is_sound(state) })
    and every id: RecordId {
      state.records.row(id) == before.records.row(id)
        or (pending.has(id)
          and is_pending(state, id)
          and (arrived.has(id) or is_stranded(before, id)))
    }
}

pub spec fn only_changes_leads(before: State, after: State) -> Bool {
  have_same_plan(before, after)
    and identical(before.arrivals, after.arrivals)
    and identical(before.contents, after.contents)
    and identical(before.suppliers, after.suppliers)
    and identical(before.records, after.records)
    and before.revision == after.revision
    and before.admitted_count == after.admitted_count
}

pub spec fn have_same_records(a: State, b: State) -> Bool {
  every id: RecordId {
    a.records.row(id)?.references == b.records.row(id)?.references
  }
}

// Whether the saved records are just these lines.
spec fn has_received(state: State, lines: [RecordLine]) -> Bool {
  (every line in lines { is_saved(state, line) }) and every id: RecordId {
    state.records.row(id) is none or any line in lines { line.id == id }
  }
}

pub proof fn a_new_state_has_received_nothing() { claim has_received(State.new(), []) }

// So by the claim on `commands.run`, a server has just the lines of the chunks and the supplies
// that it accepted.
pub proof fn chunks_add_up(
  before: State,
  after: State,
  earlier: [RecordLine],
  chunk: ChunkId,
  lines: [RecordLine],
) {
  require has_received(before, earlier), adds_chunk(before, after, chunk, lines)
  claim has_received(after, earlier + lines)
}

pub proof fn supplies_add_up(
  before: State,
  after: State,
  earlier: [RecordLine],
  lines: [RecordLine],
  sender: Str,
) {
  require has_received(before, earlier), adds_supply(before, after, lines, sender)
  claim has_received(after, earlier + lines)
}

// The admitted set is the same in any arrival order, and not only at the end: two servers that have
// received the same lines, however often, have admitted the same ones.
pub proof fn order_does_not_matter(
  a: State,
  b: State,
  to_a: [RecordLine],
  to_b: [RecordLine],
  id: RecordId,
) {
  require has_received(a, to_a), has_received(b, to_b)
  require every line in to_a { to_b.has(line) }, every line in to_b { to_a.has(line) }
  require is_sound(a), is_sound(b), is_prompt(a), is_prompt(b)
  claim is_admitted(a, id) == is_admitted(b, id)

  // Each has admitted just the records that aren't blocked, and those are the same in both.
  statuses_do_not_matter(a, b)
  if is_admitted(a, id) { admitted_is_not_blocked(a, id) }
  if is_admitted(b, id) { admitted_is_not_blocked(b, id) }
}
