// The commands that write. Each edits a draft of the State, which is discarded if it's rejected.
import sha256
import ./admission
import ./chunk { RecordLine }
import ./guarantees {
  adds_chunk, adds_supply, admits_on_time, has_one_plan, has_none_to_strand, is_absent, is_admitted,
  is_at_rest, is_gap, is_missing, is_prompt, is_sound, is_stranded, is_supplied, strands_on_time,
  walks_miss_nothing,
}
import ./ids { ChunkId, RecordId }
import ./plan { Checksum, Plan }
import ./protocol { Command }
import ./rejection { Rejection }
import ./rescue
import ./state { State }
import ./stranding

// Returns the reply.
pub fn run(edit state: State, sender: Str, command: Command, body: [u8]) -> Text fails Rejection {
  // Records come only from the lines of an accepted chunk or supply, whatever commands are added
  // here.
  claim if succeeds and command is :chunk(id) and result == "OK accepted" {
    chunk.parse_chunk(id, body) returns lines and adds_chunk(old state, state, id, lines)
  } else if succeeds and command is :supply(_) and result == "OK accepted" {
    chunk.parse_supply(body) returns lines and adds_supply(old state, state, lines, sender)
  } else {
    guarantees.have_same_records(old state, state)
      and identical(state.contents, old state.contents)
      and identical(state.suppliers, old state.suppliers)
  }

  // Nor does anything else change a record's status, except a plan that adds chunks.
  claim (succeeds and result == "OK accepted")
    or state.chunk_count() > (old state).chunk_count()
    or identical(state.records, old state.records)

  // An admission is final, and only a supply or a plan that adds chunks takes back a stranding.
  claim every id: RecordId {
    if is_admitted(old state, id)
        or (is_stranded(old state, id)
          and state.suppliers.size() <= old state.suppliers.size()
          and state.chunk_count() <= (old state).chunk_count()) {
      state.records.row(id) == (old state).records.row(id)
    }
  }

  // Only a supply mends a reference to an absent key.
  claim if has_one_plan(old state) and command is not :supply(_) {
    every id: RecordId { not is_absent(old state, id) or is_absent(state, id) }
  }

  claim admits_on_time(old state, state)

  match command {
    :plan => {
      adopt(edit state, plan.parse(body))
      "OK {state.chunk_count()}"
    }
    :chunk(id) => receive(edit state, id, body)
    :supply(checksum) => supply(edit state, sender, checksum, body)
  }
}

fn adopt(edit state: State, new_plan: Plan) fails Rejection {
  // No good plan is turned away, a plan is taken whole or not at all, and none moves the feed.
  claim succeeds == (not (old state).is_plan_fixed() or guarantees.may_follow(old state, new_plan))
  claim if succeeds {
    state.revision > old state.revision
      and every id: ChunkId { state.checksums.row(id) == new_plan.checksums.get(id) }
  }

  claim if fails { identical(state, old state) }
  claim guarantees.have_same_feed(old state, state)
    and guarantees.have_same_records(old state, state)
  claim state.chunk_count() > (old state).chunk_count()
    or identical(state.records, old state.records)
  claim if (old state).is_plan_fixed() and has_one_plan(old state) {
    guarantees.keeps_chunks(old state, state) and guarantees.keeps_ranges(old state, state)
  }

  claim admits_on_time(old state, state)
  claim if is_prompt(old state) { is_prompt(state) }
  claim if has_one_plan(old state) and is_at_rest(old state) {
    is_at_rest(state) and strands_on_time(old state, state)
  }

  before = copy state
  state.set_plan(new_plan)
  proof guarantees.same_count_same_gaps(before, state)
  if state.chunk_count() > before.chunk_count() { rescue_covered(edit state, before) }
}

// An added chunk may cover gaps. The records that this rescues wait for that chunk, so there's
// nothing to admit.
fn rescue_covered(edit state: State, before: State) {
  spec covers_gaps = is_at_rest(before) and guarantees.only_covers_gaps(before, old state)
  claim guarantees.only_changes_statuses(old state, state)
  claim guarantees.have_same_feed(old state, state) and identical(state.leads, old state.leads)
  claim if covers_gaps and state.is_plan_fixed() { is_at_rest(state) }
  claim if covers_gaps and has_none_to_strand(before) { has_none_to_strand(state) }

  covered = rescue.covered_gaps(state, before)
  prove if covers_gaps { rescue.closes_only(before, state, covered) }
  rescued = rescue.rescue_records(edit state, before, covered, :held)
  prove if covers_gaps and has_none_to_strand(before) {
    stranding.has_all_to_strand(rescued, state)
  }

  stranding.strand_from(edit state, before, [], rescued)
}

fn receive(edit state: State, id: ChunkId, body: [u8]) -> Text fails Rejection {
  // A chunk is accepted only if it's planned, missing and undamaged, and then all of it is saved.
  claim if succeeds and result == "OK accepted" {
    is_missing(old state, id)
      and (old state).checksums.row(id) == sha256.sha256(body)
      and chunk.parse_chunk(id, body) returns lines
      and adds_chunk(old state, state, id, lines)
      and state.revision > old state.revision
  }

  claim if fails or result != "OK accepted" { identical(state, old state) }
  claim if has_one_plan(old state) {
    every key: RecordId { not is_absent(old state, key) or is_absent(state, key) }
  }

  // No good chunk is turned away.
  claim if is_missing(old state, id)
      and (old state).checksums.row(id) == sha256.sha256(body)
      and chunk.parse_chunk(id, body) returns _ {
    succeeds and result == "OK accepted"
  }

  claim if walks_miss_nothing(old state) { strands_on_time(old state, state) }
  claim if is_at_rest(old state) { is_at_rest(state) }
  claim admits_on_time(old state, state)

  state.check_has_plan()
  checksum = state.checksums.get(id) else fail Rejection.unknown_chunk
  if sha256.sha256(body) != checksum { fail Rejection.checksum }
  if state.arrivals.has(id) { return "OK duplicate" }

  lines = chunk.parse_chunk(id, body)
  arrived = lines.map(line => line.id)
  before = copy state
  state.add_chunk(id, lines)
  prove every other: RecordId {
    arrived.has(other) == any line in lines { line.id == other }
  }

  suspects = stranding.referrers_to_gaps(before, id, arrived) + arrived
  settle(edit state, before, arrived, pending: arrived, suspects: suspects)
  "OK accepted"
}

fn supply(edit state: State, sender: Str, checksum: Checksum, body: [u8]) -> Text fails Rejection {
  // A supply is taken only if it's undamaged, and then all of it is. It's a duplicate just when it
  // has nothing new.
  claim if succeeds {
    sha256.sha256(body) == checksum
      and chunk.parse_supply(body) returns lines
      and adds_supply(old state, state, lines, sender)
      and (result == "OK duplicate") == every line in lines { is_supplied(old state, line) }
  }

  claim if fails or result != "OK accepted" { identical(state, old state) }

  // No good supply is turned away.
  claim if (old state).chunk_count() > 0
      and sha256.sha256(body) == checksum
      and chunk.parse_supply(body) returns lines
      and every line in lines { is_supplied(old state, line) or is_gap(old state, line.id) } {
    succeeds
  }

  state.check_has_plan()
  if sha256.sha256(body) != checksum { fail Rejection.supply_checksum }
  lines = chunk.parse_supply(body).filter(line => not state.was_supplied(line))
  if lines.is_empty() { return "OK duplicate" }
  if lines.first_where(line => not state.is_gap(line.id)) is some(line) {
    fail Rejection.not_gap(line.id, state.standing(line.id).describe())
  }

  fill_gaps(edit state, sender, lines)
  "OK accepted"
}

fn fill_gaps(edit state: State, sender: Str, lines: [RecordLine]) {
  proved require every line in lines { is_gap(state, line.id) }
  claim adds_supply(old state, state, lines, sender) and state.revision > old state.revision
  claim state.suppliers.size() == old state.suppliers.size() + lines.size
  claim every id: RecordId {
    if is_admitted(old state, id) { state.records.row(id) == (old state).records.row(id) }
  }

  claim if is_at_rest(old state) { is_at_rest(state) }
  claim admits_on_time(old state, state) and strands_on_time(old state, state)

  supplied = lines.map(line => line.id)
  before = copy state
  state.add_supply(lines, sender)
  prove if is_at_rest(before) { rescue.closes_only(before, state, supplied) }
  pending = supplied + rescue.rescue_records(edit state, before, supplied, :rescued)
  settle(edit state, before, supplied, pending, suspects: pending)
}

// Ends a chunk or a supply, by deciding all the records that it can and holding the rest. `pending`
// has those that arrived in it or were rescued, and `suspects` those that it may have left with a
// broken reference.
fn settle(
  edit state: State,
  before: State,
  arrived: [RecordId],
  pending: [RecordId],
  suspects: [RecordId],
) {
  proved require guarantees.has_pending(before, state, arrived, pending)
  claim guarantees.only_changes_statuses(old state, state)
  claim every id: RecordId {
    guarantees.is_undecided(old state, id) or state.records.row(id) == (old state).records.row(id)
  }

  claim if is_at_rest(before) { is_at_rest(state) }
  claim admits_on_time(before, state)
  claim if is_at_rest(before) and stranding.has_all_to_strand(suspects, old state) {
    has_none_to_strand(state)
  }

  // Stranding comes first, so that admission's searches stop at a record that leads to a gap, and
  // don't follow its references. Only after both is it known which records are left to hold.
  stranding.strand_from(edit state, before, arrived, suspects)
  proof guarantees.leads_stay_true(before, state)
  admission.admit_freed_records(edit state, before, pending)
  state.hold_pending(pending)
}
