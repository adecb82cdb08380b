// The commands that write. Each edits a draft of the State, which is discarded if it's rejected.
import sha256
import ./admission
import ./chunk { Line }
import ./guarantees { adds_chunk, holds_none_in_vain, is_missing, is_sound, walks_miss_nothing }
import ./ids { ChunkId, RecordId }
import ./plan { Checksum }
import ./protocol { Command }
import ./rejection { Rejection }
import ./rescue
import ./state { State }
import ./stranding

// Returns the reply.
pub fn run(edit state: State, sender: Str, command: Command, body: [u8]) -> Text fails Rejection {
  // Records come only from the lines of an accepted chunk, whatever commands are added here.
  claim if succeeds and command is :chunk(id) and result == "OK accepted" {
    chunk.parse(id, body) returns lines and adds_chunk(old state, state, id, lines)
  } else if command is not :supply(_) {
    identical(state.records, old state.records) and identical(state.contents, old state.contents)
  }

  match command {
    :plan => {
      state.set_plan(plan.parse(body))
      "OK {state.chunk_count()}"
    }
    :chunk(id) => receive(edit state, id, body)
    :supply(checksum) => supply(edit state, sender, checksum, body)
  }
}

fn receive(edit state: State, id: ChunkId, body: [u8]) -> Text fails Rejection {
  // A chunk is accepted only if it's planned, missing and undamaged, and then all of it is saved.
  claim if succeeds and result == "OK accepted" {
    is_missing(old state, id)
      and (old state).checksums.row(id) == sha256.sha256(body)
      and chunk.parse(id, body) returns lines
      and adds_chunk(old state, state, id, lines)
  }

  claim if fails or result != "OK accepted" { identical(state, old state) }

  // No good chunk is turned away.
  claim if is_missing(old state, id)
      and (old state).checksums.row(id) == sha256.sha256(body)
      and chunk.parse(id, body) returns _ {
    succeeds and result == "OK accepted"
  }

  claim if is_sound(old state) and holds_none_in_vain(old state) and walks_miss_nothing(old state) {
    holds_none_in_vain(state)
  }

  state.check_has_plan()
  checksum = state.checksums.get(id) else fail Rejection.unknown_chunk
  if sha256.sha256(body) != checksum { fail Rejection.checksum }
  if state.arrivals.has(id) { return "OK duplicate" }

  lines = chunk.parse(id, body)
  arrived = lines.map(line => line.id)
  before = copy state
  state.add_chunk(id, lines)
  prove every other: RecordId {
    arrived.has(other) == any line in lines { line.id == other }
  }

  prove every other: RecordId {
    arrived.has(other) or state.records.row(other) == before.records.row(other)
  }

  stranding.strand_records(edit state, before, id, arrived)
  proof guarantees.leads_stay_true(before, state)
  admission.admit_freed_records(edit state, before, arrived)
  "OK accepted"
}

fn supply(edit state: State, sender: Str, checksum: Checksum, body: [u8]) -> Text fails Rejection {
  state.check_has_plan()
  if sha256.sha256(body) != checksum { fail Rejection.supply_checksum }
  lines = chunk.parse_supply(body).filter(line => not state.was_supplied(line))
  if lines.is_empty() { return "OK duplicate" }
  if lines.first_where(line => not state.is_gap(line.id)) is some(line) {
    fail Rejection.not_gap(line.id, state.standing(line.id).describe())
  }

  fill_gaps(edit state, sender, lines)
  "OK accepted"
}

// The rescued records are held again, and are then settled along with the new ones.
fn fill_gaps(edit state: State, sender: Str, lines: [Line]) {
  supplied = lines.map(line => line.id)
  before = copy state
  state.add_supply(lines, sender)
  rescued = rescue.find_rescued(state, before, supplied)
  state.hold_again(rescued)

  unsettled = supplied + rescued
  stranding.strand_from(edit state, unsettled)
  admission.admit_freed_records(edit state, before, unsettled)
}
