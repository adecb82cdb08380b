// The commands that write. Each edits a draft of the State, which is discarded if it's rejected.
import sha256
import ./admission
import ./chunk
import ./ids { ChunkId }
import ./plan
import ./protocol { Command }
import ./rejection { Rejection }
import ./state { State }
import ./stranding

// Returns the reply.
pub fn run(edit state: State, command: Command, body: [u8]) -> Text fails Rejection {
  match command {
    :plan => {
      state.set_plan(plan.parse(body))
      "OK {state.chunk_count()}"
    }
    :chunk(id) => receive(edit state, id, body)
  }
}

fn receive(edit state: State, id: ChunkId, body: [u8]) -> Text fails Rejection {
  state.check_has_plan()
  checksum = state.checksums.get(id) else fail Rejection.unknown_chunk
  if sha256.sha256(body) != checksum { fail Rejection.checksum }
  if state.arrivals.has(id) { return "OK duplicate" }

  lines = chunk.parse(id, body)
  arrived = lines.map(line => line.id)
  before = copy state
  state.add_chunk(id, lines)
  stranding.strand_records(edit state, id, arrived)
  admission.admit_freed_records(edit state, before, arrived)
  "OK accepted"
}
