// Why a request was rejected. A rejected request changes nothing.
import ./ids { ChunkId, RecordId }

pub type Rejection =
  | no_plan
  | plan_fixed(has_chunks: Bool, conflict: Conflict)  // Without any, it's a supply that fixed it.
  | unknown_table
  | unknown_chunk
  | checksum
  | supply_checksum
  | not_admitted(standing: Text)
  | no_record(standing: Text)
  | not_gap(id: RecordId, standing: Text)
  | malformed(Text)  // The text says what's wrong with the body.

// What a new plan may not do once the plan is fixed.
pub type Conflict =
  | drops(ChunkId)  // A chunk whose range has changed counts as dropped.
  | alters_arrived(ChunkId)
  | covers_supplied(chunk: ChunkId, id: RecordId)

fn Conflict.explanation(self) -> Text {
  match self {
    :drops(chunk) => "the plan must still list {chunk}"
    :alters_arrived(chunk) => "{chunk}, which is one of them, must keep its checksum"
    :covers_supplied(chunk, id) => "{chunk} can't be added over the supplied record {id}"
  }
}

// The client gets this after "ERR". Its first word is for programs, and the rest is for people.
pub fn Rejection.message(self) -> Text {
  match self {
    :no_plan => "no_plan send a PLAN first"
    :plan_fixed(has_chunks, conflict) => {
      cause = if has_chunks { "chunks have arrived" } else { "records have been supplied" }
      "plan_fixed {cause}, so {conflict.explanation()}"
    }
    :unknown_table => "unknown_table the plan has no such table"
    :unknown_chunk => "unknown_chunk the plan has no chunk with that table and range"
    :checksum => "checksum the body doesn't have the SHA-256 that the plan gives"
    :supply_checksum => "checksum the body doesn't have the SHA-256 that the request gives"
    :not_admitted(standing) => "not_admitted {standing}"
    :no_record(standing) => "no_record {standing}"
    :not_gap(id, standing) => "not_gap {id} {standing}"
    :malformed(problem) => "malformed {problem}"
  }
}

pub fn malformed_line(index: Int, problem: Str) -> Rejection {
  :malformed("line {index + 1}: {problem}")
}
