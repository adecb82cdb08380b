// Why a request was rejected. A rejected request changes nothing.
import ./ids { RecordId }

pub type Rejection =
  | no_plan
  | plan_fixed(has_chunks: Bool)  // Without any, it's a supply that fixed it.
  | unknown_table
  | unknown_chunk
  | checksum
  | supply_checksum
  | not_admitted(standing: Text)
  | no_record(standing: Text)
  | not_gap(id: RecordId, standing: Text)
  | malformed(Text)  // The text says what's wrong with the body.

// The client gets this after "ERR". Its first word is for programs, and the rest is for people.
pub fn Rejection.message(self) -> Text {
  match self {
    :no_plan => "no_plan send a PLAN first"
    :plan_fixed(has_chunks) => {
      cause = if has_chunks { "chunks have arrived" } else { "records have been supplied" }
      "plan_fixed {cause}, so only a missing chunk's checksum may change"
    }
    :unknown_table => "unknown_table the plan has no such table"
    :unknown_chunk => "unknown_chunk the plan has no chunk with that table and range"
    :checksum => "checksum the body doesn't have the SHA-256 that the plan gives"
    :supply_checksum => "checksum the body doesn't have the SHA-256 that the request gives"
    :not_admitted(standing) => "not_admitted {standing}"
    :no_record(standing) => "no_record {standing}"
    :not_gap(id, standing) => "not_gap {id} {standing}"
    :malformed(problem) => "malformed {problem}"
  }
}

pub fn malformed_line(index: Int, problem: Str) -> Rejection {
  :malformed("line {index + 1}: {problem}")
}
