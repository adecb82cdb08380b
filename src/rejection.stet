// Why a request was rejected. A rejected request changes nothing.

pub type Rejection =
  | no_plan
  | plan_fixed
  | unknown_table
  | unknown_chunk
  | checksum
  | not_admitted(standing: Text)
  | no_record(standing: Text)
  | malformed(Text)  // The text says what's wrong with the body.

// The client gets this after "ERR". Its first word is for programs, and the rest is for people.
pub fn Rejection.message(self) -> Text {
  match self {
    :no_plan => "no_plan send a PLAN first"
    :plan_fixed => "plan_fixed chunks have arrived, so only a missing chunk's checksum may change"
    :unknown_table => "unknown_table the plan has no such table"
    :unknown_chunk => "unknown_chunk the plan has no chunk with that table and range"
    :checksum => "checksum the body doesn't have the SHA-256 that the plan gives"
    :not_admitted(standing) => "not_admitted {standing}"
    :no_record(standing) => "no_record {standing}"
    :malformed(problem) => "malformed {problem}"
  }
}

pub fn malformed_line(index: Int, problem: Str) -> Rejection {
  :malformed("line {index + 1}: {problem}")
}
