// Why a request was rejected. A rejected request changes nothing.

pub type Rejection =
  | no_plan
  | malformed(Text)  // The text says what's wrong with the body.

// The client gets this after "ERR". Its first word is for programs, and the rest is for people.
pub fn Rejection.message(self) -> Text {
  match self {
    :no_plan => "no_plan send a PLAN first"
    :malformed(problem) => "malformed {problem}"
  }
}

pub fn malformed_line(index: Int, problem: Str) -> Rejection {
  :malformed("line {index + 1}: {problem}")
}
