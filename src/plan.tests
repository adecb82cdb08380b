const sum = "e3b0c44298fc1c149afbf4c8996fb92427ae41e4649b934ca495991b7852b855"

fn outcome(body: [u8]) -> Text {
  plan = parse(body) catch e { return e.message() }
  "{plan.checksums.size} chunks"
}

test "a plan's lines may come in any order, and its ranges may touch or leave gaps" {
  plan = parse("sites 50 50 {sum}\r\npermits 1 9 {sum}\nsites -5 9 {sum}\nsites 10 19 {sum}")
  expect plan.ranges["sites"].items.map(range => (range.first, range.last))
    == [(-5, 9), (10, 19), (50, 50)]
  expect plan.checksums.size == 4
}

test "no key may be in two chunks" {
  expect outcome("a 9 20 {sum}\na 1 9 {sum}") == "malformed a 9 20 overlaps a 1 9"
  expect outcome("a 1 9 {sum}\na 3 4 {sum}") == "malformed a 3 4 overlaps a 1 9"
  expect outcome("a 1 9 {sum}\na 1 9 {sum}") == "malformed line 2: a 1 9 is listed twice"
  expect outcome("a 1 9 {sum}\nb 1 9 {sum}") == "2 chunks"
}

test "a bad line is named" {
  line =
    each("", "a 1 9", "a 9 1 {sum}", "a:b 1 9 {sum}", "a 1 x {sum}", "a 1 9 {sum}00", "a 1 9 zz")
  expect outcome("z 1 9 {sum}\n{line}\n") == "malformed line 2: expected TABLE FIRST LAST SHA256"
}

test "a plan has to be text, with at least one chunk" {
  expect outcome("") == "malformed it has no chunks"
  expect outcome([0xff]) == "malformed it isn't UTF-8"
}

test "a table's name may have 64 characters, and no more" {
  expect outcome("{"a".repeat(64)} 1 9 {sum}") == "1 chunks"
  expect outcome("{"a".repeat(65)} 1 9 {sum}").starts_with("malformed line 1: ")
}
