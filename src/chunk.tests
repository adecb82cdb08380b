fn sites() -> ChunkId { ChunkId { table: "sites", first: 1, last: 9 } }

fn outcome(body: [u8]) -> Text {
  lines = parse_chunk(sites(), body) catch e { return e.message() }
  "{lines.size} records"
}

test "a record's references keep their order, and its data may be any text" {
  lines = parse_chunk(sites(), "9\tb:2 a:-1 b:2\t Mühle\tLane \r\n1\t\t")
  expect lines.map(line => "{line.id} {line.references.map(id => "{id}").join(",")} <{line.data}>")
    == ["sites:9 b:2,a:-1,b:2 < Mühle\tLane >", "sites:1  <>"]
}

test "a chunk may be empty" { expect outcome("") == "0 records" }

test "a bad line is named" {
  for (line, problem) in [
    ("", "it needs two tabs"),
    ("2\tdata", "it needs two tabs"),
    ("two\t\t", "the key isn't a 64-bit integer"),
    ("9223372036854775808\t\t", "the key isn't a 64-bit integer"),
    ("0\t\t", "the key is out of range"),
    ("10\t\t", "the key is out of range"),
    ("01\t\t", "the key is repeated"),
    ("2\t\tone\r3\t\ttwo", "it has a CR with no LF after it"),
    ("2\t\tdata\r\r", "it has a CR with no LF after it"),
    ("2\tpermits\t", "a reference isn't TABLE:KEY"),
    ("2\t:1\t", "a reference isn't TABLE:KEY"),
    ("2\ta:1,a:2\t", "a reference isn't TABLE:KEY"),
    ("2\t{"a:1 ".repeat(10_001)}\t", "it has over 10000 references"),
  ] {
    expect outcome("1\t\t\n{line}\n") == "malformed line 2: {problem}"
  }

  expect outcome([0xff]) == "malformed it isn't UTF-8"
  expect outcome("2\t{"a:1 ".repeat(10_000)}\t") == "1 records"
}

test "any bytes are read or rejected" (body: List<u8>) { _ = outcome(body) }

fn supply_outcome(body: [u8]) -> Text {
  lines = parse_supply(body) catch e { return e.message() }
  lines.map(line => "{line.id} {line.references.size} <{line.data}>").join(", ")
}

test "a supply's records may be from any tables" {
  expect supply_outcome("b:1\ta:1 a:1\tMill\tLane\r\na:1\t\t") == "b:1 2 <Mill\tLane>, a:1 0 <>"
}

test "a supply needs a line, and each needs an ID of its own" {
  expect supply_outcome("") == "malformed it has no records"
  for (line, problem) in [
    ("", "it needs two tabs"),
    ("8\t\t", "the ID isn't TABLE:KEY"),
    ("a-b:8\t\t", "the ID isn't TABLE:KEY"),
    ("a:01\t\t", "the key is repeated"),
    ("a:2\t\tone\ra:3\t\ttwo", "it has a CR with no LF after it"),
    ("a:2\t{"a:1 ".repeat(10_001)}\t", "it has over 10000 references"),
  ] {
    expect supply_outcome("a:1\t\t\n{line}\n") == "malformed line 2: {problem}"
  }
}

test "any bytes are read as a supply or rejected" (body: List<u8>) { _ = supply_outcome(body) }
