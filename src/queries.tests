import ./samples { department, permits, sample, Server, sites }

test "the feed has each admitted record whole, and goes on from a position" {
  var server = Server.planned(department())
  server.deliver([permits(), sites()])
  expect server.ask("FEED 0")
    == "OK 2\n1\t1\tsites:1\t\tMill Lane\n2\t2\tpermits:10\tsites:1\tFence"
  expect server.ask("FEED 1") == "OK 1\n2\t2\tpermits:10\tsites:1\tFence"
  expect server.ask("FEED 2") == "OK 0"
  expect server.ask("FEED 9223372036854775807") == "OK 0"
}

test "a circle may be longer than a page" {
  chunks = [sample("a 0 1000", List.filled_by(1_001, key => "{key}|a:{(key + 1) % 1_001}|"))]
  var server = Server.planned(chunks)
  server.deliver(chunks)
  expect server.ask("FEED 0").starts_with("OK 1000\n1\t1001\t")
  expect server.ask("FEED 1000").starts_with("OK 1\n1001\t1001\t")
}

test "a page of large records ends early" {
  chunks = [sample("a 0 9", List.filled_by(3, key => "{key}||{"x".repeat(600_000)}"))]
  var server = Server.planned(chunks)
  server.deliver(chunks)
  expect server.ask("FEED 0").starts_with("OK 2\n")
  expect server.ask("FEED 2").starts_with("OK 1\n")
}

test "the list of broken references comes in pages that don't split a record" {
  chunks = [sample("a 1 400", List.filled_by(400, i => "{i + 1}|x:1 x:2 x:3|"))]
  var server = Server.planned(chunks)
  server.deliver(chunks)
  first_page = server.list("BROKEN")
  expect first_page.size == 1_002 and first_page[1_001] == "a:334 x:3 unplanned"

  second_page = server.list("BROKEN a:334")
  expect second_page.size == 198 and second_page[0] == "a:335 x:1 unplanned"
  expect server.list("BROKEN a:400") == []
}

test "only an admitted record can be fetched" {
  var server = Server.planned(department())
  server.deliver([permits(), sites()])
  expect server.ask("GET permits:10") == "OK permits:10\tsites:1\tFence"
  expect server.ask("GET permits:11") == "ERR not_admitted held"
  expect server.ask("GET permits:12") == "ERR not_admitted absent"
  expect server.ask("GET permits:20") == "ERR not_admitted unplanned"
  expect server.ask("GET inspections:20") == "ERR not_admitted awaited inspections 20 29"
}

test "any record can be shown, with its standing" {
  var server = Server {}
  expect server.ask("SHOW a:1").starts_with("ERR no_plan ")

  chunks = [sample("a 1 9", ["1||Mill|Lane", "2|b:1 a:1 b:1|", "3|a:9|Shed"]), sample("b 1 9", [])]
  expect server.send_plan(chunks) == "OK 2"
  server.deliver(chunks[..1])
  expect server.ask("SHOW a:1") == "OK admitted\ta:1\t\tMill\tLane"
  expect server.ask("SHOW a:2") == "OK held\ta:2\tb:1 a:1 b:1\t"
  expect server.ask("SHOW a:3") == "OK stranded\ta:3\ta:9\tShed"
  expect server.ask("SHOW a:9") == "ERR no_record absent"
  expect server.ask("SHOW a:10") == "ERR no_record unplanned"
  expect server.ask("SHOW b:1") == "ERR no_record awaited b 1 9"
}

test "a held record can be traced to the chunk that it's waiting on" {
  var server = Server.planned(department())
  server.deliver([permits(), sites()])
  expect server.list("WHY permits:11") == ["permits:11 held", "sites:2 held"]
  expect server.list("WHY sites:2") == ["sites:2 held", "inspections:20 awaited inspections 20 29"]
  expect server.list("WHY sites:3") == ["sites:3 absent"]
}

// Follows README.md: passes the last line's first field, until the reply is "OK 0".
fn broken_pages(edit server: Server) -> List<List<Text>> {
  var pages = List<List<Text>>(), page = server.list("BROKEN")
  while page.last() is some(last) {
    request = "BROKEN {last.cut(' ').0}"
    expect not pages.has(page)
    pages.push(page)
    page = server.list(request)
  }

  pages
}

// One table's name starts with the other's, and as text "a0:" would sort before "a:".
test "paging the broken references misses none, across tables and over negative keys" {
  // The first page ends on a negative key, on the first table's last key, or in the second table.
  (first, last) = each((-1_200, 5), (-500, 499), (-300, 299))
  keys = List.filled_by(last - first + 1, i => first + i)
  tables: List<Text> = ["a", "a0"]
  chunks = tables.map(table => sample("{table} {first} {last}", keys.map(key => "{key}|x:{key}|")))
  var server = Server.planned(chunks)
  server.deliver(chunks.reversed())

  lines = tables.flat_map(table => keys.map(key => "{table}:{key} x:{key} unplanned"))
  expect broken_pages(edit server) == lines.chunks(1_000).map(page => copy page)
}

test "the broken references go on from any id, even an extreme one or one with no record" {
  (low, high) = (Int.min_value(), Int.max_value())
  keys = [low, -10, -9, 9, 10, high]
  tables: List<Text> = ["B", "b"]
  chunks = tables.map(table => sample("{table} {low} {high}", keys.map(key => "{key}|x:1|")))
  var server = Server.planned(chunks)
  server.deliver(chunks)

  lines = tables.flat_map(table => keys.map(key => "{table}:{key} x:1 unplanned"))
  expect server.list("BROKEN") == lines
  for index, line in lines {
    expect server.list("BROKEN {line.cut(' ').0}") == lines[index + 1..]
  }

  for (id, skipped) in [("A:0", 0), ("B:-11", 1), ("B:0", 3), ("a:0", 6), ("c:{low}", 12)] {
    expect server.list("BROKEN {id}") == lines[skipped..]
  }
}

test "only supplied records are listed as such, each with its standing and its first sender" {
  var server = Server.planned(department())
  server.deliver([sites()])
  expect server.list("SUPPLIED") == []
  expect server.supply(["x:5|permits:10|", "sites:7||"]) == "OK accepted"
  server.sender = "bob"
  expect server.supply(["sites:7||", "sites:8|x:6|"]) == "OK accepted"

  lines: List<Text> = ["sites:7 admitted ann", "sites:8 stranded bob", "x:5 held ann"]
  expect server.list("SUPPLIED") == lines
  expect server.list("SUPPLIED sites:7") == lines[1..]
  expect server.list("SUPPLIED t:0") == lines[2..]
  expect server.list("SUPPLIED x:5") == []
}

test "the supplied records come in pages, in order of table and then key" {
  var server = Server.planned(department())
  tables: List<Text> = ["a", "a0"]
  words = tables.flat_map(table => List.filled_by(600, i => "{table}:{i - 300}"))
  expect server.supply(words.reversed().map(word => "{word}||")) == "OK accepted"

  lines = words.map(word => "{word} admitted ann")
  expect server.list("SUPPLIED") == lines[..1_000]
  expect server.list("SUPPLIED {words[999]}") == lines[1_000..]
}
