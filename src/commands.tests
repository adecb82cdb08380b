import /test/bodies { checksum_of, Chunk }
import ./samples { additions, department, example, inspections, permits, sample, Server, sites }

test "a chunk has to be in the plan, and to match its checksum" {
  var server = Server {}
  expect server.send_chunk(sites()).starts_with("ERR no_plan ")
  expect server.send_plan(department()) == "OK 3"
  for id in ["sites 1 8", "sites 2 9", "Sites 1 9", "owners 1 9"] {
    expect server.send_chunk(Chunk { ..sites(), id }).starts_with("ERR unknown_chunk ")
  }

  expect server.send_chunk(sample("sites 1 9", ["1||Mill Lane"])).starts_with("ERR checksum ")
  expect server.ask("STATUS").starts_with("OK missing=3 arrived=0 ")
}

test "a chunk may be sent twice, but only with the same contents" {
  var server = Server.planned(department())
  expect server.send_chunk(permits()) == "OK accepted"
  expect server.send_chunk(permits()) == "OK duplicate"
  expect server.send_chunk(sample("permits 10 19", [])).starts_with("ERR checksum ")
  expect server.ask("STATUS") == "OK missing=2 arrived=1 admitted=0 held=2 stranded=0"
}

test "a chunk that was exported badly can be corrected by a new plan" {
  bad_sites = sample("sites 1 9", ["1||Mill Lane", "99||Elsewhere"])
  var server = Server.planned([bad_sites, permits(), inspections()])
  expect server.send_chunk(permits()) == "OK accepted"
  expect server.send_chunk(bad_sites) == "ERR malformed line 2: the key is out of range"
  expect server.send_plan(department()) == "OK 3"
  expect server.send_chunk(sites()) == "OK accepted"
  expect server.send_chunk(permits()) == "OK duplicate"
}

test "the last plan wins, whoever sends it, even if it undoes a corrected checksum" {
  first = sample("a 1 9", ["1||x"])
  (stale, good) = (sample("a 10 19", ["10||stale"]), sample("a 10 19", ["10||good"]))
  var server = Server.planned([first, stale])
  server.deliver([first])
  expect server.send_plan([first, good]) == "OK 2"
  server.sender = "bob"
  expect server.send_plan([first, stale]) == "OK 2"
  server.sender = "ann"
  expect server.send_chunk(good).starts_with("ERR checksum ")
  expect server.send_chunk(stale) == "OK accepted"
  expect server.ask("GET a:10") == "OK a:10\t\tstale"
}

test "once a chunk has arrived, a plan can't change any range, or that chunk's checksum" {
  var server = Server.planned(department())
  expect server.send_chunk(permits()) == "OK accepted"
  chunks: List<Chunk> = each(
    [sites(), permits()],
    [sites(), permits(), sample("inspections 20 30", [])],
    [sites(), sample("permits 10 19", []), inspections()],
  )
  expect server.send_plan(chunks).starts_with("ERR plan_fixed ")
}

test "a chunk whose lines end in CR alone isn't taken for one record, and can be corrected" {
  bad_sites = Chunk { ..sites(), body: sites().body.replace("\n", "\r") }
  var server = Server.planned([bad_sites, permits(), inspections()])
  server.deliver([permits(), inspections()])
  expect server.send_chunk(bad_sites) == "ERR malformed line 1: it has a CR with no LF after it"
  expect server.list("BROKEN") == []

  expect server.send_plan(department()) == "OK 3"
  server.deliver([sites()])
  expect server.admitted().size == 6
}

fn with_site_supplied() -> Server {
  var server = Server.planned(example())
  server.deliver(example())
  expect server.supply(["sites:7||Unknown site"]) == "OK accepted"
  server
}

test "a supply is checked in order, and is taken whole or not at all" {
  var server = with_site_supplied()
  expect server.supply(["sites:8||New", "sites:1||Mill Lane", "sites:2||"])
    == "ERR not_gap sites:1 admitted"
  expect server.supply(["sites:8||New", "sites:8||New"]).starts_with("ERR malformed ")
  expect server.supply(["sites:7||Unknown site", "sites:7||Unknown site"])
    .starts_with("ERR malformed ")
  expect server.supply([]).starts_with("ERR malformed ")
  expect server.supply(["8||New"]).starts_with("ERR malformed ")
  expect server.supply(["sites:1||Mill Lane", "8||New"]).starts_with("ERR malformed ")
  expect server.ask("SUPPLY {checksum_of("")} 13", "sites:8\t\tNew\n").starts_with("ERR checksum ")
  expect server.ask("SUPPLY {checksum_of("")} 7", "8\t\tNew\n").starts_with("ERR checksum ")
  expect server.list("WHY sites:8") == ["sites:8 absent"]

  expect server.supply(["sites:7||Unknown site", "sites:8||New"]) == "OK accepted"
  expect server.list("FEED 6") == ["7\t7\tsites:8\t\tNew"]
}

test "a supplied line is skipped only if it has the same references and data" {
  var server = Server.planned(example())
  expect server.supply(["x:1|x:2 sites:1|Found"]) == "OK accepted"
  expect server.supply(["x:1|x:2 sites:1|Found"]) == "OK duplicate"
  expect server.supply(["x:01| x:2  sites:1|Found\r"]) == "OK duplicate"
  for line in ["x:1|x:2 sites:1|Found ", "x:1|sites:1 x:2|Found", "x:1|x:2 x:2 sites:1|Found"] {
    expect server.supply([line]) == "ERR not_gap x:1 stranded"
  }
}

test "a supply needs a plan, and fixes it" {
  var server = Server {}
  expect server.supply(["x:1||Early"]).starts_with("ERR no_plan ")
  expect server.send_plan([sample("a 1 9", [])]) == "OK 1"
  expect server.supply(["a:1||Early"]) == "ERR not_gap a:1 awaited a 1 9"
  expect server.send_plan([sample("a 1 8", [])]) == "OK 1"
  expect server.send_plan([sample("a 1 9", [])]) == "OK 1"

  expect server.supply(["x:1||Early"]) == "OK accepted"
  expect server.ask("STATUS") == "OK missing=1 arrived=0 admitted=1 held=0 stranded=0"
  expect server.send_plan([sample("a 1 9", []), sample("x 1 9", [])]).starts_with("ERR plan_fixed ")
  expect server.send_plan([sample("a 1 9", ["1||"])]) == "OK 1"
}

fn with_chunks_added() -> Server {
  var server = Server.planned(example())
  server.deliver(example())
  expect server.list("WANT") == [] and server.list("WHY permits:20") == ["permits:20 unplanned"]
  expect server.send_plan(example() + additions()) == "OK 4"
  server
}

test "an added chunk is missing like any other, even after the last one has arrived" {
  var server = with_chunks_added()
  expect server.ask("STATUS") == "OK missing=2 arrived=2 admitted=4 held=0 stranded=1"
  expect server.list("WANT 9") == ["inspections 1 9 0", "permits 20 29 0"]
  expect server.list("WHY permits:20") == ["permits:20 awaited permits 20 29"]
}

test "a later plan is taken whole or not at all, and is told which chunk is at fault" {
  var server = with_chunks_added()
  server.deliver(additions())
  all = example() + additions()
  but_sites = all.filter(chunk => chunk.id != "sites 1 9")
  fixed = "ERR plan_fixed chunks have arrived, so"
  expect server.send_plan(example()) == "{fixed} the plan must still list inspections 1 9"
  expect server.send_plan(all.reversed()) == "OK 4"
  expect server.send_plan(all + [sample("sites 9 15", [])]).starts_with("ERR malformed ")
  expect server.send_plan(example() + [sample("sites 9 15", [])]).starts_with("ERR malformed ")
  expect server.send_plan(but_sites + [Chunk { ..example()[1], id: "sites 1 15" }])
    == "{fixed} the plan must still list sites 1 9"
  expect server.send_plan(but_sites + [sample("sites 10 19", []), sample("sites 1 9", [])])
    == "{fixed} sites 1 9, which is one of them, must keep its checksum"

  expect server.list("WHY sites:10") == ["sites:10 unplanned"]
  expect server.ask("STATUS") == "OK missing=0 arrived=4 admitted=7 held=0 stranded=2"
}

test "one plan may correct a checksum and add chunks, and a circle may run through those" {
  first = sample("a 10 19", ["10|a:30|x"])
  (corrected, between) = (sample("a 30 39", ["30|a:20|y"]), sample("a 20 29", ["20|a:10|z"]))
  var server = Server.planned([first, sample("a 30 39", [])])
  server.deliver([first])
  expect server.send_plan([first, corrected, sample("a 1 9", []), between]) == "OK 4"
  expect server.list("WANT 9") == ["a 30 39 1", "a 1 9 0", "a 20 29 0"]
  server.deliver([corrected])
  expect server.list("WANT") == ["a 20 29 2"]
  server.deliver([between])
  expect server.groups() == [["a:10", "a:20", "a:30"]]
  expect server.ask("STATUS") == "OK missing=1 arrived=3 admitted=3 held=0 stranded=0"
}

test "an added chunk can't cover a supplied key, however that stands, but may lie beside it" {
  var server = Server.planned([sites()])
  expect server.supply([each("x:5||", "x:5|sites:1|", "x:5|x:6|")]) == "OK accepted"
  for id in ["x 1 9", "x 1 5", "x 5 9", "x 5 5", "x {Int.min_value()} {Int.max_value()}"] {
    expect server.send_plan([sites(), sample(id, [])])
      == "ERR plan_fixed records have been supplied, so {id} can't be added over the supplied"
        + " record x:5"
  }

  beside = [sample("x 1 4", []), sample("x 6 9", ["6|x:5|"]), sample("x0 1 9", [])]
  expect server.send_plan([sites()] + beside) == "OK 4"
  server.deliver(beside)
}

test "no plan or chunk mends a reference to an absent key, and a supply does" {
  (a, b) = (sample("a 1 9", ["1|a:5 b:5|x"]), sample("b 1 9", ["5||z"]))
  var server = Server.planned([a])
  server.deliver([a])
  expect server.list("BROKEN") == ["a:1 a:5 absent", "a:1 b:5 unplanned"]
  expect server.send_plan([a, sample("a 5 5", ["5||y"])]).starts_with("ERR malformed ")
  expect server.send_plan([a, b]) == "OK 2"
  expect server.list("BROKEN") == ["a:1 a:5 absent"]
  server.deliver([b])
  expect server.list("BROKEN") == ["a:1 a:5 absent"]

  expect server.supply(["a:5||y"]) == "OK accepted"
  expect server.ask("BROKEN") == "OK 0"
  expect server.ask("STATUS") == "OK missing=0 arrived=2 admitted=3 held=0 stranded=0"
}
