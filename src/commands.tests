import ./samples { department, inspections, permits, sample, Server, sites }

test "a chunk has to be in the plan, and to match its checksum" {
  var server = Server {}
  expect server.send_chunk(sites()).starts_with("ERR no_plan ")
  expect server.send_plan(department()) == "OK 3"
  for id in ["sites 1 8", "sites 2 9", "Sites 1 9", "owners 1 9"] {
    expect server.send_chunk(samples.Sample { ..sites(), id }).starts_with("ERR unknown_chunk ")
  }

  expect server.send_chunk(sample("sites 1 9", ["1||Mill Lane"])).starts_with("ERR checksum ")
  expect server.ask("STATUS").starts_with("OK missing=3 arrived=0 ")
}

test "a chunk may be sent twice, but only with the same contents" {
  var server = Server.planned(department())
  expect server.send_chunk(permits()) == "OK accepted"
  expect server.send_chunk(permits()) == "OK duplicate"
  expect server.send_chunk(sample("permits 10 19", [])).starts_with("ERR checksum ")
  expect server.ask("STATUS") == "OK missing=2 arrived=1 admitted=0 held=2 stranded=0"
}

test "a chunk that was exported badly can be corrected by a new plan" {
  bad_sites = sample("sites 1 9", ["1||Mill Lane", "99||Elsewhere"])
  var server = Server.planned([bad_sites, permits(), inspections()])
  expect server.send_chunk(permits()) == "OK accepted"
  expect server.send_chunk(bad_sites) == "ERR malformed line 2: the key is out of range"
  expect server.send_plan(department()) == "OK 3"
  expect server.send_chunk(sites()) == "OK accepted"
  expect server.send_chunk(permits()) == "OK duplicate"
}

test "once a chunk has arrived, a plan can't change any range, or that chunk's checksum" {
  var server = Server.planned(department())
  expect server.send_chunk(permits()) == "OK accepted"
  chunks = each(
    department() + [sample("owners 1 9", [])],
    department() + [sample("sites 10 19", [])],
    [sites(), permits()],
    [sites(), permits(), sample("inspections 20 30", [])],
    [sites(), sample("permits 10 19", []), inspections()],
  )
  expect server.send_plan(chunks).starts_with("ERR plan_fixed ")
}

test "a chunk whose lines end in CR alone isn't taken for one record, and can be corrected" {
  bad_sites = samples.Sample { ..sites(), body: sites().body.replace("\n", "\r") }
  var server = Server.planned([bad_sites, permits(), inspections()])
  server.deliver([permits(), inspections()])
  expect server.send_chunk(bad_sites) == "ERR malformed line 1: it has a CR with no LF after it"
  expect server.list("BROKEN") == []

  expect server.send_plan(department()) == "OK 3"
  server.deliver([sites()])
  expect server.admitted().size == 6
}
