import ./samples { department, inspections, permits, sample, Server, sites }

test "every missing chunk is wanted, and none is once they have all arrived" {
  var server = Server.planned(department())
  expect server.list("WANT 9") == ["inspections 20 29 0", "permits 10 19 0", "sites 1 9 0"]

  server.deliver([inspections()])
  expect server.list("WANT 9") == ["permits 10 19 2", "sites 1 9 0"]

  server.deliver([permits()])
  expect server.list("WANT 9") == ["sites 1 9 4"]

  server.deliver([sites()])
  expect server.list("WANT") == []
}

test "records that wait through others count, once each" {
  chunks = [
    sample("a 1 9", ["1|x:1 x:2 x:3|", "2|x:1|", "3|y:1|", "4|a:3|", "5|a:3 a:4|"]),
    sample("x 1 9", []),
    sample("y 1 9", []),
  ]
  var server = Server.planned(chunks)
  server.deliver(chunks[..1])
  expect server.list("WANT 2") == ["y 1 9 3", "x 1 9 2"]
  expect server.list("WANT") == ["y 1 9 3"]
  expect server.list("WANT 2 x") == ["x 1 9 2"]
  expect server.list("WANT 2 a") == []
}

test "a record that can never be admitted waits on nothing" {
  chunks = [
    sample("a 1 9", ["1|x:1 z:1|", "2|a:1 x:1|", "3|y:1|"]),
    sample("x 1 9", []),
    sample("y 1 9", []),
  ]
  var server = Server.planned(chunks)
  server.deliver(chunks[..1])
  expect server.list("WANT 2") == ["y 1 9 1", "x 1 9 0"]
}

test "a gap counts each record that leads to it once, and a record counts for each gap" {
  chunks = [
    sample("a 1 9", ["1|a:2|", "2|a:1 a:9|", "3|a:1 x:5|", "4|a:9 b:1|", "5|x:5|"]),
    sample("b 1 9", []),
    sample("c 1 9", []),
  ]
  var server = Server.planned(chunks)
  expect server.list("GAPS") == []

  server.deliver(chunks[..1])
  expect server.list("GAPS 9") == ["a:9 absent 4", "x:5 unplanned 2"]
  expect server.list("GAPS") == ["a:9 absent 4"]
  expect server.list("GAPS 1 x") == ["x:5 unplanned 2"]
  expect server.list("GAPS 9 zz") == []
}

// As text, "a0:" would sort before "a:", and "10" before "9".
test "gaps that cost the same are in order of table and then key" {
  chunks = [sample("z 1 1", ["1|a0:1 a:10 a:9 a:-9 a:-10 B:1 a:9|"])]
  var server = Server.planned(chunks)
  server.deliver(chunks)
  expect server.list("GAPS 9").join(", ").replace(" unplanned 1", "")
    == "B:1, a:-10, a:-9, a:9, a:10, a0:1"
}
