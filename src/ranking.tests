import ./samples { department, inspections, permits, sample, Server, sites }

test "every missing chunk is wanted, and none is once they have all arrived" {
  var server = Server.planned(department())
  expect server.list("WANT 9") == ["inspections 20 29 0", "permits 10 19 0", "sites 1 9 0"]

  server.deliver([inspections()])
  expect server.list("WANT 9") == ["permits 10 19 2", "sites 1 9 0"]

  server.deliver([permits()])
  expect server.list("WANT 9") == ["sites 1 9 4"]

  server.deliver([sites()])
  expect server.list("WANT") == []
}

test "records that wait through others count, once each" {
  chunks = [
    sample("a 1 9", ["1|x:1 x:2 x:3|", "2|x:1|", "3|y:1|", "4|a:3|", "5|a:3 a:4|"]),
    sample("x 1 9", []),
    sample("y 1 9", []),
  ]
  var server = Server.planned(chunks)
  server.deliver(chunks[..1])
  expect server.list("WANT 2") == ["y 1 9 3", "x 1 9 2"]
  expect server.list("WANT") == ["y 1 9 3"]
  expect server.list("WANT 2 x") == ["x 1 9 2"]
  expect server.list("WANT 2 a") == []
}

test "a record that can never be admitted waits on nothing" {
  chunks = [
    sample("a 1 9", ["1|x:1 z:1|", "2|a:1 x:1|", "3|y:1|"]),
    sample("x 1 9", []),
    sample("y 1 9", []),
  ]
  var server = Server.planned(chunks)
  server.deliver(chunks[..1])
  expect server.list("WANT 2") == ["y 1 9 1", "x 1 9 0"]
}
