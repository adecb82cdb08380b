import ./samples { department, inspections, permits, sample, Server, sites }

test "a record is held until everything that it leads to has arrived" {
  var server = Server.planned(department())
  server.deliver([inspections(), permits()])
  expect server.admitted() == []

  server.deliver([sites()])
  expect server.admitted().size == 6
}

test "a circle is admitted as one group, once its last member arrives" {
  var server = Server.planned(department())
  server.deliver([sites(), permits()])
  expect server.admitted() == ["sites:1", "permits:10"]

  server.deliver([inspections()])
  expect server.groups().sorted() == [
    ["inspections:20", "permits:11", "sites:2"],
    ["inspections:21"],
    ["permits:10"],
    ["sites:1"],
  ]
}

test "a whole circle waits if one member needs something else" {
  chunks = [sample("a 1 9", ["1|a:2|", "2|a:3|", "3|a:1 b:1|"]), sample("b 1 9", ["1||"])]
  var server = Server.planned(chunks)
  server.deliver(chunks[..1])
  expect server.admitted() == []

  server.deliver(chunks[1..])
  expect server.groups() == [["b:1"], ["a:1", "a:2", "a:3"]]
}

test "a record may refer to itself, or twice to another" {
  chunks = [sample("a 1 9", ["1|a:2 a:1 a:2|", "2|a:2|"])]
  var server = Server.planned(chunks)
  server.deliver(chunks)
  expect server.groups() == [["a:2"], ["a:1"]]
}
