import ./samples { sample, Server }

test "a reference to a key that doesn't exist is broken only once its chunk has arrived" {
  key = each(10, 15, 19)
  chunks = [sample("a 1 9", ["1|b:{key}|"]), sample("b 10 19", ["11||"]), sample("b 20 29", [])]
  var server = Server.planned(chunks)
  server.deliver([chunks[0], chunks[2]])
  expect server.list("BROKEN") == []

  server.deliver([chunks[1]])
  expect server.list("BROKEN") == ["a:1 b:{key} absent"]
}

test "a reference that no chunk covers is broken at once" {
  target = each("b:9", "b:20", "b:40", "B:10", "c:10", "b:-9223372036854775808")
  chunks = [sample("a 1 9", ["1|b:10 {target}|"]), sample("b 10 19", []), sample("b 30 39", [])]
  var server = Server.planned(chunks)
  server.deliver(chunks[..1])
  expect server.list("BROKEN") == ["a:1 {target} unplanned"]
}

test "a broken reference strands its circle, and whatever leads there, then or later" {
  chunks = [
    sample("a 1 9", ["1|a:2|", "2|a:1 b:2 a:4|", "3|a:1|", "4||"]),
    sample("b 1 9", []),
    sample("c 1 9", ["1|a:3|", "2|a:4|"]),
  ]
  var server = Server.planned(chunks)
  server.deliver(chunks)
  expect server.admitted() == ["a:4", "c:2"]
  expect server.list("BROKEN") == [
    "a:1 a:2 stranded",
    "a:2 a:1 stranded",
    "a:2 b:2 absent",
    "a:3 a:1 stranded",
    "c:1 a:3 stranded",
  ]
  expect server.ask("STATUS") == "OK missing=0 arrived=3 admitted=2 held=0 stranded=4"
}

test "a stranded record's other references are listed as they break, each once" {
  chunks = [sample("a 1 9", ["1|b:1 z:1 b:1|"]), sample("b 1 9", [])]
  var server = Server.planned(chunks)
  server.deliver(chunks[..1])
  expect server.list("BROKEN") == ["a:1 z:1 unplanned"]

  server.deliver(chunks[1..])
  expect server.list("BROKEN") == ["a:1 b:1 absent", "a:1 z:1 unplanned"]
}
