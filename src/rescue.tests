import random
import ./chunk
import ./samples { body_of, example, sample, Server }

test "filling a gap puts the record behind it at the end of the feed" {
  var server = Server.planned(example())
  server.deliver(example())
  expect server.list("GAPS") == ["sites:7 absent 1"]
  expect server.ask("SHOW permits:12") == "OK stranded\tpermits:12\tsites:7\tShed"
  expect server.ask("SHOW sites:7") == "ERR no_record absent"

  expect server.supply(["sites:7||Unknown site"]) == "OK accepted"
  expect server.list("FEED 4")
    == ["5\t5\tsites:7\t\tUnknown site", "6\t6\tpermits:12\tsites:7\tShed"]
  expect server.list("BROKEN") == [] and server.list("GAPS") == []
  expect server.ask("STATUS") == "OK missing=0 arrived=2 admitted=6 held=0 stranded=0"
}

test "a supplied record may close a circle, be held, and be stranded with those that it rescued" {
  chunks = [
    sample("a 1 9", ["1|a:2|", "2|a:1 a:9|", "3|a:1 x:5|", "4|a:9 b:1|", "5|x:5|"]),
    sample("b 1 9", ["1||"]),
    sample("c 1 9", []),
  ]
  var server = Server.planned(chunks)
  server.deliver(chunks[..1])
  expect server.list("WANT 9") == ["b 1 9 0", "c 1 9 0"]
  expect server.supply(["b:1||Early"]) == "ERR not_gap b:1 awaited b 1 9"

  expect server.supply(["a:9|a:2|Found"]) == "OK accepted"
  expect server.groups() == [["a:1", "a:2", "a:9"]]
  expect server.ask("STATUS") == "OK missing=2 arrived=1 admitted=3 held=1 stranded=2"
  expect server.list("WANT 9") == ["b 1 9 1", "c 1 9 0"]
  expect server.list("BROKEN") == ["a:3 x:5 unplanned", "a:5 x:5 unplanned"]

  expect server.supply(["x:5|c:1|Found"]) == "OK accepted"
  expect server.list("BROKEN") == []
  expect server.list("WANT 9") == ["c 1 9 3", "b 1 9 1"]

  server.deliver(chunks[2..])
  expect server.list("GAPS 9") == ["c:1 absent 3"]
  expect server.list("BROKEN") == ["a:3 x:5 stranded", "a:5 x:5 stranded", "x:5 c:1 absent"]
  expect server.supply(["c:1||Stand-in"]) == "OK accepted"
  expect server.ask("STATUS") == "OK missing=1 arrived=2 admitted=7 held=1 stranded=0"
}

test "a circle stays stranded until its last gap is filled, and no longer" {
  (first, second) = each(("x:1", "x:2"), ("x:2", "x:1"))
  chunks = [sample("a 1 9", ["1|a:2 x:1|", "2|a:3|", "3|a:1 x:2|", "4|a:2|"])]
  var server = Server.planned(chunks)
  server.deliver(chunks)
  expect server.supply(["{first}|a:4|"]) == "OK accepted"
  expect server.list("GAPS 9") == ["{second} unplanned 5"]

  expect server.supply(["{second}||"]) == "OK accepted"
  expect server.groups() == [[second], ["a:1", "a:2", "a:3", "a:4", first]]
}

// A record that was rescued by mistake would be stranded again at once, so no reply would show it.
test "the search rescues no record that still leads to a gap" (seed: u32) {
  var rng = random.new(seed)
  lines = List.filled_by(20, key => {
    "a:{key}|{List.filled_by(rng.below(4), _ => "a:{rng.below(22)}").join(" ")}|"
  })

  var server = Server.planned([sample("b 1 1", [])])
  expect server.supply(lines[3..]) == "OK accepted"
  before = copy server.state
  supplied = chunk.parse_supply(body_of(lines[..3]))
  var draft = copy before
  draft.add_supply(supplied, "ann")

  expect server.supply(lines[..3]) == "OK accepted"
  for id in find_rescued(draft, before, supplied.map(line => line.id)) {
    expect server.state.is_admitted(id)
  }
}

test "a plan that covers a gap holds the records behind it, until the added chunk decides them" {
  first = sample("a 1 9", ["1|a:2|", "2|a:1 x:1|", "3|x:2|", "4|a:1 a:9|", "5|x:1 x:10|"])
  added = sample("x 1 9", ["1|a:1|"])
  var server = Server.planned([first])
  server.deliver([first])
  expect server.ask("STATUS") == "OK missing=0 arrived=1 admitted=0 held=0 stranded=5"

  expect server.send_plan([first, added]) == "OK 2"
  expect server.ask("STATUS") == "OK missing=1 arrived=1 admitted=0 held=3 stranded=2"
  expect server.list("WANT") == ["x 1 9 3"]
  expect server.list("BROKEN") == ["a:4 a:9 absent", "a:5 x:10 unplanned"]

  server.deliver([added])
  expect server.groups() == [["a:1", "a:2", "x:1"]]
  expect server.list("GAPS 9") == ["a:9 absent 1", "x:2 absent 1", "x:10 unplanned 1"]
}
