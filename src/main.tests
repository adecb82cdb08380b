// These tests run the real main on a simulated network, disk and clock.
import tasks
import server/scenarios {
  set_disk_fault, checkpoint, close, kill, power_loss, send_sigterm, start, wait, write_bytes,
}
import /test/bodies { checksum_of, Chunk, plan_body }
import ./samples {
  additions, body_of, department, example, inspections, permits, sample, Server, sites,
}

with scenarios

const token = "0123456789abcdef0123456789abcdef"
const bobs_token = "fedcba9876543210fedcba9876543210"

const all_admitted = "OK missing=0 arrived=3 admitted=6 held=0 stranded=0"
const unrescued = "OK missing=0 arrived=2 admitted=4 held=0 stranded=1"
const rescued = "OK missing=0 arrived=2 admitted=6 held=0 stranded=0"

fn with_server(scenario: fn()) {
  tokens = "TOKENS=ann:{token},bob:{bobs_token}"
  scenarios.run(main, settings: [tokens, "--listen", "127.0.0.1:8090"], scenario)
}

// Sends text on the named connection, which stays open. Returns the reply, which is empty if there
// wasn't one.
fn send(connection: Str, text: Str) -> Text {
  write_bytes(connection, text, 10s).bytes().utf8_lossy().trim_suffix("\n")
}

fn ask(connection: Str, command: Str) -> Text { send(connection, "{command}\n") }

// Sends part of a request, which gets no reply.
fn send_part(connection: Str, text: Str) {
  reply = write_bytes(connection, text, 100ms)
  expect reply.bytes().is_empty() and not reply.is_closed()
}

// Listens for a moment, and sends nothing.
fn is_closed(connection: Str) -> Bool { write_bytes(connection, "", 100ms).is_closed() }

fn sign_in(connection: Str) { expect ask(connection, "AUTH {token}") == "OK ann" }

fn sign_in_as_bob(connection: Str) { expect ask(connection, "AUTH {bobs_token}") == "OK bob" }

fn send_plan(connection: Str, chunks: [Chunk]) -> Text {
  body = plan_body(chunks)
  send(connection, "PLAN {body.size}\n{body}")
}

fn send_chunk(connection: Str, chunk: Chunk) -> Text {
  send(connection, "CHUNK {chunk.id} {chunk.body.size}\n{chunk.body}")
}

fn supply(connection: Str, lines: [Text]) -> Text {
  body = body_of(lines)
  send(connection, "SUPPLY {checksum_of(body)} {body.size}\n{body}")
}

fn load_example(connection: Str) {
  sign_in(connection)
  expect send_plan(connection, example()) == "OK 2"
  for chunk in example() { expect send_chunk(connection, chunk) == "OK accepted" }
}

// Leaves both permits stranded, since the plan has no sites.
fn load_permits(connection: Str) {
  sign_in(connection)
  expect send_plan(connection, [permits()]) == "OK 1"
  expect send_chunk(connection, permits()) == "OK accepted"
  expect ask(connection, "GAPS") == "OK 1\nsites:1 unplanned 1"
}

// ## Signing in

test "nothing is run for a client without a token" {
  first_line = each("STATUS", "AUTH", "AUTH ", "AUTH ann", "AUTH {token}0")
  with_server(() => {
    body = plan_body(department())
    reply = write_bytes("stranger", "{first_line}\nPLAN {body.size}\n{body}", 1s)
    expect reply.bytes().starts_with("ERR denied ") and reply.is_closed()

    sign_in("a")
    expect ask("a", "STATUS").starts_with("ERR no_plan ")
  })
}

test "a refusal says the same whatever is saved, and however near the token was" {
  (line, refusal) = each(
    ("GET sites:1", "begin with AUTH and a token"),
    ("GET sites:3", "begin with AUTH and a token"),
    ("AUTH ann", "the token is wrong"),
    ("AUTH {token[..31]}", "the token is wrong"),
    ("AUTH {token[..31]}0", "the token is wrong"),
    ("AUTH {"z".repeat(32)}", "the token is wrong"),
  )
  with_server(() => {
    expect send("early", "{line}\nFEED 0\n") == "ERR denied {refusal}"
    sign_in("a")
    expect send_plan("a", department()) == "OK 3"
    expect send_chunk("a", sites()) == "OK accepted"
    expect send("late", "{line}\nFEED 0\n") == "ERR denied {refusal}"
  })
}

// ## Bad and odd requests

test "a bad line closes the connection, and what follows it isn't run" {
  line = each(
    "HELLO",
    "PLAN",
    "PLAN -1",
    "CHUNK a 9 1 0",
    "CHUNK sites 0 199999 big",
    "STATUS now",
    "WANT 0",
    "WANT 1001",
    "GAPS 0",
    "GAPS 1001",
    "GAPS 1 a:1",
    "SUPPLY 0",
    "SUPPLY abcd 0",
    "SUPPLIED 7",
    "SHOW",
    "FEED -1",
    "x".repeat(2_000),
  )
  with_server(() => {
    sign_in("a")
    reply = write_bytes("a", "{line}\nSTATUS\n", 1s)
    expect reply.bytes() == "ERR bad_request the command is unknown, or its arguments are wrong\n"
    expect reply.is_closed()
  })
}

test "a size over the limit closes the connection, and the sender is told the limit" {
  command = each("PLAN", "CHUNK sites 0 199999", "SUPPLY {checksum_of("")}")
  size =
    each("16777217", "016777217", "{1 << 32}", "{Int.max_value()}", "9".repeat(19), "1".repeat(900))
  with_server(() => {
    sign_in("a")
    reply = write_bytes("a", "{command} {size}\nSTATUS\n", 1s)
    expect reply.bytes().utf8_lossy() == "ERR bad_request the body is over the limit of 16 MiB\n"
    expect reply.is_closed()
  })
}

test "a chunk that's cut off leaves no trace, and a rejected one leaves the connection usable" {
  with_server(() => {
    sign_in("a")
    expect send_plan("a", department()) == "OK 3"
    expect send("a", "CHUNK sites 1 9 {sites().body.size}\n{sites().body[..20]}") == ""
    close("a")

    sign_in("b")
    expect send("b", "CHUNK sites 1 9 7\nSTATUS\n").starts_with("ERR checksum ")
    expect send_chunk("b", sites()) == "OK accepted"
  })
}

test "before a plan, gaps can't be listed or filled, and the connection stays usable" {
  with_server(() => {
    sign_in("a")
    expect supply("a", ["x:1||Early"]).starts_with("ERR no_plan ")
    for request in ["GAPS", "GAPS 9 x", "SHOW x:1", "SUPPLIED", "SUPPLIED x:1"] {
      expect ask("a", request).starts_with("ERR no_plan ")
    }
  })
}

test "a bad first line is refused before its size is, and a wrong body is told what it should match" {
  with_server(() => {
    for line in ["SUPPLY abcd 16777217", "CHUNK a 9 1 16777217"] {
      sign_in(line)
      reply = write_bytes(line, "{line}\n", 1s)
      expect reply.bytes() == "ERR bad_request the command is unknown, or its arguments are wrong\n"
      expect reply.is_closed()
    }

    sign_in("a")
    expect send_plan("a", [sample("a 1 9", [])]) == "OK 1"
    mismatch = "ERR checksum the body doesn't have the SHA-256 that the"
    expect send("a", "SUPPLY {checksum_of("")} 6\nx:1\t\t\n") == "{mismatch} request gives"
    expect send_chunk("a", sample("a 1 9", ["1||"])) == "{mismatch} plan gives"
    expect ask("a", "WANT 1 x") == "ERR unknown_table the plan has no such table"
    expect ask("a", "GAPS 1 x") == "OK 0"
  })
}

test "line ends, a checksum's case and a key's spelling are loose, and a record's data is exact" {
  chunk = Chunk { id: "a 1 9", body: "\u{feff}+1\ta:01  a:1\t x \r\n" }
  plan = "a\t1\t9\t{checksum_of(chunk.body).upper_ascii()}\r\n"
  with_server(() => {
    sign_in("a")
    expect send("a", "PLAN {plan.size}\n{plan}") == "OK 1"
    expect send_chunk("a", chunk) == "OK accepted"
    expect send("a", "GET a:001\r\n") == "OK a:1\ta:1 a:1\t x "
    expect ask("a", "WHY a:1") == "OK 3\na:1 admitted\na:1 admitted\na:1 admitted"
  })
}

// ## Time limits and shutdown

test "a connection is closed after 5 minutes of silence between requests, and no sooner" {
  with_server(() => {
    sign_in("a")
    wait(295s)
    expect send_plan("a", department()) == "OK 3"
    wait(295s)
    expect not is_closed("a")
    wait(10s)
    expect is_closed("a")
  })
}

test "a connection is closed after 30 s of silence within a request, and no sooner" {
  start_of_request = each("CHUNK sit", "CHUNK sites 1 9 {sites().body.size}\n", "PLAN 9\nsites")
  with_server(() => {
    sign_in("a")
    expect send_plan("a", department()) == "OK 3"
    send_part("a", start_of_request)
    wait(28s)
    expect not is_closed("a")
    wait(4s)
    expect is_closed("a")

    sign_in("b")
    expect ask("b", "STATUS") == "OK missing=3 arrived=0 admitted=0 held=0 stranded=0"
  })
}

test "a request has 10 minutes to arrive, however steadily it's sent" {
  is_in_time = each(true, false)
  with_server(() => {
    sign_in("a")
    expect send_plan("a", [sites()]) == "OK 1"
    body = sites().body
    send_part("a", "CHUNK sites 1 9 {body.size}\n")
    for at in 0..29 {
      wait(20s)
      send_part("a", body[at..at + 1])
    }

    // About 583 s have passed.
    if is_in_time {
      wait(10s)
      expect send("a", body[29..]) == "OK accepted"
    } else {
      wait(22s)
      expect is_closed("a")
    }

    sign_in("b")
    expect send_chunk("b", sites()) == if is_in_time { "OK duplicate" } else { "OK accepted" }
  })
}

test "a shutdown doesn't wait for an idle client" {
  with_server(() => {
    sign_in("a")
    expect send_plan("a", department()) == "OK 3"
    since = checkpoint()
    send_sigterm()
    expect since.exit_codes() == [0]
    expect checkpoint().at - since.at < 1_000
  })
}

// ## Reads that follow changes

test "what's wanted follows each new plan and each chunk" {
  with_server(() => {
    sign_in("a")
    expect ask("a", "WANT").starts_with("ERR no_plan ")
    expect send_plan("a", [sites()]) == "OK 1"
    expect ask("a", "WANT") == "OK 1\nsites 1 9 0"
    expect ask("a", "WANT 1 site").starts_with("ERR unknown_table ")
    expect send_plan("a", department()) == "OK 3"
    expect ask("a", "WANT") == "OK 1\ninspections 20 29 0"
    expect send_chunk("a", permits()) == "OK accepted"
    expect ask("a", "WANT") == "OK 1\nsites 1 9 2"
  })
}

test "an added table is wanted at once, and can't be dropped again" {
  (a, b, c) = (sample("a 1 9", []), sample("b 1 9", []), sample("c 1 9", []))
  with_server(() => {
    sign_in("a")
    expect send_plan("a", [a]) == "OK 1" and send_chunk("a", a) == "OK accepted"
    expect ask("a", "WANT") == "OK 0" and ask("a", "WANT 9 b").starts_with("ERR unknown_table ")
    expect send_plan("a", [a, b]) == "OK 2"
    expect ask("a", "WANT 9 b") == "OK 1\nb 1 9 0"
    expect send_plan("a", [a, c]).starts_with("ERR plan_fixed ")
    expect send_plan("a", [a, b, c]) == "OK 3"
  })
}

test "the gaps follow each chunk, whenever what's wanted was last asked" {
  with_server(() => {
    sign_in("a")
    expect ask("a", "GAPS").starts_with("ERR no_plan ")
    no_sites = sample("sites 1 9", [])
    expect send_plan("a", [no_sites, permits()]) == "OK 2"
    expect send_chunk("a", permits()) == "OK accepted"
    expect ask("a", "GAPS") == "OK 0"
    expect send_chunk("a", no_sites) == "OK accepted"
    expect ask("a", "WANT") == "OK 0"
    expect ask("a", "GAPS 9") == "OK 2\nsites:1 absent 1\nsites:2 absent 1"
  })
}

test "the gaps and what's wanted follow each supply" {
  chunks = [sample("a 1 9", ["1|x:1|"]), sample("b 1 9", []), sample("c 1 9", [])]
  with_server(() => {
    sign_in("a")
    expect send_plan("a", chunks) == "OK 3"
    expect send_chunk("a", chunks[0]) == "OK accepted"
    expect ask("a", "WANT") == "OK 1\nb 1 9 0" and ask("a", "GAPS") == "OK 1\nx:1 unplanned 1"
    expect supply("a", ["x:1|x:2|"]) == "OK accepted"
    expect ask("a", "GAPS") == "OK 1\nx:2 unplanned 2"
    expect supply("a", ["x:2|c:1|"]) == "OK accepted"
    expect ask("a", "WANT") == "OK 1\nc 1 9 3" and ask("a", "GAPS") == "OK 0"
  })
}

test "the other tests' server answers every read as this one does, with or without a plan" {
  has_plan = each(true, false)
  rankings: List<Text> = ["WANT", "WANT 9 sites", "WANT 9 x", "GAPS", "GAPS 9 sites", "GAPS 9 x"]
  lookups: List<Text> = ["GET permits:10", "SHOW permits:10", "WHY permits:10"]
  with_server(() => {
    sign_in("a")
    var stand_in = Server {}
    if has_plan {
      chunks = [sites(), permits()]
      expect send_plan("a", chunks) == stand_in.send_plan(chunks)
      expect send_chunk("a", sites()) == stand_in.send_chunk(sites())
    }

    for request in rankings + lookups + ["STATUS", "FEED 0", "BROKEN", "SUPPLIED"] {
      expect ask("a", request) == stand_in.ask(request)
    }
  })
}

// ## Races

test "when senders race, each chunk is accepted once and the circle still closes" {
  with_server(() => {
    sign_in("planner")
    expect send_plan("planner", department()) == "OK 3"
    chunks = department() + [sites()]
    for i in 0..4 { sign_in("sender-{i}") }
    replies = simulate(only: [], () => tasks.map_index(4, i => send_chunk("sender-{i}", chunks[i])))
    expect replies.sorted() == ["OK accepted", "OK accepted", "OK accepted", "OK duplicate"]
    expect ask("planner", "STATUS") == all_admitted
  })
}

test "senders that line up for a slow disk are all served, even if one hangs up or is refused" {
  chunks = List.filled_by(4, key => sample("n {key} {key}", ["{key}||note"]))
  with_server(() => {
    for name in ["quitter", "bungler", "0", "1"] { sign_in(name) }
    expect send_plan("0", chunks + [sites()]) == "OK 5"
    set_disk_fault(:slow(500ms))
    _ = simulate(
      only: [],
      () => tasks.all(
        () => {
          _ = write_bytes("quitter", "CHUNK sites 1 9 {sites().body.size}\n{sites().body}", 10ms)
          close("quitter")
        },
        () => {
          expect send_chunk("bungler", permits()).starts_with("ERR unknown_chunk ")
        },
        () => tasks.map_index(2, at => {
          for chunk in chunks[2 * at..2 * at + 2] {
            expect send_chunk("{at}", chunk) == "OK accepted"
          }
        }),
      ),
    )

    expect ask("0", "WANT 9 n") == "OK 0"
  })
}

test "senders that ask at once are never asked for what they've just sent" {
  with_server(() => {
    chunks = department()
    for chunk in chunks { sign_in(chunk.id) }
    expect send_plan(sites().id, chunks) == "OK 3"
    _ = simulate(only: [], () => tasks.map(chunks, chunk => {
      expect ask(chunk.id, "WANT 3").contains(chunk.id)
      expect send_chunk(chunk.id, chunk) == "OK accepted"
      wanted = ask(chunk.id, "WANT 3")
      expect wanted.starts_with("OK ") and not wanted.contains(chunk.id)
    }))

    expect ask(sites().id, "WANT 3") == "OK 0"
  })
}

test "when senders race to fill a gap, the one who is told so has filled it" {
  with_server(() => {
    load_example("ann")
    sign_in_as_bob("bob")
    sign_in("auditor")
    names: List<Text> = ["ann", "bob"]
    (replies, gaps) = simulate(
      only: [],
      () => tasks.all(
        () => tasks.map(names, name => supply(name, ["sites:7||From {name}"])),
        () => ask("auditor", "GAPS"),
      ),
    )

    expect replies.sorted() == ["ERR not_gap sites:7 admitted", "OK accepted"]
    expect gaps == "OK 0" or gaps == "OK 1\nsites:7 absent 1"
    winner = if replies[0] == "OK accepted" { "ann" } else { "bob" }
    expect ask("auditor", "SUPPLIED") == "OK 1\nsites:7 admitted {winner}"
    expect ask("auditor", "GET sites:7") == "OK sites:7\t\tFrom {winner}"
    expect ask("auditor", "GAPS") == "OK 0"
  })
}

test "when plans race to add different chunks, only one is added" {
  added = [sites(), inspections()]
  with_server(() => {
    load_permits("a")
    for chunk in added { sign_in(chunk.id) }
    replies =
      simulate(only: [], () => tasks.map(added, chunk => send_plan(chunk.id, [permits(), chunk])))
    (winner, waiting) = if replies[0] == "OK 2" { (sites().id, 2) } else { (inspections().id, 0) }
    expect replies.sorted()
      == ["ERR plan_fixed chunks have arrived, so the plan must still list {winner}", "OK 2"]
    expect ask("a", "WANT 9") == "OK 1\n{winner} {waiting}"
  })
}

test "when a new plan races with the first chunk, only one of them wins" {
  with_server(() => {
    sign_in("planner")
    expect send_plan("planner", department()) == "OK 3"
    sign_in("sender")
    (planned, sent) = simulate(only: [], () => {
      tasks.all(() => send_plan("planner", [permits()]), () => send_chunk("sender", sites()))
    })

    plan_won = planned == "OK 1" and sent.starts_with("ERR unknown_chunk ")
    chunk_won = planned.starts_with("ERR plan_fixed ") and sent == "OK accepted"
    expect plan_won or chunk_won
  })
}

test "when a supply races with a plan that would cover its key, only one of them wins" {
  with_server(() => {
    sign_in("planner")
    expect send_plan("planner", [permits()]) == "OK 1"
    sign_in("sender")
    (planned, supplied) = simulate(only: [], () => {
      tasks.all(() => send_plan("planner", department()), () => supply("sender", ["sites:1||"]))
    })

    plan_won = planned == "OK 3" and supplied == "ERR not_gap sites:1 awaited sites 1 9"
    supply_won = planned.starts_with("ERR plan_fixed ") and supplied == "OK accepted"
    expect plan_won or supply_won
  })
}

test "when a supply races with an added chunk for the same gap, only one of them closes it" {
  with_server(() => {
    load_permits("planner")
    sign_in("sender")
    (planned, supplied) = simulate(only: [], () => {
      tasks.all(() => send_plan("planner", department()), () => supply("sender", ["sites:1||"]))
    })

    plan_won = planned == "OK 3" and supplied == "ERR not_gap sites:1 awaited sites 1 9"
    supply_won = planned.starts_with("ERR plan_fixed ") and supplied == "OK accepted"
    expect plan_won or supply_won
    expect ask("planner", "GAPS") == if plan_won { "OK 0" } else { "OK 1\nsites:2 unplanned 1" }
  })
}

// ## Restarts

test "a plan replaces the one before it, and survives a power failure" {
  with_server(() => {
    sign_in("a")
    expect ask("a", "STATUS") == "ERR no_plan send a PLAN first"
    expect send_plan("a", department()) == "OK 3"
    expect send_plan("a", [sites()]) == "OK 1"
    expect send("a", "PLAN 0\n") == "ERR malformed it has no chunks"

    power_loss()
    start([])
    sign_in("b")
    expect ask("b", "STATUS") == "OK missing=1 arrived=0 admitted=0 held=0 stranded=0"
  })
}

test "added chunks outlast a power failure, and their records join the end of the feed" {
  with_server(() => {
    load_example("a")
    expect send_plan("a", example() + additions()) == "OK 4"
    expect send_chunk("a", additions()[0]) == "OK accepted"

    power_loss()
    start([])
    sign_in("b")
    expect ask("b", "STATUS") == "OK missing=1 arrived=3 admitted=5 held=1 stranded=2"
    expect ask("b", "WANT") == "OK 1\npermits 20 29 1"
    expect ask("b", "GAPS") == "OK 1\nsites:7 absent 2"
    expect send_chunk("b", additions()[1]) == "OK accepted"
    expect ask("b", "FEED 4").lines() == [
      "OK 3",
      "5\t5\tinspections:2\tpermits:10\tFailed",
      "6\t6\tpermits:20\tsites:1\tPorch",
      "7\t7\tinspections:1\tpermits:20\tPassed",
    ]
    expect ask("b", "WANT") == "OK 0"
  })
}

test "a supply outlasts a power failure, another sender, and its chunk being sent again" {
  with_server(() => {
    load_example("a")
    expect supply("a", ["sites:7||Unknown site"]) == "OK accepted"

    power_loss()
    start([])
    sign_in_as_bob("b")
    expect supply("b", ["sites:7||Unknown site"]) == "OK duplicate"
    expect ask("b", "SUPPLIED") == "OK 1\nsites:7 admitted ann"
    expect send_chunk("b", example()[1]) == "OK duplicate"
    expect ask("b", "GET sites:7") == "OK sites:7\t\tUnknown site"
    expect supply("b", ["sites:7||Other"]) == "ERR not_gap sites:7 admitted"
    expect supply("b", ["sites:7||Unknown site", "sites:8||New"]) == "OK accepted"
    expect ask("b", "SUPPLIED sites:7") == "OK 1\nsites:8 admitted bob"
  })
}

test "records that a supply has rescued are still held after a kill, and go in with their chunk" {
  a = sample("a 1 9", ["1|x:1|one", "2|a:1 a:3|two", "3|a:2|three", "4|a:1 a:9|four"])
  b = sample("b 1 9", ["1||late"])
  with_server(() => {
    sign_in("a")
    expect send_plan("a", [a, b]) == "OK 2" and send_chunk("a", a) == "OK accepted"
    expect supply("a", ["x:1|b:1|found"]) == "OK accepted"

    kill()
    start([])
    sign_in("b")
    expect ask("b", "STATUS") == "OK missing=1 arrived=1 admitted=0 held=4 stranded=1"
    expect ask("b", "WANT") == "OK 1\nb 1 9 4"
    expect ask("b", "GAPS 9") == "OK 1\na:9 absent 1"
    expect ask("b", "SUPPLIED") == "OK 1\nx:1 held ann"
    expect send_chunk("b", b) == "OK accepted"
    expect ask("b", "FEED 0").lines() == [
      "OK 5",
      "1\t1\tb:1\t\tlate",
      "2\t2\tx:1\tb:1\tfound",
      "3\t3\ta:1\tx:1\tone",
      "4\t5\ta:2\ta:1 a:3\ttwo",
      "5\t5\ta:3\ta:2\tthree",
    ]
    expect ask("b", "BROKEN") == "OK 1\na:4 a:9 absent"
  })
}

test "a circle that a long search has been round goes in whole, with or without a restart" {
  restarts = each(true, false)
  links = List.filled_by(100, key => "{key}|a:{key + 1} a:{max(key - 1, 0)}|")
  (most, rest) = (sample("a 0 99", links.reversed()), sample("a 100 100", ["100|a:99|"]))
  with_server(() => {
    sign_in("a")
    expect send_plan("a", [most, rest]) == "OK 2"
    expect send_chunk("a", most) == "OK accepted"
    if restarts {
      power_loss()
      start([])
    }

    sign_in("b")
    expect send_chunk("b", rest) == "OK accepted"
    expect ask("b", "FEED 0").starts_with("OK 101\n1\t101\ta:0\t")
  })
}

// ## Disk faults and crashes

test "a chunk that can't be saved is still wanted, and can be sent again" {
  with_server(() => {
    sign_in("a")
    expect send_plan("a", [sites()]) == "OK 1"
    set_disk_fault(:full)
    expect send_chunk("a", sites()).starts_with("ERR down ")
    expect ask("a", "WANT") == "OK 1\nsites 1 9 0"

    set_disk_fault(:ok)
    expect send_chunk("a", sites()) == "OK accepted"
  })
}

// The search from x:2 goes down the whole chain, and leaves leads which say that x:1 is admitted.
test "a long search misleads no later one if its chunk isn't saved" {
  chain = sample("a 0 99", List.filled_by(99, key => "{key}|a:{key + 1}|") + ["99|z:1 x:1|"])
  (x, z) = (sample("x 1 2", ["1||", "2|a:0|"]), sample("z 1 1", ["1||"]))
  with_server(() => {
    sign_in("a")
    expect send_plan("a", [chain, x, z]) == "OK 3"
    expect send_chunk("a", chain) == "OK accepted"
    set_disk_fault(:full)
    expect send_chunk("a", x).starts_with("ERR down ")
    set_disk_fault(:ok)
    expect send_chunk("a", z) == "OK accepted"
    expect ask("a", "STATUS") == "OK missing=1 arrived=2 admitted=1 held=100 stranded=0"
  })
}

// The tests from here on run many times, with a crash, a power loss or a bad disk at each write and
// sync in turn.
test "whatever fails, a chunk takes effect whole or not at all, and an accepted one is kept" {
  set_time_limit(120s)
  with_server(() => {
    sign_in("sender")
    expect send_plan("sender", department()) == "OK 3"
    for chunk in [sites(), permits()] { expect send_chunk("sender", chunk) == "OK accepted" }
    reply = simulate(() => send_chunk("sender", inspections()))

    sign_in("reader")
    status = ask("reader", "STATUS")
    was_dropped = status == "OK missing=1 arrived=2 admitted=2 held=2 stranded=0"
    expect status == all_admitted or (was_dropped and reply != "OK accepted")
    sign_in("retry")
    expect send_chunk("retry", inspections())
      == if was_dropped { "OK accepted" } else { "OK duplicate" }

    feed = ask("reader", "FEED 0")
    power_loss()
    start([])
    sign_in("later")
    expect ask("later", "STATUS") == all_admitted
    expect ask("later", "FEED 0") == feed
  })
}

test "whatever fails, a supply and its rescues take effect together, and an accepted one is kept" {
  set_time_limit(120s)
  with_server(() => {
    load_example("sender")
    reply = simulate(() => supply("sender", ["sites:7||Unknown site"]))

    sign_in_as_bob("retry")
    status = ask("retry", "STATUS")
    was_dropped = status == unrescued
    expect status == rescued or (was_dropped and reply != "OK accepted")
    expect supply("retry", ["sites:7||Unknown site"])
      == if was_dropped { "OK accepted" } else { "OK duplicate" }

    power_loss()
    start([])
    sign_in("later")
    expect ask("later", "STATUS") == rescued
    expect ask("later", "SUPPLIED")
      == "OK 1\nsites:7 admitted {if was_dropped { "bob" } else { "ann" }}"
  })
}

test "whatever fails, a plan and its rescues take effect together, and an accepted one is kept" {
  set_time_limit(120s)
  extended = "OK missing=2 arrived=1 admitted=0 held=2 stranded=0"
  with_server(() => {
    load_permits("planner")
    reply = simulate(() => send_plan("planner", department()))

    sign_in("retry")
    status = ask("retry", "STATUS")
    was_dropped = status == "OK missing=0 arrived=1 admitted=0 held=0 stranded=2"
    expect status == extended or (was_dropped and reply != "OK 3")
    expect send_plan("retry", department()) == "OK 3"

    power_loss()
    start([])
    sign_in("later")
    expect ask("later", "STATUS") == extended
    for chunk in [sites(), inspections()] { expect send_chunk("later", chunk) == "OK accepted" }
    expect ask("later", "STATUS") == all_admitted
  })
}
