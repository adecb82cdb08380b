// Runs the built server at its largest sizes, with real sockets and a real kill. This starts in an
// empty folder, with the program's path in PROGRAM and a free port in PORT.
import exec
import net
import settings
import tasks
import ./harness { check, Client, plan_line, start }

const circle_size = 120_000
const circle_chunk_size = 1_000

// The most records in the most bytes. Each refers into the circle, and the first to a gap as well.
fn largest_chunk() -> Text {
  var body = "0\tcircle:0 empty:0\t"
  for key in 1..100_000 { body.add("\n{key}\tcircle:{key}\t{"x".repeat(140)}") }
  body + "x".repeat((16 << 20) - body.size)
}

// Returns each chunk's body by its id. There are as many as a plan may have.
fn make_chunks() -> Map<Text, Text> {
  var chunks = Map<Text, Text>()
  chunks["large 0 99999"] = largest_chunk()
  for first in 0..circle_size by circle_chunk_size {
    var body = ""
    for key in first..first + circle_chunk_size {
      body.add("{key}\tcircle:{(key + 1) % circle_size}\tlink {key}\n")
    }

    chunks["circle {first} {first + circle_chunk_size - 1}"] = body
  }

  for key in 0..100_000 - chunks.size { chunks["empty {key} {key}"] = "" }
  chunks
}

// Reads the whole feed, and checks that it has the circle as one group, and then the rest singly.
fn check_feed(edit client: Client) {
  var position = 0, ids = Set<Text>()
  loop {
    page = client.list("FEED {position}")
    if page.is_empty() { break }
    for line in page {
      position += 1
      fields = line.split('\t').list()
      check("{fields[0]} {fields[1]}", "{position} {max(position, circle_size)}")
      check(fields[2].cut(':').0, if position <= circle_size { "circle" } else { "large" })
      ids.add(fields[2])
    }
  }

  check("{ids.size}", "{circle_size + 99_999}")
}

// One record or chunk over the limit is refused, and leaves no trace.
fn check_refusals(edit client: Client, largest_plan: Str) {
  crowded = List.filled_by(100_001, key => "{key}\t\t\n").join("")
  line = plan_line("crowded 0 100000", crowded)
  check(client.send("PLAN", line), "OK 1")
  check(client.send("CHUNK crowded 0 100000", crowded), "ERR malformed it has over 100000 records")
  check(client.send("PLAN", largest_plan + line), "ERR malformed it has over 100000 chunks")
  check(client.ask("STATUS"), "OK missing=1 arrived=0 admitted=0 held=0 stranded=0")
}

// The most records in the most bytes, in a chain that leads to another gap.
fn largest_supply() -> Text {
  var body = "empty:0\tfound:1\t"
  for key in 1..100_000 {
    body.add("\nfound:{key}\tfound:{key + 1}\t{"x".repeat(135)}")
  }

  body + "x".repeat((16 << 20) - body.size)
}

// Each of 500 supplies rescues 20 of the records that were supplied with 527 gaps among them.
fn check_small_supplies(edit client: Client) {
  lines = List.filled_by(10_540, key => "orphan:{key}\tlarge:{key} lost:{key % 527}\t\n")
  check(client.supply(lines.join("")), "OK accepted")
  started = Clock.monotonic()
  for key in 0..500 {
    check(client.supply("lost:{key}\t\tStand-in\n"), "OK accepted")
  }

  if Clock.monotonic() - started > 60s { panic("500 small supplies took over a minute") }
  check(client.list("GAPS").join(""), "lost:500 unplanned 20")
  check(client.ask("STATUS"), "OK missing=99878 arrived=122 admitted=330501 held=0 stranded=540")
}

// Fixes a plan of two chunks, which strands all of the largest, and then adds the rest.
fn check_largest_addition(edit client: Client, chunks: Map<Text, Text>, largest_plan: Str) {
  first: List<Text> = ["large 0 99999", "empty 0 0"]
  check(client.send("PLAN", first.map(id => plan_line(id, chunks[id])).join("")), "OK 2")
  for id in first { check(client.send("CHUNK {id}", chunks[id]), "OK accepted") }

  too_large = largest_plan + plan_line("extra 0 0", "")
  check(client.send("PLAN", too_large), "ERR malformed it has over 100000 chunks")
  check(client.ask("STATUS"), "OK missing=0 arrived=2 admitted=0 held=0 stranded=100000")
  check(client.send("PLAN", largest_plan), "OK 100000")
  check(client.ask("STATUS"), "OK missing=99998 arrived=2 admitted=0 held=99999 stranded=1")
}

// README.md's way out for a fixed plan's chunk that has one record too many.
fn check_crowded_chunk(port: net.Port) {
  server = start(port, "crowded")
  var client = Client.connect(port)
  most = List.filled_by(100_000, key => "{key}\t\tx\n").join("")
  (rest, permit) = ("100000\t\tx\n", "1\tsites:100000\tx\n")
  permits = plan_line("p 1 9", permit)
  check(client.send("PLAN", permits + plan_line("sites 0 199999", most + rest)), "OK 2")
  check(client.send("CHUNK p 1 9", permit), "OK accepted")
  check(
    client.send("CHUNK sites 0 199999", most + rest),
    "ERR malformed it has over 100000 records",
  )
  split = permits + plan_line("sites 0 99999", most) + plan_line("sites 100000 199999", rest)
  check(
    client.send("PLAN", split),
    "ERR plan_fixed chunks have arrived, so the plan must still list sites 0 199999",
  )

  check(client.send("PLAN", permits + plan_line("sites 0 199999", most)), "OK 2")
  check(client.send("CHUNK sites 0 199999", most), "OK accepted")
  check(client.list("BROKEN").join(""), "p:1 sites:100000 absent")
  check(client.supply("sites:{rest}"), "OK accepted")
  check(client.ask("STATUS"), "OK missing=0 arrived=2 admitted=100002 held=0 stranded=0")

  // The reply isn't lost behind a body that the server never reads.
  check(
    client.supply("x".repeat(20_000_000)),
    "ERR bad_request the body is over the limit of 16 MiB",
  )
  _ = exec.stop(server, :kill, 10s)
}

fn main() {
  port = settings.port("PORT") else panic("PORT isn't set")
  check_crowded_chunk(port)

  chunks = make_chunks()
  plan = chunks.map((id, body) => plan_line(id, body)).join("")

  first_server = start(port)
  var client = Client.connect(port)
  check_refusals(edit client, plan)
  check(client.send("PLAN", plan), "OK 100000")
  check_largest_addition(edit client, chunks, plan)
  check(client.list("WANT").join(""), "circle 1000 1999 1000")

  // Many senders bring all of the circle but its first chunk at once, and then the server is
  // killed.
  late = "circle 0 999"
  early = chunks.keys().filter(id => id.starts_with("circle ") and id != late)
  _ = tasks.map(early, id => {
    var sender = Client.connect(port)
    check(sender.send("CHUNK {id}", chunks[id]), "OK accepted")
  })

  _ = exec.stop(first_server, :kill, 10s)

  second_server = start(port)
  client = Client.connect(port)
  check(client.list("WANT 2").join(", "), "{late} {circle_size - 1_000 + 99_999}, empty 1 1 0")
  check(client.send("CHUNK {late}", chunks[late]), "OK accepted")
  check(client.ask("STATUS"), "OK missing=99878 arrived=122 admitted=219999 held=0 stranded=1")
  check(client.list("BROKEN").join(""), "large:0 empty:0 absent")
  check_feed(edit client)

  crowded = List.filled_by(100_001, key => "found:{key}\t\t\n").join("")
  check(client.supply(crowded), "ERR malformed it has over 100000 records")
  check(client.supply(largest_supply()), "OK accepted")
  _ = exec.stop(second_server, :kill, 10s)

  third_server = start(port)
  client = Client.connect(port)
  check(client.supply(largest_supply()), "OK duplicate")
  check(client.list("GAPS 1000").join(""), "found:100000 unplanned 100001")
  check(client.supply("found:100000\t\t\n"), "OK accepted")
  check(client.list("SUPPLIED found:99999").join(""), "found:100000 admitted test")
  check_small_supplies(edit client)

  if exec.stop(third_server, :term, 30s) is not :exited(0) { panic("it didn't stop cleanly") }
}
