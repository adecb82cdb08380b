// Runs the built server at its largest sizes, with real sockets and a real kill.
import tasks
import ./bodies { Chunk }
import ./harness { check, Client, Setup, table_of, with_server }

const circle_size = 120_000
const circle_chunk_size = 1_000

// The most records in the most bytes. Each refers into the circle, and the first to a gap as well.
fn largest_chunk() -> Chunk {
  var body = "0\tcircle:0 empty:0\t"
  for key in 1..100_000 { body.add("\n{key}\tcircle:{key}\t{"x".repeat(140)}") }
  Chunk { id: "large 0 99999", body: body + "x".repeat((16 << 20) - body.size) }
}

fn circle() -> List<Chunk> {
  table_of("circle", circle_size, circle_chunk_size, key => {
    "circle:{(key + 1) % circle_size}\tlink {key}"
  })
}

fn empty_chunk(table: Str, key: Int) -> Chunk { Chunk { id: "{table} {key} {key}", body: "" } }

// As many chunks as a plan may have.
fn largest_plan() -> List<Chunk> {
  filled = [largest_chunk()] + circle()
  filled + List.filled_by(100_000 - filled.size, key => empty_chunk("empty", key))
}

// Reads the whole feed, and checks that it has the circle as one group, and then the rest singly.
fn check_feed(edit client: Client) {
  var position = 0, ids = Set<Text>()
  loop {
    page = client.list("FEED {position}")
    if page.is_empty() { break }
    for line in page {
      position += 1
      fields = line.split('\t').list()
      check("{fields[0]} {fields[1]}", "{position} {max(position, circle_size)}")
      check(fields[2].cut(':').0, if position <= circle_size { "circle" } else { "large" })
      ids.add(fields[2])
    }
  }

  check("{ids.size}", "{circle_size + 99_999}")
}

// One record or chunk over the limit is refused, and leaves no trace.
fn check_refusals(edit client: Client, plan: [Chunk]) {
  body = List.filled_by(100_001, key => "{key}\t\t\n").join("")
  crowded = Chunk { id: "crowded 0 100000", body }
  client.plan([crowded])
  check(client.send_chunk(crowded), "ERR malformed it has over 100000 records")
  check(client.send_plan(plan + [crowded]), "ERR malformed it has over 100000 chunks")
  check(client.ask("STATUS"), "OK missing=1 arrived=0 admitted=0 held=0 stranded=0")
}

// The most records in the most bytes, in a chain that leads to another gap.
fn largest_supply() -> Text {
  var body = "empty:0\tfound:1\t"
  for key in 1..100_000 {
    body.add("\nfound:{key}\tfound:{key + 1}\t{"x".repeat(135)}")
  }

  body + "x".repeat((16 << 20) - body.size)
}

// Each of 500 supplies rescues 20 of the records that were supplied with 527 gaps among them.
fn check_small_supplies(edit client: Client) {
  lines = List.filled_by(10_540, key => "orphan:{key}\tlarge:{key} lost:{key % 527}\t\n")
  check(client.supply(lines.join("")), "OK accepted")
  started = Clock.monotonic()
  for key in 0..500 {
    check(client.supply("lost:{key}\t\tStand-in\n"), "OK accepted")
  }

  if Clock.monotonic() - started > 60s { panic("500 small supplies took over a minute") }
  check(client.list("GAPS").join(""), "lost:500 unplanned 20")
  check(client.ask("STATUS"), "OK missing=99878 arrived=122 admitted=330501 held=0 stranded=540")
}

// Fixes a plan of two chunks, which strands all of the largest, and then adds the rest.
fn check_largest_addition(edit client: Client, plan: [Chunk]) {
  first = [largest_chunk(), empty_chunk("empty", 0)]
  client.plan(first)
  client.deliver(first)

  too_large = plan + [empty_chunk("extra", 0)]
  check(client.send_plan(too_large), "ERR malformed it has over 100000 chunks")
  check(client.ask("STATUS"), "OK missing=0 arrived=2 admitted=0 held=0 stranded=100000")
  check(client.send_plan(plan), "OK 100000")
  check(client.ask("STATUS"), "OK missing=99998 arrived=2 admitted=0 held=99999 stranded=1")
}

// README.md's way out for a fixed plan's chunk that has one record too many.
fn check_crowded_chunk(edit client: Client) {
  most = List.filled_by(100_000, key => "{key}\t\tx\n").join("")
  rest = "100000\t\tx\n"
  permits = Chunk { id: "p 1 9", body: "1\tsites:100000\tx\n" }
  crowded = Chunk { id: "sites 0 199999", body: most + rest }
  client.plan([permits, crowded])
  client.deliver([permits])
  check(client.send_chunk(crowded), "ERR malformed it has over 100000 records")
  split = [
    Chunk { id: "sites 0 99999", body: most },
    Chunk { id: "sites 100000 199999", body: rest },
  ]
  check(
    client.send_plan([permits] + split),
    "ERR plan_fixed chunks have arrived, so the plan must still list sites 0 199999",
  )

  trimmed = Chunk { ..crowded, body: most }
  client.plan([permits, trimmed])
  client.deliver([trimmed])
  check(client.list("BROKEN").join(""), "p:1 sites:100000 absent")
  check(client.supply("sites:{rest}"), "OK accepted")
  check(client.ask("STATUS"), "OK missing=0 arrived=2 admitted=100002 held=0 stranded=0")

  // The reply isn't lost behind a body that the server never reads.
  check(
    client.supply("x".repeat(20_000_000)),
    "ERR bad_request the body is over the limit of 16 MiB",
  )
}

fn main() {
  with_server(Setup { folder: "crowded" }, (_, client) => check_crowded_chunk(edit client))

  plan = largest_plan()
  with_server(Setup {}, (server, client) => {
    check_refusals(edit client, plan)
    check(client.send_plan(plan), "OK 100000")
    check_largest_addition(edit client, plan)
    check(client.list("WANT").join(""), "circle 1000 1999 1000")

    // Many senders bring all of the circle but its first chunk at once, and then the server is
    // killed.
    _ = tasks.map(circle()[1..], chunk => {
      var sender = server.connect()
      sender.deliver([chunk])
    })
  })

  with_server(Setup {}, (_, client) => {
    check(
      client.list("WANT 2").join(", "),
      "circle 0 999 {circle_size - 1_000 + 99_999}, empty 1 1 0",
    )
    client.deliver(circle()[..1])
    check(client.ask("STATUS"), "OK missing=99878 arrived=122 admitted=219999 held=0 stranded=1")
    check(client.list("BROKEN").join(""), "large:0 empty:0 absent")
    check_feed(edit client)

    crowded = List.filled_by(100_001, key => "found:{key}\t\t\n").join("")
    check(client.supply(crowded), "ERR malformed it has over 100000 records")
    check(client.supply(largest_supply()), "OK accepted")
  })

  with_server(Setup {}, (server, client) => {
    check(client.supply(largest_supply()), "OK duplicate")
    check(client.list("GAPS 1000").join(""), "found:100000 unplanned 100001")
    check(client.supply("found:100000\t\t\n"), "OK accepted")
    check(client.list("SUPPLIED found:99999").join(""), "found:100000 admitted test")
    check_small_supplies(edit client)

    server.stop_cleanly()
  })
}
