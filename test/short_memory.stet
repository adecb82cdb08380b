// Fills the built server's memory, and checks that requests still get replies.
import exec
import ./bodies { Chunk }
import ./harness { check, Client, permits, reject_reply, Server, Setup, sites, with_server }

fn small_server(folder: Str) -> Setup {
  Setup { folder, settings: [exec.EnvVar { name: "STET_MEMORY", value: "200M" }] }
}

fn large_record() -> Text { "large:0\t\t{"x".repeat(15 << 20)}" }

// Sends chunks until one gets `down`, and returns how many were accepted.
fn fill(edit client: Client, chunks: [Chunk]) -> Int {
  for accepted, chunk in chunks {
    reply = client.send_chunk(chunk)
    if reply.starts_with("ERR down ") { return accepted }
    check(reply, "OK accepted")
  }

  panic("memory never ran short")
}

fn blames_memory(reply: Str) -> Bool { reply.starts_with("ERR down ") and reply.contains("memory") }

// For a change to every record, which can't fit.
fn check_down(reply: Str) {
  if not blames_memory(reply) { reject_reply(reply, "a `down` that names memory") }
}

fn check_answer_or_down(server: Server, request: Str, answer: [Text]) {
  var client = server.connect()
  reply = client.ask(request)
  if blames_memory(reply) { return }
  check(reply, answer[0])
  for line in answer[1..] { check(client.read(), line) }
}

// `count` of the permits have been accepted, and have filled the memory.
fn check_requests(server: Server, chunks: [Chunk], are_held: Bool, count: Int, status: Str) {
  large = large_record()
  check_answer_or_down(server, "GET large:0", ["OK {large}"])
  check_answer_or_down(server, "SHOW large:0", ["OK admitted\t{large}"])
  check_answer_or_down(server, "FEED 0", ["OK 1", "1\t1\t{large}"])

  var client = server.connect()
  if are_held {
    check_answer_or_down(server, "WANT", ["OK 1", "sites 0 999 {count}"])
    check_down(client.send_chunk(sites()[0]))
  } else {
    check_answer_or_down(server, "GAPS", ["OK 1", "sites:0 unplanned {count / 1_000}"])
    check_down(client.supply(List.filled_by(1_000, key => "sites:{key}\t\tx\n").join("")))
    check_down(client.send_plan(sites() + chunks))
  }

  client = server.connect()
  check(client.ask("STATUS"), status)
}

// The permits are held if the sites are planned, and are otherwise stranded.
fn check_before_and_after_restart(chunks: [Chunk], are_held: Bool) {
  setup = small_server("data-{are_held}")
  (count, status) = with_server(setup, (server, client) => {
    client.plan(if are_held { sites() + chunks } else { copy chunks })
    check(client.supply(large_record()), "OK accepted")
    accepted = 5_000 * fill(edit client, chunks)
    when_full = client.ask("STATUS")
    check_requests(server, chunks, are_held, accepted, when_full)
    (accepted, when_full)
  })

  with_server(setup, (server, _) => check_requests(server, chunks, are_held, count, status))
}

fn main() {
  chunks = permits(2_000_000, 5_000)
  for are_held in [true, false] { check_before_and_after_restart(chunks, are_held) }
}
