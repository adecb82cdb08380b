// Fills the built server's memory, and checks that requests still get replies.
import exec
import net
import settings
import ./bodies { Chunk }
import ./harness { check, Client, permits, sites, start }

fn start_small(port: net.Port, folder: Str) -> exec.Child {
  start(port, folder, [exec.EnvVar { name: "STET_MEMORY", value: "200M" }])
}

// Sends chunks until one gets `down`, and returns how many were accepted.
fn fill(edit client: Client, chunks: [Chunk]) -> Int {
  for accepted, chunk in chunks {
    reply = client.send_chunk(chunk)
    if reply.starts_with("ERR down ") { return accepted }
    check(reply, "OK accepted")
  }

  panic("memory never ran short")
}

fn blames_memory(reply: Str) -> Bool { reply.starts_with("ERR down ") and reply.contains("memory") }

// For a change to every record, which can't fit.
fn check_down(reply: Str) {
  if not blames_memory(reply) { check(reply, "ERR down, for want of memory") }
}

fn check_answer_or_down(port: net.Port, request: Str, answer: [Text]) {
  var client = Client.connect(port)
  reply = client.ask(request)
  if blames_memory(reply) { return }
  check(reply, answer[0])
  for line in answer[1..] { check(client.read(), line) }
}

// The permits are held if the sites are planned, and are otherwise stranded.
fn check_ranking(port: net.Port, chunks: [Chunk], are_held: Bool) {
  folder = "data-{are_held}"
  var server = start_small(port, folder), client = Client.connect(port)
  client.plan(if are_held { sites() + chunks } else { copy chunks })
  large = "large:0\t\t{"x".repeat(15 << 20)}"
  check(client.supply(large), "OK accepted")
  count = 5_000 * fill(edit client, chunks)
  status = client.ask("STATUS")

  for restarts in [false, true] {
    if restarts {
      _ = exec.stop(server, :kill, 10s)
      server = start_small(port, folder)
    }

    check_answer_or_down(port, "GET large:0", ["OK {large}"])
    check_answer_or_down(port, "SHOW large:0", ["OK admitted\t{large}"])
    check_answer_or_down(port, "FEED 0", ["OK 1", "1\t1\t{large}"])

    client = Client.connect(port)
    if are_held {
      check_answer_or_down(port, "WANT", ["OK 1", "sites 0 999 {count}"])
      check_down(client.send_chunk(sites()[0]))
    } else {
      check_answer_or_down(port, "GAPS", ["OK 1", "sites:0 unplanned {count / 1_000}"])
      check_down(client.supply(List.filled_by(1_000, key => "sites:{key}\t\tx\n").join("")))
      check_down(client.send_plan(sites() + chunks))
    }

    client = Client.connect(port)
    check(client.ask("STATUS"), status)
  }

  _ = exec.stop(server, :kill, 10s)
}

fn main() {
  port = settings.port("PORT") else panic("PORT isn't set")
  chunks = permits(2_000_000, 5_000)
  for are_held in [true, false] { check_ranking(port, chunks, are_held) }
}
