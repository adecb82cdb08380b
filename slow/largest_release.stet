// One chunk sets four million records free, while another sender is at work. It needs 5 GB.
import exec
import settings
import tasks
import /test/harness { check, Client, notes, permits, send_notes_until, sites, start }

fn main() {
  port = settings.port("PORT") else panic("PORT isn't set")
  server = start(port)
  waiting = permits(4_000_000, 50_000)
  var client = Client.connect(port)
  client.plan(sites() + waiting + notes())
  client.deliver(waiting)
  check(client.list("WANT").join(""), "sites 0 999 4000000")

  (_, sent) = tasks.all(() => client.deliver(sites()), () => send_notes_until(port, "sites:0"))
  check(
    client.ask("STATUS"),
    "OK missing={2_000 - sent} arrived={81 + sent} admitted={4_001_000 + sent} held=0 stranded=0",
  )
  _ = exec.stop(server, :kill, 10s)
}
