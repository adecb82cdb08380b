// One chunk sets four million records free, while another sender is at work. It needs 5 GB.
import tasks
import /test/harness { check, notes, permits, Setup, sites, with_server }

fn main() {
  waiting = permits(4_000_000, 50_000)
  with_server(Setup {}, (server, client) => {
    client.plan(sites() + waiting + notes())
    client.deliver(waiting)
    check(client.list("WANT").join(""), "sites 0 999 4000000")

    (_, sent) = tasks.all(() => client.deliver(sites()), () => server.send_notes_until("sites:0"))
    check(
      client.ask("STATUS"),
      "OK missing={2_000 - sent} arrived={81 + sent} admitted={4_001_000 + sent} held=0 stranded=0",
    )
  })
}
