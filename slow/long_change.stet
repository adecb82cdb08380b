// A change gets in however long it takes, and whoever else is sending. The store's patience is
// measured by the clock, so freezing the server makes a change long on a machine of any speed.
import tasks
import /test/harness { check, permits, Setup, sites, table_of, with_server }

const notes_each = 3_000

fn check_long_change(others: Size, port_offset: Size) {
  waiting = permits(500_000, 50_000)
  notes = table_of("n", others * notes_each, 1, _ => "\tnote")
  with_server(Setup { folder: "data-{others}", port_offset }, (server, client) => {
    client.plan(sites() + waiting + notes)
    client.deliver(waiting)

    _ = tasks.all(
      () => {
        _ = tasks.sleep(100ms)
        client.deliver(sites())
      },
      () => tasks.map_index(others, at => {
        var sender = server.connect()
        sender.deliver(notes[at * notes_each..(at + 1) * notes_each])
      }),
      () => {
        _ = tasks.sleep(1s)
        for _ in 0..40 {
          _ = Exec.signal(server.process, :stop, false)
          _ = tasks.sleep(5s)
          _ = Exec.signal(server.process, :cont, false)
          _ = tasks.sleep(50ms)
        }
      },
    )

    check(
      client.ask("STATUS"),
      "OK missing=0 arrived={11 + notes.size} admitted={501_000 + notes.size} held=0 stranded=0",
    )
  })
}

fn main() {
  others: List<Size> = [0, 1, 20]
  _ = tasks.map_index(others.size, at => check_long_change(others[at], at))
}
