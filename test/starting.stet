// Checks when the built server refuses to start, and what it does with a store that's cut short.
import io
import ./bodies { Chunk }
import ./harness { check, check_refuses_to_start, Setup, with_server }

fn chunk_for(key: Int) -> Chunk { Chunk { id: "a {key} {key}", body: "{key}\t\tx\n" } }

// Sends two of three chunks, stops the server, and cuts the store's file just inside the second.
fn lose_second_chunk(setup: Setup, stops_cleanly: Bool) {
  file: Path = "./{setup.folder}/state.1"
  with_one = with_server(setup, (server, client) => {
    client.plan([chunk_for(1), chunk_for(2), chunk_for(3)])
    client.deliver([chunk_for(1)])
    contents = io.read(file)
    client.deliver([chunk_for(2)])
    if stops_cleanly { server.stop_cleanly() }
    contents
  })

  // The file is padded, so its size doesn't say where a change begins.
  with_two = io.read(file)
  var start = 0
  while with_one[start] == with_two[start] { start += 1 }
  io.save(file, with_two[..start + 8])
}

fn main() {
  check_refuses_to_start(Setup { has_tokens: false }, 2)

  with_server(Setup { folder: "shared" }, (_, client) => {
    check_refuses_to_start(Setup { folder: "shared", port_offset: 1 }, 3)
    client.plan([chunk_for(1)])
  })

  stopped = Setup { folder: "stopped" }
  lose_second_chunk(stopped, stops_cleanly: true)
  check_refuses_to_start(stopped, 4)

  killed = Setup { folder: "killed" }
  lose_second_chunk(killed, stops_cleanly: false)
  with_server(killed, (_, client) => {
    check(client.ask("STATUS"), "OK missing=2 arrived=1 admitted=1 held=0 stranded=0")
    client.deliver([chunk_for(3)])
    check(client.list("FEED 1").join(""), "2\t2\ta:3\t\tx")
  })
}
