// A large chunk whose references have all arrived takes no longer than in the other order.
import tasks
import /test/bodies { Chunk }
import /test/harness { check, check_time, notes, Setup, table_of, time_of, with_server }

fn fields(key: Int, references: Size) -> Text {
  List.filled_by(references, j => "s:{(7 * key + 53 * j) % 1_000}").join(" ") + "\tx"
}

fn parents() -> List<Chunk> { table_of("s", 1_000, 1_000, _ => "\tx") }

fn time_to_admit(folder: Str, chunks: [Chunk], first_group_end: Int) -> Duration {
  with_server(Setup { folder }, (_, client) => {
    client.plan(chunks)
    taken = time_of(() => client.deliver(chunks))
    count = chunks.sum(chunk => chunk.body.count("\n"))
    check(
      client.ask("STATUS"),
      "OK missing=0 arrived={chunks.size} admitted={count} held=0 stranded=0",
    )
    check(client.list("FEED 0")[0].split('\t').list()[1], "{first_group_end}")
    taken
  })
}

fn time_to_supply() -> Duration {
  with_server(Setup { folder: "supply" }, (_, client) => {
    client.plan(parents())
    client.deliver(parents())
    body = List.filled_by(100_000, key => "p:{key}\t{fields(key, 10)}\n").join("")
    taken = time_of(() => check(client.supply(body), "OK accepted"))
    check(client.ask("STATUS"), "OK missing=0 arrived=1 admitted=101000 held=0 stranded=0")
    taken
  })
}

fn check_beside_another_sender(children: [Chunk]) {
  with_server(Setup { folder: "beside" }, (server, client) => {
    client.plan(parents() + children + notes())
    client.deliver(parents())
    _ = tasks.all(() => client.deliver(children), () => server.send_notes_until("p:0"))
  })
}

fn main() {
  children = table_of("p", 100_000, 100_000, key => fields(key, 20))
  limit = time_to_admit("children", children + parents(), 1)
  check_time("parents first", time_to_admit("parents", parents() + children, 1), limit)
  check_time("half as many references, as a supply", time_to_supply(), limit / 2)

  everyone = List.filled_by(1_200, key => "a:{key}").join(" ")
  circle = table_of("a", 1_200, 1_200, _ => "{everyone}\tx")
  check_time("one group", time_to_admit("circle", circle, 1_200), limit)
  check_beside_another_sender(children)
}
