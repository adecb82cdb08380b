// Ranks the gaps of two million records, where each gap has only a few behind it.
import exec
import settings
import /test/harness { check, check_time, Client, start, table_of, time_of }

fn check_gaps(edit client: Client, request: Str, counts: [(Int, Int)], limit: Duration) {
  wanted = counts.map(((key, count)) => "applicants:{key} unplanned {count}").join(", ")
  taken = time_of(() => check(client.list(request).join(", "), wanted))
  check_time(request, taken, limit)
}

fn main() {
  port = settings.port("PORT") else panic("PORT isn't set")
  permits = table_of("permits", 2_000_000, 10_000, key => "applicants:{key}\tx")
  first_server = start(port, "permits")
  var client = Client.connect(port)
  client.plan(permits)
  to_load = time_of(() => client.deliver(permits))
  check_gaps(edit client, "GAPS", [(0, 1)], to_load)
  _ = exec.stop(first_server, :kill, 10s)

  chunks = permits[..100] + table_of("inspections", 1_000_000, 10_000, key => {
    if key == 8 { "permits:8 permits:7\tx" } else { "permits:{key}\tx" }
  })

  second_server = start(port, "inspections")
  client = Client.connect(port)
  client.plan(chunks)
  client.deliver(chunks)
  check_gaps(edit client, "GAPS 3", [(7, 3), (0, 2), (1, 2)], to_load)
  check(client.supply("applicants:7\t\tx\n"), "OK accepted")
  check_gaps(edit client, "GAPS 3", [(0, 2), (1, 2), (2, 2)], to_load)
  check(client.ask("STATUS"), "OK missing=0 arrived=200 admitted=3 held=0 stranded=1999998")
  _ = exec.stop(second_server, :kill, 10s)
}
