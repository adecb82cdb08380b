// Ranks the gaps of two million records, where each gap has only a few behind it.
import /test/harness { check, check_time, Client, Setup, table_of, time_of, with_server }

fn check_gaps(edit client: Client, request: Str, counts: [(Int, Int)], limit: Duration) {
  wanted = counts.map(((key, count)) => "applicants:{key} unplanned {count}").join(", ")
  taken = time_of(() => check(client.list(request).join(", "), wanted))
  check_time(request, taken, limit)
}

fn main() {
  permits = table_of("permits", 2_000_000, 10_000, key => "applicants:{key}\tx")
  to_load = with_server(Setup { folder: "permits" }, (_, client) => {
    client.plan(permits)
    taken = time_of(() => client.deliver(permits))
    check_gaps(edit client, "GAPS", [(0, 1)], taken)
    taken
  })

  chunks = permits[..100] + table_of("inspections", 1_000_000, 10_000, key => {
    if key == 8 { "permits:8 permits:7\tx" } else { "permits:{key}\tx" }
  })

  with_server(Setup { folder: "inspections" }, (_, client) => {
    client.plan(chunks)
    client.deliver(chunks)
    check_gaps(edit client, "GAPS 3", [(7, 3), (0, 2), (1, 2)], to_load)
    check(client.supply("applicants:7\t\tx\n"), "OK accepted")
    check_gaps(edit client, "GAPS 3", [(0, 2), (1, 2), (2, 2)], to_load)
    check(client.ask("STATUS"), "OK missing=0 arrived=200 admitted=3 held=0 stranded=1999998")
  })
}
