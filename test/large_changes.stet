// Whatever becomes of a change's records, it takes about as long as holding them would. The store's
// time doesn't show in src/growth.tests, which counts bytes allocated, so this uses the clock.
import ./harness { check, check_time, permits, Setup, sites, table_of, time_of, with_server }

const count = 50_000

// What becomes of the records.
table Fate | admits: Int       | holds: Int | strands: Int {
  held     | 1_000             | count + 1  | 0
  admitted | 1_000 + count + 1 | 0          | 0
  circled  | 1_000 + count + 1 | 0          | 0
  stranded | 1_000             | 0          | count + 1
  mixed    | 1_000 + count - 1 | 1          | 1
}

fn Fate.fields(self, key: Int) -> Text {
  cause: Text = match self {
    :held => "late:0"
    :admitted => "sites:0"
    :circled => if key == count - 1 { "early:0" } else { "p:{key + 1}" }
    :stranded => "p:{key + 1}"
    :mixed => if key == 1 { "late:0" } else if key == 2 { "lost:0" } else { "sites:0" }
  }

  List.filled_by(15, j => "sites:{(7 * key + 53 * j) % 1_000} ").join("") + "{cause}\tx"
}

fn time_to_take(fate: Fate, is_supply: Bool) -> Duration {
  earlier = sites() + table_of("early", 1, 1, _ => "p:0\tx")
  planned = earlier + table_of("late", 1, 1, _ => "\tx")
  large = table_of("p", count, count, key => fate.fields(key))
  supply = large[0].body.lines().map(line => "p:{line}\n").join("")

  with_server(Setup { folder: "{fate}-{is_supply}" }, (_, client) => {
    client.plan(if is_supply { planned } else { planned + large })
    client.deliver(earlier)
    taken = time_of(() => {
      if is_supply { check(client.supply(supply), "OK accepted") } else { client.deliver(large) }
    })

    check(
      client.ask("STATUS"),
      "OK missing=1 arrived={if is_supply { 2 } else { 3 }}"
        + " admitted={fate.admits} held={fate.holds} stranded={fate.strands}",
    )
    taken
  })
}

fn check_rescue() {
  stranded = permits(500_000, 50_000)
  with_server(Setup { folder: "rescue" }, (_, client) => {
    client.plan(stranded)
    to_load = time_of(() => client.deliver(stranded))
    body = List.filled_by(1_000, key => "sites:{key}\t\tx\n").join("")
    check_time("a rescue", time_of(() => check(client.supply(body), "OK accepted")), to_load * 8)
    check(client.ask("STATUS"), "OK missing=0 arrived=10 admitted=501000 held=0 stranded=0")
  })
}

fn main() {
  for is_supply in [false, true] {
    to_hold = time_to_take(:held, is_supply)
    for fate in Fate.all[1..] {
      check_time(fate.name, time_to_take(fate, is_supply), to_hold * 4)
    }
  }

  check_rescue()
}
