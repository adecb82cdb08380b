// Compares the server with a slow, plain model, which is written from the spec's words and works
// everything out again from the chunks that have arrived. It calls none of the server's code.
import random
import ./samples { Sample, sample, Server }

type Place { table: Text, key: Int }
type Row { place: Place, targets: List<Place> }
type Part { table: Text, first: Int, last: Int, rows: List<Row> }
type Model { missing: List<Part>, arrived: List<Part> = [] }

fn Place.word(self) -> Text { "{@table}:{@key}" }

fn Part.name(self) -> Text { "{@table} {@first} {@last}" }

fn Part.covers(self, place: Place) -> Bool {
  place.table == @table and @first <= place.key <= @last
}

fn Part.sample(self) -> Sample {
  sample(@name(), @rows.map(row => "{row.place.key}|{row.targets.map(to => to.word()).join(" ")}|"))
}

fn Model.rows(self) -> List<Row> { @arrived.flat_map(part => part.rows) }

fn Model.has(self, place: Place) -> Bool { @rows().any(row => row.place == place) }

// Returns the place, and everything that it leads to.
fn Model.relatives(self, place: Place) -> Set<Place> {
  rows = @rows()
  var found = Set.of([place]), size_before = 0
  while found.size > size_before {
    size_before = found.size
    for row in rows {
      if found.has(row.place) { found.extend(row.targets) }
    }
  }

  found
}

fn Model.is_admitted(self, place: Place) -> Bool { @relatives(place).all(each => @has(each)) }

fn Model.is_hopeless(self, place: Place) -> Bool {
  @relatives(place).any(each => not @has(each) and not @missing.any(part => part.covers(each)))
}

fn Model.groups(self) -> Set<List<Text>> {
  var groups = Set<List<Text>>()
  for row in @rows().filter(row => @is_admitted(row.place)) {
    circle = @relatives(row.place).keys().filter(other => @relatives(other).has(row.place))
    groups.add(circle.map(place => place.word()).sorted())
  }

  groups
}

fn Model.broken(self) -> List<Text> {
  var lines = Set<Text>()
  for row in @rows() {
    for target in row.targets.filter(target => @is_hopeless(target)) {
      is_covered = @arrived.any(part => part.covers(target))
      reason = if @has(target) { "stranded" } else if is_covered { "absent" } else { "unplanned" }
      lines.add("{row.place.word()} {target.word()} {reason}")
    }
  }

  lines.keys().sorted()
}

fn Model.wants(self) -> List<Text> {
  hopeful = @rows().filter(row => not @is_hopeless(row.place)).map(row => @relatives(row.place))
  counted = @missing.map(part => {
    (
      -hopeful.count(places => places.any(place => part.covers(place))),
      part.table,
      part.first,
      part.last,
    )
  })

  counted.sorted().map(((count, table, first, last)) => "{table} {first} {last} {-count}")
}

// Sends the parts in this order, and compares everything that can be asked after each one.
fn deliver_and_compare(parts: [Part]) -> Server {
  var server = Server.planned(parts.map(part => part.sample())), model = Model { missing: parts }
  for part in parts {
    feed_before = server.list("FEED 0")
    server.deliver([part.sample()])
    model.arrived.push(model.missing.remove(0))

    expect server.list("FEED 0")[..feed_before.size] == feed_before
    expect Set.of(server.groups()) == model.groups()
    expect server.list("BROKEN").sorted() == model.broken()
    expect server.list("WANT 1000") == model.wants()
    expect_loadable_in_order(server.groups(), model.rows())

    admitted = model.rows().count(row => model.is_admitted(row.place))
    stranded = model.rows().count(row => model.is_hopeless(row.place))
    expect server.ask("STATUS")
      == "OK missing={model.missing.size} arrived={model.arrived.size}"
        + " admitted={admitted} held={model.rows().size - admitted - stranded} stranded={stranded}"
  }

  server
}

// Someone who loads the feed a group at a time never has a reference that dangles.
fn expect_loadable_in_order(groups: [List<Text>], rows: [Row]) {
  var loaded = Set<Text>()
  for group in groups {
    loaded.extend(group)
    for row in rows.filter(row => loaded.has(row.place.word())) {
      expect row.targets.all(target => loaded.has(target.word()))
    }
  }
}

// Two tables have three chunks each. A few of their keys have no record, and key 9 has no chunk.
fn random_parts(edit rng: random.Rng) -> List<Part> {
  tables: List<Text> = ["a", "b"]
  (max_targets, gap_percent) = (1 + rng.below(3), 5 * rng.below(3))
  var parts = List<Part>()
  for table in tables {
    for first in [0, 3, 6] {
      var part = Part { table, first, last: first + 2, rows: [] }
      for key in first..first + 3 {
        if rng.below(100) < gap_percent { continue }
        targets = List.filled_by(rng.below(max_targets + 1), _ => {
          Place {
            table: tables[rng.below(2)],
            key: if rng.below(100) < gap_percent { 9 } else { rng.below(9) },
          }
        })

        part.rows.push(Row { place: Place { table, key }, targets })
      }

      rng.shuffle(edit part.rows)
      parts.push(part)
    }
  }

  parts
}

test "the server agrees with the model after every chunk, and ends the same in any order" (
  seed: u32,
) {
  set_time_limit(120s)
  var rng = random.new(seed), parts = random_parts(edit rng)
  rng.shuffle(edit parts)
  var one = deliver_and_compare(parts)
  rng.shuffle(edit parts)
  var other = deliver_and_compare(parts)

  expect one.admitted().sorted() == other.admitted().sorted()
  expect one.list("BROKEN") == other.list("BROKEN")
}

// Since every way of linking them is tried, one order of arrival stands for all six.
test "every way of linking three records agrees with the model, even if one needs a gap" {
  set_time_limit(120s)
  (links, late_links) = (each(0..512), each(0, 1, 2, 4))
  places = List.filled_by(4, key => Place { table: "a", key })
  parts = List.filled_by(3, from => {
    var targets = List<Place>()
    for to in 0..3 {
      if ((links >> (3 * from + to)) & 1) == 1 { targets.push(places[to]) }
    }

    if ((late_links >> from) & 1) == 1 { targets.push(places[3]) }
    Part { table: "a", first: from, last: from, rows: [Row { place: places[from], targets }] }
  })

  _ = deliver_and_compare(parts + [Part { table: "a", first: 3, last: 3, rows: [] }])
}
