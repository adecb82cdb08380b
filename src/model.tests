// Compares the server with a slow, plain model, which is written from the spec's words and works
// everything out again from the plans, chunks and supplies that have arrived. It calls none of the
// server's code.
import random
import /test/bodies { Chunk }
import ./samples { sample, Server }

type Place { table: Text, key: Int }
type Row { place: Place, targets: List<Place> }
type Part { table: Text, first: Int, last: Int, rows: List<Row> }

type Model {
  missing: List<Part>,
  arrived: List<Part> = [],
  supplied: List<Row> = [],
  targets: Map<Place, List<Place>> = Map(),  // for each row that has arrived
}

fn Place.word(self) -> Text { "{@table}:{@key}" }

fn Part.name(self) -> Text { "{@table} {@first} {@last}" }

fn Part.covers(self, place: Place) -> Bool {
  place.table == @table and @first <= place.key <= @last
}

fn Row.references(self) -> Text { @targets.map(to => to.word()).join(" ") }

fn Part.sample(self) -> Chunk {
  sample(@name(), @rows.map(row => "{row.place.key}|{row.references()}|"))
}

fn Model.receive_next(edit self) {
  part = @missing.remove(0)
  for row in part.rows { @targets[row.place] = row.targets }
  @arrived.push(part)
}

// The rows are for different places. Returns the reply.
fn Model.supply(edit self, rows: [Row]) -> Text {
  fresh = rows.filter(row => not @supplied.has(row))
  if fresh.first_where(row => not @is_gap(row.place)) is some(row) {
    return "ERR not_gap {row.place.word()} {@standing(row.place)}"
  }

  for row in fresh { @targets[row.place] = row.targets }
  @supplied.extend(fresh)
  if fresh.is_empty() { "OK duplicate" } else { "OK accepted" }
}

// The parts don't overlap. Returns whether the plan is taken.
fn Model.plan(edit self, parts: [Part]) -> Bool {
  missing = parts.filter(part => not @arrived.has(part))
  if not @arrived.is_empty() or not @supplied.is_empty() {
    keeps_chunks = @arrived.all(part => parts.has(part))
      and @missing.all(part => parts.any(other => other.name() == part.name()))
    covers_supplied = @supplied.any(row => missing.any(part => part.covers(row.place)))
    if not keeps_chunks or covers_supplied { return false }
  }

  @missing = missing
  true
}

fn Model.rows(self) -> List<Row> { @arrived.flat_map(part => part.rows) + @supplied }

fn Model.has(self, place: Place) -> Bool { @targets.has(place) }

// Returns the place, and everything that it leads to.
fn Model.relatives(self, place: Place) -> Set<Place> {
  var found = Set<Place>(), unvisited: List<Place> = [place]
  while unvisited.pop() is some(next) {
    if found.add(next) and @targets.get(next) is some(targets) { unvisited.extend(targets) }
  }

  found
}

fn Model.is_admitted(self, place: Place) -> Bool { @relatives(place).all(each => @has(each)) }

fn Model.is_gap(self, place: Place) -> Bool {
  not @has(place) and not @missing.any(part => part.covers(place))
}

fn Model.is_hopeless(self, place: Place) -> Bool { @relatives(place).any(each => @is_gap(each)) }

// Why a reference to this hopeless place is broken.
fn Model.reason(self, place: Place) -> Text {
  is_covered = @arrived.any(part => part.covers(place))
  if @has(place) { "stranded" } else if is_covered { "absent" } else { "unplanned" }
}

fn Model.standing(self, place: Place) -> Text {
  if @is_hopeless(place) { return @reason(place) }
  if @has(place) {
    return if @is_admitted(place) { "admitted" } else { "held" }
  }

  "awaited {@missing.filter(part => part.covers(place))[0].name()}"
}

fn Model.audit(self) -> List<Text> {
  places = @supplied.map(row => row.place).sorted_by(place => (place.table, place.key))
  places.map(place => "{place.word()} {@standing(place)} ann")
}

fn Model.groups(self) -> Set<List<Text>> {
  admitted = @targets.keys().filter(place => @is_admitted(place))
  relatives = Map.of(admitted, place => (place, @relatives(place)))
  var groups = Set<List<Text>>()
  for place in admitted {
    circle = relatives[place].keys().filter(other => relatives[other].has(place))
    groups.add(circle.map(member => member.word()).sorted())
  }

  groups
}

fn Model.broken(self) -> List<Text> {
  var lines = Set<Text>()
  for row in @rows() {
    for target in row.targets.filter(target => @is_hopeless(target)) {
      lines.add("{row.place.word()} {target.word()} {@reason(target)}")
    }
  }

  lines.keys().sorted()
}

fn Model.wants(self) -> List<Text> {
  hopeful = @rows().filter(row => not @is_hopeless(row.place)).map(row => @relatives(row.place))
  counted = @missing.map(part => {
    (
      -hopeful.count(places => places.any(place => part.covers(place))),
      part.table,
      part.first,
      part.last,
    )
  })

  counted.sorted().map(((count, table, first, last)) => "{table} {first} {last} {-count}")
}

fn Model.gaps(self) -> List<Text> {
  var counts = Map<Place, Int>()
  for row in @rows() {
    for place in @relatives(row.place) {
      if @is_gap(place) { counts.increment(place) }
    }
  }

  counts
    .map((place, count) => (-count, place.table, place.key, @reason(place)))
    .sorted()
    .map(((count, table, key, reason)) => "{table}:{key} {reason} {-count}")
}

// A server and a model that are sent the same things, and are compared after each.
type Pair { server: Server, model: Model, feed: List<Text> = [] }

fn Pair.new(parts: [Part]) -> Pair {
  Pair { server: Server.planned(parts.map(part => part.sample())), model: Model { missing: parts } }
}

fn Pair.deliver_next(edit self) {
  @server.deliver([@model.missing[0].sample()])
  @model.receive_next()
  @compare()
}

fn Pair.supply(edit self, rows: [Row]) {
  reply = @model.supply(rows)
  expect @server.supply(rows.map(row => "{row.place.word()}|{row.references()}|")) == reply
  @compare()
}

fn Pair.plan(edit self, parts: [Part]) {
  (feed, reply) = (copy @feed, @server.send_plan(parts.map(part => part.sample())))
  if @model.plan(parts) {
    expect reply == "OK {parts.size}"
  } else {
    expect reply.starts_with("ERR plan_fixed ")
  }

  @compare()
  expect @feed == feed
}

// Compares everything that can be asked.
fn Pair.compare(edit self) {
  earlier_feed = replace(edit @feed, @server.list("FEED 0"))
  expect @feed[..earlier_feed.size] == earlier_feed
  expect Set.of(@server.groups()) == @model.groups()
  expect @server.list("BROKEN").sorted() == @model.broken()
  expect @server.list("WANT 1000") == @model.wants()
  expect @server.list("GAPS 1000") == @model.gaps()
  expect @server.list("SUPPLIED") == @model.audit()
  rows = @model.rows()
  expect_loadable_in_order(@server.groups(), rows)

  admitted = rows.count(row => @model.is_admitted(row.place))
  stranded = rows.count(row => @model.is_hopeless(row.place))
  expect @server.ask("STATUS")
    == "OK missing={@model.missing.size} arrived={@model.arrived.size}"
      + " admitted={admitted} held={rows.size - admitted - stranded} stranded={stranded}"
}

fn deliver_and_compare(parts: [Part]) -> Server {
  var pair = Pair(parts)
  for _ in parts { pair.deliver_next() }
  pair.server
}

// Someone who loads the feed a group at a time never has a reference that dangles.
fn expect_loadable_in_order(groups: [List<Text>], rows: [Row]) {
  targets = Map.of(rows, row => (row.place.word(), row.targets))
  var loaded = Set<Text>()
  for group in groups {
    loaded.extend(group)
    for word in group {
      expect targets[word].all(target => loaded.has(target.word()))
    }
  }
}

// Two tables have three chunks each. A few of their keys have no record, and key 9 has no chunk.
fn random_parts(edit rng: random.Rng) -> List<Part> {
  tables: List<Text> = ["a", "b"]
  (max_targets, gap_percent) = (1 + rng.below(3), 5 * rng.below(3))
  var parts = List<Part>()
  for table in tables {
    for first in [0, 3, 6] {
      var part = Part { table, first, last: first + 2, rows: [] }
      for key in first..first + 3 {
        if rng.below(100) < gap_percent { continue }
        targets = List.filled_by(rng.below(max_targets + 1), _ => {
          Place {
            table: tables[rng.below(2)],
            key: if rng.below(100) < gap_percent { 9 } else { rng.below(9) },
          }
        })

        part.rows.push(Row { place: Place { table, key }, targets })
      }

      rng.shuffle(edit part.rows)
      parts.push(part)
    }
  }

  parts
}

test "the server agrees with the model after every chunk, and ends the same in any order" (
  seed: u32,
) {
  set_time_limit(120s)
  var rng = random.new(seed), parts = random_parts(edit rng)
  rng.shuffle(edit parts)
  var one = deliver_and_compare(parts)
  rng.shuffle(edit parts)
  var other = deliver_and_compare(parts)

  expect one.admitted().sorted() == other.admitted().sorted()
  expect one.list("BROKEN") == other.list("BROKEN")
}

// Three tables have six chunks each, which span 0 and reach both ends of the 64-bit keys.
fn wide_parts() -> List<Part> {
  tables: List<Text> = ["a", "a0", "B"]
  ranges = [
    (Int.min_value(), Int.min_value() + 40),
    (-(1 << 32) - 20, -(1 << 32) + 20),
    (-20, 20),
    (21, 61),
    (236, 276),
    (Int.max_value() - 40, Int.max_value()),
  ]
  tables.flat_map(table => ranges.map(((first, last)) => Part { table, first, last, rows: [] }))
}

// Adds up to 60 rows to a few of the parts, linked in a chain with some links across it. A link
// may go to an earlier family, or to a key that's left without a record or a chunk.
fn add_family(edit parts: List<Part>, edit used: Set<Place>, edit rng: random.Rng) {
  homes = List.filled_by(1 + rng.below(3), _ => rng.below(parts.size))
  var members = List<(Int, Place)>()
  for _ in 0..1 + rng.below(60) {
    home = homes[rng.below(homes.size)]
    key = parts[home].first + [0, 40, rng.below(41), rng.below(41)][rng.below(4)]
    place = Place { table: parts[home].table, key }
    if used.add(place) { members.push((home, place)) }
  }

  for at, (home, place) in members {
    if rng.below(100) == 0 { continue }
    var targets = List<Place>()
    if at > 0 and rng.below(30) > 0 { targets.push(members[at - 1].1) }
    while rng.below(4) == 0 { targets.push(members[rng.below(members.size)].1) }
    if rng.below(25) == 0 { targets.push(used.keys()[rng.below(used.size)]) }
    if rng.below(150) == 0 { targets.push(Place { ..place, key: -21 }) }
    rng.shuffle(edit targets)
    parts[home].rows.push(Row { place, targets })
  }
}

test "the server agrees with the model on hundreds of records, with keys of every size" (
  seed: u32,
) {
  set_time_limit(120s)
  var rng = random.new(seed), parts = wide_parts(), used = Set<Place>()
  while used.size < 200 { add_family(edit parts, edit used, edit rng) }
  rng.shuffle(edit parts)
  _ = deliver_and_compare(parts)
}

// Each record has a few links to near neighbors, so paths and circles run through many chunks.
fn tangled_parts(edit rng: random.Rng) -> List<Part> {
  (back_percent, gap) = (25 * rng.below(5), rng.below(500))
  List.filled_by(12, at => {
    var rows = List<Row>()
    for key in 10 * at..10 * at + 10 {
      var keys: List<Int> = [key + 1]
      if rng.below(100) < back_percent { keys.push(key - 1 - rng.below(3)) }
      if rng.below(30) == 0 { keys.push(key - 20 + rng.below(40)) }
      rng.shuffle(edit keys)
      targets = keys.map(each => Place { table: "a", key: each.clamp(0, 119) })
      if key != gap { rows.push(Row { place: Place { table: "a", key }, targets }) }
    }

    rng.shuffle(edit rows)
    Part { table: "a", first: 10 * at, last: 10 * at + 9, rows }
  })
}

test "the server agrees with the model where searches are long, and follow one another's leads" (
  seed: u32,
) {
  set_time_limit(120s)
  var rng = random.new(seed), parts = tangled_parts(edit rng)
  if rng.below(2) == 0 { parts.reverse() }
  for _ in 0..rng.below(6) { parts.swap(rng.below(parts.size), rng.below(parts.size)) }
  _ = deliver_and_compare(parts)
}

// `links` has a bit for each link among the rows, and `late_links` for each to key 3.
fn three_rows(links: Int, late_links: Int) -> List<Row> {
  places = List.filled_by(4, key => Place { table: "a", key })
  List.filled_by(3, from => {
    var targets = List<Place>()
    for to in 0..3 {
      if ((links >> (3 * from + to)) & 1) == 1 { targets.push(places[to]) }
    }

    if ((late_links >> from) & 1) == 1 { targets.push(places[3]) }
    Row { place: places[from], targets }
  })
}

// Since every way of linking them is tried, one order of arrival stands for all six.
test "every way of linking three records agrees with the model, even if one needs a gap" {
  set_time_limit(120s)
  parts = three_rows(each(0..512), each(0, 1, 2, 4))
    .map(row => Part { table: "a", first: row.place.key, last: row.place.key, rows: [row] })
  _ = deliver_and_compare(parts + [Part { table: "a", first: 3, last: 3, rows: [] }])
}

// Takes up to this many rows out of the parts, and returns them.
fn lose_rows(edit parts: List<Part>, count: Int, edit rng: random.Rng) -> List<Row> {
  var lost = List<Row>()
  for _ in 0..count {
    edit rows = parts[rng.below(parts.size)].rows
    if not rows.is_empty() { lost.push(rows.remove(rng.below(rows.size))) }
  }

  lost
}

// Sends the parts in this order, with supplies of the lost rows among them, some of which are too
// early or are repeats. Whatever is still lost at the end is supplied a row at a time.
fn rescue_and_compare(parts: [Part], take lost: List<Row>, edit rng: random.Rng) -> Pair {
  var pair = Pair(parts)
  for _ in parts {
    while not lost.is_empty() and rng.below(2) == 0 {
      rng.shuffle(edit lost)
      pair.supply(lost.first_items(1 + rng.below(3)))
    }

    pair.deliver_next()
  }

  for row in lost {
    if not pair.model.has(row.place) { pair.supply([row]) }
  }

  pair
}

test "the server agrees with the model after every supply, and ends the same in any order" (
  seed: u32,
) {
  set_time_limit(120s)
  var rng = random.new(seed), parts = random_parts(edit rng)
  unplanned = Row {
    place: Place { table: "a", key: 9 },
    targets: [Place { table: "b", key: rng.below(10) }],
  }

  lost = lose_rows(edit parts, rng.below(8), edit rng) + [unplanned]
  rng.shuffle(edit parts)
  var one = rescue_and_compare(parts, lost, edit rng)
  rng.shuffle(edit parts)
  var other = rescue_and_compare(parts, lost, edit rng)
  expect one.server.admitted().sorted() == other.server.admitted().sorted()

  // Now every key that was sent is taken, whether by a chunk or by a supply.
  for row in one.model.rows() {
    one.supply([Row { ..row, targets: row.targets.first_items(rng.below(4)) }])
  }
}

test "the server agrees with the model where records with leads are stranded and rescued" (
  seed: u32,
) {
  set_time_limit(120s)
  var rng = random.new(seed), parts = tangled_parts(edit rng)
  lost = lose_rows(edit parts, 1 + rng.below(4), edit rng)
  if rng.below(2) == 0 { parts.reverse() }
  for _ in 0..rng.below(6) { parts.swap(rng.below(parts.size), rng.below(parts.size)) }
  _ = rescue_and_compare(parts, lost, edit rng)
}

test "every way of linking three records agrees with the model, when one or two are supplied" {
  set_time_limit(120s)
  (links, late_links, sent) = (each(0..512), each(0, 1, 2, 4), each(1, 2))
  rows = three_rows(links, late_links)
  var pair = Pair([Part { table: "a", first: 0, last: 2, rows: copy rows[..sent] }])
  pair.deliver_next()
  pair.supply(rows[sent..])
  pair.supply([Row { place: Place { table: "a", key: 3 }, targets: [] }])
}

// Plans these parts a few at a time, and sends some of the missing ones after each plan.
fn grow_and_compare(parts: [Part], edit rng: random.Rng) -> Server {
  var pair = Pair(parts[..1]), planned = 1
  while planned < parts.size or not pair.model.missing.is_empty() {
    if pair.model.missing.is_empty() or rng.below(3) == 0 {
      planned = min(planned + 1 + rng.below(2), parts.size)
      pair.plan(parts[..planned])
    } else {
      rng.shuffle(edit pair.model.missing)
      pair.deliver_next()
    }
  }

  pair.server
}

test "a plan that grows agrees with the model, and ends as if it had been whole from the start" (
  seed: u32,
) {
  set_time_limit(120s)
  var rng = random.new(seed)
  var parts = if rng.below(4) == 0 { tangled_parts(edit rng) } else { random_parts(edit rng) }
  if rng.below(2) == 0 { parts.reverse() }
  for _ in 0..rng.below(6) { parts.swap(rng.below(parts.size), rng.below(parts.size)) }
  var grown = grow_and_compare(parts, edit rng)

  chunks = parts.map(part => part.sample())
  var whole = Server.planned(chunks)
  whole.deliver(chunks)
  expect grown.admitted().sorted() == whole.admitted().sorted()
  expect grown.list("BROKEN") == whole.list("BROKEN")
}

test "the server agrees with the model where a plan rescues records that have leads" (seed: u32) {
  set_time_limit(120s)
  var rng = random.new(seed)
  parts = tangled_parts(edit rng)

  // Ten chunks wait for the eleventh, which then strands them for want of the twelfth.
  var pair = Pair(parts[..10].reversed() + parts[10..11])
  for _ in 0..11 { pair.deliver_next() }
  pair.plan(parts)
  pair.deliver_next()
}

test "the server agrees with the model on good and bad plans, among chunks and supplies" (
  seed: u32,
) {
  set_time_limit(120s)
  var rng = random.new(seed), parts = random_parts(edit rng)
  rng.shuffle(edit parts)
  var pair = Pair(parts[..2])
  for _ in 0..30 {
    var listed = pair.model.missing + pair.model.arrived
    (at, part) = (rng.below(listed.size), parts[rng.below(parts.size)])
    match rng.below(8) {
      0 => if not part.rows.is_empty() { pair.supply(part.rows[..1]) }
      1 | 2 => if not pair.model.missing.is_empty() { pair.deliver_next() }
      3 => listed[at].rows.clear()
      4 => listed[at] = Part { ..listed[at], last: listed[at].first, rows: [] }
      5 => _ = listed.remove(at)
      else => {}
    }

    first = Place { table: part.table, key: part.first }
    if not listed.any(other => other.covers(first)) { listed.push(part) }
    pair.plan(listed)
  }
}

test "every way of linking three records agrees with the model, when each has a plan of its own" {
  set_time_limit(120s)
  parts = three_rows(each(0..512), each(0, 1, 2, 4))
    .map(row => Part { table: "a", first: row.place.key, last: row.place.key, rows: [row] })
  var pair = Pair(parts[..1])
  for count in 1..=3 {
    pair.plan(parts[..count])
    pair.deliver_next()
  }
}
