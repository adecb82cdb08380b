// These tests break each rule in `State.rules` on purpose, which the commands never do.
import sim
import tasks
import ./samples { department, permits, sample, Server, sites }

fn id(word: Str) -> RecordId { ids.parse_record_id(word) else panic("a bad id") }

// Returns the rule that the edit breaks, or "". It starts with site 1 and permit 10 admitted, and
// with site 2 and permit 11 held for the inspections.
fn broken_rule(make_edit: fn(edit State)) -> Text {
  var server = Server.planned(department())
  server.deliver([sites(), permits()])
  rule_broken_after(server.state, make_edit)
}

fn rule_broken_after(before: State, make_edit: fn(edit State)) -> Text {
  var after = copy before, tx = saved_state.fake_tx("", Moment.epoch())
  make_edit(edit after)
  saved_state.run_rules(before, after, edit tx)
  tx.broken_rule?.text() else ""
}

fn set_status(edit state: State, word: Str, status: Status) {
  expect state.records.update(id(word), record => { record.status = status })
}

test "a record can't be admitted ahead of one that it refers to" {
  word = each("permits:11", "sites:2")
  expect broken_rule(state => set_status(edit state, word, :admitted(3, 3)))
    == "an admitted record refers only to admitted ones"
}

test "a record can't be removed, rewritten or sent back" {
  rule = "a record only changes by ceasing to be held, or by being rescued by a supply or a plan"
  expect broken_rule(state => state.records.remove(id("sites:2"))) == rule
  expect broken_rule(state => set_status(edit state, "sites:1", :held)) == rule
  expect broken_rule(state => state.records.put(id("sites:2"), Record { references: [] })) == rule
  expect broken_rule(_ => {}) == ""
}

test "a record can't be stranded while what it needs may still come" {
  expect broken_rule(state => {
    set_status(edit state, "sites:2", :stranded(1))
    set_status(edit state, "permits:11", :stranded(2))
  }) == "a stranded record leads to a gap"
}

test "a supply can't take a key that has a record or is awaited, nor name one that it doesn't add" {
  rule = "a supply fills only gaps, and is never forgotten"
  word = each("sites:1", "sites:2", "inspections:20", "sites:3")
  expect broken_rule(state => {
    state.suppliers.put(id(word), "ann")
    if word != "sites:3" { state.records.put(id(word), Record { references: [] }) }
  }) == rule
}

test "a supply is final and fixes the plan, and a stranding isn't taken back for nothing" {
  var server = Server.planned(department())
  expect server.supply(["x:1|x:2|", "x:3||"]) == "OK accepted"
  before = server.state
  rule = "a supply fills only gaps, and is never forgotten"
  expect rule_broken_after(before, state => state.suppliers.remove(id("x:1"))) == rule
  expect rule_broken_after(before, state => state.suppliers.put(id("x:1"), "bob")) == rule
  expect rule_broken_after(before, state => state.ranges.remove("sites"))
    == "once the plan is fixed, it keeps each chunk, and each arrived one's checksum"

  changes = "a record only changes by ceasing to be held, or by being rescued by a supply or a plan"
  expect rule_broken_after(before, state => state.rescue([id("x:1")], :held)) == changes
  expect rule_broken_after(before, state => {
    state.add_supply([RecordLine { id: id("x:2"), references: [], data: "" }], "ann")
    set_status(edit state, "x:3", :held)
  }) == changes
}

test "the last chunk can't leave records held" {
  last = ChunkId { table: "inspections", first: 20, last: 29 }
  expect broken_rule(state => state.add_chunk(last, [])) == "nothing is held after the last chunk"
}

test "a chunk can't be forgotten, nor a record's data altered" {
  rule = "a chunk that has arrived is never forgotten or altered"
  expect broken_rule(state => state.arrivals.clear()) == rule
  expect broken_rule(state => state.contents.put(id("sites:1"), "Moved")) == rule
}

test "once a chunk has arrived, the plan can't lose or move a chunk, nor that one its checksum" {
  rule = "once the plan is fixed, it keeps each chunk, and each arrived one's checksum"
  arrived = ChunkId { table: "sites", first: 1, last: 9 }
  missing = ChunkId { table: "inspections", first: 20, last: 29 }
  expect broken_rule(state => state.ranges.remove("inspections")) == rule
  expect broken_rule(state => state.checksums.remove(missing)) == rule
  widened = Ranges { items: [plan.Range { first: 20, last: 30 }] }
  expect broken_rule(state => state.ranges.put("inspections", widened)) == rule
  expect broken_rule(state => state.checksums.put(arrived, [0; 32])) == rule
  expect broken_rule(state => {
    state.checksums.put(missing, [0; 32])
    state.revision += 1
  }) == ""
}

test "a change can't leave a stale ranking looking fresh" {
  rule = "whatever could change a ranking raises the revision"
  expect broken_rule(state => state.records.put(id("sites:3"), Record { references: [] })) == rule
  expect broken_rule(state => { state.revision -= 1 }) == rule
}

test "a group is refused if it isn't ready, or would leave a position empty" {
  var server = Server.planned(department())
  server.deliver([sites(), permits()])
  server.state.add_chunk(ChunkId { table: "inspections", first: 20, last: 29 }, [
    RecordLine { id: id("inspections:20"), references: [], data: "" },
  ])
  words: List<Text> = each(["sites:2"], ["sites:1"], ["inspections:20", "inspections:20"])
  sim.allow_panics(1)
  expect tasks.isolated(() => {
    var draft = copy server.state
    draft.admit(words.map(word => id(word)))
  }) fails _
}

test "the index finds the held and stranded records that refer to a key, and no admitted ones" {
  chunks = [sample("a 1 9", ["1||", "2|a:1|", "3|a:1 b:1|", "4|a:1 x:1|"]), sample("b 1 9", [])]
  var server = Server.planned(chunks)
  server.deliver(chunks[..1])
  expect server.state.referrers(id("a:1")) == [id("a:3"), id("a:4")]
  expect server.state.referrers(id("x:1")) == [id("a:4")]
}

// The proof about stranding supposes this.
test "the index finds just the held records that refer into a span, whatever its ends" {
  keys = [Int.min_value(), -(1 << 32), -256, -1, 0, 1, 255, 256, 1 << 32, Int.max_value()]
  tables: List<Text> = ["B", "b", "b0"]
  targets = tables.flat_map(table => keys.map(key => RecordId { table, key }))
  referrers = List.filled_by(targets.size, key => "{key}|{targets[key]} c:1|")
  awaited = (tables + ["c"]).map(table => sample("{table} {keys[0]} {keys[9]}", []))
  var server = Server.planned(awaited + [sample("a 0 99", referrers)])
  server.deliver([sample("a 0 99", referrers)])

  for at, table in tables {
    for last in 0..10 {
      for first in 0..=last {
        found = server.state.referrers_in(Span { table, first: keys[first], last: keys[last] })
        expect found == List.filled_by(last - first + 1, i => id("a:{10 * at + first + i}"))
      }
    }
  }
}
