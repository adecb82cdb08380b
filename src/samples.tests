// Chunks for tests, written as a sender would write them, and a server to send them to.
import server/saved_state
import /test/bodies { checksum_of, Chunk, plan_body }
import ./commands
import ./protocol
import ./queries
import ./ranking
import ./state { State }

// Each line's fields are separated by "|" in place of a tab, to be easier to read.
pub fn body_of(lines: [Text]) -> Text { lines.map(line => "{line.replace("|", "\t")}\n").join("") }

pub fn sample(id: Str, lines: [Text]) -> Chunk { Chunk { id, body: body_of(lines) } }

pub fn sites() -> Chunk {
  sample("sites 1 9", ["1||Mill Lane", "2|inspections:20|Old Quarry"])
}

pub fn permits() -> Chunk {
  sample("permits 10 19", ["10|sites:1|Fence", "11|sites:2|Blasting"])
}

pub fn inspections() -> Chunk {
  sample("inspections 20 29", ["20|permits:11|Failed", "21|permits:10|Passed"])
}

// Site 2, permit 11 and inspection 20 refer to one another in a circle.
pub fn department() -> List<Chunk> { [sites(), permits(), inspections()] }

// README.md's example, in which permit 12 refers to a site that doesn't exist.
pub fn example() -> List<Chunk> {
  [
    sample("permits 10 19", ["10|sites:1|Fence", "11|sites:2|Blasting", "12|sites:7|Shed"]),
    sample("sites 1 9", ["1||Mill Lane", "2|permits:11|Old Quarry"]),
  ]
}

// Two chunks for a later plan to add to that example.
pub fn additions() -> List<Chunk> {
  [
    sample("inspections 1 9", ["1|permits:20|Passed", "2|permits:10|Failed", "3|permits:12|Due"]),
    sample("permits 20 29", ["20|sites:1|Porch"]),
  ]
}

// Handles requests as talk.stet does, but with no network and no disk. A test in main.tests
// compares their replies.
pub data Server { state: State = State.new(), sender: Text = "ann" }

pub fn Server.planned(chunks: [Chunk]) -> Server {
  var server = Server {}
  expect server.send_plan(chunks) == "OK {chunks.size}"
  server
}

pub fn Server.send_plan(edit self, chunks: [Chunk]) -> Text {
  body = plan_body(chunks)
  @ask("PLAN {body.size}", body)
}

pub fn Server.send_chunk(edit self, chunk: Chunk) -> Text {
  @ask("CHUNK {chunk.id} {chunk.body.size}", chunk.body)
}

pub fn Server.supply(edit self, lines: [Text]) -> Text {
  body = body_of(lines)
  @ask("SUPPLY {checksum_of(body)} {body.size}", body)
}

pub fn Server.deliver(edit self, chunks: [Chunk]) {
  for chunk in chunks { expect @send_chunk(chunk) == "OK accepted" }
}

// Returns the lines of a listing.
pub fn Server.list(edit self, request: Str) -> List<Text> {
  reply = @ask(request)
  lines = reply.lines()
  expect lines[0] == "OK {lines.size - 1}"
  lines[1..].map(line => "{line}")
}

// Returns the ids on the feed's first page, in its order.
pub fn Server.admitted(edit self) -> List<Text> {
  @list("FEED 0").map(line => "{line.split('\t').list()[2]}")
}

// The same ids in their groups, with each group sorted.
pub fn Server.groups(edit self) -> List<List<Text>> {
  var groups = List<List<Text>>(), group = List<Text>()
  for line in @list("FEED 0") {
    [position, group_end, id, ..] = line.split('\t').list() else panic("a bad line")
    group.push(id)
    if position == group_end { groups.push(replace(edit group, []).sorted()) }
  }

  expect group.is_empty()
  groups
}

pub fn Server.ask(edit self, line: Str, body: Str = "") -> Text {
  request = protocol.parse(line) else panic("a bad request")
  @respond(request, body) catch e { "ERR {e.message()}" }
}

fn Server.respond(edit self, request: protocol.Request, body: Str) -> Text {
  match request {
    :command(command, _) => {
      var draft = copy @state, tx = saved_state.fake_tx("", Moment.epoch())
      reply = commands.run(edit draft, @sender, command, body)
      saved_state.run_rules(@state, draft, edit tx)
      expect tx.broken_rule is none
      expect draft.admitted_count + draft.held_count() + draft.stranded_count()
        == draft.records.size()
      @state = draft
      reply
    }
    :want(count, table) => {
      queries.check_want(@state, table)
      queries.want(ranking.rank(@state), count, table)
    }
    :gaps(count, table) => {
      queries.check_gaps(@state)
      queries.gaps(ranking.rank_gaps(@state), count, table)
    }
    :query(query) => queries.run(@state, query)
  }
}
