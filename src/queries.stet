// The commands that only read.
import ./ids { RecordId, TableName }
import ./listing { Listing }
import ./protocol { Query, Count }
import ./ranking { Gap, Want }
import ./rejection { Rejection }
import ./state { State }

// Returns the reply.
pub fn run(state: State, query: Query) -> Text fails Rejection {
  state.check_has_plan()
  match query {
    :status => status(state)
    :get(id) => get(state, id)
    :show(id) => show(state, id)
    :why(id) => why(state, id)
    :feed(after) => feed(state, after)
    :broken(after) => broken(state, after)
    :supplied(after) => supplied(state, after)
  }
}

fn status(state: State) -> Text {
  "OK missing={state.missing_count()} arrived={state.arrivals.size()}"
    + " admitted={state.admitted_count} held={state.held_count()} stranded={state.stranded_count()}"
}

// An empty list tells a sender that it has finished, so a mistake mustn't get one.
pub fn check_want(state: State, table: TableName?) fails Rejection {
  state.check_has_plan()
  if table is some(name) and not state.ranges.has(name) { fail Rejection.unknown_table }
}

// A gap's table needn't be planned.
pub fn check_gaps(state: State) fails Rejection { state.check_has_plan() }

pub fn want(ranked: [Want], count: Count, table: TableName?) -> Text {
  var lines = Listing()
  for each in ranked {
    if table is none or table == each.chunk.table { lines.add("{each.chunk} {each.waiting}") }
    if lines.count == count { break }
  }

  lines.reply()
}

pub fn gaps(ranked: [Gap], count: Count, table: TableName?) -> Text {
  var lines = Listing()
  for gap in ranked {
    if table is none or table == gap.id.table {
      lines.add("{gap.id} {gap.standing.word()} {gap.stranded}")
    }

    if lines.count == count { break }
  }

  lines.reply()
}

fn get(state: State, id: RecordId) -> Text fails Rejection {
  standing = state.standing(id)
  if standing is not :admitted { fail Rejection.not_admitted(standing.describe()) }
  "OK {record_line(state, id)}"
}

fn show(state: State, id: RecordId) -> Text fails Rejection {
  standing = state.standing(id).describe()
  if not state.records.has(id) { fail Rejection.no_record(standing) }
  "OK {standing}\t{record_line(state, id)}"
}

// Lists where the record stands, and then where each one that it refers to does.
fn why(state: State, id: RecordId) -> Text {
  var lines = Listing()
  lines.add("{id} {state.standing(id).describe()}")
  if state.records.get(id) is some(record) {
    for target in record.references { lines.add("{target} {state.standing(target).describe()}") }
  }

  lines.reply()
}

fn feed(state: State, after: Int) -> Text {
  var page = Listing()
  for row in state.records.all_by(it => it.position).after(after) {
    :admitted(position, group_end) = row.value().status else panic("only these have a position")
    page.add("{position}\t{group_end}\t{record_line(state, row.key())}")
    if page.is_full() { break }
  }

  page.reply()
}

// Every broken reference belongs to a stranded record. A page has all of a record's or none.
fn broken(state: State, after: RecordId?) -> Text {
  var page = Listing()
  for row in state.records.all_with_key(it => it.status, "stranded").after(after) {
    for target in Set.of(row.value().references) {
      standing = state.standing(target)
      if standing.is_broken() { page.add("{row.key()} {target} {standing.word()}") }
    }

    if page.is_full() { break }
  }

  page.reply()
}

fn supplied(state: State, after: RecordId?) -> Text {
  var page = Listing()
  for row in state.suppliers.all().after(after) {
    page.add("{row.key()} {state.standing(row.key()).word()} {row.value()}")
    if page.is_full() { break }
  }

  page.reply()
}

fn record_line(state: State, id: RecordId) -> Text {
  references = state.record(id).references.map(target => "{target}").join(" ")
  data = state.contents.get(id) else panic("every record has contents")
  "{id}\t{references}\t{data}"
}
