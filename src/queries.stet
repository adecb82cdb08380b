// The commands that only read.
import ./ids { RecordId }
import ./listing { Listing }
import ./protocol { Query }
import ./rejection { Rejection }
import ./state { State }

// Returns the reply.
pub fn run(state: State, query: Query) -> Text fails Rejection {
  if state.chunk_count() == 0 { fail Rejection.no_plan }
  match query {
    :status => status(state)
    :feed(after) => feed(state, after)
  }
}

fn status(state: State) -> Text {
  arrived = state.arrivals.size()
  "OK missing={state.chunk_count() - arrived} arrived={arrived}"
    + " admitted={state.admitted_count} held={state.held_count()}"
}

fn feed(state: State, after: Int) -> Text {
  var page = Listing()
  for row in state.records.all_by(it => it.position).after(after) {
    :admitted(position, group_end) = row.value().status else panic("only these have a position")
    page.add("{position}\t{group_end}\t{record_line(state, row.key())}")
    if page.is_full() { break }
  }

  page.reply()
}

fn record_line(state: State, id: RecordId) -> Text {
  references = state.record(id).references.map(target => "{target}").join(" ")
  data = state.contents.get(id) else panic("every record has contents")
  "{id}\t{references}\t{data}"
}
