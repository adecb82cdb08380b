// The commands that only read.
import ./protocol { Query }
import ./rejection { Rejection }
import ./state { State }

// Returns the reply.
pub fn run(state: State, query: Query) -> Text fails Rejection {
  if state.chunk_count() == 0 { fail Rejection.no_plan }
  match query {
    :status => status(state)
  }
}

fn status(state: State) -> Text {
  arrived = state.arrivals.size()
  "OK missing={state.chunk_count() - arrived} arrived={arrived} held={state.records.size()}"
}
