// The saved data.
import server/saved_state
import server/store
import ./chunk
import ./ids { ChunkId, RecordId, TableName }
import ./plan { Checksum, Plan, Ranges }
import ./rejection { Rejection }

pub data Arrival {}

pub data Record { references: List<RecordId> }

pub type State {
  ranges: store.Table<TableName, Ranges> = store.Table(),
  pub readonly checksums: store.Table<ChunkId, Checksum> = store.Table(),
  pub readonly arrivals: store.Table<ChunkId, Arrival> = store.Table(),
  pub readonly records: store.Table<RecordId, Record> = store.Table(),

  // A record's data is kept apart, so that following references doesn't read or rewrite it.
  pub readonly contents: store.Table<RecordId, Text> = store.Table(),
}

pub State is store.Tables

pub State is saved_state.Stored {
  fn rules(_before: State, _after: State, edit _tx: saved_state.Tx) {}
}

pub const database = saved_state.Database<State>.new()

pub fn State.new() -> State { State {} }

pub fn State.chunk_count(self) -> Size { @checksums.size() }

pub fn State.set_plan(edit self, plan: Plan) fails Rejection {
  if @arrivals.size() == 0 {
    @ranges.clear()
    @checksums.clear()
    for table, ranges in plan.ranges { @ranges.put(table, ranges) }
  } else if not @only_corrects_missing_chunks(plan) {
    fail Rejection.plan_fixed
  }

  for id, checksum in plan.checksums { @checksums.put(id, checksum) }
}

fn State.only_corrects_missing_chunks(self, plan: Plan) -> Bool {
  plan.checksums.size == @chunk_count() and plan.checksums.all((id, checksum) => {
    @checksums.get(id) is some(planned) and (checksum == planned or not @arrivals.has(id))
  })
}

pub fn State.add_chunk(edit self, id: ChunkId, lines: [chunk.Line]) {
  @arrivals.insert(id, Arrival {})
  for line in lines {
    @records.insert(line.id, Record { references: line.references })
    @contents.insert(line.id, line.data)
  }
}
