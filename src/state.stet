// The saved data.
import server/saved_state
import server/store
import ./ids { ChunkId, TableName }
import ./plan { Checksum, Plan, Ranges }

pub type State {
  ranges: store.Table<TableName, Ranges> = store.Table(),
  checksums: store.Table<ChunkId, Checksum> = store.Table(),
}

pub State is store.Tables

pub State is saved_state.Stored {
  fn rules(_before: State, _after: State, edit _tx: saved_state.Tx) {}
}

pub const database = saved_state.Database<State>.new()

pub fn State.new() -> State { State {} }

pub fn State.chunk_count(self) -> Size { @checksums.size() }

pub fn State.set_plan(edit self, plan: Plan) {
  @ranges.clear()
  @checksums.clear()
  for table, ranges in plan.ranges { @ranges.put(table, ranges) }
  for id, checksum in plan.checksums { @checksums.put(id, checksum) }
}
