// The saved data. Only this module and its parts can edit it.
part state/index, state/leads, state/plan, state/records, state/rules, state/status

import server/saved_state
import server/store
import ./chunk { RecordLine }
import ./guarantees {
  admits_on_time, has_none_to_strand, has_one_plan, has_true_leads, has_whole_feed, is_at_rest,
  is_awaited, is_gap, is_missing, is_prompt, is_sound, strands_on_time, walks_miss_nothing,
}
import ./ids { ChunkId, RecordId, Span, TableName }
import ./plan { Checksum, Plan, Ranges }
import ./rejection { Conflict, Rejection }

pub data Arrival {}

pub data Record { references: List<RecordId>, status: Status = :held }

pub type State {
  pub readonly revision: Size = 0,  // It goes up with each plan, chunk and supply.
  pub readonly ranges: store.Table<TableName, Ranges> = store.Table(),
  pub readonly checksums: store.Table<ChunkId, Checksum> = store.Table(),
  pub readonly arrivals: store.Table<ChunkId, Arrival> = store.Table(),
  pub readonly records: store.Table<RecordId, Record, store.InMemory, RecordIndexes> =
    store.Table(),
  pub readonly admitted_count: Size = 0,

  // A record's data is kept apart, so that following references doesn't read or rewrite it.
  pub readonly contents: store.Table<RecordId, Text> = store.Table(),

  // Who first supplied each record that didn't come in a chunk.
  pub readonly suppliers: store.Table<RecordId, Text> = store.Table(),

  // What long searches have left for later ones to follow, in place of a record's references.
  // Searches admit the same groups without these, so they aren't saved.
  pub readonly leads: store.Table<RecordId, List<RecordId>, store.Unsaved> = store.Table(),
}

pub State is store.Tables

pub const database = saved_state.Database<State>.new()

pub fn State.new() -> State { State {} }
