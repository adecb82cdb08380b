// What a later plan may change once the plan is fixed.
part of guarantees

// Each chunk is still planned with the same range, and if it has arrived, the same checksum.
pub spec fn keeps_chunks(before: State, after: State) -> Bool {
  every chunk: ChunkId {
    (before.checksums.row(chunk) is none or after.checksums.row(chunk) is not none)
      and (before.arrivals.row(chunk) is none
        or after.checksums.row(chunk) == before.checksums.row(chunk))
  }
}

pub spec fn keeps_ranges(before: State, after: State) -> Bool {
  every table: TableName {
    if before.ranges.row(table) is some(earlier) {
      after.ranges.row(table) is some(later)
        and every range in earlier.items { later.items.has(range) }
    }
  }
}

pub proof fn ranges_follow_chunks(before: State, after: State) {
  spec keeps_plan = has_one_plan(before) and has_one_plan(after) and keeps_chunks(before, after)
  claim every table: TableName {
    every range: plan.Range {
      if keeps_plan and before.ranges.row(table) is some(earlier) and earlier.items.has(range) {
        after.ranges.row(table) is some(later) and later.items.has(range)
      }
    }
  } by {
    prove is_in_ranges(before, ChunkId { table, first: range.first, last: range.last })
  }
}

// What a refusal says of the plan is true.
pub spec fn is_conflict(state: State, later: Plan, conflict: Conflict) -> Bool {
  match conflict {
    :drops(chunk) => state.checksums.row(chunk) is not none and not later.checksums.has(chunk)
    :alters_arrived(chunk) => {
      state.arrivals.row(chunk) is not none
        and later.checksums.get(chunk) != state.checksums.row(chunk)
    }
    :covers_supplied(chunk, id) => {
      is_added(state, later, chunk) and chunk.covers(id) and state.records.row(id) is not none
    }
  }
}

spec fn is_added(state: State, later: Plan, chunk: ChunkId) -> Bool {
  later.checksums.has(chunk) and state.checksums.row(chunk) is none
}

// The plan has every chunk, keeps the checksums of those that have arrived, and adds none over a
// record.
pub spec fn may_follow(state: State, later: Plan) -> Bool {
  every chunk: ChunkId {
    (state.checksums.row(chunk) is none or later.checksums.has(chunk))
      and (state.arrivals.row(chunk) is none
        or later.checksums.get(chunk) == state.checksums.row(chunk))
      and every id: RecordId {
        if is_added(state, later, chunk) and chunk.covers(id) { state.records.row(id) is none }
      }
  }
}

// The records are the same, and so is what's awaited, except that unplanned gaps may have joined
// it.
pub spec fn only_covers_gaps(before: State, after: State) -> Bool {
  identical(before.records, after.records) and every id: RecordId {
    (is_gap(before, id) and not is_planned(before, id))
      or is_awaited(after, id) == is_awaited(before, id)
  }
}

// A plan that keeps each chunk, and is no longer, adds none.
pub proof fn same_count_same_gaps(before: State, after: State) {
  require identical(before.records, after.records), identical(before.arrivals, after.arrivals)

  spec adds_none = has_one_plan(before)
    and has_one_plan(after)
    and keeps_chunks(before, after)
    and after.chunk_count() <= before.chunk_count()
  claim if adds_none {
    keeps_gaps(before, after)
      and every id: RecordId { not leads_to_gap(before, id) or leads_to_gap(after, id) }
  }

  if adds_none {
    pigeonhole(
      before.checksums.contents().keys(),
      chunk => chunk,
      after.checksums.contents().keys(),
    )

    ways_to_gaps_remain(before, after)
  }
}
