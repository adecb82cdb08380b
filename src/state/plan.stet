// Takes a plan, and finds the chunk that covers a key.
part of state

pub fn State.chunk_count(self) -> Size { @checksums.size() }

pub fn State.check_has_plan(self) fails Rejection {
  if @chunk_count() == 0 { fail Rejection.no_plan }
}

pub fn State.is_plan_fixed(self) -> Bool { @arrivals.size() > 0 or @suppliers.size() > 0 }

pub fn State.set_plan(edit self, plan: Plan) fails Rejection {
  claim if (old self).is_plan_fixed() and has_one_plan(old self) {
    guarantees.only_covers_gaps(old self, self) and guarantees.keeps_ranges(old self, self)
  } by {
    guarantees.ranges_follow_chunks(old self, self)
  }

  claim identical(@arrivals, old @arrivals) and identical(@records, old @records)
  claim identical(@contents, old @contents) and identical(@suppliers, old @suppliers)
  claim if has_one_plan(old self) { has_one_plan(self) }
  claim if is_prompt(old self) { is_prompt(self) } by {
    guarantees.statuses_do_not_matter(old self, self)
  }

  claim if has_true_leads(old self) { has_true_leads(self) } by {
    guarantees.leads_stay_true(old self, self)
  }

  claim if has_whole_feed(old self) { has_whole_feed(self) } by {
    guarantees.same_feed_stays_whole(old self, self)
  }

  claim if fails { identical(self, old self) }
  claim if succeeds {
    every chunk: ChunkId { @checksums.row(chunk) == plan.checksums.get(chunk) }
  }

  claim succeeds == (not (old self).is_plan_fixed() or guarantees.may_follow(old self, plan))
  claim if succeeds { @revision > old @revision }
  claim if (old self).is_plan_fixed() { guarantees.keeps_chunks(old self, self) }

  if not @is_plan_fixed() {
    @ranges.clear()
    @checksums.clear()
  } else if @conflict_with(plan) is some(conflict) {
    fail Rejection.plan_fixed(has_chunks: @arrivals.size() > 0, conflict: conflict)
  }

  spec kept = self
  for table, ranges in plan.ranges {
    invariant every name: TableName {
      @ranges.row(name)
        == if plan.ranges.has(name) and not _rest.has(name) {
          plan.ranges.get(name)
        } else {
          kept.ranges.row(name)
        }
    }

    if @ranges.get(table) != ranges { @ranges.put(table, ranges) }
  }

  for id, checksum in plan.checksums {
    invariant every chunk: ChunkId {
      if plan.checksums.has(chunk) {
        _rest.has(chunk) or @checksums.row(chunk) == plan.checksums.get(chunk)
      } else {
        @checksums.row(chunk) is none
      }
    }

    if @checksums.get(id) != checksum { @checksums.put(id, checksum) }
  }

  @revision += 1
}

fn State.conflict_with(self, plan: Plan) -> Conflict? {
  claim if result is some(conflict) {
    guarantees.is_conflict(self, plan, conflict)
  } else {
    guarantees.may_follow(self, plan)
  }

  if @checksums.all().keys().first_where(chunk => not plan.checksums.has(chunk)) is some(chunk) {
    return :drops(chunk)
  }

  arrived = @arrivals.all().keys()
  if arrived.first_where(id => plan.checksums.get(id) != @checksums.get(id)) is some(chunk) {
    return :alters_arrived(chunk)
  }

  // A record that's outside every planned chunk can only have been supplied.
  for chunk, _ in plan.checksums {
    if not @checksums.has(chunk) and @first_record_in(chunk.span()) is some(id) {
      return :covers_supplied(chunk, id)
    }
  }

  none
}

fn State.first_record_in(self, span: Span) -> RecordId? {
  claim if result is some(id) {
    span.covers(id) and @records.row(id) is not none
  } else {
    every id: RecordId { not span.covers(id) or @records.row(id) is none }
  }

  @records.all().from(span.first_id()).through(span.last_id()).keys().first()
}

pub fn State.missing_count(self) -> Int {
  spec planned = @checksums.contents().keys()
  claim if has_one_plan(self) { result == planned.count(chunk => is_missing(self, chunk)) }

  proof guarantees.missing_and_arrived_add_up(self)
  @chunk_count() - @arrivals.size()
}

pub fn State.missing_chunks(self) -> List<ChunkId> {
  @checksums.all().keys().filter(id => not @arrivals.has(id))
}

fn State.chunk_covering(self, id: RecordId) -> ChunkId? {
  range = try try @ranges.read(id.table, ranges => ranges.covering(id.key))
  ChunkId { table: id.table, first: range.first, last: range.last }
}

pub fn State.is_planned(self, id: RecordId) -> Bool {
  claim result == guarantees.is_planned(self, id)

  @chunk_covering(id) is not none
}

// Returns the chunk that covers this id, if there is one and it hasn't arrived.
pub fn State.awaited_chunk(self, id: RecordId) -> ChunkId? {
  claim every other: ChunkId {
    (result == other) == guarantees.is_awaited_in(self, id, other)
  }

  chunk = try @chunk_covering(id)
  if @arrivals.has(chunk) { none } else { chunk }
}
