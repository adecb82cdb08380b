// Adds records, and takes them through the steps that status.stet describes.
part of state

// The new records are pending.
pub fn State.add_chunk(edit self, id: ChunkId, lines: [RecordLine]) {
  require @awaited_chunk(id.span().first_id()) == id
  require lines.all(line => id.covers(line.id))
  claim if is_sound(old self) { is_sound(self) } by {
    guarantees.ways_to_gaps_remain(old self, self)
  }

  claim guarantees.adds_chunk(old self, self, id, lines)
  claim guarantees.have_same_feed(old self, self)
  claim every other: RecordId {
    is_awaited(self, other) == (is_awaited(old self, other) and not id.covers(other))
  }

  claim every line in lines { guarantees.is_pending(self, line.id) }
  claim @revision > old @revision
  claim every other: RecordId {
    (old @records).row(other) is none or @records.row(other) == (old @records).row(other)
  }

  claim if has_whole_feed(old self) { has_whole_feed(self) } by {
    guarantees.same_feed_stays_whole(old self, self)
  }

  @revision += 1
  @arrivals.insert(id, Arrival {})
  spec marked = self
  prove every other: RecordId {
    is_awaited(marked, other) == (is_awaited(old self, other) and not id.covers(other))
  }

  for done, line in lines {
    invariant guarantees.adds_chunk(old self, self, id, lines[..done])
    invariant identical(@ranges, marked.ranges) and identical(@arrivals, marked.arrivals)
    invariant every other: RecordId {
      @records.row(other) == marked.records.row(other)
        or (id.covers(other)
          and marked.records.row(other) is none
          and @records.row(other)?.status is some(:arriving))
    }

    @records.insert(line.id, Record { references: line.references, status: :arriving })
    @contents.insert(line.id, line.data)
  }
}

// The new records are pending.
pub fn State.add_supply(edit self, lines: [RecordLine], sender: Str) {
  require lines.all(line => @is_gap(line.id))
  claim guarantees.adds_supply(old self, self, lines, sender)
  claim every line in lines { guarantees.is_pending(self, line.id) }
  claim every other: RecordId {
    (old @records).row(other) is none or @records.row(other) == (old @records).row(other)
  }

  claim @revision > old @revision and @admitted_count == old @admitted_count
  claim identical(@leads, old @leads) and @suppliers.size() == old @suppliers.size() + lines.size

  @revision += 1
  for done, line in lines {
    invariant guarantees.adds_supply(old self, self, lines[..done], sender)
    invariant @suppliers.size() == old @suppliers.size() + done

    @records.insert(line.id, Record { references: line.references, status: :arriving })
    @contents.insert(line.id, line.data)
    @suppliers.insert(line.id, sender)
  }
}

// Whether just this record has been supplied already.
pub fn State.was_supplied(self, line: RecordLine) -> Bool {
  claim result == guarantees.is_supplied(self, line)

  @suppliers.has(line.id)
    and @records.get(line.id)?.references == line.references
    and @contents.get(line.id) == line.data
}

// Gives this status to those of these records that are stranded.
pub fn State.rescue(edit self, ids: [RecordId], status: Status) {
  proved require status.is_undecided()
  claim guarantees.rescues(old self, self, ids, status)

  for id in ids {
    if @records.get(id) is some(record) and record.status is :stranded(_) {
      @records.put(id, Record { ..record, status })
    }
  }
}

// Holds those of these records that are still pending.
pub fn State.hold_pending(edit self, ids: [RecordId]) {
  claim guarantees.holds_pending(old self, self, ids)
  claim if is_sound(old self) { is_sound(self) } by {
    guarantees.ways_to_gaps_remain(old self, self)
  }

  claim if is_prompt(old self) { is_prompt(self) } by {
    guarantees.statuses_do_not_matter(old self, self)
  }

  claim if has_true_leads(old self) { has_true_leads(self) } by {
    guarantees.leads_stay_true(old self, self)
  }

  claim if has_whole_feed(old self) { has_whole_feed(self) } by {
    guarantees.same_feed_stays_whole(old self, self)
  }

  claim if has_none_to_strand(old self) { has_none_to_strand(self) }

  for done, id in ids {
    invariant guarantees.holds_pending(old self, self, ids[..done])

    record = @record(id)
    if record.status is :arriving | :rescued {
      @records.put(id, Record { ..record, status: :held })
    }
  }
}

// Admits a group of distinct undecided records, whose references all have to be to one another or
// to admitted ones.
pub fn State.admit(edit self, group: [RecordId]) {
  claim if is_sound(old self) { is_sound(self) } by {
    guarantees.ways_to_gaps_remain(old self, self)
  }

  claim guarantees.is_ready(old self, group)
  claim guarantees.admits(old self, self, group, @admitted_count)
  claim if has_whole_feed(old self) { has_whole_feed(self) } by {
    guarantees.admitting_keeps_feed(old self, self, group)
  }

  members = Set.of(group)
  is_ready = members.size == group.size and group.all(id => {
    @records.get(id) is some(record)
      and record.status.is_undecided()
      and record.references.all(target => members.has(target) or @is_admitted(target))
  })

  if not is_ready {
    panic("a group is admitted only after all that it refers to")
  }

  prove group.all_distinct(id => id)
  group_end = @admitted_count + group.size
  for done, id in group {
    invariant guarantees.admits(old self, self, group[..done], group_end)

    @admitted_count += 1
    @records.put(id, Record { ..@record(id), status: :admitted(@admitted_count, group_end) })
  }
}

// Strands a record if it's undecided and has a broken reference, and returns whether it did.
pub fn State.strand_if_broken(edit self, id: RecordId) -> Bool {
  claim if is_sound(old self) { is_sound(self) } by {
    guarantees.ways_to_gaps_remain(old self, self)
  }

  claim guarantees.only_strands(old self, self)
  claim result == guarantees.is_left_to_strand(old self, id)
  claim if result {
    guarantees.is_stranded(self, id) and @records.differs_only_at(old @records, id)
  } else {
    identical(self, old self)
  }

  claim if has_whole_feed(old self) { has_whole_feed(self) }

  some(some(distance)) = @records.read(id, record => @distance_from_cause(record)) else return false
  prove if is_sound(self) { guarantees.leads_to_gap(self, id) }
  @records.put(id, Record { ..@record(id), status: :stranded(distance + 1) })
  true
}

// If the record is undecided and has a broken reference, returns the first one's distance to a gap.
fn State.distance_from_cause(self, record: Record) -> Size? {
  claim (result is not none)
    == (record.status.is_undecided()
      and any target in record.references { guarantees.is_hopeless(self, target) })

  if not record.status.is_undecided() { return none }
  for target in record.references {
    if @distance_to_gap(target) is some(distance) { return distance }
  }

  none
}
