// The indexes of the records, and what's looked up in them.
part of state

pub data RecordIndexes {
  status: store.Index<Text>,      // records that aren't admitted
  target: store.Index<RecordId>,  // the same, by each id that they refer to
  position: store.Index<Int>,     // admitted records
}

pub RecordIndexes is store.Indexes<RecordId, Record> {
  fn add_keys(edit self, _id: RecordId, record: Record) {
    claim every target: RecordId {
      @target.has(target)
        == ((old @target).has(target)
          or (not (record.status is :admitted(_, _) | :arriving) and record.references.has(target)))
    }

    claim every word: Text {
      @status.has(word)
        == ((old @status).has(word)
          or (word == "held" and record.status is :held)
          or (word == "stranded" and record.status is :stranded(_)))
    }

    match record.status {
      :held => @status.add("held")
      :admitted(position, _) => return @position.add_unique(position)
      :stranded(_) => @status.add("stranded")
      :arriving => return
      :rescued => {}  // It keeps the targets that it had.
    }

    for target in record.references { @target.add(target) }
  }
}

pub fn State.stranded_count(self) -> Int { @records.count_by(it => it.status, "stranded") }

pub fn State.held_count(self) -> Int { @records.count_by(it => it.status, "held") }

pub fn State.stuck_ids(self, stuck: Stuck) -> List<RecordId> {
  claim result.all_distinct(id => id)
  claim every id: RecordId { result.has(id) == guarantees.is_stuck(self, id, stuck) }

  match stuck {
    :held => @records.all_with_key(it => it.status, "held").keys()
    :stranded => @records.all_with_key(it => it.status, "stranded").keys()
  }
}

// Leaves out those that are admitted or arriving.
pub fn State.referrers(self, target: RecordId) -> List<RecordId> {
  claim every id: RecordId {
    result.has(id) == (guarantees.is_indexed(self, id) and guarantees.refers_to(self, id, target))
  }

  @records.all_with_key(it => it.target, target).keys()
}

// Returns the held and stranded records that refer into this span of keys, once for each key.
pub fn State.referrers_in(self, span: Span) -> List<RecordId> {
  tested claim guarantees.has_referrers_in(result, self, span)

  @records.all_by(it => it.target).from(span.first_id()).through(span.last_id()).keys()
}
