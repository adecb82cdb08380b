// Where a record stands, and where a key does.
//
// A record's life within one change has three steps:
// 1. A record that the change adds or rescues is *pending*, and one that an earlier change left
//    waiting is *held*. Both kinds are *undecided*.
// 2. The searches *decide* all that they can, by stranding or admitting them.
// 3. The records that are still pending are then held, so a saved record is never pending.
//
// Pending records aren't held from the start, since the store takes quadratic time over index keys
// that one change adds and then removes. But a plan admits nothing, so it holds its rescues at
// once.
part of state

pub type Status =
  | held
  // Positions count from 1, in the order of admission. The members of a group have consecutive
  // ones, and `group_end` is the last of those.
  | admitted(position: Int, group_end: Int)
  // It leads to a gap. `distance` is one more than that of the reference that stranded it, and a
  // gap's is 0, so records can't be stranded just by blaming one another. A supply or a plan may
  // close that gap and leave it stranded by another, and the distance then stays as it was.
  | stranded(distance: Size)
  // These two are pending. They differ only in that a rescued record's references are indexed.
  | arriving
  | rescued

pub fn Status.is_undecided(self) -> Bool { self is :held | :arriving | :rescued }

// The two ways for a saved record not to be admitted.
pub type Stuck = held | stranded

// Where the target of a reference stands.
pub type Standing =
  | admitted
  | held
  | awaited(ChunkId)  // The chunk that covers it hasn't arrived.
  | stranded
  | absent     // The chunk that covers it has arrived without it.
  | unplanned  // No chunk covers it.

pub table Standing.is_broken(self) -> Bool {
  :admitted or :held or :awaited(_)  => false
  :stranded or :absent or :unplanned => true
}

pub table Standing.word(self) -> Str {
  :admitted   => "admitted"
  :held       => "held"
  :awaited(_) => "awaited"
  :stranded   => "stranded"
  :absent     => "absent"
  :unplanned  => "unplanned"
}

pub fn Standing.describe(self) -> Text {
  if self is :awaited(chunk) { "{@word()} {chunk}" } else { @word() }
}

// Returns a record that's known to have arrived.
pub fn State.record(self, id: RecordId) -> Record {
  @records.get(id) else panic("the record has arrived")
}

pub fn State.status(self, id: RecordId) -> Status? { @records.read(id, record => record.status) }

pub fn State.is_undecided(self, id: RecordId) -> Bool {
  @status(id) is some(status) and status.is_undecided()
}

pub fn State.is_admitted(self, id: RecordId) -> Bool { @status(id) is some(:admitted(_, _)) }

pub fn State.standing(self, id: RecordId) -> Standing {
  // A reference is called broken only after the chunk covering its key has arrived, or if there's
  // no such chunk. One to a gap is always called broken.
  claim if is_sound(self) and result.is_broken() { not is_awaited(self, id) }
  claim (result is :absent | :unplanned) == is_gap(self, id)
  claim if has_one_plan(self) { (result is :absent) == guarantees.is_absent(self, id) }
  claim (result is :admitted) == guarantees.is_admitted(self, id)
  claim result.is_broken() == guarantees.is_hopeless(self, id)

  // No chunk that's still wanted could mend a broken reference, and an awaited chunk is wanted.
  claim if is_sound(self) and has_one_plan(self) and result.is_broken() {
    every chunk: ChunkId { not (is_missing(self, chunk) and chunk.covers(id)) }
  }

  claim if has_one_plan(self) and result is :awaited(chunk) {
    is_missing(self, chunk) and chunk.covers(id)
  }

  match @status(id) {
    some(:admitted(_, _)) => :admitted
    some(:held) => :held
    some(:arriving | :rescued) => :held  // No reader sees a pending record.
    some(:stranded(_)) => :stranded
    none => {
      chunk = @chunk_covering(id) else return :unplanned
      if @arrivals.has(chunk) { :absent } else { :awaited(chunk) }
    }
  }
}

// A gap is a key that has no record, and that no missing chunk covers.
pub fn State.is_gap(self, id: RecordId) -> Bool {
  claim result == is_gap(self, id)

  not @records.has(id) and @awaited_chunk(id) is none
}

// Returns none unless `id` is a gap or is stranded.
fn State.distance_to_gap(self, id: RecordId) -> Size? {
  match @status(id) {
    some(:stranded(distance)) => distance
    some(_) => none
    none => if @awaited_chunk(id) is none { 0 } else { none }
  }
}
