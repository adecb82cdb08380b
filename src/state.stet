// The saved data, and the rules that every change to it has to follow.
import server/saved_state
import server/store
import ./chunk { Line }
import ./guarantees {
  has_one_plan, has_true_leads, has_whole_feed, holds_none_in_vain, is_at_rest, is_awaited, is_gap,
  is_missing, is_prompt, is_sound,
}
import ./ids { ChunkId, RecordId, TableName }
import ./plan { Checksum, Plan, Ranges }
import ./rejection { Conflict, Rejection }

pub data Arrival {}

pub type Status =
  | held
  // Positions count from 1, in the order of admission. The members of a group have consecutive
  // ones, and `group_end` is the last of those.
  | admitted(position: Int, group_end: Int)
  // It leads to a gap. `distance` is one more than that of the reference that stranded it, and a
  // gap's is 0, so records can't be stranded just by blaming one another. A supply or a plan may
  // close that gap and leave it stranded by another, and the distance then stays as it was.
  | stranded(distance: Size)
  // These two count as held, and last only until the end of the change that adds or rescues the
  // record. They put off adding index keys until its status is settled, since the store takes
  // quadratic time over keys that one change adds and then removes.
  | arriving
  | rescued

pub fn Status.is_held(self) -> Bool { self is :held | :arriving | :rescued }

// The two ways for a record not to be admitted.
pub type Stuck = held | stranded

// Where the target of a reference stands.
pub type Standing =
  | admitted
  | held
  | awaited(ChunkId)  // The chunk that covers it hasn't arrived.
  | stranded
  | absent     // The chunk that covers it has arrived without it.
  | unplanned  // No chunk covers it.

pub table Standing.is_broken(self) -> Bool {
  :admitted or :held or :awaited(_)  => false
  :stranded or :absent or :unplanned => true
}

pub table Standing.word(self) -> Str {
  :admitted   => "admitted"
  :held       => "held"
  :awaited(_) => "awaited"
  :stranded   => "stranded"
  :absent     => "absent"
  :unplanned  => "unplanned"
}

pub fn Standing.describe(self) -> Text {
  if self is :awaited(chunk) { "{@word()} {chunk}" } else { @word() }
}

pub data Record { references: List<RecordId>, status: Status = :held }

pub data RecordIndexes {
  status: store.Index<Text>,      // records that aren't admitted
  target: store.Index<RecordId>,  // the same, by each id that they refer to
  position: store.Index<Int>,     // admitted records
}

pub RecordIndexes is store.Indexes<RecordId, Record> {
  fn add_keys(edit self, _id: RecordId, record: Record) {
    claim every target: RecordId {
      @target.has(target)
        == ((old @target).has(target)
          or (not (record.status is :admitted(_, _) | :arriving) and record.references.has(target)))
    }

    claim every word: Text {
      @status.has(word)
        == ((old @status).has(word)
          or (word == "held" and record.status is :held)
          or (word == "stranded" and record.status is :stranded(_)))
    }

    match record.status {
      :held => @status.add("held")
      :admitted(position, _) => return @position.add_unique(position)
      :stranded(_) => @status.add("stranded")
      :arriving => return
      :rescued => {}  // It keeps the targets that it had.
    }

    for target in record.references { @target.add(target) }
  }
}

pub type State {
  pub readonly revision: Size = 0,  // It goes up with each plan, chunk and supply.
  pub readonly ranges: store.Table<TableName, Ranges> = store.Table(),
  pub readonly checksums: store.Table<ChunkId, Checksum> = store.Table(),
  pub readonly arrivals: store.Table<ChunkId, Arrival> = store.Table(),
  pub readonly records: store.Table<RecordId, Record, store.InMemory, RecordIndexes> =
    store.Table(),
  pub readonly admitted_count: Size = 0,

  // A record's data is kept apart, so that following references doesn't read or rewrite it.
  pub readonly contents: store.Table<RecordId, Text> = store.Table(),

  // Who first supplied each record that didn't come in a chunk.
  pub readonly suppliers: store.Table<RecordId, Text> = store.Table(),

  // What long searches have left for later ones to follow, in place of a held record's references.
  // Searches admit the same groups without these, so they aren't saved.
  pub readonly leads: store.Table<RecordId, List<RecordId>, store.Unsaved> = store.Table(),
}

pub State is store.Tables

pub State is saved_state.Stored {
  // This runs after every change, and nothing is saved if a rule is broken.
  fn rules(before: State, after: State, edit tx: saved_state.Tx) {
    chunks_are_kept = after.arrivals.all_old_rows(before.arrivals, _ => false)
      and after.contents.all_old_rows(before.contents, _ => false)
    kept_chunks =
      tx.keeps_rule("a chunk that has arrived is never forgotten or altered", chunks_are_kept)
    proved require kept_chunks

    supplies_fill_gaps = after.suppliers.all_changes(before.suppliers, (id, was, _) => {
      was is none and before.is_gap(id) and after.records.has(id)
    })

    kept_supplies =
      tx.keeps_rule("a supply fills only gaps, and is never forgotten", supplies_fill_gaps)
    proved require kept_supplies

    plan_is_fixed = not before.is_plan_fixed()
      or (after.ranges.all_changes(before.ranges, (_, was, now) => {
        earlier = was else return true
        now is some(later) and later.has_all(earlier)
      })
        and after.checksums.all_changes(before.checksums, (id, _, now) => {
          now is not none and not before.arrivals.has(id)
        }))

    tx.guard_rule(
      "once the plan is fixed, it keeps each chunk, and each arrived one's checksum",
      plan_is_fixed,
    )

    may_rescue =
      after.suppliers.size() > before.suppliers.size() or after.chunk_count() > before.chunk_count()
    outcomes_are_final = after.records.all_changes(before.records, (_, was, now) => {
      earlier = was else return true
      may_change = earlier.status.is_held() or (earlier.status is :stranded(_) and may_rescue)
      may_change and now is some(later) and later.references == earlier.references
    })

    kept_outcomes = tx.keeps_rule(
      "a record only changes by ceasing to be held, or by being rescued by a supply or a plan",
      outcomes_are_final,
    )
    proved require kept_outcomes

    admitted_are_complete = after.records.all_changes(before.records, (_, _, now) => {
      record = now else return true
      record.status is not :admitted(_, _)
        or record.references.all(target => after.is_admitted(target))
    })

    tx.guard_rule("an admitted record refers only to admitted ones", admitted_are_complete)

    stranded_have_cause = after.records.all_changes(before.records, (_, _, now) => {
      record = now else return true
      :stranded(distance) = record.status else return true
      record.references.any(target => {
        after.distance_to_gap(target) is some(rest) and rest < distance
      })
    })

    tx.guard_rule("a stranded record leads to a gap", stranded_have_cause)

    is_finished = after.missing_count() == 0
    tx.guard_rule(
      "nothing is held after the last chunk",
      not is_finished or after.held_count() == 0,
    )

    // A ranking is reused for as long as the revision stays the same.
    is_revised = after.revision > before.revision
      or (after.revision == before.revision
        and after.ranges.all_changes(before.ranges, (_, _, _) => false)
        and after.checksums.all_changes(before.checksums, (_, _, _) => false)
        and after.arrivals.all_changes(before.arrivals, (_, _, _) => false)
        and after.records.all_changes(before.records, (_, _, _) => false))
    kept_revision = tx.keeps_rule("whatever could change a ranking raises the revision", is_revised)
    proved require kept_revision

    if not tx.skips_proof {
      proved require if has_one_plan(before) { has_one_plan(after) and plan_is_fixed }
      proved require if has_one_plan(before) and is_at_rest(before) { is_at_rest(after) }
      proved require if has_whole_feed(before) { has_whole_feed(after) }
      proved require if has_true_leads(before) { has_true_leads(after) }
      proved require if is_at_rest(before) and has_true_leads(before) and is_prompt(before) {
        is_prompt(after)
      }

      proved require if is_at_rest(before)
          and has_one_plan(before)
          and holds_none_in_vain(before)
          and guarantees.walks_miss_nothing(before) {
        holds_none_in_vain(after)
      }
    }
  }
}

pub const database = saved_state.Database<State>.new()

pub fn State.new() -> State { State {} }

// ## The plan

pub fn State.chunk_count(self) -> Size { @checksums.size() }

pub fn State.check_has_plan(self) fails Rejection {
  if @chunk_count() == 0 { fail Rejection.no_plan }
}

pub fn State.is_plan_fixed(self) -> Bool { @arrivals.size() > 0 or @suppliers.size() > 0 }

pub fn State.set_plan(edit self, plan: Plan) fails Rejection {
  claim if (old self).is_plan_fixed() and has_one_plan(old self) {
    guarantees.only_covers_gaps(old self, self) and guarantees.keeps_ranges(old self, self)
  } by {
    guarantees.ranges_follow_chunks(old self, self)
  }

  claim identical(@arrivals, old @arrivals) and identical(@records, old @records)
  claim identical(@contents, old @contents) and identical(@suppliers, old @suppliers)
  claim if has_one_plan(old self) { has_one_plan(self) }
  claim if is_prompt(old self) { is_prompt(self) } by {
    guarantees.statuses_do_not_matter(old self, self)
  }

  claim if has_true_leads(old self) { has_true_leads(self) } by {
    guarantees.leads_stay_true(old self, self)
  }

  claim if has_whole_feed(old self) { has_whole_feed(self) } by {
    guarantees.same_feed_stays_whole(old self, self)
  }

  claim if fails { identical(self, old self) }
  claim if succeeds {
    every chunk: ChunkId { @checksums.row(chunk) == plan.checksums.get(chunk) }
  }

  claim succeeds == (not (old self).is_plan_fixed() or guarantees.may_follow(old self, plan))
  claim if succeeds { @revision > old @revision }
  claim if (old self).is_plan_fixed() { guarantees.keeps_chunks(old self, self) }

  if not @is_plan_fixed() {
    @ranges.clear()
    @checksums.clear()
  } else if @conflict_with(plan) is some(conflict) {
    fail Rejection.plan_fixed(has_chunks: @arrivals.size() > 0, conflict: conflict)
  }

  spec kept = self
  for table, ranges in plan.ranges {
    invariant every name: TableName {
      @ranges.row(name)
        == if plan.ranges.has(name) and not _rest.has(name) {
          plan.ranges.get(name)
        } else {
          kept.ranges.row(name)
        }
    }

    if @ranges.get(table) != ranges { @ranges.put(table, ranges) }
  }

  for id, checksum in plan.checksums {
    invariant every chunk: ChunkId {
      if plan.checksums.has(chunk) {
        _rest.has(chunk) or @checksums.row(chunk) == plan.checksums.get(chunk)
      } else {
        @checksums.row(chunk) is none
      }
    }

    if @checksums.get(id) != checksum { @checksums.put(id, checksum) }
  }

  @revision += 1
}

fn State.conflict_with(self, plan: Plan) -> Conflict? {
  claim if result is some(conflict) {
    guarantees.is_conflict(self, plan, conflict)
  } else {
    guarantees.may_follow(self, plan)
  }

  if @checksums.all().keys().first_where(chunk => not plan.checksums.has(chunk)) is some(chunk) {
    return :drops(chunk)
  }

  arrived = @arrivals.all().keys()
  if arrived.first_where(id => plan.checksums.get(id) != @checksums.get(id)) is some(chunk) {
    return :alters_arrived(chunk)
  }

  // A record that's outside every planned chunk can only have been supplied.
  for chunk, _ in plan.checksums {
    if not @checksums.has(chunk) and @first_record_in(chunk) is some(id) {
      return :covers_supplied(chunk, id)
    }
  }

  none
}

fn State.first_record_in(self, span: ChunkId) -> RecordId? {
  claim if result is some(id) {
    span.covers(id) and @records.row(id) is not none
  } else {
    every id: RecordId { not span.covers(id) or @records.row(id) is none }
  }

  @records.all().from(span.first_id()).through(span.last_id()).keys().first()
}

pub fn State.missing_count(self) -> Int {
  spec planned = @checksums.contents().keys()
  claim if has_one_plan(self) { result == planned.count(chunk => is_missing(self, chunk)) }

  proof guarantees.missing_and_arrived_add_up(self)
  @chunk_count() - @arrivals.size()
}

pub fn State.missing_chunks(self) -> List<ChunkId> {
  @checksums.all().keys().filter(id => not @arrivals.has(id))
}

fn State.chunk_covering(self, id: RecordId) -> ChunkId? {
  range = try try @ranges.read(id.table, ranges => ranges.covering(id.key))
  ChunkId { table: id.table, first: range.first, last: range.last }
}

pub fn State.is_planned(self, id: RecordId) -> Bool {
  claim result == guarantees.is_planned(self, id)

  @chunk_covering(id) is not none
}

// Returns the chunk that covers this id, if there is one and it hasn't arrived.
pub fn State.awaited_chunk(self, id: RecordId) -> ChunkId? {
  claim every other: ChunkId {
    (result == other) == guarantees.is_awaited_in(self, id, other)
  }

  chunk = try @chunk_covering(id)
  if @arrivals.has(chunk) { none } else { chunk }
}

// ## Records

// Returns a record that's known to have arrived.
pub fn State.record(self, id: RecordId) -> Record {
  @records.get(id) else panic("the record has arrived")
}

pub fn State.status(self, id: RecordId) -> Status? { @records.read(id, record => record.status) }

pub fn State.is_held(self, id: RecordId) -> Bool {
  @status(id) is some(status) and status.is_held()
}

pub fn State.is_admitted(self, id: RecordId) -> Bool { @status(id) is some(:admitted(_, _)) }

pub fn State.standing(self, id: RecordId) -> Standing {
  // A reference is called broken only after the chunk covering its key has arrived, or if there's
  // no such chunk. One to a gap is always called broken.
  claim if is_sound(self) and result.is_broken() { not is_awaited(self, id) }
  claim (result is :absent | :unplanned) == is_gap(self, id)
  claim if has_one_plan(self) { (result is :absent) == guarantees.is_absent(self, id) }
  claim (result is :admitted) == guarantees.is_admitted(self, id)
  claim result.is_broken() == guarantees.is_hopeless(self, id)

  // No chunk that's still wanted could mend a broken reference, and an awaited chunk is wanted.
  claim if is_sound(self) and has_one_plan(self) and result.is_broken() {
    every chunk: ChunkId { not (is_missing(self, chunk) and chunk.covers(id)) }
  }

  claim if has_one_plan(self) and result is :awaited(chunk) {
    is_missing(self, chunk) and chunk.covers(id)
  }

  match @status(id) {
    some(:admitted(_, _)) => :admitted
    some(:held | :arriving | :rescued) => :held
    some(:stranded(_)) => :stranded
    none => {
      chunk = @chunk_covering(id) else return :unplanned
      if @arrivals.has(chunk) { :absent } else { :awaited(chunk) }
    }
  }
}

// A gap is a key that has no record, and that no missing chunk covers.
pub fn State.is_gap(self, id: RecordId) -> Bool {
  claim result == is_gap(self, id)

  not @records.has(id) and @awaited_chunk(id) is none
}

// Returns none unless `id` is a gap or is stranded.
fn State.distance_to_gap(self, id: RecordId) -> Size? {
  match @status(id) {
    some(:stranded(distance)) => distance
    some(_) => none
    none => if @awaited_chunk(id) is none { 0 } else { none }
  }
}

pub fn State.stranded_count(self) -> Int { @records.count_by(it => it.status, "stranded") }

pub fn State.held_count(self) -> Int { @records.count_by(it => it.status, "held") }

pub fn State.stuck_ids(self, stuck: Stuck) -> List<RecordId> {
  claim result.all_distinct(id => id)
  claim every id: RecordId { result.has(id) == guarantees.is_stuck(self, id, stuck) }

  match stuck {
    :held => @records.all_with_key(it => it.status, "held").keys()
    :stranded => @records.all_with_key(it => it.status, "stranded").keys()
  }
}

// Leaves out those that are admitted or arriving.
pub fn State.referrers(self, target: RecordId) -> List<RecordId> {
  claim every id: RecordId {
    result.has(id) == (guarantees.is_indexed(self, id) and guarantees.refers_to(self, id, target))
  }

  @records.all_with_key(it => it.target, target).keys()
}

// Returns the held and stranded records that refer into this span of keys, once for each key.
pub fn State.referrers_in(self, span: ChunkId) -> List<RecordId> {
  tested claim guarantees.has_referrers_in(result, self, span)

  @records.all_by(it => it.target).from(span.first_id()).through(span.last_id()).keys()
}

// The new records start out arriving, so the caller has to `settle` them.
pub fn State.add_chunk(edit self, id: ChunkId, lines: [Line]) {
  require @awaited_chunk(id.first_id()) == id
  require lines.all(line => id.covers(line.id))
  claim if is_sound(old self) { is_sound(self) } by {
    guarantees.ways_to_gaps_remain(old self, self)
  }

  claim guarantees.adds_chunk(old self, self, id, lines)
  claim guarantees.have_same_feed(old self, self)
  claim every other: RecordId {
    is_awaited(self, other) == (is_awaited(old self, other) and not id.covers(other))
  }

  claim every line in lines { guarantees.is_held(self, line.id) }
  claim @revision > old @revision
  claim every other: RecordId {
    (old @records).row(other) is none or @records.row(other) == (old @records).row(other)
  }

  claim if has_whole_feed(old self) { has_whole_feed(self) } by {
    guarantees.same_feed_stays_whole(old self, self)
  }

  @revision += 1
  @arrivals.insert(id, Arrival {})
  spec marked = self
  prove every other: RecordId {
    is_awaited(marked, other) == (is_awaited(old self, other) and not id.covers(other))
  }

  for done, line in lines {
    invariant guarantees.adds_chunk(old self, self, id, lines[..done])
    invariant identical(@ranges, marked.ranges) and identical(@arrivals, marked.arrivals)
    invariant every other: RecordId {
      @records.row(other) == marked.records.row(other)
        or (id.covers(other)
          and marked.records.row(other) is none
          and @records.row(other)?.status is some(:arriving))
    }

    @records.insert(line.id, Record { references: line.references, status: :arriving })
    @contents.insert(line.id, line.data)
  }
}

// The new records start out arriving, as a chunk's do.
pub fn State.add_supply(edit self, lines: [Line], sender: Str) {
  require lines.all(line => @is_gap(line.id))
  claim guarantees.adds_supply(old self, self, lines, sender)
  claim every line in lines { guarantees.is_held(self, line.id) }
  claim every other: RecordId {
    (old @records).row(other) is none or @records.row(other) == (old @records).row(other)
  }

  claim @revision > old @revision and @admitted_count == old @admitted_count
  claim identical(@leads, old @leads) and @suppliers.size() == old @suppliers.size() + lines.size

  @revision += 1
  for done, line in lines {
    invariant guarantees.adds_supply(old self, self, lines[..done], sender)
    invariant @suppliers.size() == old @suppliers.size() + done

    @records.insert(line.id, Record { references: line.references, status: :arriving })
    @contents.insert(line.id, line.data)
    @suppliers.insert(line.id, sender)
  }
}

// Whether just this record has been supplied already.
pub fn State.was_supplied(self, line: Line) -> Bool {
  claim result == guarantees.is_supplied(self, line)

  @suppliers.has(line.id)
    and @records.get(line.id)?.references == line.references
    and @contents.get(line.id) == line.data
}

// Those of these records that are stranded are held again. If the caller may go on to admit them,
// it has to `settle` them too.
pub fn State.hold_again(edit self, ids: [RecordId], may_admit: Bool = false) {
  claim guarantees.holds_again(old self, self, ids)
  claim if not may_admit and guarantees.is_settled(old self) { guarantees.is_settled(self) }

  for id in ids {
    if @status(id) is some(:stranded(_)) {
      @records.put(id, Record { ..@record(id), status: if may_admit { :rescued } else { :held } })
    }
  }
}

// Ends a change that added or rescued these records. Those that it hasn't admitted or stranded stay
// held.
pub fn State.settle(edit self, ids: [RecordId]) {
  claim guarantees.settles(old self, self, ids)
  claim if is_sound(old self) { is_sound(self) } by {
    guarantees.ways_to_gaps_remain(old self, self)
  }

  claim if is_prompt(old self) { is_prompt(self) } by {
    guarantees.statuses_do_not_matter(old self, self)
  }

  claim if has_true_leads(old self) { has_true_leads(self) } by {
    guarantees.leads_stay_true(old self, self)
  }

  claim if has_whole_feed(old self) { has_whole_feed(self) } by {
    guarantees.same_feed_stays_whole(old self, self)
  }

  claim if holds_none_in_vain(old self) { holds_none_in_vain(self) }

  for done, id in ids {
    invariant guarantees.settles(old self, self, ids[..done])

    record = @record(id)
    if record.status is :arriving | :rescued {
      @records.put(id, Record { ..record, status: :held })
    }
  }
}

// Admits a group of distinct held records, whose references all have to be to one another or to
// admitted ones.
pub fn State.admit(edit self, group: [RecordId]) {
  claim if is_sound(old self) { is_sound(self) } by {
    guarantees.ways_to_gaps_remain(old self, self)
  }

  claim guarantees.is_ready(old self, group)
  claim guarantees.admits(old self, self, group, @admitted_count)
  claim if has_whole_feed(old self) { has_whole_feed(self) } by {
    guarantees.admitting_keeps_feed(old self, self, group)
  }

  members = Set.of(group)
  is_ready = members.size == group.size and group.all(id => {
    @records.get(id) is some(record)
      and record.status.is_held()
      and record.references.all(target => members.has(target) or @is_admitted(target))
  })

  if not is_ready {
    panic("a group is admitted only after all that it refers to")
  }

  prove group.all_distinct(id => id)
  group_end = @admitted_count + group.size
  for done, id in group {
    invariant guarantees.admits(old self, self, group[..done], group_end)

    @admitted_count += 1
    @records.put(id, Record { ..@record(id), status: :admitted(@admitted_count, group_end) })
  }
}

// Strands a record if it's held and has a broken reference, and returns whether it did.
pub fn State.strand_if_broken(edit self, id: RecordId) -> Bool {
  claim if is_sound(old self) { is_sound(self) } by {
    guarantees.ways_to_gaps_remain(old self, self)
  }

  claim guarantees.only_strands(old self, self)
  claim result == guarantees.is_held_in_vain(old self, id)
  claim if result {
    guarantees.is_stranded(self, id) and @records.differs_only_at(old @records, id)
  } else {
    identical(self, old self)
  }

  claim if has_whole_feed(old self) { has_whole_feed(self) }

  some(some(distance)) = @records.read(id, record => @distance_from_cause(record)) else return false
  prove if is_sound(self) { guarantees.leads_to_gap(self, id) }
  @records.put(id, Record { ..@record(id), status: :stranded(distance + 1) })
  true
}

// If the record is held and has a broken reference, returns the first one's distance to a gap.
fn State.distance_from_cause(self, record: Record) -> Size? {
  claim (result is not none)
    == (record.status.is_held()
      and any target in record.references { guarantees.is_hopeless(self, target) })

  if not record.status.is_held() { return none }
  for target in record.references {
    if @distance_to_gap(target) is some(distance) { return distance }
  }

  none
}

// ## Leads

pub fn State.leads_of(self, id: RecordId) -> List<RecordId> {
  claim if has_true_leads(self) {
    every lead in result { guarantees.needs(self, id, lead) }
  }

  @leads.get(id) else @record(id).references
}

pub fn State.set_leads(edit self, id: RecordId, take leads: List<RecordId>) {
  claim guarantees.only_changes_leads(old self, self)
  claim if has_true_leads(old self)
      and every lead in leads { guarantees.needs(old self, id, lead) } {
    has_true_leads(self)
  }

  if leads != @leads_of(id) { @leads.put(id, leads) }
}

// Only held records' leads are of use, so all are dropped once most are for others. Dropping just
// some could cut the way to a member of a circle.
pub fn State.drop_leads_if_stale(edit self) {
  claim guarantees.only_changes_leads(old self, self)
  claim if has_true_leads(old self) { has_true_leads(self) }

  if @leads.size() > 2 * @held_count() { @leads.clear() }
}
