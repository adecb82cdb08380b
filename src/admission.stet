// Finds the records that a new chunk or supply sets free, and admits them in groups. A group is a
// set of records that all lead to one another, or else a single record.
part admission/proofs

import ./guarantees {
  has_true_leads, has_whole_feed, has_none_to_strand, is_admitted, is_blocked, is_undecided,
  is_prompt, is_sound, is_untouched, needs, only_decides, refers_to,
}
import ./ids { RecordId }
import ./state { State }

const long_search = 32  // One that follows fewer leads than this is cheap enough to repeat.
const min_shortcut = 8  // A shorter one would save too little to be worth its memory.

// A record can only have been set free if it's pending, or if its group refers to one that has just
// been admitted. So the searches start from those, and together they enter no record twice.
//
// `before` is the state before the change. The pending records are all suspects already, so it has
// every referrer that matters, and its index is much faster to walk than one that's being edited.
pub fn admit_freed_records(edit state: State, before: State, pending: [RecordId]) {
  claim only_admits(old state, state)
  claim if is_before_admissions(before, old state, pending) { is_prompt(state) }

  spec start = state
  var suspects = Deque<RecordId>(), blocked = Set<RecordId>()
  push_all(edit suspects, pending)

  while suspects.pop_front() is some(id) {
    // When no suspect is left, every undecided record has a reason to wait.
    invariant if is_before_admissions(before, start, pending) {
      every other: RecordId { is_accounted_for(before, state, suspects, blocked, other) }
    }

    if blocked.has(id) or not state.is_undecided(id) { continue }
    search_from(edit state, id, before, edit suspects, edit blocked)
  }

  proof finish(before, start, state, pending, suspects, blocked)
  spec searched = state
  state.drop_leads_if_stale()
  proof leads_do_not_matter(searched, state)
}

// Admits all that it can on the way from `root`, which ends up either admitted or blocked.
fn search_from(
  edit state: State,
  root: RecordId,
  before: State,
  edit suspects: Deque<RecordId>,
  edit blocked: Set<RecordId>,
) {
  claim only_admits(old state, state)
  claim if is_sound(old state)
      and has_true_leads(old state)
      and are_blocked(old state, old blocked) {
    are_blocked(state, blocked)
  }

  claim every id: RecordId {
    if id == root or is_accounted_for(before, old state, old suspects, old blocked, id) {
      is_accounted_for(before, state, suspects, blocked, id)
    }
  }

  var search = Search {}
  search.enter(state, root)
  while search.next_group(state, edit blocked) is some(group) {
    invariant search.open.has(root) or not is_undecided(state, root)
    invariant every id: RecordId {
      if is_accounted_for(before, old state, old suspects, old blocked, id) {
        is_accounted_for(before, state, suspects, blocked, id)
      }
    }

    spec unadmitted = state
    admit_group(edit state, whole_group(state, group), before, edit suspects)
    proof guarantees.statuses_do_not_matter(unadmitted, state)
  }

  if search.followed >= long_search { search.leave_leads(edit state) }
}

// Leads skip some members of a circle, so this adds the undecided records that the others lead to.
fn whole_group(state: State, take unvisited: List<RecordId>) -> List<RecordId> {
  claim every id in old unvisited { result.has(id) or not is_undecided(state, id) }

  var members = Set<RecordId>()
  while unvisited.pop() is some(id) {
    invariant every other in old unvisited {
      unvisited.has(other) or members.has(other) or not is_undecided(state, other)
    }

    if state.is_undecided(id) and members.add(id) { unvisited.append(state.record(id).references) }
  }

  members.keys().sorted()  // The store is much faster at rows that come in order.
}

fn admit_group(
  edit state: State,
  group: [RecordId],
  before: State,
  edit suspects: Deque<RecordId>,
) {
  claim only_admits(old state, state) by { guarantees.leads_stay_true(old state, state) }
  claim identical(state.leads, old state.leads)
  claim every id: RecordId {
    is_undecided(state, id) == (is_undecided(old state, id) and not group.has(id))
  }

  claim every id: RecordId {
    if (old suspects).items().has(id)
        or (is_untouched(before, old state, id) and not is_untouched(before, state, id)) {
      suspects.items().has(id)
    }
  }

  state.admit(group)
  for done, member in group {
    invariant every id: RecordId {
      if guarantees.is_indexed(before, id)
          and group[..done].any(target => refers_to(before, id, target)) {
        suspects.items().has(id)
      }
    }

    push_all(edit suspects, before.referrers(member))
  }
}

fn push_all(edit suspects: Deque<RecordId>, ids: [RecordId]) {
  claim suspects.items() == (old suspects).items() + ids

  for id in ids { suspects.push_back(id) }
}

// A depth-first search along leads, by Gabow's path-based algorithm for strongly connected
// components. The graph library's version needs the whole graph, while this one stops at the first
// sign that it's blocked, which is usually a few records in.
//
// A record's leads start out as its references. A search that's blocked a long way in rewrites
// them, so that the next chunk's needn't go over the same ground.
type Search {
  open: List<RecordId> = [],            // the records entered but not yet grouped, in that order
  places: Map<RecordId, Size> = Map(),  // each one's index in `open`
  group_starts: List<Size> = [],        // where `open` divides into groups, as far as is known
  path: List<Step> = [],
  followed: Size = 0,
}

type Step { place: Size, unfollowed: List<RecordId> }

fn Search.enter(edit self, state: State, id: RecordId) {
  proved require @is_valid(state), @path.is_empty() or @can_follow(state, id)
  claim @is_valid(state) and @open == old @open + [id]

  place = @open.size
  @open.push(id)
  @places[id] = place
  @group_starts.push(place)
  @path.push(Step { place, unfollowed: state.leads_of(id) })
}

// Returns some or all of a group that refers only to itself and to admitted records, which the
// caller has to admit before it asks again. Returns none when the search is over.
fn Search.next_group(edit self, state: State, edit blocked: Set<RecordId>) -> List<RecordId>? {
  proved require @is_valid(state)
  claim @is_valid(state)
  claim if is_sound(state) and has_true_leads(state) and are_blocked(state, old blocked) {
    are_blocked(state, blocked)
  }

  claim every id in old blocked { blocked.has(id) }
  claim every id in old @open {
    if result is some(group) { group.has(id) or @open.has(id) } else { blocked.has(id) }
  }

  while not @path.is_empty() {
    invariant @is_valid(state) and identical(blocked, old blocked)
    invariant every id in old @open { @open.has(id) }

    target = @path[@path.size - 1].unfollowed.pop() else {
      return @leave(proof_only(state)) else continue
    }

    @followed += 1
    if @places.get(target) is some(place) {
      @close_circle(place, proof_only(state))
      continue
    }

    match state.status(target) {
      some(:admitted(_, _)) => {}
      some(status) if status.is_undecided() and not blocked.has(target) => @enter(state, target)
      else => {
        proof dead_end(self, state, target)
        blocked.extend(@open)                          // Every open record leads here.
        @path[@path.size - 1].unfollowed.push(target)  // A later search has to come back to it.
        return none
      }
    }
  }

  none
}

// The current record leads to the one at this place, so everything from there on is in one group.
fn Search.close_circle(edit self, place: Size, state: ProofOnly<State>) {
  proved require @is_valid(state), place < @open.size, @can_follow(state, @open[place])
  claim @is_valid(state) and @open == old @open

  while @group_starts.last() is some(start) and start > place {
    invariant @group_starts.is_prefix_of(old @group_starts)

    _ = @group_starts.pop()
  }

  proof merges(old self, @group_starts, state, place)
}

// Steps back from a record whose leads have all been followed. If it was the first of its
// group to be entered, the group is complete.
fn Search.leave(edit self, state: ProofOnly<State>) -> List<RecordId>? {
  proved require @is_valid(state)
  claim @is_valid(state)
  claim every id in old @open { @open.has(id) or (result is some(ids) and ids.has(id)) }

  step = @path.pop() else panic("the search is at a record")
  if @group_starts.last() != step.place { return none }
  _ = @group_starts.pop()

  group = @open.split_off(step.place)
  for id in group { @places.swap_remove(id) }
  group
}

fn Search.leave_leads(self, edit state: State) {
  proved require @is_valid(state)
  claim guarantees.only_changes_leads(old state, state) and only_admits(old state, state)
  claim every id: RecordId { is_blocked(old state, id) == is_blocked(state, id) }

  spec start = state
  for place, id in @open {
    proof guarantees.statuses_do_not_matter(start, state)
    state.set_leads(id, @leads_from(place, proof_only(start)))
  }

  proof leads_do_not_matter(start, state)
}

// Returns leads that reach all that this record is still waiting for. The last is followed first.
fn Search.leads_from(self, place: Size, state: ProofOnly<State>) -> List<RecordId> {
  proved require @is_valid(state), place < @open.size
  claim every lead in result { goes_to(state, @open[place], lead) }

  var leads = List<RecordId>()
  at = @path.partition_point(step => step.place < place)
  if @path.get(at) is some(step) and step.place == place {
    leads.extend(step.unfollowed)
    if @path.get(at + 1) is some(next) { leads.push(@open[next.place]) }

    // The stride is the highest power of two that divides `left`. So as in a skip list, the end of
    // the path is a few shortcuts away, even after its last steps have been admitted.
    left = @path.size - 1 - at
    stride = left & -left
    if stride >= min_shortcut { leads.push(@open[@path[at + stride].place]) }
  }

  // The rest of its circle is reached from the first of it, which is on the path.
  first = @group_starts[@group_starts.partition_point(start => start <= place) - 1]
  if first != place and not leads.has(@open[first]) { leads.insert(0, @open[first]) }
  leads
}
