// Why the search leaves no record waiting. None of this runs.
part of admission

// `state` is `before` with these records added or rescued, and with none admitted yet.
pub spec fn is_before_admissions(before: State, state: State, pending: [RecordId]) -> Bool {
  guarantees.is_at_rest(before)
    and is_prompt(before)
    and is_sound(state)
    and has_true_leads(state)
    and guarantees.keeps_records(before, state)
    and guarantees.have_same_feed(before, state)
    and every id: RecordId {
      if is_undecided(state, id) { is_undecided(before, id) or pending.has(id) }
    }
}

pub spec fn only_admits(start: State, state: State) -> Bool {
  only_decides(start, state)
    and (not is_sound(start) or is_sound(state))
    and (not has_whole_feed(start) or has_whole_feed(state))
    and (not has_none_to_strand(start) or has_none_to_strand(state))
    and (not has_true_leads(start) or has_true_leads(state))
}

proof fn leads_do_not_matter(a: State, b: State) {
  require guarantees.only_changes_leads(a, b), not has_true_leads(a) or has_true_leads(b)
  claim only_admits(a, b)
  claim every id: RecordId { is_blocked(a, id) == is_blocked(b, id) }

  guarantees.same_feed_stays_whole(a, b)
  guarantees.ways_to_gaps_remain(a, b)
}

spec fn are_blocked(state: State, ids: Set<RecordId>) -> Bool {
  every id: RecordId { not ids.has(id) or is_blocked(state, id) }
}

// If the record is undecided, it's still to be looked at, or else it has a reason to wait.
spec fn is_accounted_for(
  before: State,
  state: State,
  suspects: Deque<RecordId>,
  blocked: Set<RecordId>,
  id: RecordId,
) -> Bool {
  not is_undecided(state, id)
    or suspects.items().has(id)
    or blocked.has(id)
    or is_untouched(before, state, id)
}

proof fn finish(
  before: State,
  start: State,
  state: State,
  pending: [RecordId],
  suspects: Deque<RecordId>,
  blocked: Set<RecordId>,
) {
  require only_admits(start, state), suspects.items().size == 0
  require if is_before_admissions(before, start, pending) {
    are_blocked(state, blocked)
      and every id: RecordId { is_accounted_for(before, state, suspects, blocked, id) }
  }

  claim if is_before_admissions(before, start, pending) { is_prompt(state) }

  if is_before_admissions(before, start, pending) {
    guarantees.untouched_stay_blocked(before, state)
  }
}

// The record whose leads are being followed.
spec fn Search.current(self) -> RecordId? { @open.get(try @path.last()?.place) }

// Whether the record at `to` is in the same group as the one at `from`, or in a later one.
spec fn is_no_earlier(starts: [Size], from: Int, to: Int) -> Bool {
  every start in starts { start > from or start <= to }
}

// The one needs the other, unless a lead was false, which is never so in a saved state.
spec fn goes_to(state: State, id: RecordId, other: RecordId) -> Bool {
  not has_true_leads(state) or needs(state, id, other)
}

// Each open record needs those in its own group and in the later ones.
spec fn groups_lead_on(state: State, open: [RecordId], starts: [Size]) -> Bool {
  every from in 0..open.size {
    every to in 0..open.size {
      if is_no_earlier(starts, from, to) { goes_to(state, open[from], open[to]) }
    }
  }
}

// Each group starts at a record on the path, and the first starts at the first record.
spec fn Search.is_in_order(self) -> Bool {
  (every j in 0..@path.size {
    every i in 0..j { @path[i].place < @path[j].place }
  })
    and (every j in 0..@group_starts.size {
      every i in 0..j { @group_starts[i] < @group_starts[j] }
    })
    and (every start in @group_starts {
      any step in @path { step.place == start }
    })
    and (@open.size == 0 or (@group_starts.size > 0 and @group_starts[0] == 0))
}

spec fn Search.is_valid(self, state: State) -> Bool {
  @is_in_order()
    and (every id: RecordId {
      if @places.get(id) is some(place) { @open.get(place) == id }
    })
    and (every step in @path {
      step.place < @open.size
        and every target in step.unfollowed { goes_to(state, @open[step.place], target) }
    })
    and groups_lead_on(state, @open, @group_starts)
}

spec fn Search.can_follow(self, state: State, target: RecordId) -> Bool {
  @current() is some(id) and goes_to(state, id, target)
}

// Every open record needs each lead of the current one.
proof fn leads_on(search: Search, state: State, target: RecordId) {
  require search.is_valid(state), search.path.is_empty() or search.can_follow(state, target)
  claim every id in search.open { goes_to(state, id, target) }
}

// If the current record's target is blocked, so is every open record.
proof fn dead_end(search: Search, state: State, target: RecordId) {
  require search.is_valid(state), search.can_follow(state, target)
  claim if has_true_leads(state)
      and (is_blocked(state, target)
        or (is_sound(state)
          and not is_undecided(state, target)
          and not is_admitted(state, target))) {
    every id in search.open { is_blocked(state, id) }
  }

  guarantees.the_rest_are_blocked(state, target)
}

// Dropping the group starts that are after `place` closes the circle.
proof fn merges(search: Search, starts: [Size], state: State, place: Int) {
  require search.is_valid(state),
    0 <= place < search.open.size,
    search.can_follow(state, search.open[place])
  require every start in search.group_starts { start > place or starts.has(start) }
  claim groups_lead_on(state, search.open, starts)

  leads_on(search, state, search.open[place])
  prove every from in 0..search.open.size {
    every to in 0..search.open.size {
      if is_no_earlier(starts, from, to) { goes_to(state, search.open[from], search.open[to]) }
    }
  } by {
    if is_no_earlier(starts, from, to) {
      // The groups up to `place` are as they were, and the later ones now lead back through it.
      if from <= place { prove is_no_earlier(search.group_starts, from, to) }
    }
  }
}
