// The positions and groups that the feed lists, and what a loader may rely on.
part of guarantees

// A record's position in the feed, or 0 if it isn't there.
pub spec fn position(state: State, id: RecordId) -> Int {
  if state.records.row(id)?.status is some(:admitted(at, _)) { at } else { 0 }
}

pub spec fn group_end(state: State, id: RecordId) -> Int {
  if state.records.row(id)?.status is some(:admitted(_, end)) { end } else { 0 }
}

// The positions run from 1 to the number admitted, with none skipped or shared.
spec fn has_each_position_once(state: State) -> Bool {
  (every id: RecordId {
    if is_admitted(state, id) {
      1 <= position(state, id) <= group_end(state, id) <= state.admitted_count
    }
  })
    and (every at in 1..=state.admitted_count { is_taken(state, at) })
    and every a: RecordId {
      every b: RecordId {
        if is_admitted(state, a) and position(state, a) == position(state, b) { a == b }
      }
    }
}

pub spec fn is_taken(state: State, at: Int) -> Bool {
  any id: RecordId { position(state, id) == at }
}

// Every record from a member of a group up to the group's end is in that group.
spec fn has_unbroken_groups(state: State) -> Bool {
  every a: RecordId {
    every b: RecordId {
      if is_admitted(state, a) and position(state, a) <= position(state, b) <= group_end(state, a) {
        group_end(state, b) == group_end(state, a)
      }
    }
  }
}

// A record refers only to its own group and earlier ones.
spec fn refers_backward(state: State) -> Bool {
  every id: RecordId {
    every target: RecordId {
      if is_admitted(state, id) and refers_to(state, id, target) {
        is_admitted(state, target) and group_end(state, target) <= group_end(state, id)
      }
    }
  }
}

pub spec fn has_whole_feed(state: State) -> Bool {
  has_each_position_once(state) and has_unbroken_groups(state) and refers_backward(state)
}

// A loader that commits at a record whose position is its group's end has no dangling reference.
pub proof fn a_commit_leaves_nothing_dangling(
  state: State,
  last: RecordId,
  id: RecordId,
  target: RecordId,
) {
  require has_whole_feed(state), position(state, last) == group_end(state, last)
  require 1 <= position(state, id) <= position(state, last), refers_to(state, id, target)
  claim 1 <= position(state, target) <= position(state, last)
}

// A loader never waits for a group's end: it's in the feed as soon as any of the group is.
pub proof fn every_group_ends(state: State, id: RecordId) {
  require has_whole_feed(state), is_admitted(state, id)
  claim any last: RecordId {
    position(state, last) == group_end(state, id) and group_end(state, last) == group_end(state, id)
  }

  prove is_taken(state, group_end(state, id))
}

// Whether each of these records refers to the next.
pub spec fn is_path(state: State, path: [RecordId]) -> Bool {
  every at in 1..path.size { refers_to(state, path[at - 1], path[at]) }
}

// If one record of a circle is admitted, they all are, and in the same group.
pub proof fn a_circle_goes_in_together(state: State, circle: [RecordId]) {
  require has_whole_feed(state), circle.size > 1, is_path(state, circle)
  require circle[0] == circle[circle.size - 1], is_admitted(state, circle[0])
  claim every id in circle {
    is_admitted(state, id) and group_end(state, id) == group_end(state, circle[0])
  }

  prove every at in 0..circle.size {
    is_admitted(state, circle[at]) and group_end(state, circle[at]) == group_end(state, circle[0])
  } by {
    // Its group is no later than the first record's, and no earlier, since it leads back there.
    paths_lead_backward(state, circle, 0, at)
    paths_lead_backward(state, circle, at, circle.size - 1)
  }
}

proof fn paths_lead_backward(state: State, path: [RecordId], from: Int, to: Int) {
  require refers_backward(state), is_path(state, path)
  require 0 <= from <= to < path.size, is_admitted(state, path[from])
  claim is_admitted(state, path[to]) and group_end(state, path[to]) <= group_end(state, path[from])
  decreases to

  if from < to { paths_lead_backward(state, path, from, to - 1) }
}

// The group's records take the next positions, in order, and no other record changes.
pub spec fn admits(before: State, after: State, group: [RecordId], end: Int) -> Bool {
  only_decides(before, after)
    and after.admitted_count == before.admitted_count + group.size
    and (every at, id in group {
      is_admitted(after, id)
        and position(after, id) == before.admitted_count + at + 1
        and group_end(after, id) == end
    })
    and every id: RecordId {
      group.has(id) or after.records.row(id) == before.records.row(id)
    }
}

pub spec fn is_ready(state: State, group: [RecordId]) -> Bool {
  every id in group {
    is_undecided(state, id) and every target: RecordId {
      if refers_to(state, id, target) { group.has(target) or is_admitted(state, target) }
    }
  }
}

pub proof fn admitting_keeps_feed(before: State, after: State, group: [RecordId]) {
  require is_ready(before, group), admits(before, after, group, after.admitted_count)
  claim if has_whole_feed(before) { has_whole_feed(after) }

  if has_whole_feed(before) {
    prove every at in 1..=after.admitted_count { is_taken(after, at) } by {
      if at > before.admitted_count {
        prove position(after, group[at - before.admitted_count - 1]) == at
      }
    }

    prove has_each_position_once(after)
  }
}

// No record is admitted, and those that were stay as they are.
pub spec fn have_same_feed(a: State, b: State) -> Bool {
  a.admitted_count == b.admitted_count and every id: RecordId {
    if is_admitted(a, id) or is_admitted(b, id) { a.records.row(id) == b.records.row(id) }
  }
}

pub proof fn same_feed_stays_whole(a: State, b: State) {
  about have_same_feed(a, b)
  claim if have_same_feed(a, b) and has_whole_feed(a) { has_whole_feed(b) }
}
