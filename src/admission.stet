// Finds the records that a new chunk sets free, and admits them in groups. A group is a set of
// records that all lead to one another, or else a single record.
import ./guarantees { has_whole_feed, is_sound, only_statuses_differ }
import ./ids { RecordId }
import ./state { State }

// A record can only have been set free if it's new, or if its group refers to one that has just
// been admitted. So the searches start from those, and together they enter no record twice.
//
// `before` is the state before the chunk. The new records are all suspects already, so it has every
// referrer that matters, and its index is much faster to walk than one that's being edited.
pub fn admit_freed_records(edit state: State, before: State, arrived: [RecordId]) {
  claim if is_sound(old state) { is_sound(state) }
  claim if has_whole_feed(old state) { has_whole_feed(state) }
  claim only_statuses_differ(old state, state)

  var suspects = Deque<RecordId>(), blocked = Set<RecordId>()
  for id in arrived { suspects.push_back(id) }

  while suspects.pop_front() is some(id) {
    if blocked.has(id) or not state.is_held(id) { continue }
    var search = Search {}
    search.enter(state, id)
    while search.next_group(state, edit blocked) is some(group) {
      state.admit(group)
      for member in group {
        for referrer in before.held_referrers(member) { suspects.push_back(referrer) }
      }
    }
  }
}

// A depth-first search along references, by Gabow's path-based algorithm for strongly connected
// components. The graph library's version needs the whole graph, while this one stops at the first
// sign that it's blocked, which is usually a few records in.
type Search {
  open: List<RecordId> = [],            // the records entered but not yet grouped, in that order
  places: Map<RecordId, Size> = Map(),  // each one's index in `open`
  group_starts: List<Size> = [],        // where `open` divides into groups, as far as is known
  path: List<Step> = [],
}

type Step { place: Size, unfollowed: List<RecordId> }

fn Search.enter(edit self, state: State, id: RecordId) {
  place = @open.size
  @open.push(id)
  @places[id] = place
  @group_starts.push(place)
  @path.push(Step { place, unfollowed: state.record(id).references })
}

// Returns a group that refers only to itself and to admitted records, which the caller has to admit
// before it asks again. Returns none when the search is over.
fn Search.next_group(edit self, state: State, edit blocked: Set<RecordId>) -> List<RecordId>? {
  while not @path.is_empty() {
    target = @path[@path.size - 1].unfollowed.pop() else { return @leave() else continue }

    if @places.get(target) is some(place) {
      // This closes a circle, so everything from there on is in one group.
      while @group_starts.last() is some(start) and start > place { _ = @group_starts.pop() }
      continue
    }

    match state.status(target) {
      some(:admitted(_, _)) => {}
      some(:held) if not blocked.has(target) => @enter(state, target)
      else => {
        blocked.extend(@open)  // Every open record leads here.
        return none
      }
    }
  }

  none
}

// Steps back from a record whose references have all been followed. If it was the first of its
// group to be entered, the group is complete.
fn Search.leave(edit self) -> List<RecordId>? {
  step = @path.pop() else panic("the search is at a record")
  if @group_starts.last() != step.place { return none }
  _ = @group_starts.pop()

  group = @open.split_off(step.place)
  for id in group { @places.swap_remove(id) }
  group.sorted()  // The store is much faster at rows that come in order.
}
