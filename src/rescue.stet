// Finds the stranded records that a supply leaves with no way to a gap.
import ./ids { RecordId }
import ./state { State }

// A record can only have been rescued if it refers to a supplied or a rescued one. So the searches
// start from those, and nothing behind a record that stays stranded is looked at. Together they
// enter no record twice.
//
// `before` is `state` without the supplied records. The result may have some of those too.
pub fn find_rescued(state: State, before: State, supplied: [RecordId]) -> List<RecordId> {
  var suspects = supplied.flat_map(id => before.referrers(id))
  var verdicts = Verdicts {}
  while suspects.pop() is some(root) {
    for id in verdicts.search_from(state, before, root) { suspects.append(before.referrers(id)) }
  }

  verdicts.rescued.keys().sorted()  // The store is much faster at rows that come in order.
}

type Verdicts { rescued: Set<RecordId> = Set(), still_stranded: Set<RecordId> = Set() }

// Follows the references that were broken before the supply, and stops at the first sign of a gap.
// Gives a verdict on each record that it enters, and returns those that are rescued.
//
// It goes depth first, so a record whose references haven't all been followed leads to where it
// stops. The others lead to a gap only if they lead there too.
fn Verdicts.search_from(edit self, state: State, before: State, root: RecordId) -> List<RecordId> {
  var unvisited: List<RecordId> = [root], entered = Set<RecordId>()
  var referrers = Map<RecordId, List<RecordId>>()
  while unvisited.pop() is some(id) {
    if @rescued.has(id) or @still_stranded.has(id) or not entered.add(id) { continue }

    references = state.record(id).references
    if references.any(target => @still_stranded.has(target) or state.is_gap(target)) {
      @leave_stranded(id, referrers)
      break
    }

    for target in references {
      if not before.standing(target).is_broken() { continue }
      referrers.get_or_insert(target, []).push(id)
      unvisited.push(target)
    }
  }

  rescued = entered.keys().filter(id => not @still_stranded.has(id))
  @rescued.extend(rescued)
  rescued
}

// This record leads to a gap, and so does each that the search has found to lead to it.
fn Verdicts.leave_stranded(edit self, last: RecordId, referrers: Map<RecordId, List<RecordId>>) {
  var unvisited: List<RecordId> = [last]
  while unvisited.pop() is some(id) {
    if @still_stranded.add(id) and referrers.get(id) is some(others) { unvisited.extend(others) }
  }
}
