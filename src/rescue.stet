// Rescues the stranded records that a supply or a plan leaves with no way to a gap. A
// supply *closes* a gap by filling it, and a plan does by adding a chunk that covers it.
part rescue/proofs

import ./guarantees {
  is_admitted, is_gap, is_indexed, is_sound, is_stranded, leads_to_gap, leads_to_gap_within,
  refers_to,
}
import ./ids { RecordId }
import ./reach { Steps }
import ./state { State, Status }

// Returns the gaps of `before` that records refer to, and that the new plan of `state` covers.
// It reads each record that isn't admitted, as the rankings do. `referrers_in` would read fewer,
// but then every guarantee would rest on its claim, which is only tested.
pub fn covered_gaps(state: State, before: State) -> List<RecordId> {
  claim every id: RecordId {
    every target: RecordId {
      if refers_to(before, id, target) and is_newly_planned(before, state, target) {
        is_admitted(before, id) or guarantees.is_pending(before, id) or result.has(target)
      }
    }
  }

  var covered = Set<RecordId>()
  stuck = before.stuck_ids(:stranded) + before.stuck_ids(:held)
  for done, id in stuck {
    invariant has_covered_gaps(covered, before, state, stuck[..done])

    targets = before.record(id).references
    covered.extend(targets.filter(key => not before.is_planned(key) and state.is_planned(key)))
  }

  covered.keys()
}

// Gives this status to each stranded record that no longer leads to a gap, and returns those. The
// result may have supplied records too. `before` is `state` with the closed gaps still open.
pub fn rescue_records(
  edit state: State,
  before: State,
  closed: [RecordId],
  status: Status,
) -> List<RecordId> {
  proved require status.is_undecided()
  claim guarantees.rescues(old state, state, result, status)
  claim if closes_only(before, old state, closed) {
    every id: RecordId {
      if is_stranded(before, id) { result.has(id) or leads_to_gap(state, id) }
    }
  }

  rescued = find_rescued(state, before, closed)
  state.rescue(rescued, status)
  proof guarantees.ways_to_gaps_remain(old state, state)
  rescued
}

// A record can only have been rescued if it refers to a closed gap or a rescued record. So the
// searches start from those, and nothing behind a record that stays stranded is looked at. Together
// they enter no record twice.
fn find_rescued(state: State, before: State, closed: [RecordId]) -> List<RecordId> {
  claim if closes_only(before, state, closed) {
    every id: RecordId {
      if is_stranded(before, id) { result.has(id) or leads_to_gap(state, id) }
    }
  }

  var suspects = List<RecordId>(), verdicts = Verdicts {}
  add_referrers(edit suspects, before, closed)
  while suspects.pop() is some(root) {
    invariant verdicts.are_true(state)
    invariant misses_none(before, closed, verdicts, suspects)

    add_referrers(edit suspects, before, verdicts.search_from(state, before, root))
  }

  proof finish(before, state, closed, verdicts, suspects)
  verdicts.rescued.keys().sorted()  // The store is much faster at rows that come in order.
}

fn add_referrers(edit suspects: List<RecordId>, state: State, targets: [RecordId]) {
  claim every id in old suspects { suspects.has(id) }
  claim has_referrers(suspects, state, targets)

  for target in targets { suspects.append(state.referrers(target)) }
}

type Verdicts { rescued: Set<RecordId> = Set(), still_stranded: Set<RecordId> = Set() }

fn Verdicts.has(self, id: RecordId) -> Bool { @rescued.has(id) or @still_stranded.has(id) }

// Follows the references that were broken before the change, and stops at the first sign of a gap.
// Gives a verdict on each record that it enters, and returns those that are rescued.
//
// It goes depth first, so a record whose references haven't all been followed leads to where it
// stops. The others lead to a gap only if they lead there too.
fn Verdicts.search_from(edit self, state: State, before: State, root: RecordId) -> List<RecordId> {
  proved require @are_true(state)
  claim @are_true(state) and @has(root)
  claim every id in old @still_stranded { @still_stranded.has(id) }
  claim every id: RecordId {
    @rescued.has(id) == ((old @rescued).has(id) or result.has(id))
  }

  var unvisited: List<RecordId> = [root], entered = Set<RecordId>()
  var referrers = Map<RecordId, List<RecordId>>()
  while unvisited.pop() is some(id) {
    invariant @has(root) or entered.has(root) or unvisited == [root]

    if @has(id) or not entered.add(id) { continue }

    references = state.record(id).references
    if references.any(target => @still_stranded.has(target) or state.is_gap(target)) {
      @leave_stranded(id, referrers, proof_only(state))
      break
    }

    for target in references {
      if not before.standing(target).is_broken() or not state.records.has(target) { continue }
      referrers.get_or_insert(target, []).push(id)
      unvisited.push(target)
    }
  }

  rescued = entered.keys().filter(id => not @still_stranded.has(id))
  @rescued.extend(rescued)
  rescued
}

// This record leads to a gap, and so does each that the search has found to lead to it.
fn Verdicts.leave_stranded(
  edit self,
  last: RecordId,
  referrers: Map<RecordId, List<RecordId>>,
  state: ProofOnly<State>,
) {
  proved require @are_true(state), leads_to_gap(state, last), are_referrers(referrers, state)
  claim @are_true(state) and identical(@rescued, old @rescued)
  claim every id in old @still_stranded { @still_stranded.has(id) }

  var unvisited: List<RecordId> = [last]
  while unvisited.pop() is some(id) {
    invariant @are_true(state) and every other in unvisited { leads_to_gap(state, other) }

    if @still_stranded.add(id) and referrers.get(id) is some(others) { unvisited.extend(others) }
  }
}
