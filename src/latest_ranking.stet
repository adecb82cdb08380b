// A ranking reads every held record, or every stranded one. So senders that ask about the same
// state share one answer, and only one of each kind is worked out at a time.
import cores
import semaphore { Semaphore }
import server/listener
import ./ranking { Gap, Want }
import ./state { database, State }

pub data Ranking<T> { revision: Size, items: List<T> }

pub port type Slot<T: Copy + Owned> { turns: Semaphore, ranking: Frozen<Ranking<T>>? = none }

pub shared port Wants = Slot<Want>
pub shared port Gaps = Slot<Gap>

pub fn Slot.new() -> Slot<T> { Slot { turns: Semaphore.new(1) } }

internal fn Slot.get(self) -> Frozen<Ranking<T>>? { @ranking }

internal fn Slot.put(edit self, take ranking: Frozen<Ranking<T>>) { @ranking = ranking }

internal fn Slot.handle_turn(edit self, request: semaphore.Request) -> semaphore.Response {
  @turns.handle(request)
}

pub fn wants() -> Frozen<Ranking<Want>> fails listener.EndReason { current(Wants, ranking.rank) }

pub fn gaps() -> Frozen<Ranking<Gap>> fails listener.EndReason { current(Gaps, ranking.rank_gaps) }

// Returns a ranking that takes in every change that was saved before this call.
fn current<T: Copy + Owned>(
  slot: port Slot<T>,
  rank: pure fn(State) -> List<T>,
) -> Frozen<Ranking<T>> fails listener.EndReason {
  asked_at = database.state().revision
  semaphore.with_permit_from(
    request => slot.handle_turn(request),
    () => {
      if slot.get() is some(latest) and latest.revision >= asked_at { return latest }

      state = database.state()
      items = cores.compute(() => rank(state)) else fail listener.EndReason.aborted
      fresh = Frozen.of(Ranking { revision: state.revision, items })
      slot.put(fresh)
      fresh
    },
  ) catch _ {
    fail listener.EndReason.aborted
  }  // The connection's task was canceled.
}
