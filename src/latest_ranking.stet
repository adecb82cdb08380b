// Ranking reads every held record, so senders that ask about the same state share one answer, and
// only one is worked out at a time.
import cores
import semaphore { Semaphore }
import server/listener
import ./ranking { Want }
import ./state { database }

pub data Ranking { revision: Size, wants: List<Want> }

pub type Slot { ranking: Frozen<Ranking>? = none }

fn Slot.get(self) -> Frozen<Ranking>? { @ranking }

fn Slot.put(edit self, take ranking: Frozen<Ranking>) { @ranking = ranking }

pub shared port Latest = Slot { get, put }
pub shared port Turns = Semaphore

pub fn Slot.new() -> Slot { Slot {} }

// Returns a ranking that takes in every change that was saved before this call.
pub fn current() -> Frozen<Ranking> fails listener.EndReason {
  asked_at = database.state().revision
  semaphore.with_permit(Turns, () => {
    if Latest.get() is some(latest) and latest.revision >= asked_at { return latest }

    state = database.state()
    wants = cores.compute(() => ranking.rank(state)) else fail listener.EndReason.aborted
    fresh = Frozen.of(Ranking { revision: state.revision, wants })
    Latest.put(fresh)
    fresh
  }) catch _ {
    fail listener.EndReason.aborted
  }  // The connection's task was canceled.
}
