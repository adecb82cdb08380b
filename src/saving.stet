// Saves a command, however long that takes.
//
// The store drops a long change once another has waited two minutes for it. So senders wait here
// instead, and go to the store in *rounds*: all who came during one round make up the next, and
// share its syncs. A change that's dropped for another in its round is made again, alone. So is one
// that's dropped for a rare write by the store's own upkeep.
import error
import semaphore { Semaphore }
import tasks
import server/listener
import server/rules
import server/saved_state
import ./commands
import ./protocol { Command }
import ./state { database, State }

pub shared port Queue = Rounds { handle_turn, round_number, wake_key, start_next, join, leave }

pub type Rounds { front: Semaphore, ended: tasks.Notify, started: Size = 0, members: Size = 0 }

pub fn Rounds.new() -> Rounds {
  Rounds { front: Semaphore.new(1), ended: tasks.Notify.new() }
}

// A round is over once each of its members has been dropped, however that sender's task ended.
unique type Member {} cleanup Queue.leave()

fn Rounds.handle_turn(edit self, request: semaphore.Request) -> semaphore.Response {
  @front.handle(request)
}

fn Rounds.round_number(self) -> Size { @started }

fn Rounds.wake_key(self) -> tasks.Notify { @ended }

// Returns false if this round isn't over.
fn Rounds.start_next(edit self) -> Bool {
  if @members == 0 { @started += 1 }
  @members == 0
}

fn Rounds.join(edit self) -> Member {
  @members += 1
  Member {}
}

fn Rounds.leave(edit self) {
  @members -= 1
  if @members == 0 { @ended.wake_all() }
}

// Returns the reply.
pub fn save(sender: Str, command: Command, body: [u8]) -> Text {
  // The reply is the one from a change that the store has saved.
  claim if succeeds {
    any saved_state.Database<State>.change<Text>(_, _) returned saved { saved == result }
  }

  if in_next_round(() => try_change(sender, command, body)) is some(reply) { return reply }
  loop {
    if alone(() => try_change(sender, command, body)) is some(reply) { return reply }
  }
}

// Returns none if the store dropped the change for taking too long.
fn try_change(sender: Str, command: Command, body: [u8]) -> Text? {
  reply = database.change(
    rules.no_caller(),
    (state, _) => commands.run(edit state, sender, command, body),
  ) catch error.Error(failure) {
    if failure.cause is :slow and failure.had_no_effect() { return none }
    fail failure
  }

  reply
}

fn in_next_round<E>(change: fn() -> Text? fails E) -> Text? {
  came_during = Queue.round_number()

  // This is kept for its cleanup, which leaves the round when the change has ended.
  _member = at_front(() => {
    // A sender never joins the round that it came during, or a steady stream could keep that one
    // going forever. If the number has moved on, one ahead of it has started the next round
    // already.
    if Queue.round_number() == came_during { start_round() }
    Queue.join()
  })

  change()
}

fn alone<E>(change: fn() -> Text? fails E) -> Text? {
  at_front(() => {
    start_round()
    change()
  })
}

fn start_round() {
  if not Queue.wake_key().wait_until(() => Queue.start_next()) { fail listener.EndReason.aborted }
}

// Senders come to the front of the queue one at a time, in order.
fn at_front<R: Any, E>(step: fn() -> R fails E) -> R {
  semaphore.with_permit_from(
    request => Queue.handle_turn(request),
    step,
  ) catch tasks.CancelReason(_) {
    fail listener.EndReason.aborted
  }
}
