// TOKENS=NAME:TOKEN,… relatives --listen HOST:PORT [--data DIR]
//
// Receives linked tables in unordered chunks, and admits each record once its references are
// satisfied. README.md describes the protocol.
import cli
import net
import system
import tasks
import server/config
import server/listener
import server/saved_state
import ./latest_ranking { Gaps, Slot, Wants }
import ./saving
import ./state { database }
import ./talk

// A change that skipped the queue could make the store drop a long one again and again.
claim never uses saved_state.Database.change except [saving.save]

// One chunk may set every other record free, and refusing it would hold them forever.
const store_options = saved_state.Options { max_change_bytes: system.no_limit }

data Options is cli.Cli {
  listen: net.Address,  // where senders connect
  data: cli.File?,      // the folder that holds the records (data by default)
}

fn run_listener(address: net.Address, tokens: config.Tokens) {
  has_listened = listener.serve(
    address.host,
    address.port,
    talk.options,
    port => Console.line("listening on {address.line_with_port(port)}"),
    connection => talk.handle_connection(edit connection, tokens),
    talk.send_goodbye,
  )
  if not has_listened { tasks.quit(1) }
}

// The exit code is 2 for a bad setting, 3 if the data is in use, 4 if it's damaged, and 1 for any
// other failure.
fn main() {
  system.private_file_modes()  // so that this machine's other users can't read what it saves
  options = cli.read<Options>("relatives")
  tokens = config.tokens_from_env("TOKENS")
  folder: Path = options.data?.path() else "data"
  with saved_state.Store = database.open_in(folder, store_options),
      saving.Queue = saving.Rounds(),
      Wants = Slot(),
      Gaps = Slot() {
    database.upkeep().run(() => run_listener(options.listen, tokens))
  }
}
