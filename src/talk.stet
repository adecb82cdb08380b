// Handles one connection. A write gets its reply only once it's on disk, and a read sees only
// what's on disk.
import error
import net
import tasks
import server/auth_throttle
import server/config { Tokens }
import server/listener
import server/saved_state
import ./latest_ranking
import ./protocol { Request }
import ./queries
import ./rejection { Rejection }
import ./saving
import ./state { database, State }

const bad_request = "ERR bad_request the command is unknown, or its arguments are wrong\n"

const too_large =
  "ERR bad_request the body is over the limit of {protocol.max_body_size >> 20} MiB\n"

const out_of_memory = "ERR down the server hasn't enough memory for this request\n"
const busy = "ERR busy try again later\n"

pub const options: listener.Options = listener.Options {
  // The store saves a change without pausing, which takes as long as the change is large.
  limits: tasks.Limits { cpu: :per_slice(forever) },
  files_per_connection: 0,
  idle_timeout: 5m,
  read_timeout: 30s,
  request_read_timeout: 10m,
  shutdown_timeout: 10s,
}

pub fn handle_connection(edit connection: listener.Connection, tokens: Tokens) {
  // Nothing is read or saved for a client until its token has been found valid.
  claim before serve_requests(_, _) { auth_throttle.verify_token_text returned :valid(_) }
  claim never uses saved_state.Store except [serve_requests]
  claim never uses latest_ranking.Wants except [serve_requests]
  claim never uses latest_ranking.Gaps except [serve_requests]

  connection.mark_idle()
  token = protocol.parse_sign_in(connection.read_line(protocol.max_line_size))
    else return connection.send("ERR denied begin with AUTH and a token\n")
  match auth_throttle.verify_token_text(connection.socket, token, tokens) {
    :valid(name) => {
      connection.send("OK {name}\n")
      serve_requests(edit connection, name)
    }
    :invalid => connection.send("ERR denied the token is wrong\n")
    :try_later => connection.send(busy)
  }
}

fn serve_requests(edit connection: listener.Connection, sender: Str) {
  loop {
    connection.mark_idle()  // A shutdown doesn't wait for a connection that is between requests.
    line = connection.read_line(protocol.max_line_size)

    // A body may follow a bad line, and it mustn't be run as commands, so the connection ends here.
    parsed = protocol.parse(line) catch _ { return connection.send(too_large) }
    request = parsed else return connection.send(bad_request)
    body = if request is :command(_, size) { connection.read_exact(size) } else { List<u8>() }
    if request is not :query(_) { connection.flush() }  // Earlier replies shouldn't wait for this.
    connection.send(reply_to(sender, request, body))
  }
}

// The request has a task of its own, so that running out of memory ends that and not the
// connection.
fn reply_to(sender: Str, request: Request, body: [u8]) -> Text fails listener.EndReason {
  tasks.isolated(() => {
    reply = respond(sender, request, body) catch e {
      match e {
        Rejection(reason) => "ERR {reason.message()}"
        error.Error(failure) => {
          Log.line("can't save a change: {failure}")
          "ERR down it may not have been saved, so send it again later"
        }
        listener.EndReason(reason) => fail reason
      }
    }

    "{reply}\n"
  }) catch tasks.StopReport(report) {
    if report.reason is not :memory { fail listener.EndReason.aborted }
    out_of_memory
  }
}

fn respond(sender: Str, request: Request, body: [u8]) -> Text {
  // A command's reply is the one from a change that the store has saved.
  claim if succeeds and request is :command(_, _) {
    any saved_state.Database<State>.change<Text>(_, _) returned saved { saved == result }
  }

  match request {
    :command(command, _) => saving.save(sender, command, body)
    :want(count, table) => {
      queries.check_want(database.state(), table)
      queries.want(latest_ranking.wants().items, count, table)
    }
    :gaps(count, table) => {
      queries.check_gaps(database.state())
      queries.gaps(latest_ranking.gaps().items, count, table)
    }
    :query(query) => queries.run(database.state(), query)
  }
}

pub fn send_goodbye(socket: net.Conn, reason: listener.EndReason) {
  match reason {
    :full => _ = Net.write(socket, busy)
    :too_long => _ = Net.write(socket, bad_request)
    :draining | :idle | :stopped(_) | :closed | :aborted => {}
  }
}
