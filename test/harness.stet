// Starts the built server for a script, and talks to it. The program's path is in PROGRAM, and the
// first of a few free ports is in PORT.
import exec
import net
import settings
import streams { LineReader }
import tasks
import ./bodies { checksum_of, Chunk, plan_body }

const token: Literal = "a-token-only-for-this-test"

// ## The server

// Servers that run at the same time need different values of `port_offset`.
pub data Setup {
  folder: Text = "data",
  port_offset: Size = 0,
  has_tokens: Bool = true,
  settings: List<exec.EnvVar> = [],
}

fn Setup.port(self) -> net.Port {
  first = settings.port("PORT") else panic("PORT isn't set")
  net.Port(Int(first) + @port_offset)
}

fn Setup.start(self) -> exec.Child {
  program = Env.get("PROGRAM") else panic("PROGRAM isn't set")
  tokens = if @has_tokens {
    exec.EnvVar { name: "TOKENS", value: "test:{token}" }
  } else {
    exec.unset("TOKENS")
  }

  command = exec.any_program(program, ["--listen", "127.0.0.1:{@port()}", "--data", @folder])
  options = exec.Start { output: :pipe, error: :inherit, settings: @settings + [tokens] }
  :started(process) = exec.start(command, options) else panic("the server didn't start")
  process
}

pub fn check_refuses_to_start(setup: Setup, exit_code: Int) {
  process = setup.start()
  if Exec.stream(process, :output)?.next() is not none { panic("the server started") }
  :exited(code) = exec.wait_for_end(process) else panic("the server didn't exit")
  check("exit code {code}", "exit code {exit_code}")
}

pub unique type Server { pub readonly process: exec.Child, port: net.Port }

// Starts a server, connects a client to it, and kills it once the work is done. To restart it, call
// this again with the same folder.
pub fn with_server<R: Owned, E>(setup: Setup, work: fn(Server, edit Client) -> R fails E) -> R {
  server = Server { process: setup.start(), port: setup.port() }
  if Exec.stream(server.process, :output)?.next() is none { panic("the server didn't start") }
  var client = server.connect()
  outcome = work(server, edit client)
  _ = exec.stop(server.process, :kill, 10s)
  outcome
}

pub fn Server.stop_cleanly(self) {
  if exec.stop(@process, :term, 30s) is not :exited(0) { panic("it didn't stop cleanly") }
}

pub fn Server.connect(self) -> Client {
  var client = Client { socket: net.connect("127.0.0.1", @port), lines: LineReader.new(32 << 20) }
  check(client.ask("AUTH {token}"), "OK test")
  client
}

// ## Requests

pub unique type Client { socket: net.Conn, lines: LineReader }

pub fn Client.read(edit self) -> Text {
  if not @socket.next_line(edit @lines) { panic("the server closed the connection") }
  @lines.line().utf8_lossy()
}

pub fn Client.ask(edit self, request: Str) -> Text {
  @socket.add("{request}\n")
  @read()
}

fn Client.send(edit self, command: Str, body: Str) -> Text {
  @socket.add("{command} {body.size}\n{body}")
  @read()
}

pub fn Client.send_plan(edit self, chunks: [Chunk]) -> Text { @send("PLAN", plan_body(chunks)) }

pub fn Client.send_chunk(edit self, chunk: Chunk) -> Text { @send("CHUNK {chunk.id}", chunk.body) }

pub fn Client.supply(edit self, body: Str) -> Text { @send("SUPPLY {checksum_of(body)}", body) }

pub fn Client.list(edit self, request: Str) -> List<Text> {
  count = @ask(request).strip_prefix("OK ")?.to_int() else panic("a listing was refused")
  var lines = List<Text>()
  for _ in 0..count { lines.push(@read()) }
  lines
}

pub fn Client.plan(edit self, chunks: [Chunk]) { check(@send_plan(chunks), "OK {chunks.size}") }

pub fn Client.deliver(edit self, chunks: [Chunk]) {
  for chunk in chunks { check(@send_chunk(chunk), "OK accepted") }
}

// ## Large tables

// Returns a table with keys from 0, in chunks of `size`. `fields` gives what follows a line's key.
pub fn table_of(name: Str, count: Size, size: Size, fields: fn(Int) -> Text) -> List<Chunk> {
  List.filled_by(count / size, at => {
    first = at * size
    lines = List.filled_by(size, offset => "{first + offset}\t{fields(first + offset)}\n")
    Chunk { id: "{name} {first} {first + size - 1}", body: lines.join("") }
  })
}

pub fn sites() -> List<Chunk> { table_of("sites", 1_000, 1_000, _ => "\tx") }

pub fn permits(count: Size, size: Size) -> List<Chunk> {
  table_of("permits", count, size, key => "sites:{key % 1_000}\t{"x".repeat(80)}")
}

pub fn notes() -> List<Chunk> { table_of("n", 2_000, 1, _ => "\tnote") }

// Sends the notes in turn, pausing after each, until this record is admitted. Returns how many.
pub fn Server.send_notes_until(self, id: Str) -> Int {
  var client = @connect()
  for sent, note in notes() {
    if client.ask("GET {id}").starts_with("OK ") { return sent }
    client.deliver([note])
    _ = tasks.sleep(2s)
  }

  panic("the record was never admitted")
}

// ## Checks

pub fn check(got: Str, wanted: Str) {
  if got != wanted { reject_reply(got, wanted) }
}

// Ends the script. `wanted` describes a right reply.
pub fn reject_reply(got: Str, wanted: Str) {
  Log.line("wanted {wanted}, but got {got.first_bytes(200)}")
  panic("a wrong reply")
}

pub fn time_of<E>(work: fn() fails E) -> Duration fails E {
  started = Clock.monotonic()
  work()
  Clock.monotonic() - started
}

// Take the limit from other work on the same machine, so that its speed doesn't matter.
pub fn check_time(what: Str, taken: Duration, limit: Duration) {
  Log.line("{what} took {taken}, and may take {limit}")
  if taken > limit { panic("it was too slow") }
}
