// Checks that the work of a migration grows in step with its size. Work is measured in bytes
// allocated, which repeats exactly, and which counts every record that's looked at.
import sim
import system { FakeDisk }
import server/rules
import server/saved_state
import ./commands
import ./protocol
import ./samples { plan_body, Sample, sample }
import ./state { database }

with Fs, Disk, FileInfo, FileControl = FakeDisk.new()

// Carries out a command, and returns the work of a dry run, which leaves out the cost of saving.
fn work_of(line: Str, body: Str) -> Int {
  some(:command(command, _)) = protocol.parse("{line} {body.size}") else panic("a bad command")
  var draft = copy database.state().value
  work = sim.bytes_allocated(() => { _ = commands.run(edit draft, command, body) })
  _ = database.change(rules.no_caller(), (state, _) => commands.run(edit state, command, body))
  work
}

// Sends the chunks in this order, after which every record has to be admitted. It uses the real
// store, since a State that's outside one is copied whole for each chunk.
fn work_per_chunk(chunks: [Sample]) -> Int {
  with saved_state.Store = database.open_in("data-{chunks.size}") {
    _ = work_of("PLAN", plan_body(chunks))
    var work = 0
    for chunk in chunks { work += work_of("CHUNK {chunk.id}", chunk.body) }
    expect database.state().admitted_count == chunks.sum(chunk => chunk.body.lines().size)
    work / chunks.size
  }
}

// Each record refers to the one before it, and the first chunk comes last.
fn late_chain(count: Size) -> List<Sample> {
  chunks = List.filled_by(count, at => {
    keys = List.filled_by(10, i => 10 * at + i)
    sample("a {keys[0]} {keys[9]}", keys.map(key => "{key}|a:{max(key - 1, 0)}|"))
  })

  chunks[1..] + chunks[..1]
}

test "a chunk takes no more work for the length of the held chain that it joins" {
  expect work_per_chunk(late_chain(200)) < 2 * work_per_chunk(late_chain(25))
}
