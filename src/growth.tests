// Checks that the work of a migration grows in step with its size. Work is measured in bytes
// allocated, which repeats exactly, and which counts every record that's looked at.
import random
import sim
import system { FakeDisk }
import server/rules
import server/saved_state
import /test/bodies { checksum_of, Chunk, plan_body }
import ./commands
import ./protocol
import ./ranking
import ./samples { sample }
import ./state { database }

with Fs, Disk, FileInfo, FileControl = FakeDisk.new()

// Carries out a command, and returns the work of a dry run, which leaves out the cost of saving.
fn work_of(line: Str, body: Str) -> Int {
  some(:command(command, _)) = protocol.parse("{line} {body.size}") else panic("a bad command")
  var draft = copy database.state().value
  work = sim.bytes_allocated(() => { _ = commands.run(edit draft, "ann", command, body) })
  _ = database.change(
    rules.no_caller(),
    (state, _) => commands.run(edit state, "ann", command, body),
  )
  work
}

// Sends the chunks in this order, after which every record has to be admitted. It uses the real
// store, since a State that's outside one is copied whole for each chunk.
fn work_per_chunk(chunks: [Chunk]) -> Int {
  with saved_state.Store = database.open_in("data-{chunks.size}") {
    _ = work_of("PLAN", plan_body(chunks))
    var work = 0
    for chunk in chunks { work += work_of("CHUNK {chunk.id}", chunk.body) }
    expect database.state().admitted_count == chunks.sum(chunk => chunk.body.lines().size)
    work / chunks.size
  }
}

// Each record refers to the one before it, and the first chunk comes last.
fn late_chain(count: Size) -> List<Chunk> {
  chunks = List.filled_by(count, at => {
    keys = List.filled_by(10, i => 10 * at + i)
    sample("a {keys[0]} {keys[9]}", keys.map(key => "{key}|a:{max(key - 1, 0)}|"))
  })

  chunks[1..] + chunks[..1]
}

test "a chunk takes no more work for the length of the held chain that it joins" {
  expect work_per_chunk(late_chain(200)) < 2 * work_per_chunk(late_chain(25))
}

const chunk_size = 4

type Relative = previous | next | same | first | last | parent | earlier | anyone
type Order = forward | backward | first_is_late | middle_out | ends_in | shuffled

// Each of the table's records has these links. Its chunks start when `delay` halves of the time
// that a table takes have passed.
type Layout { name: Text, links: List<(Text, Relative)>, order: Order, delay: Int }

fn Relative.of(self, key: Int, count: Int, edit rng: random.Rng) -> Int {
  match self {
    :previous => max(key - 1, 0)
    :next => min(key + 1, count - 1)
    :same => key
    :first => 0
    :last => count - 1
    :parent => key / 2
    :earlier => rng.below(key + 1)
    :anyone => rng.below(count)
  }
}

fn Order.arrange(self, count: Size, edit rng: random.Rng) -> List<Int> {
  var numbers = List.filled_by(count, at => at)
  match self {
    :forward => {}
    :backward => numbers.reverse()
    :first_is_late => numbers.push(numbers.remove(0))
    :middle_out => numbers.sort_by(at => (2 * at - count).abs())
    :ends_in => numbers.sort_by(at => -(2 * at - count).abs())
    :shuffled => rng.shuffle(edit numbers)
  }

  numbers
}

fn random_layouts(edit rng: random.Rng) -> List<Layout> {
  names: List<Text> = ["a", "b", "c"]
  names.map(name => {
    // Most links are to a neighbor, since those make the longest paths.
    links = List.filled_by(rng.below(4), _ => {
      kinds = if rng.below(4) == 0 { Relative.all.size } else { 3 }
      (if rng.below(2) == 0 { name } else { names[rng.below(3)] }, Relative.all[rng.below(kinds)])
    })

    Layout { name, links, order: Order.all[rng.below(Order.all.size)], delay: rng.below(3) }
  })
}

// Returns `count` chunks of each table, in their order of arrival.
fn chunks_of(layouts: [Layout], count: Size, edit rng: random.Rng) -> List<Chunk> {
  var timed = List<(Int, Chunk)>()
  for layout in layouts {
    for turn, number in layout.order.arrange(count, edit rng) {
      first = number * chunk_size
      lines = List.filled_by(chunk_size, at => {
        references = layout.links.map(((table, relative)) => {
          "{table}:{relative.of(first + at, count * chunk_size, edit rng)}"
        })

        "{first + at}|{references.join(" ")}|"
      })

      chunk = sample("{layout.name} {first} {first + chunk_size - 1}", lines)
      timed.push((turn + layout.delay * count / 2, chunk))
    }
  }

  timed.sorted_by(each => each.0).map(each => each.1)
}

test "however records are linked and sent, eight times as many take under twice the work each" {
  set_time_limit(120s)
  var rng = random.new(each(0..60))
  layouts = random_layouts(edit rng)
  small = work_per_chunk(chunks_of(layouts, 25, edit rng))
  large = work_per_chunk(chunks_of(layouts, 200, edit rng))
  expect large < 2 * small
}

// The first record refers to 21 gaps, of which this fills all but one. A chain is stranded behind
// it, each gap has a record of its own to rescue, and those lead into a chain that's held.
fn work_per_supply(count: Size) -> Int {
  gaps = List.filled_by(21, key => "x:{key}")
  chunks = [
    sample(
      "stranded 0 {count}",
      ["0|{gaps.join(" ")}|"] + List.filled_by(count, key => "{key + 1}|stranded:{key}|"),
    ),
    sample("held 1 {count}", List.filled_by(count, key => "{key + 1}|held:{key}|")),
    sample("rescued 0 20", List.filled_by(21, key => "{key}|held:{count} x:{key}|")),
  ]
  with saved_state.Store = database.open_in("data-{count}") {
    _ = work_of("PLAN", plan_body(chunks + [sample("held 0 0", [])]))
    for chunk in chunks { _ = work_of("CHUNK {chunk.id}", chunk.body) }
    works = gaps[..20].map(gap => {
      body = "{gap}\t\tStand-in\n"
      work_of("SUPPLY {checksum_of(body)}", body)
    })

    expect database.state().held_count() == count + 20
    expect database.state().stranded_count() == count + 2

    // The first walks the held chain once, as a chunk would, and leaves leads.
    works[1..].sum() / 19
  }
}

test "a supply takes no more work for the records that stay stranded, or that stay held" {
  expect work_per_supply(2_000) < 2 * work_per_supply(100)
}

// The added chunk covers a gap with one record behind it.
fn work_of_adding_a_chunk(admitted: Size) -> Int {
  chunk =
    sample("a 0 {admitted}", ["0|x:1 a:1|"] + List.filled_by(admitted, key => "{key + 1}|a:1|"))
  with saved_state.Store = database.open_in("data-{admitted}") {
    _ = work_of("PLAN", plan_body([chunk]))
    _ = work_of("CHUNK {chunk.id}", chunk.body)
    work = work_of("PLAN", plan_body([chunk, sample("x 1 9", [])]))
    expect database.state().held_count() == 1
    work
  }
}

test "adding a chunk takes no more work for the records that have been admitted" {
  expect work_of_adding_a_chunk(2_000) < 2 * work_of_adding_a_chunk(100)
}

// Each record has a hole of its own, which is a missing chunk if they're held and otherwise a gap.
// They're linked only within families of four, whose keys may be adjacent or far apart.
fn ranking_work_per_record(count: Size, are_held: Bool, link: Relative, is_spread: Bool) -> Int {
  var rng = random.new(1)
  stride = if is_spread { count / 4 } else { 1 }
  lines = List.filled_by(count, key => {
    place = key / stride % 4
    "{key}|x:{key} a:{key + (link.of(place, 4, edit rng) - place) * stride}|"
  })

  chunk = sample("a 0 {count}", lines)
  missing = List.filled_by(if are_held { count } else { 0 }, key => sample("x {key} {key}", []))
  with saved_state.Store = database.open_in("data-{count}") {
    _ = work_of("PLAN", plan_body([chunk] + missing))
    _ = work_of("CHUNK {chunk.id}", chunk.body)
    state = database.state()
    work = sim.bytes_allocated(() => {
      holes = if are_held { ranking.rank(state).size } else { ranking.rank_gaps(state).size }
      expect holes == count
    })

    work / count
  }
}

test "where each hole has few records behind it, a ranking's work grows in step with the records" {
  set_time_limit(120s)
  (are_held, link, is_spread) = (each(true, false), each(Relative.all), each(true, false))
  expect ranking_work_per_record(16_000, are_held, link, is_spread)
    < 3 * ranking_work_per_record(500, are_held, link, is_spread) / 2
}
