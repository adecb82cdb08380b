// The body of a chunk or a supply. Each line is one record: "KEY <tab> REFERENCES <tab> DATA". A
// supply's records may be from any tables, so it has an ID in place of the KEY.
import ./ids { ChunkId, RecordId }
import ./rejection { malformed_line, Rejection }

pub const max_records = 100_000
pub const max_references = 10_000

pub data Line { id: RecordId, references: List<RecordId>, data: Text }

pub fn parse_supply(body: [u8]) -> List<Line> fails Rejection {
  claim if succeeds {
    result.size > 0 and parse(none, body) returns lines and result == lines
  }

  lines = parse(none, body)
  if lines.is_empty() { fail Rejection.malformed("it has no records") }
  lines
}

// `chunk` is none for a supply.
pub fn parse(chunk: ChunkId?, body: [u8]) -> List<Line> fails Rejection {
  // Each line gives one record, and none is skipped.
  claim if succeeds {
    body.utf8() is some(text)
      and result.size == text.lines().size
      and every index, line in result { spells(chunk, text.lines()[index], line) }
  }

  claim if succeeds and chunk is some(span) { result.all(line => line.id.table == span.table) }

  // No record is hidden in another's data, and none takes more than one line of a reply.
  claim if succeeds {
    result.all(line => not line.data.has('\n') and not line.data.has('\r'))
  }

  text = body.utf8() else fail Rejection.malformed("it isn't UTF-8")
  var lines = List<Line>(), seen = Set<RecordId>()
  for index, line_text in text.lines() {
    if index == max_records {
      fail Rejection.malformed("it has over {max_records} records")
    }

    line = parse_line(chunk, index, line_text)
    if chunk is some(span) and not span.covers(line.id) {
      fail malformed_line(index, "the key is out of range")
    }

    if not seen.add(line.id) { fail malformed_line(index, "the key is repeated") }
    lines.push(line)
  }

  lines
}

// Whether the record has this line's key, each of its references in order, and all of its data.
spec fn spells(chunk: ChunkId?, text: Str, line: Line) -> Bool {
  text.cut('\t') is (key, some(rest))
    and rest.cut('\t') is (words, some(data))
    and spells_id(chunk, key, line.id)
    and words.word_list().size == line.references.size
    and (every at, word in words.word_list() { ids.spells(word, line.references[at]) })
    and data == line.data
}

spec fn spells_id(chunk: ChunkId?, word: [u8], id: RecordId) -> Bool {
  span = chunk else return ids.spells(word, id)
  id.table == span.table and parsed_int(word) == id.key
}

fn parse_line(chunk: ChunkId?, index: Int, text: Str) -> Line fails Rejection {
  claim if succeeds { spells(chunk, text, result) }
  claim if succeeds and not text.has('\n') {
    not result.data.has('\n') and not result.data.has('\r')
  }

  // If the sender meant it to end a line, every record after it would become this one's data.
  if text.has('\r') {
    fail malformed_line(index, "it has a CR with no LF after it")
  }

  (key_text, some(rest)) = text.cut('\t') else fail malformed_line(index, "it needs two tabs")
  (words, some(data)) = rest.cut('\t') else fail malformed_line(index, "it needs two tabs")
  id = parse_id(chunk, index, key_text)

  var references = List<RecordId>()
  for word in words.words() {
    invariant words.word_list()[references.size..] == _rest.remaining()
    invariant every at, earlier in references { ids.spells(words.word_list()[at], earlier) }

    if references.size == max_references {
      fail malformed_line(index, "it has over {max_references} references")
    }

    reference =
      ids.parse_record_id(word) else fail malformed_line(index, "a reference isn't TABLE:KEY")
    references.push(reference)
  }

  Line { id, references, data }
}

fn parse_id(chunk: ChunkId?, index: Int, word: Str) -> RecordId fails Rejection {
  claim if succeeds { spells_id(chunk, word, result) }

  if chunk is some(span) {
    key = word.to_int() else fail malformed_line(index, "the key isn't a 64-bit integer")
    RecordId { table: span.table, key }
  } else {
    ids.parse_record_id(word) else fail malformed_line(index, "the ID isn't TABLE:KEY")
  }
}
