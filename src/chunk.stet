// The body of a chunk or a supply. Each line is one record: "KEY <tab> REFERENCES <tab> DATA". A
// supply's records may be from any tables, so it has an ID in place of the KEY.
import ./ids { ChunkId, RecordId }
import ./rejection { malformed_line, Rejection }

pub const max_records = 100_000
pub const max_references = 10_000

pub data RecordLine { id: RecordId, references: List<RecordId>, data: Text }

// What a body was sent as.
type Source = chunk(ChunkId) | supply

pub fn parse_chunk(id: ChunkId, body: [u8]) -> List<RecordLine> fails Rejection {
  claim if succeeds {
    parse_lines(:chunk(id), body) returns lines and result == lines
  }

  parse_lines(:chunk(id), body)
}

pub fn parse_supply(body: [u8]) -> List<RecordLine> fails Rejection {
  claim if succeeds {
    result.size > 0 and parse_lines(:supply, body) returns lines and result == lines
  }

  lines = parse_lines(:supply, body)
  if lines.is_empty() { fail Rejection.malformed("it has no records") }
  lines
}

fn parse_lines(source: Source, body: [u8]) -> List<RecordLine> fails Rejection {
  // Each line gives one record, and none is skipped.
  claim if succeeds {
    body.utf8() is some(text)
      and result.size == text.lines().size
      and every index, line in result { spells(source, text.lines()[index], line) }
  }

  claim if succeeds and source is :chunk(chunk) { result.all(line => line.id.table == chunk.table) }

  // No record is hidden in another's data, and none takes more than one line of a reply.
  claim if succeeds {
    result.all(line => not line.data.has('\n') and not line.data.has('\r'))
  }

  text = body.utf8() else fail Rejection.malformed("it isn't UTF-8")
  var lines = List<RecordLine>(), seen = Set<RecordId>()
  for index, line_text in text.lines() {
    if index == max_records {
      fail Rejection.malformed("it has over {max_records} records")
    }

    line = parse_line(source, index, line_text)
    if source is :chunk(chunk) and not chunk.covers(line.id) {
      fail malformed_line(index, "the key is out of range")
    }

    if not seen.add(line.id) { fail malformed_line(index, "the key is repeated") }
    lines.push(line)
  }

  lines
}

// Whether the record has this line's key, each of its references in order, and all of its data.
spec fn spells(source: Source, text: Str, line: RecordLine) -> Bool {
  text.cut('\t') is (key, some(rest))
    and rest.cut('\t') is (words, some(data))
    and spells_id(source, key, line.id)
    and words.word_list().size == line.references.size
    and (every at, word in words.word_list() { ids.spells(word, line.references[at]) })
    and data == line.data
}

spec fn spells_id(source: Source, word: [u8], id: RecordId) -> Bool {
  :chunk(chunk) = source else return ids.spells(word, id)
  id.table == chunk.table and parsed_int(word) == id.key
}

fn parse_line(source: Source, index: Int, text: Str) -> RecordLine fails Rejection {
  claim if succeeds { spells(source, text, result) }
  claim if succeeds and not text.has('\n') {
    not result.data.has('\n') and not result.data.has('\r')
  }

  // If the sender meant it to end a line, every record after it would become this one's data.
  if text.has('\r') {
    fail malformed_line(index, "it has a CR with no LF after it")
  }

  (key_text, some(rest)) = text.cut('\t') else fail malformed_line(index, "it needs two tabs")
  (words, some(data)) = rest.cut('\t') else fail malformed_line(index, "it needs two tabs")
  id = parse_id(source, index, key_text)

  var references = List<RecordId>()
  for word in words.words() {
    invariant words.word_list()[references.size..] == _rest.remaining()
    invariant every at, earlier in references { ids.spells(words.word_list()[at], earlier) }

    if references.size == max_references {
      fail malformed_line(index, "it has over {max_references} references")
    }

    reference =
      ids.parse_record_id(word) else fail malformed_line(index, "a reference isn't TABLE:KEY")
    references.push(reference)
  }

  RecordLine { id, references, data }
}

fn parse_id(source: Source, index: Int, word: Str) -> RecordId fails Rejection {
  claim if succeeds { spells_id(source, word, result) }

  if source is :chunk(chunk) {
    key = word.to_int() else fail malformed_line(index, "the key isn't a 64-bit integer")
    RecordId { table: chunk.table, key }
  } else {
    ids.parse_record_id(word) else fail malformed_line(index, "the ID isn't TABLE:KEY")
  }
}
