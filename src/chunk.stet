// The body of a chunk. Each line is one record: "KEY <tab> REFERENCES <tab> DATA".
import ./ids { ChunkId, RecordId }
import ./rejection { malformed_line, Rejection }

pub const max_records = 100_000
pub const max_references = 10_000

pub data Line { id: RecordId, references: List<RecordId>, data: Text }

pub fn parse(chunk: ChunkId, body: [u8]) -> List<Line> fails Rejection {
  // Each line gives one record, and none is skipped.
  claim if succeeds {
    body.utf8() is some(text)
      and result.size == text.lines().size
      and every index, line in result { spells(text.lines()[index], line) }
  }

  claim if succeeds { result.all(line => line.id.table == chunk.table) }

  // No record is hidden in another's data, and none takes more than one line of a reply.
  claim if succeeds {
    result.all(line => not line.data.has('\n') and not line.data.has('\r'))
  }

  text = body.utf8() else fail Rejection.malformed("it isn't UTF-8")
  var lines = List<Line>(), keys = Set<Int>()
  for index, line_text in text.lines() {
    if index == max_records {
      fail Rejection.malformed("it has over {max_records} records")
    }

    line = parse_line(chunk, index, line_text)
    if not chunk.covers(line.id) { fail malformed_line(index, "the key is out of range") }
    if not keys.add(line.id.key) { fail malformed_line(index, "the key is repeated") }
    lines.push(line)
  }

  lines
}

// Whether the record has this line's key, each of its references in order, and all of its data.
spec fn spells(text: Str, line: Line) -> Bool {
  text.cut('\t') is (key, some(rest))
    and rest.cut('\t') is (words, some(data))
    and parsed_int(key) == line.id.key
    and words.word_list().size == line.references.size
    and (every at, word in words.word_list() { ids.spells(word, line.references[at]) })
    and data == line.data
}

fn parse_line(chunk: ChunkId, index: Int, text: Str) -> Line fails Rejection {
  claim if succeeds { spells(text, result) and result.id.table == chunk.table }
  claim if succeeds and not text.has('\n') {
    not result.data.has('\n') and not result.data.has('\r')
  }

  // If the sender meant it to end a line, every record after it would become this one's data.
  if text.has('\r') {
    fail malformed_line(index, "it has a CR with no LF after it")
  }

  (key_text, some(rest)) = text.cut('\t') else fail malformed_line(index, "it needs two tabs")
  (words, some(data)) = rest.cut('\t') else fail malformed_line(index, "it needs two tabs")
  key = key_text.to_int() else fail malformed_line(index, "the key isn't a 64-bit integer")

  var references = List<RecordId>()
  for word in words.words() {
    invariant words.word_list()[references.size..] == _rest.remaining()
    invariant every at, earlier in references { ids.spells(words.word_list()[at], earlier) }

    if references.size == max_references {
      fail malformed_line(index, "it has over {max_references} references")
    }

    reference =
      ids.parse_record_id(word) else fail malformed_line(index, "a reference isn't TABLE:KEY")
    references.push(reference)
  }

  Line { id: RecordId { table: chunk.table, key }, references, data }
}
