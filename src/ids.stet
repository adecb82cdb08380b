// The names of tables, records, chunks and spans of keys, and how they're written in the protocol.
import bytes { Bytes }

pub type TableName = Text where is_table_name(it)

fn is_table_name(text: Str) -> Bool {
  1 <= text.size <= 64 and text.bytes.all(c => c is 'a'..='z' | 'A'..='Z' | '0'..='9' | '_')
}

// A chunk covers the keys from `first` to `last` of one table, including both.
pub data ChunkId { table: TableName, first: Int, last: Int }
pub ChunkId is Ordered, Bytes

pub ChunkId is Shown {
  fn text(self) -> Text { "{@table} {@first} {@last}" }
}

pub fn parse_chunk_id(table: Str, first: Str, last: Str) -> ChunkId? {
  id = ChunkId {
    table: try TableName.of(table),
    first: try first.to_int(),
    last: try last.to_int(),
  }

  if id.first <= id.last { id } else { none }
}

pub data RecordId { table: TableName, key: Int }
pub RecordId is Ordered, Bytes

pub RecordId is Shown {
  fn text(self) -> Text { "{@table}:{@key}" }
}

pub spec fn spells(word: [u8], id: RecordId) -> Bool {
  word.cut(':') is (table, some(key)) and table == id.table and parsed_int(key) == id.key
}

pub fn parse_record_id(word: Str) -> RecordId? {
  claim if result is some(id) { spells(word, id) }

  (table, key) = word.cut(':')
  RecordId { table: try TableName.of(table), key: try (try key).to_int() }
}

pub fn ChunkId.covers(self, id: RecordId) -> Bool {
  id.table == @table and @first <= id.key <= @last
}

// The keys from `first` to `last` of one table, whether or not a chunk has just those.
pub data Span { table: TableName, first: Int, last: Int }

pub fn ChunkId.span(self) -> Span { Span { table: @table, first: @first, last: @last } }

// The span that covers just this key.
pub fn RecordId.span(self) -> Span { Span { table: @table, first: @key, last: @key } }

pub fn Span.first_id(self) -> RecordId { RecordId { table: @table, key: @first } }

pub fn Span.last_id(self) -> RecordId { RecordId { table: @table, key: @last } }

pub spec fn Span.covers(self, id: RecordId) -> Bool {
  id.table == @table and @first <= id.key <= @last
}
