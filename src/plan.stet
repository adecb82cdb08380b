// The plan lists every chunk that exists, with the keys that it covers and its checksum.
import codec
import ./ids { ChunkId, TableName }
import ./rejection { malformed_line, Rejection }

pub const max_chunks = 100_000

pub type Checksum = [u8; 32]  // SHA-256

pub data Range { first: Int, last: Int } where first <= last

// The ranges of one table's chunks. They're in order, and no two share a key.
pub data Ranges { items: List<Range> } where are_in_order(items)

fn are_in_order(items: [Range]) -> Bool {
  every i in 1..items.size { items[i - 1].last < items[i].first }
}

pub fn Ranges.covering(self, key: Int) -> Range? {
  claim if result is some(found) { @items.has(found) and found.first <= key <= found.last }
  claim every range in @items {
    if range.first <= key <= range.last { result == range }
  }

  nearest = try @items.get(@items.partition_point(each => each.last < key))
  if nearest.first <= key { nearest } else { none }
}

pub data Plan { ranges: Map<TableName, Ranges>, checksums: Map<ChunkId, Checksum> }

// Each line is "TABLE FIRST LAST SHA256", and they may come in any order.
pub fn parse(body: [u8]) -> Plan fails Rejection {
  text = body.utf8() else fail Rejection.malformed("it isn't UTF-8")
  var checksums = Map<ChunkId, Checksum>()
  for index, line in text.lines() {
    if index == max_chunks { fail Rejection.malformed("it has over {max_chunks} chunks") }
    (id, checksum) =
      parse_line(line) else fail malformed_line(index, "expected TABLE FIRST LAST SHA256")
    if checksums.has(id) { fail malformed_line(index, "{id} is listed twice") }
    checksums[id] = checksum
  }

  if checksums.is_empty() { fail Rejection.malformed("it has no chunks") }
  Plan { ranges: ranges_by_table(checksums.keys()), checksums }
}

fn parse_line(line: Str) -> (ChunkId, Checksum)? {
  [table, first, last, hex] = line.words().list() else return none
  digest = try codec.from_hex(hex)
  if digest.size != 32 { return none }
  var checksum: Checksum = [0; 32]
  for index, byte in digest { checksum[index] = byte }
  (try ids.parse_chunk_id(table, first, last), checksum)
}

fn ranges_by_table(chunks: [ChunkId]) -> Map<TableName, Ranges> fails Rejection {
  var by_table = Map<TableName, List<Range>>()
  for chunk in chunks.sorted() {
    edit items = by_table.get_or_insert(chunk.table, [])
    if items.last() is some(previous) and chunk.first <= previous.last {
      fail Rejection.malformed("{chunk} overlaps {chunk.table} {previous.first} {previous.last}")
    }

    items.push(Range { first: chunk.first, last: chunk.last })
  }

  var ranges = Map<TableName, Ranges>()
  for table, items in by_table { ranges[table] = Ranges { items } }
  ranges
}
