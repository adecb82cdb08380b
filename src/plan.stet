// The plan lists every chunk that exists, with the keys that it covers and its checksum.
import codec
import ./ids { ChunkId, TableName }
import ./rejection { malformed_line, Rejection }

pub const max_chunks = 100_000

pub type Checksum = [u8; 32]  // SHA-256

pub data Range { first: Int, last: Int } where first <= last

// The ranges of one table's chunks. They're in order, and no two share a key.
pub data Ranges { items: List<Range> } where are_in_order(items)

fn are_in_order(items: [Range]) -> Bool {
  every i in 1..items.size { items[i - 1].last < items[i].first }
}

pub fn Ranges.covering(self, key: Int) -> Range? {
  claim if result is some(found) { @items.has(found) and found.first <= key <= found.last }
  claim every range in @items {
    if range.first <= key <= range.last { result == range }
  }

  nearest = try @items.get(@items.partition_point(each => each.last < key))
  if nearest.first <= key { nearest } else { none }
}

pub fn Ranges.has_all(self, others: Ranges) -> Bool {
  claim result == every range in others.items { @items.has(range) }

  others.items.all(range => @covering(range.first) == range)
}

// Whether one of these ranges is the chunk's.
pub spec fn has_range(items: [Range], chunk: ChunkId) -> Bool {
  any range in items { range.first == chunk.first and range.last == chunk.last }
}

spec fn lists(ranges: Map<TableName, Ranges>, chunk: ChunkId) -> Bool {
  ranges.get(chunk.table) is some(of_table) and has_range(of_table.items, chunk)
}

pub type Plan {
  pub readonly ranges: Map<TableName, Ranges>,
  pub readonly checksums: Map<ChunkId, Checksum>,
}
  // Both have the same chunks.
  claim every chunk: ChunkId { lists(@ranges, chunk) == @checksums.has(chunk) }

// Each line is "TABLE FIRST LAST SHA256", and they may come in any order.
pub fn parse(body: [u8]) -> Plan fails Rejection {
  // The plan has the chunk that each line names, with that line's checksum, and has no others.
  claim if succeeds {
    body.utf8() is some(text)
      and result.checksums.size == text.lines().size
      and every line in text.lines() {
        parse_line(line) is some((id, checksum)) and result.checksums.get(id) == checksum
      }
  }

  text = body.utf8() else fail Rejection.malformed("it isn't UTF-8")
  var checksums = Map<ChunkId, Checksum>()
  for index, line in text.lines() {
    // The proof only just passes without this.
    invariant every earlier in text.lines()[..index] {
      parse_line(earlier) is some((id, checksum)) and checksums.get(id) == checksum
    }

    if index == max_chunks { fail Rejection.malformed("it has over {max_chunks} chunks") }
    (id, checksum) =
      parse_line(line) else fail malformed_line(index, "expected TABLE FIRST LAST SHA256")
    if checksums.has(id) { fail malformed_line(index, "{id} is listed twice") }
    checksums[id] = checksum
  }

  if checksums.is_empty() { fail Rejection.malformed("it has no chunks") }
  Plan { ranges: ranges_by_table(checksums.keys()), checksums }
}

fn parse_line(line: Str) -> (ChunkId, Checksum)? {
  [table, first, last, hex] = line.words().list() else return none
  (try ids.parse_chunk_id(table, first, last), try parse_checksum(hex))
}

pub fn parse_checksum(hex: Str) -> Checksum? {
  digest = try codec.from_hex(hex)
  if digest.size != 32 { return none }
  var checksum: Checksum = [0; 32]
  for index, byte in digest { checksum[index] = byte }
  checksum
}

fn ranges_by_table(chunks: [ChunkId]) -> Map<TableName, Ranges> fails Rejection {
  claim if succeeds {
    every chunk: ChunkId { lists(result, chunk) == chunks.has(chunk) }
  }

  var by_table = Map<TableName, List<Range>>()
  in_order = chunks.sorted()
  for done, chunk in in_order {
    invariant every other: ChunkId {
      in_order[..done].has(other)
        == (by_table.get(other.table) is some(so_far) and has_range(so_far, other))
    }

    edit items = by_table.get_or_insert(chunk.table, [])
    if items.last() is some(previous) and chunk.first <= previous.last {
      fail Rejection.malformed("{chunk} overlaps {chunk.table} {previous.first} {previous.last}")
    }

    items.push(Range { first: chunk.first, last: chunk.last })
  }

  var ranges = Map<TableName, Ranges>()
  for table, items in by_table {
    invariant every name: TableName {
      ranges.get(name)?.items == if _rest.has(name) { none } else { by_table.get(name) }
    }

    ranges[table] = Ranges { items }
  }

  ranges
}
