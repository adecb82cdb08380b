// Parses the first line of a request. README.md lists the commands.
import ./ids { ChunkId, RecordId, TableName }
import ./listing
import ./plan { Checksum }

pub const max_line_size = 1_024
pub const max_body_size = 16 << 20

pub type BodySize = Int where 0 <= it <= max_body_size
pub type Count = Int where 1 <= it <= listing.page_lines

pub type Request =
  | command(Command, BodySize)  // A body of that size follows.
  | want(count: Count, table: TableName?)
  | gaps(count: Count, table: TableName?)
  | query(Query)

pub type Command = plan | chunk(ChunkId) | supply(Checksum)

pub type Query =
  | status
  | get(RecordId)
  | show(RecordId)
  | why(RecordId)
  | feed(after: Int)
  | broken(after: RecordId?)
  | supplied(after: RecordId?)

pub data BodyTooLarge {}

// Returns the token on a connection's first line.
pub fn parse_sign_in(line: [u8]) -> Text? { try (try line.utf8()).strip_prefix("AUTH ") }

pub fn parse(line: [u8]) -> Request? fails BodyTooLarge {
  match (try line.utf8()).words().list() {
    ["PLAN", size] => :command(:plan, try parse_body_size(size))
    ["CHUNK", table, first, last, size] =>
      :command(:chunk(try ids.parse_chunk_id(table, first, last)), try parse_body_size(size))
    ["SUPPLY", hex, size] =>
      :command(:supply(try plan.parse_checksum(hex)), try parse_body_size(size))
    ["STATUS"] => :query(:status)
    ["WANT"] => :want(1, none)
    ["WANT", count] => :want(try parse_count(count), none)
    ["WANT", count, table] => :want(try parse_count(count), try TableName.of(table))
    ["GAPS"] => :gaps(1, none)
    ["GAPS", count] => :gaps(try parse_count(count), none)
    ["GAPS", count, table] => :gaps(try parse_count(count), try TableName.of(table))
    ["GET", id] => :query(:get(try ids.parse_record_id(id)))
    ["SHOW", id] => :query(:show(try ids.parse_record_id(id)))
    ["WHY", id] => :query(:why(try ids.parse_record_id(id)))
    ["FEED", after] => :query(:feed(try after.parse_digits(10)))
    ["BROKEN"] => :query(:broken(none))
    ["BROKEN", after] => :query(:broken(try ids.parse_record_id(after)))
    ["SUPPLIED"] => :query(:supplied(none))
    ["SUPPLIED", after] => :query(:supplied(try ids.parse_record_id(after)))
    else => none
  }
}

fn parse_body_size(word: Str) -> BodySize? fails BodyTooLarge {
  if not word.bytes.all(byte => byte.is_digit()) { return none }
  size = word.parse_digits(10) else fail BodyTooLarge {}
  BodySize.of(size) else fail BodyTooLarge {}
}

fn parse_count(word: Str) -> Count? { Count.of(try word.parse_digits(10)) }
