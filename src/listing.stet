// A reply that has several lines: "OK n", followed by n more.

pub const page_lines = 1_000
const page_bytes = 1 << 20

pub type Listing { pub readonly count: Size = 0, lines: Text = "" }

pub fn Listing.new() -> Listing { Listing {} }

pub fn Listing.add(edit self, line: Str) {
  @count += 1
  @lines.add("\n{line}")
}

// A paged listing stops with the record that fills it.
pub fn Listing.is_full(self) -> Bool { @count >= page_lines or @lines.size >= page_bytes }

pub fn Listing.reply(self) -> Text { "OK {@count}{@lines}" }
