// Chunks for tests, written as a sender would write them.
import codec
import sha256

// `id` is "TABLE FIRST LAST".
pub data Sample { id: Text, body: Text }

// Each line's fields are separated by "|" in place of a tab, to be easier to read.
pub fn sample(id: Str, lines: [Str]) -> Sample {
  Sample { id, body: lines.map(line => "{line.replace("|", "\t")}\n").join("") }
}

pub fn plan_body(chunks: [Sample]) -> Text {
  chunks.map(chunk => "{chunk.id} {codec.hex(sha256.sha256(chunk.body))}\n").join("")
}

pub fn sites() -> Sample {
  sample("sites 1 9", ["1||Mill Lane", "2|inspections:20|Old Quarry"])
}

pub fn permits() -> Sample {
  sample("permits 10 19", ["10|sites:1|Fence", "11|sites:2|Blasting"])
}

pub fn inspections() -> Sample {
  sample("inspections 20 29", ["20|permits:11|Failed", "21|permits:10|Passed"])
}

// Site 2, permit 11 and inspection 20 refer to one another in a circle.
pub fn department() -> List<Sample> { [sites(), permits(), inspections()] }
