// What a sender sends, for both the tests in src/ and the scripts.
import codec
import sha256

// `id` is "TABLE FIRST LAST".
pub data Chunk { id: Text, body: Text }

pub fn checksum_of(body: Str) -> Text { codec.hex(sha256.sha256(body)) }

pub fn plan_body(chunks: [Chunk]) -> Text {
  chunks.map(chunk => "{chunk.id} {checksum_of(chunk.body)}\n").join("")
}
