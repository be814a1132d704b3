// The format of the records that staff's decisions are kept in.
//
// A record has an entry on each line, and then `end` with the SHA-256 of those lines. So a name
// that's lost or changed shows as damage, and isn't taken for one that was released.
import codec
import sha256
import ./glyphs { Flaw }

// A record, as it was last read. If it has a flaw, its entries are unknown.
pub data Listing { entries: Set<Text> = Set(), flaw: Flaw? = none }

pub fn encode(entries: Set<Text>) -> Text {
  body = entries.map(entry => "{entry}\n").join("")
  "{body}{end_line(body)}"
}

pub fn decode(contents: [u8]) -> Listing {
  end_size = end_line("").size
  body = contents.slice(0, contents.size - end_size)?.utf8() else return Listing { flaw: :damaged }
  if not contents.ends_with(end_line(body)) { return Listing { flaw: :damaged } }
  Listing { entries: Set.of(body.words().map(entry => copy entry)) }
}

pub fn checksum(text: Str) -> Text { codec.hex(sha256.sha256(text)) }

fn end_line(body: Str) -> Text { "end {checksum(body)}\n" }
