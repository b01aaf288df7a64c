// The last check before anything is written: the parts are read back as a receiver would read them,
// and joined as the join command would join them.
import json
import ./join
import ./manifest { Manifest }
import ./parts { Original, Part }
import ./records
import ./verify

// A layout can cause this, if a renumbered field makes a line match another kind of record.
pub data Unsound { reason: Text }

// `bytes` is the whole of the original.
pub fn check(original: Original, bytes: [u8], made: [Part], manifest_text: Str) {
  for at, part in made {
    check_part(original, part) catch e {
      fail Unsound { reason: "line {e.line} of part {at + 1} wouldn't read back: {e.reason}" }
    }
  }

  listing = json.decode_strict<Manifest>(manifest_text) catch e {
    fail Unsound { reason: "the manifest wouldn't read back: {e}" }
  }

  joined = join.join(listing, made.map(part => part.bytes[..])) catch e {
    fail Unsound { reason: e.reason }
  }

  if joined != bytes {
    fail Unsound { reason: "the parts wouldn't join to make the original" }
  }
}

fn check_part(original: Original, part: Part) {
  again = verify.read(original.layout, part.bytes).records
  if again.size != part.sources.size {
    fail records.invalid(again.size, "lines are missing or extra")
  }

  for at, record in again {
    source = original.file.records[part.sources[at]]
    if record.kind != source.kind or record.amount != source.amount {
      fail records.invalid(at, "it would be a different record")
    }

    if record.target.map(target => part.sources[target]) != source.target {
      fail records.invalid(at, "it would reverse a different detail")
    }
  }
}
