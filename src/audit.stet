// The last check before anything is written: the parts are read back as a receiver would read them,
// and joined as the join command would join them.
import json
import ./join
import ./layout { Layout }
import ./manifest { Manifest }
import ./parts { Original, Part }
import ./records { Record, invalid }
import ./verify

// A layout can cause this, if a renumbered field makes a line match another kind of record.
pub data Unsound { reason: Text }

// `bytes` is the whole of the original.
pub fn check(original: Original, bytes: [u8], made: [Part], manifest_text: Str) {
  for at, part in made {
    check_part(original, part) catch e {
      fail Unsound { reason: "line {e.line} of part {at + 1} wouldn't read back: {e.reason}" }
    }
  }

  listing = json.decode_strict<Manifest>(manifest_text) catch e {
    fail Unsound { reason: "the manifest wouldn't read back: {e}" }
  }

  joined = join.join(listing, made.map(part => part.bytes[..])) catch e {
    fail Unsound { reason: e.reason }
  }

  if joined != bytes {
    fail Unsound { reason: "the parts wouldn't join to make the original" }
  }
}

fn check_part(original: Original, part: Part) {
  file = verify.read(original.layout, part.bytes)
  if file.records.size != part.sources.size {
    fail invalid(file.records.size, "lines are missing or extra")
  }

  for at, record in file.records {
    source = original.file.records[part.sources[at]]
    if record.kind != source.kind or record.amount != source.amount {
      fail invalid(at, "it would be a different record")
    }

    if not is_copy(original.layout, source, record) {
      fail invalid(at, "it would be changed outside its controls")
    }

    if record.target.map(target => part.sources[target]) != source.target {
      fail invalid(at, "it would reverse a different detail")
    }
  }

  if file.byte_order_mark != original.file.byte_order_mark
      or file.ends_with_newline != original.file.ends_with_newline {
    fail invalid(0, "the part wouldn't begin and end as the original does")
  }
}

// Whether a record of a part is the same as its source, apart from what its controls hold. Joining
// can't tell, since the manifest records every difference, whether or not it was meant.
fn is_copy(layout: Layout, source: Record, record: Record) -> Bool {
  // Only a file's last line lacks an ending, and a part may end at another line.
  if record.ending != source.ending and record.ending != :missing and source.ending != :missing {
    return false
  }

  if record.text == source.text { return true }
  var source_at = 0, record_at = 0
  for control in layout.kinds[source.kind].controls {
    was = layout.format.locate(source.text, control.field) else return false
    now = layout.format.locate(record.text, control.field) else return false
    if source.text[source_at..was.start] != record.text[record_at..now.start] { return false }
    source_at = was.end
    record_at = now.end
  }

  source.text[source_at..] == record.text[record_at..]
}
