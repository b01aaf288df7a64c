// Puts the original back together from its parts.
import ./manifest { Entry, Manifest, Summary, digest }
import ./records

// The parts and the manifest don't make the original.
pub data Damaged { reason: Text }

// Whether a file has the records and the bytes that are listed for it.
pub spec fn has_size(bytes: [u8], listed: Summary) -> Bool {
  listed.records == records.line_count(bytes) and listed.bytes == bytes.size
}

// `contents` has the bytes of each part that the manifest lists.
pub fn join(listing: Manifest, contents: [[u8]]) -> List<u8> {
  require contents.size == listing.parts.size
  claim if succeeds { digest(result) == listing.original.sha256 }
  claim if succeeds { has_size(result, listing.original) }
  claim if succeeds {
    every at, entry in listing.parts { has_size(contents[at], entry.file) }
  }

  var lines = List<Line>()
  for at, entry in listing.parts {
    if digest(contents[at]) != entry.file.sha256 {
      fail Damaged { reason: "{entry.file.name} has changed since it was written" }
    }

    lines.append(restored_lines(entry, contents[at]) else fail wrong_manifest())
  }

  // A header or a trailer may be in several parts.
  lines.sort_by_int(line => line.number)
  lines.dedup_by(line => line.number)
  var bytes = List<u8>()
  for line in lines {
    bytes.extend(line.before)
    bytes.extend(line.restored)
    bytes.extend(line.after)
  }

  bytes.extend(listing.filler)
  if digest(bytes) != listing.original.sha256 { fail wrong_manifest() }
  bytes
}

fn wrong_manifest() -> Damaged {
  Damaged { reason: "the manifest doesn't lead back to the original" }
}

// A line of the original, in three pieces.
data Line { number: Int, before: [u8], restored: [u8] = [], after: [u8] = [] }

// Returns none if the entry speaks of a line or a byte that the part doesn't have.
fn restored_lines(entry: Entry, bytes: [u8]) -> List<Line>? {
  texts = records.lines_of(bytes)
  var lines = List<Line>()
  for run in entry.lines {
    for number in run.first..=run.last {
      lines.push(Line { number, before: try texts.get(lines.size) })
    }
  }

  for patch in entry.restore {
    edit line = try lines.get(patch.line - 1)
    text = line.before
    line.before = try text.slice(0, patch.start)
    line.restored = patch.was
    line.after = try text.slice(patch.end, text.size)
  }

  lines
}
