// Puts the original back together from its parts.
import ./manifest { Entry, Manifest, Summary, digest }
import ./numbers { Places }
import ./records

// The parts and the manifest don't make the original.
pub data Damaged { reason: Text }

// Whether a file has the records and the bytes that are listed for it.
pub spec fn has_size(bytes: [u8], listed: Summary) -> Bool {
  listed.records == records.line_count(bytes) and listed.bytes == bytes.size
}

// `contents` has the bytes of each part that the manifest lists.
pub fn join(listing: Manifest, contents: [[u8]]) -> List<u8> {
  require contents.size == listing.parts.size
  claim if succeeds { digest(result) == listing.original.sha256 }
  claim if succeeds { has_size(result, listing.original) }
  claim if succeeds {
    every at, entry in listing.parts { has_size(contents[at], entry.file) }
  }

  var lines = List<Line>()
  for at, entry in listing.parts {
    if digest(contents[at]) != entry.file.sha256 {
      fail Damaged { reason: "{entry.file.name} has changed since it was written" }
    }

    check_size(contents[at], entry.file)
    lines.append(restored_lines(entry, contents[at]) else fail wrong_manifest())
  }

  // A header or a trailer may be in several parts.
  lines.sort_by_int(line => line.number)
  lines.dedup_by(line => line.number)
  var bytes = List<u8>()
  for line in lines {
    bytes.extend(line.before)
    bytes.extend(line.restored)
    bytes.extend(line.after)
  }

  bytes.extend(listing.filler)
  if digest(bytes) != listing.original.sha256 { fail wrong_manifest() }
  check_size(bytes, listing.original)
  check_sum("amount", listing.original.amount, listing.parts.map(entry => entry.file.amount))
  check_sum("value", listing.original.value, listing.parts.map(entry => entry.file.value))
  bytes
}

fn check_size(bytes: [u8], listed: Summary) {
  count = records.count_lines(bytes)
  if listed.records != count or listed.bytes != bytes.size {
    said = "{listed.records} records and {listed.bytes} bytes for {listed.name}"
    fail Damaged { reason: "the manifest lists {said}, but it has {count} and {bytes.size}" }
  }
}

// There's no layout to find the amounts by, so these figures can only be compared with each other.
fn check_sum(name: Str, total: Str, figures: [Text]) {
  if remainder(total, figures) != 0 {
    fail Damaged { reason: "the original's {name} in the manifest isn't the sum of the parts'" }
  }
}

// A total less some figures, in the smallest unit that any has. Returns none if one isn't a number.
fn remainder(total: Str, figures: [Text]) -> i128? {
  var most = places_in(total)
  for figure in figures { most = max(most, places_in(figure)) }
  places = try Places.of(most)
  var left: i128 = try numbers.read(total, places)
  for figure in figures { left -= try numbers.read(figure, places) }
  left
}

fn places_in(figure: Str) -> Int { figure.cut('.').1?.size else 0 }

fn wrong_manifest() -> Damaged {
  Damaged { reason: "the manifest doesn't lead back to the original" }
}

// A line of the original, in three pieces.
data Line { number: Int, before: [u8], restored: [u8] = [], after: [u8] = [] }

// Returns none if the entry speaks of a line or a byte that the part doesn't have.
fn restored_lines(entry: Entry, bytes: [u8]) -> List<Line>? {
  texts = records.lines_of(bytes)
  var lines = List<Line>()
  for run in entry.lines {
    for number in run.first..=run.last {
      lines.push(Line { number, before: try texts.get(lines.size) })
    }
  }

  for patch in entry.restore {
    edit line = try lines.get(patch.line - 1)
    text = line.before
    line.before = try text.slice(0, patch.start)
    line.restored = patch.was
    line.after = try text.slice(patch.end, text.size)
  }

  lines
}
