// The record of a split: what each part holds, and what was changed in it. Joining needs nothing
// else, not even the layout.
import codec
import json { Json }
import sha256
import ./parts { Original, Part }
import ./records

pub const file_name: Str = "manifest.json"

pub data Manifest {
  original: Summary,
  parts: List<Entry>,
  filler: Text = "",  // the original's lines after its file trailer
}

pub data Summary {
  name: Text,
  records: Int,
  bytes: Int,
  amount: Text,  // the sum of the amounts as they're written
  value: Text,   // the same, ignoring their signs
  sha256: Text,
}

pub data Entry {
  file: Summary,
  lines: List<Run>,      // the original's lines that the part's lines came from, in order
  restore: List<Patch>,  // in order of their lines
}

pub Manifest is Json { is_saved = true }

// Lines of the original, counted from 1.
pub data Run { first: Int, last: Int } where 1 <= first <= last

pub Run is Shown {
  fn text(self) -> Text { "{@first}-{@last}" }
}

pub Run is FromText {
  misfit = `must be a range of lines, such as "3-17"`

  fn read(text: Str) -> Run? {
    (from, to) = text.cut('-')
    first = try from.parse_digits(10)
    last = try (try to).parse_digits(10)
    if 1 <= first <= last { Run { first, last } } else { none }
  }
}

// In a line of the part, the bytes start..end stand where the original had `was`.
pub data Patch { line: Size, start: Size, end: Size, was: List<u8> } where start <= end

pub Patch is Shown {
  fn text(self) -> Text { "{@line}:{@start}:{@end}:{@was.percent_encode()}" }
}

pub Patch is FromText {
  misfit = `must be a line, a start, an end and a text, such as "3:4:5:17"`

  fn read(text: Str) -> Patch? {
    [line, from, to, was] = text.split(':').list() else return none
    start = try size_in(from)
    end = try size_in(to)
    if start > end { return none }
    Patch { line: try size_in(line), start, end, was: try was.bytes.percent_decode() }
  }
}

fn size_in(text: Str) -> Size? { Size.of(try text.parse_digits(10)) }

pub fn digest(bytes: [u8]) -> Text { codec.hex(sha256.sha256(bytes)) }

// `bytes` is the whole of the original, which is at `path`.
pub fn of(path: Str, bytes: [u8], original: Original, made: [Part]) -> Manifest {
  name = path.cut_last('/').1 else path
  layout = original.layout
  all = original.file.records
  original_lines = records.lines_of(bytes)
  var entries = List<Entry>()
  for at, part in made {
    file = Summary {
      name: part_name(name, at + 1, made.size),
      records: part.record_count,
      bytes: part.bytes.size,
      amount: layout.show_amount(part.amount),
      value: layout.show_amount(part.value),
      sha256: digest(part.bytes),
    }

    entries.push(Entry { file, lines: runs(part.sources), restore: patches(part, original_lines) })
  }

  whole = Summary {
    name,
    records: original_lines.size,
    bytes: bytes.size,
    amount: layout.show_amount(all.sum(record => record.amount)),
    value: layout.show_amount(records.value_of(all)),
    sha256: digest(bytes),
  }

  filler = concat(original_lines[all.size..]).into_text() else panic("filler is ASCII")
  Manifest { original: whole, parts: entries, filler }
}

pub fn Manifest.encode(self) -> Text { "{json.pretty(json.encode(self))}\n" }

// The parts of pay.csv are pay-001.csv and so on. The names sort in order, however many there are.
fn part_name(name: Str, number: Int, count: Size) -> Text {
  (stem, extension) = name.cut_last('.')
  suffix = if extension is some(text) { ".{text}" } else { "" }
  "{stem}-{number.zero_pad(max("{count}".size, 3))}{suffix}"
}

fn runs(sources: [Size]) -> List<Run> {
  var found = List<Run>()
  for source in sources {
    if edit found.last() is some(run) and run.last == source {
      run.last += 1
    } else {
      found.push(Run { first: source + 1, last: source + 1 })
    }
  }

  found
}

fn patches(part: Part, original_lines: [[u8]]) -> List<Patch> {
  lines = records.lines_of(part.bytes)
  var found = List<Patch>()
  for at, source in part.sources {
    now = lines[at]
    before = original_lines[source]
    if now == before { continue }
    start = now.common_prefix(before).size
    kept = now[start..].common_suffix(before[start..]).size
    was = copy before[start..before.size - kept]
    found.push(Patch { line: at + 1, start, end: now.size - kept, was })
  }

  found
}
