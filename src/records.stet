// Reads a file's lines as records, and checks that they come in a possible order.
import ./description { Role }
import ./fields { Field }
import ./layout { Layout }
import ./numbers

// Something that's wrong in a file. Lines count from 1.
pub data Invalid { line: Int, reason: Text }

pub fn invalid(index: Int, reason: Str) -> Invalid { Invalid { line: index + 1, reason } }

pub table Ending | text: Str {
  lf             | "\n"
  crlf           | "\r\n"
  missing        | ""
}

// An ending that a receiver can ask for on every line.
pub table Newline | ending: Ending {
  lf              | :lf
  crlf            | :crlf
}

pub data Record {
  text: [u8],
  ending: Ending,
  kind: Size,  // a position in the layout's kinds
  role: Role,
  amount: Int,
  target: Size? = none,  // the position of the detail that it reverses, if that's in the file
} where role is :detail or amount == 0

pub data BatchFile {
  byte_order_mark: [u8],
  records: List<Record>,  // This leaves out any filler.
  ends_with_newline: Bool,
}

const utf8_mark: Str = "\u{feff}"

// Whether a record has all of a line's bytes, in the right number of cells, and the amount
// that's written in it.
spec fn is_read_from(layout: Layout, record: Record, line: [u8]) -> Bool {
  kind = layout.kinds.get(record.kind) else return false
  record.text + record.ending.text.bytes == line
    and record.role == kind.role
    and has_right_cells(layout, record)
    and match kind.amount {
      some(field) => layout.format.get(record.text, field) is some(written)
        and numbers.read(written, layout.written_places) == record.amount
      none => record.amount == 0
    }
}

// Whether a record has as many cells as its kind calls for.
pub spec fn has_right_cells(layout: Layout, record: Record) -> Bool {
  kind = layout.kinds.get(record.kind) else return false
  if kind.cells is some(wanted) { layout.format.count_cells(record.text) == wanted }
}

spec fn is_filler(layout: Layout, line: [u8]) -> Bool {
  every byte in line { byte is '\r' | '\n' or byte == layout.filler }
}

// Whether there's a record for each of a file's lines, apart from the filler that they call for.
pub spec fn has_every_line(layout: Layout, file: BatchFile, bytes: [u8]) -> Bool {
  if not file.byte_order_mark.is_prefix_of(bytes) { return false }
  lines = lines_of(bytes[file.byte_order_mark.size..])
  (file.byte_order_mark.is_empty() or file.byte_order_mark == [0xef, 0xbb, 0xbf])
    and lines.size == file.records.size + layout.filler_count(file.records.size)
    and (every at in file.records.size..lines.size { is_filler(layout, lines[at]) })
    and every at, record in file.records { is_read_from(layout, record, lines[at]) }
}

pub fn read(layout: Layout, bytes: [u8]) -> BatchFile {
  from bytes
  claim if succeeds { has_every_line(layout, result, bytes) }
  claim if succeeds {
    every record in result.records { record.target is none }
  }

  body = bytes.strip_prefix(utf8_mark) else bytes
  var records = List<Record>(), previous: Role? = none, value = 0
  lines = lines_of(body)
  for index, line in lines {
    // Each line so far has become one record, in the same position.
    invariant records.size == index

    // The prover can find this, but only by a long search.
    invariant every at, record in records { is_read_from(layout, record, lines[at]) }

    if previous == :file_trailer and layout.filler is not none { break }
    record = read_record(layout, line, index)
    if not may_follow(layout, previous, record.role) {
      place = if previous is some(role) { "follow the {role.title} above" } else { "come first" }
      fail invalid(index, "this {record.role.title} can't {place}")
    }

    // No sum of some of the amounts can overflow once the sum of all their sizes is known to fit.
    value = value.checked_add(record.amount.abs())
      else fail invalid(index, "the amounts up to here add up to more than 63 bits")
    previous = record.role
    records.push(record)
  }

  if records.is_empty() { fail invalid(0, "the file is empty") }
  if missing_trailer(layout, previous) is some(role) {
    fail invalid(records.size, "the file ends without a {role.title}")
  }

  check_filler(layout, lines, records.size)
  byte_order_mark = bytes[..bytes.size - body.size]
  BatchFile { byte_order_mark, records, ends_with_newline: bytes.ends_with("\n") }
}

// Each line keeps its ending.
pub fn lines_of(bytes: [u8]) -> List<[u8]> { bytes.split_inclusive('\n') }

pub fn is_offset(layout: Layout, record: Record) -> Bool {
  layout.kinds[record.kind].offset is not none
}

// The total that a receiver limits. Every amount counts by its size, so none cancels another.
pub fn value_of(records: [Record]) -> Int { records.sum(record => record.amount.abs()) }

// Finds a field of the record at `index`, or fails if the line is too short to have it.
pub fn field_text(layout: Layout, text: [u8], field: Field, index: Int) -> [u8] {
  from text

  layout.format.get(text, field) else fail too_short(index, field)
}

pub fn too_short(index: Int, field: Field) -> Invalid {
  invalid(index, "the line ends before field {field}")
}

pub fn quoted(text: [u8]) -> Text { "\"{text.utf8_lossy()}\"" }

pub fn without_ending(line: [u8]) -> ([u8], Ending) {
  if line.strip_suffix("\r\n") is some(text) { return (text, :crlf) }
  if line.strip_suffix("\n") is some(text) { (text, :lf) } else { (line, :missing) }
}

fn read_record(layout: Layout, line: [u8], index: Int) -> Record {
  from line
  claim if succeeds { is_read_from(layout, result, line) }

  (text, ending) = without_ending(line)
  if text.is_empty() { fail invalid(index, "the line is empty") }
  if text.has('\r') {
    fail invalid(index, "there's a carriage return inside the line")
  }

  if layout.record_length is some(length) and text.size != length {
    fail invalid(index, "the line has {text.size} bytes, but should have {length}")
  }

  if layout.format.has_open_quote(text) { fail invalid(index, "a quote isn't closed") }
  kind = layout.classify(text) else fail invalid(index, "no record in the layout matches the line")
  if layout.kinds[kind].cells is some(wanted) {
    found = layout.format.count_cells(text) else panic("only a delimited file's records have cells")
    if found != wanted {
      fail invalid(
        index,
        "the line has {found.with_noun("cell", "cells")}, but should have {wanted}",
      )
    }
  }

  var amount = 0
  if layout.kinds[kind].amount is some(field) {
    written = field_text(layout, text, field, index)
    amount = numbers.read(written, layout.written_places) else {
      wanted = if layout.kinds[kind].offset is none { "an amount" } else { "an offset's amount" }
      fail invalid(index, "field {field} is {quoted(written)}, which isn't {wanted}")
    }
  }

  Record { text, ending, kind, role: layout.kinds[kind].role, amount }
}

fn check_filler(layout: Layout, lines: [[u8]], record_count: Size) {
  claim if succeeds {
    every at in record_count..lines.size { is_filler(layout, lines[at]) }
  }

  for index in record_count..lines.size {
    (text, _) = without_ending(lines[index])
    if text.size != layout.record_length or not text.all(byte => byte == layout.filler) {
      fail invalid(index, "only filler can follow the file trailer")
    }
  }

  found = lines.size - record_count
  wanted = layout.filler_count(record_count)
  if found != wanted {
    fail invalid(
      record_count,
      "the last block needs {wanted.with_noun("line", "lines")} of filler, but has {found}",
    )
  }
}

// A file is its header, its batches and its trailer. A batch is its header, its details with their
// addenda, and its trailer. Each header or trailer is there if, and only if, the layout has it.
fn may_follow(layout: Layout, previous: Role?, role: Role) -> Bool {
  if previous is none and layout.has(:file_header) { return role is :file_header }
  if previous == :file_trailer { return false }
  match role {
    :file_header => false
    :batch_header | :file_trailer => not (is_in_batch(previous) and layout.has(:batch_trailer))
    :detail => is_in_batch(previous) or not layout.has(:batch_header)
    :addendum => previous is some(:detail | :addendum)
    :batch_trailer => is_in_batch(previous)
  }
}

fn is_in_batch(last: Role?) -> Bool { last is some(:batch_header | :detail | :addendum) }

fn missing_trailer(layout: Layout, last: Role?) -> Role? {
  if is_in_batch(last) and layout.has(:batch_trailer) { return :batch_trailer }
  if last != :file_trailer and layout.has(:file_trailer) { :file_trailer } else { none }
}

// How many lines a receiver would count. The last may lack its ending.
pub spec fn line_count(bytes: [u8]) -> Int {
  bytes.count_of('\n') + if bytes.is_empty() or bytes.last() == '\n' { 0 } else { 1 }
}

pub fn count_lines(bytes: [u8]) -> Int {
  claim result == line_count(bytes)

  is_open = bytes.last() is some(last) and last != '\n'
  bytes.count(byte => byte == '\n') + if is_open { 1 } else { 0 }
}

// Whether every line has this ending, even the last, and there's no other CR or LF.
pub spec fn has_only_ending(bytes: [u8], newline: Newline) -> Bool {
  bytes.last() == '\n' and match newline {
    :lf => not bytes.has('\r')
    :crlf => every at in 0..bytes.size { (bytes[at] == '\n') == (bytes.get(at - 1) == '\r') }
  }
}

pub fn ends_every_line(bytes: [u8], newline: Newline) -> Bool {
  claim result == has_only_ending(bytes, newline)

  if bytes.last() != '\n' { return false }
  if newline is :lf { return not bytes.has('\r') }
  for at, byte in bytes {
    if (byte == '\n') != (bytes.get(at - 1) == '\r') { return false }
  }

  true
}
