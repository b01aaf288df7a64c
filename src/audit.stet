// The last check before anything is written: the parts are read back as a receiver would read them,
// and joined as the join command would join them.
import json
import ./funding
import ./join
import ./layout { Control, Layout }
import ./manifest { Manifest }
import ./numbers
import ./parts { Original, Part }
import ./records { BatchFile, Record, invalid }
import ./verify

// A part wouldn't read back, or the parts wouldn't join. That needn't be a bug, since a valid file
// can make an invalid part. For instance, a part may have a negative sum where that's forbidden,
// lack a required offset, or have a line that matches another kind once it's renumbered.
pub data Unsound { reason: Text }

// Whether a part's bytes make a valid file, which has the figures that the part gives for itself,
// each record that it was built from, unchanged, and any line ending that was asked for.
pub spec fn reads_back(original: Original, part: Part) -> Bool {
  verify.read(original.layout, part.bytes) returns file
    and (every record in file.records { records.has_right_cells(original.layout, record) })
    and verify.has_right_controls(original.layout, file.records)
    and verify.has_allowed_signs(original.layout, file.records)
    and funding.has_right_offsets(original.layout, file.records)
    and funding.has_required_offsets(original.layout, file.records)
    and (if original.newline is some(newline) { records.has_only_ending(part.bytes, newline) })
    and part.record_count == records.line_count(part.bytes)
    and part.amount == file.records.sum(record => record.amount)
    and part.value == file.records.sum(record => record.amount.abs())
    and file.records.size == part.sources.size
    and every at, record in file.records { is_unchanged_from(original, part.sources[at], record) }
}

spec fn is_unchanged_from(original: Original, position: Int, record: Record) -> Bool {
  original.file.records.get(position) is some(source) and is_unchanged(original, source, record)
}

// `bytes` is the whole of the original.
pub fn check(original: Original, bytes: [u8], made: [Part], manifest_text: Str) {
  claim if succeeds {
    every part in made { reads_back(original, part) }
  }

  original_parents = parents(original.file.records)
  for at, part in made {
    check_part(original, original_parents, part, at) catch e {
      fail Unsound { reason: "line {e.line} of part {at + 1} wouldn't read back: {e.reason}" }
    }
  }

  listing = json.decode_strict<Manifest>(manifest_text) catch e {
    fail Unsound { reason: "the manifest wouldn't read back: {e}" }
  }

  joined = join.join(listing, made.map(part => part.bytes[..])) catch e {
    fail Unsound { reason: e.reason }
  }

  if joined != bytes {
    fail Unsound { reason: "the parts wouldn't join to make the original" }
  }
}

// `index` is how many parts come before this one.
fn check_part(original: Original, original_parents: [Size?], part: Part, index: Size) {
  claim if succeeds { reads_back(original, part) }

  file = verify.read(original.layout, part.bytes)
  if file.records.size != part.sources.size {
    fail invalid(file.records.size, "lines are missing or extra")
  }

  check_records(original, original_parents, part.sources, file.records)
  check_ends(original, part, file)
  check_file_number(original, file, index)
  check_figures(part, file)
}

// Each record has to be its source, with the same parent, and reverse the same detail.
fn check_records(original: Original, original_parents: [Size?], sources: [Size], all: [Record]) {
  require sources.size == all.size
  claim if succeeds {
    every at, record in all { is_unchanged_from(original, sources[at], record) }
  }

  part_parents = parents(all)
  for at, record in all {
    source = sources[at]
    check_record(original, source, record, at)
    if part_parents[at].map(parent => sources[parent]) != original_parents[source] {
      fail invalid(at, "it would be under a different header or detail")
    }

    if record.target.map(target => sources[target]) != original.file.records[source].target {
      fail invalid(at, "it would reverse a different detail")
    }
  }
}

// Compares the record at `at` in a part with the one at `position` in the original.
fn check_record(original: Original, position: Size, record: Record, at: Size) {
  claim if succeeds { is_unchanged_from(original, position, record) }

  source = original.file.records[position]

  // Verifying has compared a copy's amount with the details of this part.
  holds_share = original.offsets.copied[position] and record.amount != 0
  if record.kind != source.kind or (record.amount != source.amount and not holds_share) {
    fail invalid(at, "it would be a different record")
  }

  if not is_unchanged(original, source, record) {
    fail invalid(at, "it would be changed outside its controls")
  }
}

// Checks the line endings, and the byte-order mark.
fn check_ends(original: Original, part: Part, file: BatchFile) {
  if original.newline is some(newline) and not records.ends_every_line(part.bytes, newline) {
    fail invalid(0, "the part wouldn't have {newline.name} at the end of every line")
  }

  if file.byte_order_mark != original.file.byte_order_mark
      or file.ends_with_newline != original.ends_last_line() {
    fail invalid(0, "the part wouldn't begin and end as the original does")
  }
}

fn check_file_number(original: Original, file: BatchFile, index: Size) {
  if not has_file_number(original.layout, original.file.records[0], file.records[0], index) {
    fail invalid(0, "it would have the wrong file number")
  }
}

// The limits were applied to these figures, and the manifest reports them.
fn check_figures(part: Part, file: BatchFile) {
  if part.record_count != records.count_lines(part.bytes)
      or part.amount != file.records.sum(record => record.amount)
      or part.value != records.value_of(file.records) {
    fail invalid(0, "the part wouldn't have the size or the value that was worked out for it")
  }
}

// The position of each addendum's detail, and of the batch header of each detail and batch trailer.
fn parents(all: [Record]) -> List<Size?> {
  var found = List<Size?>(), header: Size? = none, detail: Size? = none
  found.reserve(all.size)
  for index, record in all {
    if record.role is :batch_header { header = index }
    if record.role is :detail { detail = index }
    found.push(match record.role {
      :addendum => detail
      :detail | :batch_trailer => header
      :file_header | :batch_header | :file_trailer => none
    })
  }

  found
}

// Verifying accepts any file number, so this compares the first records of the original and a part.
fn has_file_number(layout: Layout, source: Record, record: Record, index: Size) -> Bool {
  layout.kinds[source.kind].controls.all(control => {
    if control.rule is not :file_number | :file_symbol(_) { return true }
    was = file_number(layout, source, control) else return false
    now = file_number(layout, record, control) else return false
    now.checked_sub(was) == index
  })
}

fn file_number(layout: Layout, header: Record, control: Control) -> Int? {
  text = try layout.format.get(header.text, control.field)
  :file_symbol(symbols) = control.rule else return numbers.read(text, 0)
  symbols.bytes.find_bytes(text)
}

// Whether a record of a part is the same as its source, apart from what its controls hold and any
// ending that was asked for. Joining can't tell, since the manifest records every difference,
// whether or not it was meant.
fn is_unchanged(original: Original, source: Record, record: Record) -> Bool {
  // Only a file's last line lacks an ending, and a part may end at another line.
  ending = original.ending_for(source)
  if record.ending != ending and record.ending != :missing and ending != :missing { return false }

  if record.text == source.text { return true }
  layout = original.layout
  var source_at = 0, record_at = 0
  for control in layout.kinds[source.kind].controls {
    was = layout.format.locate(source.text, control.field) else return false
    now = layout.format.locate(record.text, control.field) else return false
    if source.text[source_at..was.start] != record.text[record_at..now.start] { return false }
    source_at = was.end
    record_at = now.end
  }

  source.text[source_at..] == record.text[record_at..]
}
