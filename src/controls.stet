// Writes out a part's records, with the counts, sums and numbers that they call for.
import ./description { Scope }
import ./fields { Field, Span }
import ./layout { Control, Layout }
import ./numbers
import ./records { BatchFile, Record }
import ./totals { Totals }
import ./unchanged {
  Values, consists_of, has_values, is_file_of, is_padded, line_with, lines_with, span_of,
  start_with,
}

// A value that's too wide for its columns.
pub data NoRoom { record_name: Text, field: Field, wanted: Text }

fn no_room(layout: Layout, record: Record, control: Control, wanted: Str) -> NoRoom {
  NoRoom { record_name: layout.kinds[record.kind].name, field: control.field, wanted }
}

pub data Rebuilt {
  bytes: List<u8>,
  values: ProofOnly<List<Values>>,  // for each record
}

// Writes out some of a verified file's records as a file of their own. `part_index` is how many
// parts come before it.
pub fn rebuild(layout: Layout, file: BatchFile, part_index: Size) -> Rebuilt {
  claim if succeeds {
    is_file_of(layout, result.bytes, file.byte_order_mark, file.records, result.values)
  }

  due = Totals.new(layout, file.records) catch _ { panic("a verified record can be hashed") }
  var writer = Writer { due, part_index, bytes: copy file.byte_order_mark }
  for index in 0..file.records.size {
    invariant has_values(layout, file.records[..index], writer.values)
    invariant writer.bytes == file.byte_order_mark + lines_with(layout, file.records, writer.values)

    writer.add(index)
  }

  Rebuilt { bytes: finished(layout, file, take writer.bytes), values: writer.values }
}

// Adds any filler, and leaves off the last line's ending if the file is to have none.
pub fn finished(layout: Layout, file: BatchFile, take lines: List<u8>) -> List<u8> {
  claim consists_of(layout, result, lines)

  var bytes = lines
  add_filler(layout, file, edit bytes)
  if not file.ends_with_newline { bytes.truncate(records.without_ending(bytes).0.size) }
  bytes
}

fn add_filler(layout: Layout, file: BatchFile, edit bytes: List<u8>) {
  claim is_padded(layout, bytes, old bytes)

  (some(filler), some(length)) = (layout.filler, layout.record_length) else return
  newline = file.records[0].ending.text
  if not bytes.ends_with("\n") { bytes.extend(newline) }
  for _ in 0..layout.filler_count(file.records.size) {
    bytes.grow_by(length, filler)
    bytes.extend(newline)
  }
}

type Writer {
  due: Totals,
  part_index: Size,
  bytes: List<u8>,
  lines: List<Span> = [],  // where each record that has been written is in `bytes`
  values: ProofOnly<List<Values>> = proof_only([]),
}

fn Writer.add(edit self, index: Size) {
  require index < @due.records.size
  claim identical(@due.layout, old @due.layout) and identical(@due.records, old @due.records)
  claim if succeeds {
    @values.last() is some(added)
      and identical(@values, old @values + [added])
      and has_values(@due.layout, [@due.records[index]], [added])
      and @bytes == old @bytes + line_with(@due.layout, @due.records[index], added)
  }

  layout = @due.layout
  record = @due.records[index]
  controls = layout.kinds[record.kind].controls
  start = @bytes.size
  var kept_from = 0
  spec var texts: List<List<u8>> = []
  for at, control in controls {
    invariant identical(@values, old @values) and texts.size == at
    invariant kept_from == (span_of(layout, record.text, controls, at - 1)?.end else 0)
    invariant @bytes == old @bytes + start_with(layout, record.text, controls, texts)

    span = layout.format.locate(record.text, control.field) else panic("it was verified")
    text = @new_text(control, index, record.text[span.start..span.end])
    @bytes.extend(record.text[kept_from..span.start])
    @bytes.extend(text)
    kept_from = span.end
    spec texts = texts + [text]
  }

  @bytes.extend(record.text[kept_from..])
  @lines.push(Span { start, end: @bytes.size })
  @bytes.extend(record.ending.text)
  @values = proof_only(@values + [Values { texts }])
}

// What a control should hold in place of the text that's `found` there.
fn Writer.new_text(edit self, control: Control, index: Size, found: [u8]) -> List<u8> {
  claim identical(@due.layout, old @due.layout) and identical(@due.records, old @due.records)

  wanted = match control.rule {
    :same(field, scope) => @repeated(field, scope, index)
    else => text_for(edit @due, @part_index, control, index, found)
  }

  check_room(@due.layout, @due.records[index], control, found, wanted)
  wanted
}

// This reads what was written, since the field may have just been renumbered.
fn Writer.repeated(edit self, field: Field, scope: Scope, index: Size) -> List<u8> {
  parent = @lines[@due.range(scope, index).start]
  line = @bytes[parent.start..parent.end]
  copy (@due.layout.format.get(line, field) else panic("it was verified"))
}

// The new text of a control that holds a number of its own, as all but a `same` field do. It's
// inline since it runs for every control of every part that's tried.
pub inline fn text_for(
  edit due: Totals,
  part_index: Size,
  control: Control,
  index: Size,
  found: [u8],
) -> List<u8> {
  number = match control.rule {
    :total(_, _) | :hash(_, _, _) | :blocks(_) | :sequence(_) =>
      due.number(control.rule, index) else panic("this rule has a number")
    :offset => due.records[index].amount
    :reference(sequence) => {
      target = due.records[index].target else return copy found
      renumbered = due.number_in(sequence, target)
      if numbers.read(found, 0) == renumbered { return copy found }
      renumbered
    }
    :file_number => {
      first = numbers.read(found, 0) else panic("a verified file has a number")
      first.checked_add(part_index) else fail out_of_file_numbers(due, part_index, control)
    }
    :file_symbol(symbols) => {
      first = symbols.bytes.find_where(symbol => found == [symbol])
        else panic("a verified file has a number")
      symbol =
        symbols.get(first + part_index) else fail out_of_file_numbers(due, part_index, control)
      return [symbol]
    }
    :same(_, _) => panic("a repeated field has no number of its own")
  }

  numbers.rewrite(found, number, control.style)
}

fn out_of_file_numbers(due: Totals, part_index: Size, control: Control) -> NoRoom {
  no_room(due.layout, due.records[0], control, "the file number of part {part_index + 1}")
}

// In a fixed-width file, a control's new text has to be just as wide as the one that's `found`.
pub fn check_room(layout: Layout, record: Record, control: Control, found: [u8], wanted: [u8]) {
  if layout.format is :fixed_width and wanted.size != found.size {
    fail no_room(layout, record, control, wanted.utf8_lossy())
  }
}
