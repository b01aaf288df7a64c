// Writes out a part's records, with the counts, sums and numbers that they call for.
import ./fields { Field, Span }
import ./layout { Control, Layout }
import ./numbers
import ./records { BatchFile, Record }
import ./totals { Totals }

// A value that's too wide for its columns.
pub data NoRoom { record_name: Text, field: Field, wanted: Text }

fn no_room(layout: Layout, record: Record, control: Control, wanted: Str) -> NoRoom {
  NoRoom { record_name: layout.kinds[record.kind].name, field: control.field, wanted }
}

// Writes out some of a verified file's records as a file of their own. `part_index` is how many
// parts come before it.
pub fn rebuild(layout: Layout, file: BatchFile, part_index: Size) -> List<u8> {
  var bytes = write(layout, file, part_index)
  add_filler(layout, file, edit bytes)
  if not file.ends_with_newline { bytes.truncate(records.without_ending(bytes).0.size) }
  bytes
}

fn add_filler(layout: Layout, file: BatchFile, edit bytes: List<u8>) {
  (some(filler), some(length)) = (layout.filler, layout.record_length) else return
  newline = file.records[0].ending.text
  if not bytes.ends_with("\n") { bytes.extend(newline) }
  for _ in 0..layout.filler_count(file.records.size) {
    bytes.grow_by(length, filler)
    bytes.extend(newline)
  }
}

fn write(layout: Layout, file: BatchFile, part_index: Size) -> List<u8> {
  due = Totals.new(layout, file.records) catch _ { panic("a verified record can be hashed") }
  var writer = Writer { due, part_index, bytes: copy file.byte_order_mark }
  for index, record in file.records {
    start = writer.bytes.size
    var copied = 0
    for control in layout.kinds[record.kind].controls {
      span = layout.format.locate(record.text, control.field) else panic("it was verified")
      found = record.text[span.start..span.end]
      wanted = writer.text_for(control, index, found)
      if numbers.says_the_same(found, wanted, control.style.places) { continue }
      if layout.format is :fixed_width and wanted.size != found.size {
        fail no_room(layout, record, control, wanted.utf8_lossy())
      }

      writer.bytes.extend(record.text[copied..span.start])
      writer.bytes.extend(wanted)
      copied = span.end
    }

    writer.bytes.extend(record.text[copied..])
    writer.lines.push(Span { start, end: writer.bytes.size })
    writer.bytes.extend(record.ending.text)
  }

  take writer.bytes
}

type Writer {
  due: Totals,
  part_index: Size,
  bytes: List<u8>,
  lines: List<Span> = [],  // where each record that has been written is in `bytes`
}

fn Writer.text_for(edit self, control: Control, index: Size, found: [u8]) -> List<u8> {
  number = match control.rule {
    :total(_, _) | :hash(_, _, _) | :blocks(_) | :sequence(_) =>
      @due.number(control.rule, index) else panic("this rule has a number")
    :reference(sequence) => {
      target = @due.records[index].target else return copy found
      renumbered = @due.number_in(sequence, target)
      if numbers.read(found, 0) == renumbered { return copy found }
      renumbered
    }
    :file_number => {
      first = numbers.read(found, 0) else panic("a verified file has a number")
      first.checked_add(@part_index) else fail @out_of_file_numbers(control)
    }
    :file_symbol(symbols) => {
      first = symbols.bytes.find_where(symbol => found == [symbol])
        else panic("a verified file has a number")
      return [symbols.get(first + @part_index) else fail @out_of_file_numbers(control)]
    }
    :same(field, scope) => {
      // This reads what was written, since the field may have just been renumbered.
      parent = @lines[@due.range(scope, index).start]
      line = @bytes[parent.start..parent.end]
      return copy (@due.layout.format.get(line, field) else panic("it was verified"))
    }
  }

  numbers.write(number, control.style).into_bytes()
}

fn Writer.out_of_file_numbers(self, control: Control) -> NoRoom {
  no_room(@due.layout, @due.records[0], control, "the file number of part {@part_index + 1}")
}
