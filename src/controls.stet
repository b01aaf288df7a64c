// Works out a file's counts, sums and numbers from its records.
import ./description { Scope }
import ./fields { Field, Span }
import ./layout { Control, Layout, Sequence, Tally }
import ./numbers
import ./records { BatchFile, Record, invalid, quoted }

// Fails at the first control field that isn't what the records call for.
pub fn verify(layout: Layout, file: BatchFile) {
  _ = write(layout, file, 0, (index, control, found, wanted) => {
    fail invalid(index, "field {control.field} is {quoted(found)}, but should be {quoted(wanted)}")
  }) catch NoRoom(_) {
    panic("a file has room for its own file number")
  }
}

// A value that's too wide for its columns.
pub data NoRoom { record_name: Text, field: Field, wanted: Text }

fn no_room(layout: Layout, record: Record, control: Control, wanted: Str) -> NoRoom {
  NoRoom { record_name: layout.kinds[record.kind].name, field: control.field, wanted }
}

// Writes out some of a verified file's records as a file of their own. `part_index` is how many
// parts come before it.
pub fn rebuild(layout: Layout, file: BatchFile, part_index: Size) -> List<u8> {
  var bytes = write(layout, file, part_index, (index, control, found, wanted) => {
    if layout.format is :fixed_width and wanted.size != found.size {
      fail no_room(layout, file.records[index], control, wanted.utf8_lossy())
    }
  }) catch records.Invalid(_) {
    panic("a verified record has all of its fields")
  }

  add_filler(layout, file, edit bytes)
  if not file.ends_with_newline { bytes.truncate(records.without_ending(bytes).0.size) }
  bytes
}

fn add_filler(layout: Layout, file: BatchFile, edit bytes: List<u8>) {
  (some(filler), some(length)) = (layout.filler, layout.record_length) else return
  newline = file.records[0].ending.text
  if not bytes.ends_with("\n") { bytes.extend(newline) }
  for _ in 0..layout.filler_count(file.records.size) {
    bytes.grow_by(length, filler)
    bytes.extend(newline)
  }
}

// Writes a file out with the right value in each control field. Before it changes a field, it calls
// `on_change` with the record's position, the control, the old text and the new.
fn write<E>(
  layout: Layout,
  file: BatchFile,
  part_index: Size,
  on_change: fn(Int, Control, [u8], [u8]) fails E,
) -> List<u8> {
  var writer = Writer.new(layout, file, part_index)
  for index, record in file.records {
    writer.enter(index)
    start = writer.bytes.size
    var copied = 0
    for control in layout.kinds[record.kind].controls {
      span = records.locate(layout, record.text, control.field, index)
      found = record.text[span.start..span.end]
      wanted = writer.text_for(control, index, found)
      if says_the_same(found, wanted, control) { continue }
      on_change(index, control, found, wanted)
      writer.bytes.extend(record.text[copied..span.start])
      writer.bytes.extend(wanted)
      copied = span.end
    }

    writer.bytes.extend(record.text[copied..])
    writer.lines.push(Span { start, end: writer.bytes.size })
    writer.bytes.extend(record.ending.text)
  }

  take writer.bytes
}

// The padding has to match, or the parts would be written differently from the original. But a sum
// may leave out zeros after its decimal point.
fn says_the_same(found: [u8], wanted: [u8], control: Control) -> Bool {
  places = control.style.places
  found == wanted
    or (places > 0
      and wanted.starts_with(found)
      and numbers.read(found, places) == numbers.read(wanted, places))
}

type Writer {
  layout: read Layout,
  records: [Record],
  part_index: Size,
  running: List<List<Int>>,  // for each tally, its total before each record, and after the last
  batch: Range = Range {},   // the records of the current batch
  detail: Range = Range {},  // the current detail and its addenda
  bytes: List<u8>,
  lines: List<Span> = [],  // where each record that has been written is in `bytes`
}

data Range { start: Size = 0, end: Size = 0 }

fn Writer.new(layout: Layout, file: BatchFile, part_index: Size) -> Writer {
  running = layout.tallies.map(tally => running_totals(layout, tally, file.records))
  Writer { layout, records: file.records, part_index, running, bytes: copy file.byte_order_mark }
}

fn running_totals(layout: Layout, tally: Tally, all: [Record]) -> List<Int> {
  var totals: List<Int> = [0], total = 0
  totals.reserve(all.size)
  for index, record in all {
    weight = tally.weights[record.kind]
    match tally.measure {
      :records => total += weight
      :amounts => total += weight * record.amount
      :digits(field) => if weight != 0 {
        total = (total + hashed_digits(layout, record, field, index)) % hash_modulus
      }
    }

    totals.push(total)
  }

  totals
}

// A hash keeps only its last digits, and none keeps more than these.
const max_hash_digits = 18
const hash_modulus = Int(10).pow(max_hash_digits)

fn hashed_digits(layout: Layout, record: Record, field: Field, index: Int) -> Int {
  text = records.field_text(layout, record.text, field, index)
  digits = text.trim_chars(" ")
  if digits.all(byte => byte.is_digit())
      and digits.last_items(max_hash_digits).parse_digits(10) is some(number) {
    return number
  }

  fail invalid(index, "field {field} is {quoted(text)}, but should be digits")
}

// Moves on to the record at `index`. A header may hold totals too, so this looks ahead.
fn Writer.enter(edit self, index: Size) {
  rest = @records[index + 1..]
  if @records[index].role is :batch_header {
    size = rest.find_where(next => next.role is :batch_header | :file_trailer) else rest.size
    @batch = Range { start: index, end: index + 1 + size }
  } else if @records[index].role is :detail {
    size = rest.find_where(next => next.role is not :addendum) else rest.size
    @detail = Range { start: index, end: index + 1 + size }
  }
}

fn Writer.range(self, scope: Scope) -> Range {
  match scope {
    :file => Range { start: 0, end: @records.size }
    :batch => @batch
    :detail => @detail
  }
}

fn Writer.total(self, tally: Size, range: Range) -> Int {
  @running[tally][range.end] - @running[tally][range.start]
}

fn Writer.number_of(self, sequence: Sequence, index: Size) -> Int {
  sequence.start + @total(sequence.tally, Range { ..@range(sequence.within), end: index })
}

fn Writer.text_for(self, control: Control, index: Size, found: [u8]) -> List<u8> {
  number = match control.rule {
    :total(tally, scope) => @total(tally, @range(scope))
    :hash(tally, scope, digits) => @total(tally, @range(scope)).floor_mod(Int(10).pow(digits))
    :blocks(size) => @records.size.ceil_div(size)
    :sequence(sequence) => @number_of(sequence, index)
    :reference(sequence) => {
      target = @records[index].target else return copy found
      renumbered = @number_of(sequence, target)
      if numbers.read(found, 0) == renumbered { return copy found }
      renumbered
    }
    :file_number => {
      first = numbers.read(found, 0)
        else fail invalid(index, "field {control.field} is {quoted(found)}, but should be a number")
      first.checked_add(@part_index) else fail @out_of_file_numbers(control)
    }
    :file_symbol(symbols) => {
      first = symbols.bytes.find_where(symbol => found == [symbol]) else fail invalid(
        index,
        "field {control.field} is {quoted(found)}, but should be one of {symbols}",
      )
      return [symbols.get(first + @part_index) else fail @out_of_file_numbers(control)]
    }
    :same(field, scope) => {
      // This reads what was written, since the field may have just been renumbered.
      parent = @range(scope).start
      line = @bytes[@lines[parent].start..@lines[parent].end]
      return copy records.field_text(@layout, line, field, parent)
    }
  }

  numbers.write(number, control.style).into_bytes()
}

fn Writer.out_of_file_numbers(self, control: Control) -> NoRoom {
  no_room(@layout, @records[0], control, "the file number of part {@part_index + 1}")
}
