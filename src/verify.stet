// Reads a file, and makes every check on it. This doesn't use the code that writes a part's
// controls, so that reading a part back can catch a mistake there.
import ./funding
import ./layout { Control, Layout }
import ./numbers
import ./records { BatchFile, Invalid, Record, field_text, invalid, quoted }
import ./reversals
import ./totals { Totals, is_due, start_of }
import ./verify_offsets

// Whether every count, sum, hash, sequence number and repeated field holds what the records call
// for.
pub spec fn has_right_controls(layout: Layout, all: [Record]) -> Bool {
  every index in 0..all.size { is_right_record(layout, all, index) }
}

spec fn is_right_record(layout: Layout, all: [Record], index: Int) -> Bool {
  record = all.get(index) else return false
  kind = layout.kinds.get(record.kind) else return false
  every control in kind.controls { is_right(layout, all, index, control) }
}

spec fn is_right(layout: Layout, all: [Record], index: Int, control: Control) -> Bool {
  record = all.get(index) else return false
  text = layout.format.get(record.text, control.field) else return false
  match control.rule {
    :total(_, _) | :hash(_, _, _) | :blocks(_) | :sequence(_) => numbers.read(
      text, control.style.places,
    ) is some(number) and is_due(layout, all, index, control.rule, number)
    :offset => numbers.read(text, control.style.places) == record.amount
    :same(field, scope) => layout.format.get(all[start_of(all, scope, index)].text, field) == text
    :reference(_) | :file_number | :file_symbol(_) => true
  }
}

// Whether no sum that's marked `never_negative` is written as less than zero.
pub spec fn has_allowed_signs(layout: Layout, all: [Record]) -> Bool {
  every record in all { has_allowed_signs_in(layout, record) }
}

spec fn has_allowed_signs_in(layout: Layout, record: Record) -> Bool {
  kind = layout.kinds.get(record.kind) else return false
  every control in kind.controls { has_allowed_sign(layout, record, control) }
}

spec fn has_allowed_sign(layout: Layout, record: Record, control: Control) -> Bool {
  text = layout.format.get(record.text, control.field) else return false
  if control.never_negative and numbers.read(text, control.style.places) is some(number) {
    number >= 0
  }
}

// Fails with a `records.Invalid` at the first problem.
pub fn read(layout: Layout, bytes: [u8]) -> BatchFile {
  from bytes
  claim if succeeds { records.has_every_line(layout, result, bytes) }
  claim if succeeds { has_right_controls(layout, result.records) }
  claim if succeeds { has_allowed_signs(layout, result.records) }
  claim if succeeds { funding.has_right_offsets(layout, result.records) }
  claim if succeeds { funding.has_required_offsets(layout, result.records) }
  claim if succeeds { funding.has_untied_copies(layout, result.records) }

  var file = records.read(layout, bytes)
  reversals.resolve(layout, edit file.records)

  // These come first, since a wrong or missing offset may make a total above it wrong too.
  verify_offsets.check(layout, file.records)
  verify_offsets.check_required(layout, file.records)
  check_controls(layout, file.records)
  file
}

fn check_controls(layout: Layout, all: [Record]) {
  claim if succeeds { has_right_controls(layout, all) }
  claim if succeeds { has_allowed_signs(layout, all) }

  var due = Totals.new(layout, all)
  for index, record in all {
    // The prover can find these, but only by a long search.
    invariant identical(due.layout, layout) and identical(due.records, all)
    invariant every done in 0..index { is_right_record(layout, all, done) }
    invariant every done in all[..index] { has_allowed_signs_in(layout, done) }

    controls = layout.kinds[record.kind].controls
    for at, control in controls {
      // The same goes for these.
      invariant identical(due.layout, layout) and identical(due.records, all)
      invariant every done in controls[..at] { is_right(layout, all, index, done) }
      invariant every done in controls[..at] { has_allowed_sign(layout, record, done) }

      check_control(edit due, index, control)
    }
  }
}

fn check_control(edit due: Totals, index: Size, control: Control) {
  require index < due.records.size
  claim identical(due.layout, old due.layout) and identical(due.records, old due.records)
  claim if succeeds { is_right(due.layout, due.records, index, control) }
  claim if succeeds { has_allowed_sign(due.layout, due.records[index], control) }

  layout = due.layout
  all = due.records
  found = field_text(layout, all[index].text, control.field, index)
  if control.never_negative { check_not_negative(index, control, found) }
  match control.rule {
    :total(_, _) | :hash(_, _, _) | :blocks(_) | :sequence(_) => {
      number = due.number(control.rule, index) else panic("this rule has a number")
      check_number(index, control, found, number)
    }
    :offset => check_number(index, control, found, all[index].amount)
    :same(field, scope) => {
      parent = due.range(scope, index).start
      wanted = field_text(layout, all[parent].text, field, parent)
      if found != wanted { fail wrong(index, control, found, quoted(wanted)) }
    }
    :file_number => {
      number = numbers.read(found, 0) else fail wrong(index, control, found, "a number")
      check_number(index, control, found, number)
    }
    :file_symbol(symbols) => if not symbols.bytes.any(symbol => found == [symbol]) {
      fail wrong(index, control, found, "one of {symbols}")
    }

    // This has been matched with a detail's id, which is checked as a sequence.
    :reference(_) => {}
  }
}

fn check_not_negative(index: Size, control: Control, found: [u8]) {
  if numbers.read(found, control.style.places) is some(number) and number < 0 {
    fail invalid(index, "field {control.field} is {quoted(found)}, but can't be negative")
  }
}

fn check_number(index: Size, control: Control, found: [u8], number: Int) {
  if not numbers.stands_for(found, number, control.style) {
    fail wrong(index, control, found, quoted(numbers.write(number, control.style)))
  }
}

fn wrong(index: Size, control: Control, found: [u8], wanted: Str) -> Invalid {
  field = if control.rule is :offset { "the offset in field" } else { "field" }
  invalid(index, "{field} {control.field} is {quoted(found)}, but should be {wanted}")
}
