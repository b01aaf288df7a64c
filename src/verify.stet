// Reads a file, and makes every check on it. This doesn't use the code that writes a part's
// controls, so that reading a part back can catch a mistake there.
import ./layout { Control, Layout }
import ./numbers
import ./records { BatchFile, Invalid, Record, field_text, invalid, quoted }
import ./reversals
import ./totals { Totals }

// Fails with a `records.Invalid` at the first problem.
pub fn read(layout: Layout, bytes: [u8]) -> BatchFile {
  from bytes

  var file = records.read(layout, bytes)
  reversals.resolve(layout, edit file.records)
  check_controls(layout, file.records)
  file
}

fn check_controls(layout: Layout, all: [Record]) {
  var due = Totals.new(layout, all)
  for index, record in all {
    for control in layout.kinds[record.kind].controls { check_control(edit due, index, control) }
  }
}

fn check_control(edit due: Totals, index: Size, control: Control) {
  require index < due.records.size

  layout = due.layout
  all = due.records
  found = field_text(layout, all[index].text, control.field, index)
  match control.rule {
    :total(_, _) | :hash(_, _, _) | :blocks(_) | :sequence(_) => {
      number = due.number(control.rule, index) else panic("this rule has a number")
      check_number(index, control, found, number)
    }
    :same(field, scope) => {
      parent = due.range(scope, index).start
      wanted = field_text(layout, all[parent].text, field, parent)
      if found != wanted { fail wrong(index, control, found, quoted(wanted)) }
    }
    :file_number => {
      number = numbers.read(found, 0) else fail wrong(index, control, found, "a number")
      check_number(index, control, found, number)
    }
    :file_symbol(symbols) => if not symbols.bytes.any(symbol => found == [symbol]) {
      fail wrong(index, control, found, "one of {symbols}")
    }

    // This has been matched with a detail's id, which is checked as a sequence.
    :reference(_) => {}
  }
}

fn check_number(index: Size, control: Control, found: [u8], number: Int) {
  wanted = numbers.write(number, control.style)
  places = control.style.places
  if numbers.read(found, places) != number or not numbers.says_the_same(found, wanted, places) {
    fail wrong(index, control, found, quoted(wanted))
  }
}

fn wrong(index: Size, control: Control, found: [u8], wanted: Str) -> Invalid {
  invalid(index, "field {control.field} is {quoted(found)}, but should be {wanted}")
}
