// Works out the number that a count, a sum, a hash or a sequence should hold. Verifying and
// rebuilding both rely on this, so neither could notice a mistake in it.
import ./description { Scope }
import ./fields { Field }
import ./layout { Layout, Rule, Sequence, Tally }
import ./records { Record, invalid, quoted }

pub type Totals {
  pub readonly layout: read Layout,
  pub readonly records: [Record],
  running: List<List<Int>>,  // for each tally, its total before each record, and after the last
  batch: Range = Range {},   // the batch that was last asked about
  detail: Range = Range {},  // the same for a detail with its addenda
}

pub data Range { start: Size = 0, end: Size = 0 }

// Fails if a field that's hashed isn't digits.
pub fn Totals.new(layout: Layout, all: [Record]) -> Totals {
  running = layout.tallies.map(tally => running_totals(layout, tally, all))
  Totals { layout, records: all, running }
}

// The number for a control of the record at `index`, or none if its rule doesn't add anything up.
pub fn Totals.number(edit self, rule: Rule, index: Size) -> Int? {
  require index < @records.size

  match rule {
    :total(tally, scope) => {
      range = @range(scope, index)
      @total(tally, range)
    }
    :hash(tally, scope, digits) => {
      range = @range(scope, index)
      @total(tally, range).floor_mod(Int(10).pow(digits))
    }
    :blocks(size) => @records.size.ceil_div(size)
    :sequence(sequence) => @number_in(sequence, index)
    :reference(_) | :same(_, _) | :file_number | :file_symbol(_) => none
  }
}

pub fn Totals.number_in(edit self, sequence: Sequence, index: Size) -> Int {
  require index < @records.size

  range = @range(sequence.within, index)
  sequence.start + @total(sequence.tally, Range { ..range, end: index })
}

// The records of the file, the batch or the detail that the one at `index` is in.
pub fn Totals.range(edit self, scope: Scope, index: Size) -> Range {
  require index < @records.size

  match scope {
    :file => Range { start: 0, end: @records.size }
    :batch => {
      if not (@batch.start <= index < @batch.end) { @batch = around(@records, :batch, index) }
      @batch
    }
    :detail => {
      if not (@detail.start <= index < @detail.end) { @detail = around(@records, :detail, index) }
      @detail
    }
  }
}

fn Totals.total(self, tally: Size, range: Range) -> Int {
  @running[tally][range.end] - @running[tally][range.start]
}

// A header may hold totals too, so this looks both ways.
fn around(all: [Record], scope: Scope, index: Size) -> Range {
  require index < all.size

  var start = index, end = index + 1
  while start > 0 and not is_boundary(all[start], scope) { start -= 1 }
  while end < all.size and not is_boundary(all[end], scope) { end += 1 }
  Range { start, end }
}

fn is_boundary(record: Record, scope: Scope) -> Bool {
  match scope {
    :file => false
    :batch => record.role is :batch_header | :file_trailer
    :detail => record.role is not :addendum
  }
}

fn running_totals(layout: Layout, tally: Tally, all: [Record]) -> List<Int> {
  var totals: List<Int> = [0], total = 0
  totals.reserve(all.size)
  for index, record in all {
    weight = tally.weights[record.kind]
    match tally.measure {
      :records => total += weight
      :amounts => total += weight * record.amount
      :digits(field) => if weight != 0 {
        digits = digits_in(layout, record, field) else fail not_digits(layout, record, field, index)
        total = (total + digits) % hash_modulus
      }
    }

    totals.push(total)
  }

  totals
}

// A hash keeps only its last digits, and none keeps more than these.
const max_hash_digits = 18
const hash_modulus = Int(10).pow(max_hash_digits)

fn digits_in(layout: Layout, record: Record, field: Field) -> Int? {
  digits = (try layout.format.get(record.text, field)).trim_chars(" ")
  if not digits.all(byte => byte.is_digit()) { return none }
  digits.last_items(max_hash_digits).parse_digits(10)
}

fn not_digits(layout: Layout, record: Record, field: Field, index: Size) -> records.Invalid {
  text = records.field_text(layout, record.text, field, index)
  invalid(index, "field {field} is {quoted(text)}, but should be digits")
}
