part totals_proofs

// Works out the number that a count, a sum, a hash or a sequence should hold. Verifying and
// rebuilding both rely on this, so neither could notice a mistake in it. That's why it's proved
// to agree with the plain definitions below, which aren't built.
import ./description { Scope }
import ./fields { Field }
import ./layout { Layout, Rule, Sequence, Tally }
import ./numbers
import ./records { Record, invalid, quoted }

// Whether a record is the first of a batch or a detail, or comes after the last.
spec fn begins(record: Record, scope: Scope) -> Bool {
  (scope is :batch and record.role is :batch_header | :file_trailer)
    or (scope is :detail and record.role is not :addendum)
}

// Where the file, the batch or the detail that a record is in starts, and where it ends.
pub spec fn start_of(all: [Record], scope: Scope, index: Int) -> Int {
  claim 0 <= result and (result == 0 or result <= index < all.size)

  if not (0 < index < all.size) { return 0 }
  if begins(all[index], scope) { index } else { start_of(all, scope, index - 1) }
}

spec fn end_of(all: [Record], scope: Scope, index: Int) -> Int {
  claim result <= all.size and (result == all.size or 0 <= index < result)
  decreases all.size - index

  if not (0 <= index < all.size - 1) { return all.size }
  if begins(all[index + 1], scope) { index + 1 } else { end_of(all, scope, index + 1) }
}

// What one record adds to a tally.
spec fn contribution(layout: Layout, tally: Tally, record: Record) -> Int {
  weight = tally.weights.get(record.kind) else 0
  match tally.measure {
    :records => weight
    :amounts => weight * record.amount
    :digits(field) => if weight == 0 { 0 } else { digits_in(layout, record, field) else 0 }
  }
}

// A hash has at most 18 digits.
spec fn added_up(layout: Layout, tally: Tally, covered: [Record]) -> Int {
  sum = covered.sum(record => contribution(layout, tally, record))
  if tally.measure is :digits(_) { sum.floor_mod(1_000_000_000_000_000_000) } else { sum }
}

// The records of the file, the batch or the detail that the one at `index` is in.
spec fn records_in_scope(all: [Record], scope: Scope, index: Int) -> [Record] {
  all[start_of(all, scope, index)..end_of(all, scope, index)]
}

// Whether a number is the one that a rule calls for in the record at `index`.
pub spec fn is_due(layout: Layout, all: [Record], index: Int, rule: Rule, number: Int) -> Bool {
  match rule {
    :total(tally, scope) => layout.tallies.get(tally) is some(its)
      and number == added_up(layout, its, records_in_scope(all, scope, index))
    :hash(tally, scope, digits) => layout.tallies.get(tally) is some(its)
      and number == added_up(layout, its, records_in_scope(all, scope, index))
        .floor_mod(Int(10).power(digits))
    :blocks(size) => (number - 1) * size < all.size <= number * size
    :sequence(sequence) => layout.tallies.get(sequence.tally) is some(its)
      and 0 <= index < all.size
      and number
        == sequence.start + added_up(layout, its, all[start_of(all, sequence.within, index)..index])
    :offset | :reference(_) | :same(_, _) | :file_number | :file_symbol(_) => false
  }
}

pub type Totals {
  pub readonly layout: read Layout,
  pub readonly records: [Record],
  running: List<List<Int>>,  // for each tally, its total before each record, and after the last
  batch: Range = Range {},   // the batch that was last asked about
  detail: Range = Range {},  // the same for a detail with its addenda
}
  claim @running.size == @layout.tallies.size
    and every at, totals in @running { is_running(@layout, @layout.tallies[at], @records, totals) }
  claim is_scope(@records, :batch, @batch) and is_scope(@records, :detail, @detail)

pub data Range { start: Size = 0, end: Size = 0 }

// Fails if a field that's hashed isn't digits.
pub fn Totals.new(layout: Layout, all: [Record]) -> Totals {
  claim if succeeds {
    identical(result.layout, layout) and identical(result.records, all)
  }

  running = layout.tallies.map(tally => running_totals(layout, tally, all))
  Totals { layout, records: all, running }
}

// The number for a control of the record at `index`, or none if its rule doesn't add anything up.
pub fn Totals.number(edit self, rule: Rule, index: Size) -> Int? {
  require index < @records.size
  claim if result is some(number) { is_due(@layout, @records, index, rule, number) }

  match rule {
    :total(tally, scope) => {
      range = @range(scope, index)
      @total(tally, range)
    }
    :hash(tally, scope, digits) => {
      range = @range(scope, index)
      @total(tally, range).floor_mod(Int(10).pow(digits))
    }
    :blocks(size) => @records.size.ceil_div(size)
    :sequence(sequence) => @number_in(sequence, index)
    :offset | :reference(_) | :same(_, _) | :file_number | :file_symbol(_) => none
  }
}

pub fn Totals.number_in(edit self, sequence: Sequence, index: Size) -> Int {
  require index < @records.size
  claim is_due(@layout, @records, index, :sequence(sequence), result)

  range = @range(sequence.within, index)
  sequence.start + @total(sequence.tally, Range { ..range, end: index })
}

// The records of the file, the batch or the detail that the one at `index` is in.
pub fn Totals.range(edit self, scope: Scope, index: Size) -> Range {
  require index < @records.size
  claim result.start == start_of(@records, scope, index)
  claim result.end == end_of(@records, scope, index)

  match scope {
    :file => Range { start: 0, end: @records.size }
    :batch => {
      if not (@batch.start <= index < @batch.end) { @batch = around(@records, :batch, index) }
      @batch
    }
    :detail => {
      if not (@detail.start <= index < @detail.end) { @detail = around(@records, :detail, index) }
      @detail
    }
  }
}

fn Totals.total(self, tally: Size, range: Range) -> Int {
  require tally < @running.size and range.start <= range.end <= @records.size
  claim result == added_up(@layout, @layout.tallies[tally], @records[range.start..range.end])

  total = @running[tally][range.end] - @running[tally][range.start]
  if @layout.tallies[tally].measure is :digits(_) { total.floor_mod(hash_modulus) } else { total }
}

// A header may hold totals too, so this looks both ways.
fn around(all: [Record], scope: Scope, index: Size) -> Range {
  require index < all.size
  claim result.start <= index < result.end and is_scope(all, scope, result)

  var start = index, end = index + 1
  while start > 0 and not is_boundary(all[start], scope) { start -= 1 }
  while end < all.size and not is_boundary(all[end], scope) { end += 1 }
  proof one_scope(all, scope, Range { start, end })
  Range { start, end }
}

// Where each record's file, batch or detail starts.
pub fn starts(all: [Record], scope: Scope) -> List<Size> {
  claim result.size == all.size
  claim every index, start in result { start == start_of(all, scope, index) }

  var found = List<Size>(), start = 0
  found.reserve(all.size)
  for index, record in all {
    if is_boundary(record, scope) { start = index }
    found.push(start)
  }

  found
}

fn is_boundary(record: Record, scope: Scope) -> Bool {
  match scope {
    :file => false
    :batch => record.role is :batch_header | :file_trailer
    :detail => record.role is not :addendum
  }
}

fn running_totals(layout: Layout, tally: Tally, all: [Record]) -> List<Int> {
  claim if succeeds { is_running(layout, tally, all, result) }

  var totals: List<Int> = [0], total = 0
  totals.reserve(all.size)
  for index, record in all {
    invariant total == added_up(layout, tally, all[..index])
    invariant totals.size == index + 1
      and every end in 0..=index { totals[end] == added_up(layout, tally, all[..end]) }

    weight = tally.weights[record.kind]
    match tally.measure {
      :records => total += weight
      :amounts => total += weight * record.amount
      :digits(field) => if weight != 0 {
        digits = digits_in(layout, record, field) else fail not_digits(layout, record, field, index)
        total = (total + digits) % hash_modulus
      }
    }

    totals.push(total)
  }

  totals
}

// What a record of a verified file, or a copy of one, adds to a tally.
pub fn added_by(layout: Layout, tally: Tally, record: Record) -> Int {
  claim result == contribution(layout, tally, record)

  weight = tally.weights[record.kind]
  if weight == 0 { return 0 }
  match tally.measure {
    :records => weight
    :amounts => weight * record.amount
    :digits(field) => digits_in(layout, record, field) else panic("a verified record can be hashed")
  }
}

// A hash keeps only its last digits, and none keeps more than these.
const max_hash_digits = 18
const hash_modulus = Int(10).pow(max_hash_digits)

fn digits_in(layout: Layout, record: Record, field: Field) -> Int? {
  claim if result is some(number) { number >= 0 }

  line = copy_text(layout, record) else return digits_at(layout, record.text, field)

  // A copy has to be measured even while it's negative or too wide. If it still can't be hashed
  // when its part is finished, the read-back refuses that part.
  digits_at(layout, line, field) else 0
}

// An offset's line with the record's amount in it, or none if the record has its original amount.
fn copy_text(layout: Layout, record: Record) -> List<u8>? {
  control = try (try layout.kinds.get(record.kind)).offset_control()
  text = record.text
  span = try layout.format.locate(text, control.field)
  if numbers.read(text[span.start..span.end], control.style.places) == record.amount { return none }
  concat([text[..span.start], numbers.write(record.amount, control.style), text[span.end..]])
}

fn digits_at(layout: Layout, line: [u8], field: Field) -> Int? {
  claim if result is some(number) { number >= 0 }

  digits = (try layout.format.get(line, field)).trim_chars(" ")
  if not digits.all(byte => byte.is_digit()) { return none }
  digits.last_items(max_hash_digits).parse_digits(10)
}

fn not_digits(layout: Layout, record: Record, field: Field, index: Size) -> records.Invalid {
  text = records.field_text(layout, record.text, field, index)
  invalid(index, "field {field} is {quoted(text)}, but should be digits")
}
