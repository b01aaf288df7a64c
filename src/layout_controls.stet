part of layout

// A layout's control fields: its counts, sums and numbers.

pub data Control { field: Field, rule: Rule, style: Style = Style {}, never_negative: Bool = false }

// A `tally` is a position in the layout's tallies.
pub type Rule =
  | total(tally: Size, within: Scope)
  | offset  // the record's own amount, which in a part is that part's share
  | hash(tally: Size, within: Scope, digits: Places)
  | blocks(size: Positive)
  | sequence(Sequence)
  | reference(Sequence)  // the number of the detail that the record reverses
  | same(field: Field, first_of: Scope)  // a field of the header or detail that begins the scope
  | file_number  // the original's in the first part, and one more in each part after it
  | file_symbol(symbols: Text)  // the same, counted through these characters

// A record's number is `start`, plus the records that the tally counts before it in the scope.
pub data Sequence { tally: Size, within: Scope, start: Int }

// Something that's added up over records. Each kind of record has a weight of 1, 0 or -1.
pub data Tally { measure: Measure, weights: List<Int> }

pub type Measure = records | amounts | digits(Field)

// An offset's amount is the sum of those that it covers, each times the weight of its kind.
pub data Offset { weights: List<Int>, within: OffsetScope, is_required: Bool }

// What a record's totals cover.
table scope_of(role: Role) -> Scope {
  :file_header or :file_trailer   => :file
  :batch_header or :batch_trailer => :batch
  :detail or :addendum            => :detail
}

// Whether a record is inside a scope that another record begins.
fn Layout.is_inside(self, role: Role, scope: Scope) -> Bool {
  match scope {
    :file => true
    :batch => @has(:batch_header) and role is :detail | :addendum | :batch_trailer
    :detail => role is :addendum
  }
}

fn Layout.add_controls(edit self, at: Size, described: [description.Control]) {
  var controls = List<Control>()
  for control in described { controls.push(@control_of(at, control)) }
  @kinds[at].controls = controls.sorted_by(control => control.field.first)
}

fn Layout.control_of(edit self, at: Size, described: description.Control) -> Control {
  role = @kinds[at].role
  match described {
    :count(count) => {
      tally = @add_tally(:records, @weights(count.of))
      @number_control(count.number.value, :total(tally, scope_of(role)))
    }
    :sum(sum) => {
      tally = @add_tally(:amounts, @amount_weights(sum.of, sum.minus))
      control = @number_control(sum.number.value, :total(tally, scope_of(role)), @written_places)
      Control { ..control, never_negative: sum.never_negative }
    }
    :offset(offset) => {
      ensure(@kinds[at].amount == offset.number.value.at, "an offset has to be a detail's amount")
      ensure(offset.within is :file or @has(:batch_header), "the layout has no batches to offset")
      weights = @amount_weights(offset.of, offset.minus)
      @kinds[at].offset = Offset { weights, within: offset.within, is_required: offset.required }
      @number_control(offset.number.value, :offset, @written_places)
    }
    :hash(hash) => {
      @check_field(hash.field)
      ensure(hash.digits is not none or @format is :fixed_width, "a hash needs its digits")
      digits = Places.of(hash.digits else hash.number.value.at.width())
        else fail BadLayout { reason: "a hash can have at most 18 digits" }
      tally = @add_tally(:digits(hash.field), @weights(hash.of))
      @number_control(hash.number.value, :hash(tally, scope_of(role), digits))
    }
    :blocks(number) => {
      ensure(scope_of(role) is :file, "only the file's header or trailer can count blocks")
      size = @block_size else fail BadLayout { reason: "the layout has no blocks to count" }
      @number_control(number, :blocks(size))
    }
    :sequence(sequence) => {
      weights = @weights(sequence.of else [role.name])
      ensure(weights[at] == 1, "a sequence has to count the record that it's in")
      ensure(@is_inside(role, sequence.within), "it isn't inside a {sequence.within.name}")
      tally = @add_tally(:records, weights)
      numbering = Sequence { tally, within: sequence.within, start: sequence.start }
      @number_control(sequence.number.value, :sequence(numbering))
    }
    :file_number(file_number) => {
      ensure(role is :file_header, "only the file header has a file number")
      symbols =
        file_number.symbols else return @number_control(file_number.number.value, :file_number)
      ensure(
        symbols.bytes.all(
          symbol => (symbol.is_letter() or symbol.is_digit())
            and symbols.bytes.count(other => other == symbol) == 1
        ),
        "symbols must be different letters or digits",
      )
      Control { field: file_number.number.value.at, rule: :file_symbol(symbols) }
    }
    :same(same) => {
      ensure(
        same.of is :file_header | :batch_header | :detail
          and same.of != role
          and @has(same.of)
          and @is_inside(role, scope_of(same.of)),
        "it can only repeat a field of a header or a detail that it's under",
      )
      @check_field(same.field)
      ensure(same.field.width() == same.at.width(), "field {same.at} isn't as wide as {same.field}")
      Control { field: same.at, rule: :same(same.field, scope_of(same.of)) }
    }
  }
}

fn Layout.number_control(
  self,
  number: description.Number,
  rule: Rule,
  places: Places = 0,
) -> Control {
  is_fixed = @format is :fixed_width
  ensure(not is_fixed or number.width is none, "only a delimited file's fields have a width")
  width = if is_fixed { number.at.width() } else { Int(number.width else 0) }
  style = Style { width, padding: number.padding, places, is_signed: number.signed }
  Control { field: number.at, rule, style }
}

fn Layout.weights(self, added: [Text], subtracted: [Text] = []) -> List<Int> {
  for name in added + subtracted {
    ensure(@kinds.any(kind => kind.is_named(name)), "no record has the name or role \"{name}\"")
  }

  @kinds.map(kind => {
    if subtracted.any(name => kind.is_named(name)) { return -1 }
    if added.any(name => kind.is_named(name)) { 1 } else { 0 }
  })
}

fn Layout.amount_weights(self, added: [Text], subtracted: [Text]) -> List<Int> {
  weights = @weights(added, subtracted)
  for at, kind in @kinds {
    ensure(weights[at] == 0 or kind.role is :detail, "only details can be summed")
  }

  weights
}

fn Kind.is_named(self, name: Str) -> Bool { name == @name or name == @role.name or name == "all" }

// Controls that add up the same thing share a tally.
fn Layout.add_tally(edit self, measure: Measure, take weights: List<Int>) -> Size {
  tally = Tally { measure, weights }
  if @tallies.find(tally) is some(at) { return at }
  @tallies.push(tally)
  @tallies.size - 1
}

// If details' ids are their sequence numbers, the fields that refer to them have to change too.
fn Layout.renumber_references(edit self) {
  if @kinds.all(kind => kind.reverses is none) { return }
  identified = @kinds.filter(kind => kind.id is not none)
  id = identified.filter_map(kind => kind.id_control()).first() else return
  reason = "if an id is rebuilt, every id must be exactly a number of the same sequence"
  :sequence(sequence) = id.rule else fail BadLayout { reason }
  for kind in identified {
    ensure(kind.id_control() is some(its) and its.field == kind.id and its.rule == id.rule, reason)
  }

  ensure(
    sequence.within is :file or @ids_within is :batch,
    `ids that start again in each batch need "ids_within": "batch"`,
  )

  // Some other detail could be given the number that an outside reversal refers to.
  ensure(not @allows_outside_reversals, "ids that are renumbered can't have outside reversals")
  for edit kind in @kinds {
    field = kind.reverses else continue
    width = if @format is :fixed_width { field.width() } else { id.style.width }
    kind.controls.push(Control {
      field,
      rule: :reference(sequence),
      style: Style { ..id.style, width },
    })

    kind.controls.sort_by(control => control.field.first)
  }
}

pub fn Kind.offset_control(self) -> read Control? {
  @controls.first_where(control => control.rule is :offset)
}

fn Kind.id_control(self) -> Control? {
  id = try @id
  @controls.first_where(control => control.field.overlaps(id))
}

// A hash is worked out from the original's text, so that text has to stay as it is. Only an
// offset's new amount is known early enough to be hashed.
fn Layout.check_hashed_fields(self) {
  for tally in @tallies {
    :digits(field) = tally.measure else continue
    for at, kind in @kinds {
      ensure(
        tally.weights[at] == 0
          or not kind.controls.any(
            control => control.rule is not :offset and control.field.overlaps(field)
          ),
        "{kind.name}: field {field} is rebuilt in each part, so it can't be hashed",
      )
    }
  }
}

fn Layout.check_offsets(self) {
  for kind in @kinds {
    offset = kind.offset else continue
    for at, other in @kinds {
      ensure(
        offset.weights[at] == 0 or other.offset is none,
        "{kind.name}: an offset can't take in {other.name}, which is an offset",
      )
    }
  }
}
