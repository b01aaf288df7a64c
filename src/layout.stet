part layout_controls

// What a file's records look like, once the sender's description has been checked.
import json
import ./description { Description, IdScope, OffsetScope, Positive, Role, Scope }
import ./fields { Field, Format }
import ./numbers { Places, Style }

pub data BadLayout { reason: Text }

pub type Layout {
  pub readonly format: Format,
  pub readonly record_length: Int?,
  pub readonly block_size: Positive?,
  pub readonly filler: u8?,
  pub readonly decimals: Places,
  pub readonly written_places: Places,  // This is 0 if the decimal point is implied.
  pub readonly ids_within: IdScope,
  pub readonly allows_outside_reversals: Bool,
  pub readonly kinds: List<Kind>,
  pub readonly tallies: List<Tally> = [],
}

// One kind of record. A role may have several, such as payments and reversals.
pub data Kind {
  name: Text,
  role: Role,
  conditions: List<Condition>,
  cells: Positive?,  // how many its line has to have
  amount: Field?,
  id: Field?,
  reverses: Field?,              // the id of the detail that this record reverses
  controls: List<Control> = [],  // from left to right
  offset: Offset? = none,        // what its amount balances
}

pub data Condition { field: Field, choices: List<Text> }

pub fn parse(text: [u8]) -> Layout {
  described = json.decode_strict<Description>(text) catch e { fail BadLayout { reason: "{e}" } }
  format = format_of(described.delimiter)
  var layout = Layout {
    format,
    record_length: described.record_length,
    block_size: described.blocks.map(blocks => Positive(blocks.records)),
    filler: filler_of(described),
    decimals: described.decimals,
    written_places: if described.decimal_point { described.decimals } else { 0 },
    ids_within: described.ids_within,
    allows_outside_reversals: described.outside_reversals,
    kinds: described.records.map(record => kind_of(record)),
  }

  layout.check_roles()
  for at, record in described.records {
    {
      layout.add_controls(at, record.controls)
      layout.check_kind(layout.kinds[at])
    } catch e {
      fail BadLayout { reason: "{layout.kinds[at].name}: {e.reason}" }
    }
  }

  layout.renumber_references()
  layout.check_hashed_fields()
  layout.check_offsets()
  layout
}

pub fn Layout.has(self, role: Role) -> Bool { @kinds.any(kind => kind.role == role) }

// Returns the position of the first kind whose conditions the line meets.
pub fn Layout.classify(self, line: [u8]) -> Size? {
  @kinds.find_where(kind => kind.conditions.all(condition => {
    @format.get_whole(line, condition.field) is some(whole)
      and condition.choices.any(choice => @format.stands_for(whole, choice))
  }))
}

// How many lines of filler follow that many records.
pub fn Layout.filler_count(self, records: Size) -> Size {
  if @filler is not none and @block_size is some(size) { (-records).floor_mod(size) } else { 0 }
}

// An amount as people write it, whether or not the file has decimal points.
pub fn Layout.show_amount(self, units: Int) -> Text {
  numbers.write(units, Style { places: @decimals })
}

fn ensure(holds: Bool, reason: Str) {
  if not holds { fail BadLayout { reason } }
}

fn format_of(delimiter: Text?) -> Format {
  text = delimiter else return :fixed_width
  ensure(text.size == 1, "the delimiter must be one ASCII character")
  ensure(
    not (text[0].is_digit() or text[0].is_letter() or "\"\r\n+-. ".has(text[0])),
    "the delimiter can't be a letter, a quote, a space, a line break or part of a number",
  )
  :delimited(text[0])
}

fn filler_of(described: Description) -> u8? {
  text = try (try described.blocks).filler
  ensure(text.size == 1 and not "\r\n".has(text[0]), "the filler must be one ASCII character")
  ensure(described.record_length is not none, "filler needs a record_length")
  text[0]
}

fn kind_of(record: description.Record) -> Kind {
  Kind {
    name: record.name else record.role.title,
    role: record.role,
    conditions: record.conditions.map((field, choices) => Condition { field, choices }),
    cells: record.cells.map(given => given else fail BadLayout { reason: "cells can't be null" }),
    amount: record.amount,
    id: record.id,
    reverses: record.reverses,
  }
}

fn Layout.check_roles(self) {
  ensure(@has(:detail), "no record has the role detail")
  ensure(@has(:batch_header) or not @has(:batch_trailer), "a batch trailer needs a batch header")
  ensure(@has(:file_trailer) or @filler is none, "filler needs a file trailer to follow")
}

fn Layout.check_kind(self, kind: Kind) {
  ensure(@kinds.count(other => other.name == kind.name) == 1, "two records have this name")
  ensure(kind.amount is none or kind.role is :detail, "only a detail has an amount")
  ensure(kind.amount is not none or kind.role is not :detail, "a detail needs an amount")
  ensure(kind.id is none or kind.role is :detail, "only a detail has an id")
  ensure(
    kind.cells is none or @format is :delimited(_),
    "only a delimited file's records have cells",
  )
  if kind.reverses is not none {
    ensure(kind.role is :detail | :addendum, "only a detail or an addendum can reverse a detail")
    ensure(@kinds.any(other => other.id is not none), "no detail has an id to refer to")
  }

  if kind.id is some(field) { @check_field(field) }
  for field in kind.fields() { @check_field(field) }
  for control in kind.controls {
    ensure(
      kind.fields().count(field => field.overlaps(control.field)) == 1,
      "field {control.field} is rebuilt in each part, so it can't overlap another",
    )
  }

  for condition in kind.conditions {
    ensure(
      @format is not :fixed_width
        or condition.choices.all(choice => choice.size == condition.field.width()),
      "a text to match isn't as wide as field {condition.field}",
    )
  }
}

fn Layout.check_field(self, field: Field) {
  match @format {
    :delimited(_) => ensure(field.width() == 1, "field {field} must be a single cell")
    :fixed_width => if @record_length is some(length) {
      ensure(field.last <= length, "field {field} is past the end of the record")
    }
  }
}

// This leaves out the id, which may be a sequence number too. An offset's amount is a control.
fn Kind.fields(self) -> List<Field> {
  var all = @conditions.map(condition => condition.field) + @controls.map(control => control.field)
  if @offset is none and @amount is some(field) { all.push(field) }
  if @reverses is some(field) { all.push(field) }
  all
}
