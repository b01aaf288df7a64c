// Draws a file for a drawn layout, and writes out any of its lines as a file with its own controls.
// This is slow and plain, and shares no code with the program.
import random { Rng }
import ./drawn_layouts { Column, Reach, Shape, Tag, coin, details, offsets, pick }

// A line knows its batch and its detail by label, and not by where it is in a file.
pub data Line {
  key: Int,  // its position in the original
  tag: Tag,
  batch: Int?,
  detail: Int?,
  account: Int,
  units: Int = 0,
  id: Text = "",  // This is used only if the layout keeps its ids.
  reverses: Link = :nothing,
  ending: Text,
}

pub type Link = nothing | outside | detail(key: Int)

pub data Drawn {
  shape: Shape,
  lines: List<Line> = [],
  has_mark: Bool,
  has_last_ending: Bool,
  has_quotes: Bool,
  endings: List<Text>,
  first_number: Int,
  dropped_zeros: Int = 0,  // the most that the original leaves out of a sum or an offset
}

pub fn draw(edit rng: Rng, has_offsets: Bool = false) -> Drawn {
  shape = drawn_layouts.draw(edit rng, has_offsets)
  loop {
    file = draw_for(edit rng, shape)
    if not file.has_negative_share(file.lines) { return file }
  }
}

// A file in which a share shrinks, and the totals that take it in have little room.
pub fn draw_tight(edit rng: Rng) -> Drawn {
  loop {
    var file = draw(edit rng, has_offsets: true)
    file.dropped_zeros = rng.below(3)
    file.tighten(edit rng)
    if file.has_shrinking_share() and not file.has_negative_share(file.lines) { return file }
  }
}

fn draw_for(edit rng: Rng, shape: Shape) -> Drawn {
  var file = Drawn {
    shape,
    has_mark: rng.chance(0.2),
    has_last_ending: rng.chance(0.7),
    has_quotes: rng.chance(0.3),
    endings: pick<List<Text>>(edit rng, [["\n"], ["\r\n"], ["\n", "\r\n"]]),
    first_number: pick(edit rng, [0, 1, 3, 98]),
  }

  file.add(edit rng, :file_header, none, none)
  batches = if file.shape.tags.has(:batch_header) { rng.between(1, 4) } else { 1 }
  for batch in 0..batches { file.add_batch(edit rng, batch, 14 / batches) }
  file.add(edit rng, :file_trailer, none, none)
  if file.lines.is_empty() { file.add(edit rng, :payment, 0, 0) }
  file.link(edit rng)
  file.balance()
  file
}

fn Drawn.balance(edit self) {
  @lines = @lines.map(line => Line { ..line, units: @share(line, @lines) else line.units })
}

// Does nothing if the layout has no such record.
fn Drawn.add(edit self, edit rng: Rng, tag: Tag, batch: Int?, detail: Int?) {
  if not @shape.tags.has(tag) { return }
  @lines.push(Line {
    key: @lines.size,
    tag,
    batch,
    detail,
    account: rng.below(100_000),
    ending: pick(edit rng, @endings),
  })
}

fn Drawn.add_batch(edit self, edit rng: Rng, batch: Int, most: Int) {
  @add(edit rng, :batch_header, batch, none)
  @add_some_offsets(edit rng, batch)
  for number in 0..rng.between(0, most) {
    tag: Tag = if rng.chance(0.25) { :refund } else { :payment }
    @add_detail(edit rng, tag, batch, "i{if @shape.ids_in_batch { number } else { @lines.size }}")
    @add_some_offsets(edit rng, batch)
  }

  @add(edit rng, :batch_trailer, batch, none)
}

fn Drawn.add_detail(edit self, edit rng: Rng, tag: Tag, batch: Int, id: Str) {
  key = @lines.size
  @add(edit rng, tag, batch, key)
  @lines[key].id = id
  @lines[key].units = if @shape.tags.has(:funding) {
    // These often cancel, or change a share's width.
    pick(edit rng, [50, 50, 50, 50, -50, 0, 99_950])
  } else {
    rng.between(-9_999, 99_999) / pick(edit rng, [1, 1, 100, 100_000])
  }

  while rng.chance(0.3) {
    @add(edit rng, if rng.chance(0.4) { :correction } else { :note }, batch, key)
  }
}

fn Drawn.add_some_offsets(edit self, edit rng: Rng, batch: Int) {
  for tag in copy @shape.tags {
    (_, _, reach) = @shape.offset_of(tag) else continue
    is_there = @lines.any(line => line.tag == tag and (reach is :file or line.batch == batch))
    if not is_there and rng.chance(0.3) { @add_detail(edit rng, tag, batch, "o{@lines.size}") }
  }
}

// The share of an offset that some lines call for. It's none if the line isn't an offset.
pub fn Drawn.share(self, offset: Line, lines: [Line]) -> Int? {
  (of, minus, reach) = try @shape.offset_of(offset.tag)
  covered = within(lines, offset, reach)
  units(covered, of) - units(covered, minus)
}

pub fn Drawn.has_negative_share(self, lines: [Line]) -> Bool {
  @lines.any(offset => @share(offset, lines) is some(share) and share < 0)
}

// The offset that a line is, or is an addendum of.
pub fn Drawn.offset_above(self, line: Line) -> Line? {
  detail = @lines[try line.detail]
  if offsets.has(detail.tag) { detail } else { none }
}

// A reversal may refer to any other detail that's in reach, before it or after.
fn Drawn.link(edit self, edit rng: Rng) {
  for at in 0..@lines.size {
    line = @lines[at]
    if line.tag is not :refund | :correction or @offset_above(line) is not none { continue }
    others = @lines.filter(
      other => details.has(other.tag)
        and not offsets.has(other.tag)
        and other.key != line.detail
        and (other.batch == line.batch or not @shape.ids_in_batch)
    )
    if not others.is_empty() and rng.chance(0.7) {
      @lines[at].reverses = :detail(pick(edit rng, others).key)
    } else if @shape.allows_outside and coin(edit rng) {
      @lines[at].reverses = :outside
    }
  }
}

// Marks some of the layout's sums as never negative, whatever the file holds there.
pub fn Drawn.mark_sums(edit self, edit rng: Rng) {
  for _, edit columns in @shape.columns {
    for edit column in columns {
      if column.content is :sum(_, _) { column.never_negative = coin(edit rng) }
    }
  }
}

// The first of `lines` that would have a minus sign in a marked sum, if they made up a file.
pub fn Drawn.first_negative(self, lines: [Line]) -> Size? {
  lines.find_where(
    line => @shape.columns_of(line.tag).any(
      column => column.never_negative
        and @cell(lines, line, column, 0) is some(text)
        and text.has('-')
    )
  )
}

// Marks some of the layout's offsets as required, whether or not the file has them.
pub fn Drawn.mark_offsets(edit self, edit rng: Rng) {
  for _, edit columns in @shape.columns {
    for edit column in columns {
      if column.content is :offset(_, _, _) { column.is_required = coin(edit rng) }
    }
  }
}

// The first of `lines` whose batch or file would lack a required offset, if they made up a file.
pub fn Drawn.first_unfunded(self, lines: [Line]) -> Size? {
  lines.find_where(line => @shape.tags.any(tag => {
    (of, minus, reach) = @shape.offset_of(tag) else return false
    covered = within(lines, line, reach)
    @shape.columns_of(tag).any(column => column.is_required)
      and units(covered, of) > units(covered, minus)
      and not covered.any(other => other.tag == tag)
  }))
}

// Makes the totals decide where a part ends. They swing widely, each record has a sum that takes in
// an offset in place of its long name, and a fixed-width total has little room to spare.
fn Drawn.tighten(edit self, edit rng: Rng) {
  for edit line in @lines {
    if details.has(line.tag) {
      line.units = rng.between(-6, 9) * pick(edit rng, [1, 100, 100])
    }
  }

  @balance()
  for tag in copy @shape.tags {
    for at, column in @shape.columns_of(tag) {
      @shape.columns[tag][at] = @tightened(edit rng, tag, column)
    }
  }
}

fn Drawn.tightened(self, edit rng: Rng, tag: Tag, column: Column) -> Column {
  var bare = Column { ..column, width: 0 }
  if column.content is :name {
    taken = details.filter(kind => kind is :funding or coin(edit rng))
    minus = taken[1..].filter(_ => coin(edit rng))
    bare.content = :sum(taken.filter(kind => not minus.has(kind)), minus)
  }

  if bare.content is not :sum(_, _) | :offset(_, _, _) | :hash(_, _) { return column }
  if @shape.delimiter is not none { return bare }
  texts = @lines.filter(line => line.tag == tag).filter_map(line => @cell(@lines, line, bare, 0))
  Column {
    ..bare,
    width: (texts.map(text => text.size).max() else 1) + pick(edit rng, [0, 1, 5, 5]),
  }
}

// Whether any detail takes something off the share of an offset that's copied.
fn Drawn.has_shrinking_share(self) -> Bool {
  @lines.any(
    offset => offset.units != 0 and @lines.any(line => (@share(offset, [line]) else 0) < 0)
  )
}

pub fn Drawn.original(self) -> Text { @text(@lines, 0) else panic("an original has a number") }

// The file that holds `lines`, and has `index` parts before it. Returns none if it has no number,
// or if a value is too wide for its columns.
pub fn Drawn.text(self, lines: [Line], index: Int) -> Text? {
  @text_of(lines, try @cells(lines, index))
}

pub fn Drawn.cells(self, lines: [Line], index: Int) -> List<List<Text>>? {
  var rows = List<List<Text>>()
  for line in lines {
    var row = List<Text>()
    for column in @shape.columns_of(line.tag) {
      cell = try @cell(lines, line, column, index)
      if @shape.delimiter is none and cell.size > column.width { return none }
      row.push(cell)
    }

    rows.push(row)
  }

  rows
}

pub fn Drawn.text_of(self, lines: [Line], rows: [List<Text>]) -> Text {
  var text: Text = if @has_mark { "\u{feff}" } else { "" }, ending = ""
  width = if @shape.has_length { drawn_layouts.line_width } else { 0 }
  for at, row in rows {
    text.add(ending)
    text.add(match @shape.delimiter {
      some(between) => row.map(cell => @quoted(cell, between)).join(between)
      none => row.join("").pad_end(width, '~')
    })

    ending = lines[at].ending
  }

  // A last line that has no ending takes the first line's if filler has to follow it.
  usual = lines[0].ending
  if not @has_last_ending
      and not @has_filler(@lines.size)
      and lines.last()?.key == @lines.size - 1 {
    ending = usual
  }

  var count = lines.size
  while @has_filler(count) {
    text.add("{ending}{"#".repeat(width)}")
    ending = usual
    count += 1
  }

  if @has_last_ending { text + ending } else { text }
}

fn Drawn.has_filler(self, after: Int) -> Bool {
  @shape.has_filler and after % (@shape.block else 1) != 0
}

fn Drawn.quoted(self, cell: Str, delimiter: Str) -> Text {
  if @has_quotes or cell.contains(delimiter) { "\"{cell.replace("\"", "\"\"")}\"" } else { cell }
}

fn Drawn.cell(self, lines: [Line], line: Line, column: Column, index: Int) -> Text? {
  covered = within(lines, line, line.tag.covers)
  match column.content {
    :tag => "{Int(line.tag)}"
    :account => line.account.zero_pad(column.width)
    :name => "Lee, \"Bo\" | {line.key};".pad_end(column.width, '.')
    :amount => number(line.units, column, @places())
    :offset(_, _, _) => @sum_text(line.units, @lines[line.key].units, column)
    :kept_id => line.id.pad_end(column.width)
    :reference => match line.reverses {
      :nothing => " ".repeat(column.width)
      :outside => "gone".pad_end(column.width)
      :detail(key) => @cell(lines, @lines[key], @shape.columns_of(:payment)[@shape.number_at()], 0)
    }
    :count(of) => number(covered.count(other => of.has(other.tag)), column)
    :sum(of, minus) => {
      whole = within(@lines, line, line.tag.covers)
      was = units(whole, of) - units(whole, minus)
      @sum_text(units(covered, of) - units(covered, minus), was, column)
    }
    :hash(of, digits) => {
      total = covered.filter(other => of.has(other.tag)).sum(other => other.account)
      number(total % Int(10).pow(digits), column)
    }
    :blocks => number((lines.size - 1) / (@shape.block else panic("it has blocks")) + 1, column)
    :sequence(of, reach, start) => {
      before = within(lines, line, reach).count(other => of.has(other.tag) and other.key < line.key)
      number(start + before, column)
    }
    :same(tag, at) => {
      parent = within(lines, line, tag.covers).first_where(other => other.tag.role == tag.role)
        else panic("a line has its parent")
      @cell(lines, parent, @shape.columns_of(tag)[at], index)
    }
    :file_number => number(@first_number + index, column)
    :file_symbol => "{Char(try drawn_layouts.symbols.get(@first_number % 7 + index))}"
  }
}

fn Drawn.places(self) -> Int {
  if @shape.has_point { @shape.decimals } else { 0 }
}

// Only a sum that has its value from the original leaves out any zeros.
fn Drawn.sum_text(self, value: Int, was: Int, column: Column) -> Text {
  var digits = value, places = @places()
  for _ in 0..@dropped_zeros {
    if value == was and places > 0 and digits % 10 == 0 {
      digits /= 10
      places -= 1
    }
  }

  number(digits, column, places)
}

fn within(lines: [Line], line: Line, reach: Reach) -> List<Line> {
  lines.filter(other => match reach {
    :file => true
    :batch => other.batch == line.batch
    :detail => other.detail == line.detail
  })
}

fn units(lines: [Line], of: [Tag]) -> Int {
  lines.filter(line => of.has(line.tag)).sum(line => line.units)
}

fn number(value: Int, column: Column, places: Int = 0) -> Text {
  var digits = value.abs().zero_pad(places + 1)
  if places > 0 { digits.insert(digits.size - places, ".") }
  sign = if value < 0 { "-" } else if column.is_signed { "+" } else { "" }
  padding = max(column.width - sign.size - digits.size, 0)
  if column.has_spaces {
    "{" ".repeat(padding)}{sign}{digits}"
  } else {
    "{sign}{"0".repeat(padding)}{digits}"
  }
}
