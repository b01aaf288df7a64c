// Finds a field in a line, which has either fixed columns or delimited cells.

// A range of columns, or one cell, counted from 1 as a format's manual counts them.
pub data Field { first: Size, last: Size } where 1 <= first <= last

pub Field is Shown {
  fn text(self) -> Text {
    if @first == @last { "{@first}" } else { "{@first}-{@last}" }
  }
}

pub Field is FromText {
  misfit = `must be a position such as "7", or a range such as "30-39"`

  fn read(text: Str) -> Field? {
    (from, to) = text.cut('-')
    first = try Size.of(try from.parse_digits(10))
    last = try Size.of(try (to else from).parse_digits(10))
    if 1 <= first <= last { Field { first, last } } else { none }
  }
}

pub fn Field.width(self) -> Size { @last - @first + 1 }

pub fn Field.overlaps(self, other: Field) -> Bool { @first <= other.last and other.first <= @last }

pub type Format = fixed_width | delimited(u8)

// The bytes start..end of a line.
pub data Span { start: Size, end: Size } where start <= end

// Returns none if the line is too short. A quoted cell's span leaves out its quotes.
pub fn Format.locate(self, line: [u8], field: Field) -> Span? {
  span = try @locate_whole(line, field)
  if not @is_quoted(line[span.start..span.end]) { return span }
  Span { start: span.start + 1, end: span.end - 1 }
}

fn Format.locate_whole(self, line: [u8], field: Field) -> Span? {
  :delimited(delimiter) = self else {
    if field.last > line.size { return none }
    return Span { start: field.first - 1, end: field.last }
  }

  var start = 0
  for _ in 1..field.first {
    start = (try cell_end(line, start, delimiter)) + 1
    if start > line.size { return none }
  }

  Span { start, end: try cell_end(line, start, delimiter) }
}

fn Format.is_quoted(self, whole: [u8]) -> Bool {
  self is :delimited(_) and whole.size >= 2 and whole[0] == '"' and whole[whole.size - 1] == '"'
}

pub fn Format.get(self, line: [u8], field: Field) -> [u8]? {
  from line

  span = try @locate(line, field)
  line[span.start..span.end]
}

// A field with any quotes that it has.
pub fn Format.get_whole(self, line: [u8], field: Field) -> [u8]? {
  from line

  span = try @locate_whole(line, field)
  line[span.start..span.end]
}

// The text that a whole field stands for. Inside a cell's quotes, two quotes stand for one.
pub fn Format.unquote(self, whole: [u8]) -> List<u8> {
  if @is_quoted(whole) { whole[1..whole.size - 1].replace(`""`, `"`) } else { copy whole }
}

// Whether a whole field stands for a text. This copies nothing unless it has to.
pub fn Format.stands_for(self, whole: [u8], text: [u8]) -> Bool {
  if not @is_quoted(whole) { return whole == text }
  inside = whole[1..whole.size - 1]
  if inside.has('"') { @unquote(whole) == text } else { inside == text }
}

// Whether a quoted cell runs on past the end of the line.
pub fn Format.has_open_quote(self, line: [u8]) -> Bool {
  self is :delimited(_) and line.has('"') and @count_cells(line) is none
}

// Returns none if the line isn't delimited, or if it has an open quote.
pub fn Format.count_cells(self, line: [u8]) -> Int? {
  :delimited(delimiter) = self else return none
  var start = 0, count = 0
  while start <= line.size {
    start = (try cell_end(line, start, delimiter)) + 1
    count += 1
  }

  count
}

// Returns none if the cell opens a quote and doesn't close it.
fn cell_end(line: [u8], start: Int, delimiter: u8) -> Int? {
  var at = start

  // A doubled quote closes the quoted text and opens it again.
  while line.get(at) == '"' { at += (try line[at + 1..].find('"')) + 2 }
  at + line[at..].find_or_end(delimiter)
}
