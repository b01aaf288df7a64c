// Compares the program with a slow model, on layouts and files that are drawn at random.
import random
import ./audit
import ./drawn_files { Drawn, Line }
import ./drawn_layouts { coin, pick }
import ./filling { Filling }
import ./groups
import ./layout
import ./parts { Limits, Original }
import ./records { Newline }
import ./split { NegativeShare, Refusal }
import ./steps { checked_texts }
import ./verify

fn Drawn.original(self) -> Text { @text(@lines, 0) else panic("an original has a number") }

test "a drawn file passes, and its amounts and reversals are found" (seed: u32) {
  var rng = random.new(seed)
  file = drawn_files.draw(edit rng, has_offsets: each(false, true))
  text = file.original()
  found = verify.read(layout.parse(file.shape.json()), text).records
  expect found.map(record => record.amount) == file.lines.map(line => line.units)
  expect found.map(record => record.target else -1)
    == file.lines.map(line => if line.reverses is :detail(key) { key } else { -1 })
}

test "a drawn file with any one control wrong doesn't pass" (seed: u32) {
  var rng = random.new(seed)
  file = drawn_files.draw(edit rng, has_offsets: each(false, true))
  described = layout.parse(file.shape.json())
  rows = file.cells(file.lines, 0) else panic("an original has a number")
  line = pick(edit rng, file.lines)
  for at, column in file.shape.columns_of(line.tag) {
    if column.content is not :count(_)
        | :sum(_, _)
        | :offset(_, _, _)
        | :hash(_, _)
        | :blocks
        | :sequence(_, _, _)
        | :same(_, _) {
      continue
    }

    var spoiled = copy rows, cell = copy rows[line.key][at].bytes
    cell[cell.size - 1] ^= 1
    spoiled[line.key][at] = cell.utf8_lossy()
    text = file.text_of(file.lines, spoiled)
    problem = verify.read(described, text).records.size catch e {
      // A wrong id may be noticed first at a reversal.
      expect e.line == line.key + 1 or e.reason.starts_with("it reverses")
      continue
    }

    panic("column {at + 1} of line {line.key + 1} of {problem} is wrong, but passed")
  }
}

// The key of the line that stands for this one: its detail, or the header of a batch that has none.
fn Drawn.carrier(self, line: Line) -> Int? {
  if @offset_above(line) is some(offset) and offset.units != 0 { return none }
  is_empty = not @lines.any(other => other.batch == line.batch and other.detail is not none)
  if line.tag is :batch_header and is_empty { line.key } else { line.detail }
}

// The carriers that have to travel together, in the order in which the groups begin.
fn Drawn.groups(self) -> List<List<Int>> {
  var groups = List<List<Int>>()
  for first in @lines.filter_map(line => @carrier(line)) {
    if groups.any(group => group.has(first)) { continue }
    var group: List<Int> = [first]
    for _ in @lines {
      for line in @lines {
        (some(detail), :detail(target)) = (line.detail, line.reverses) else continue
        if group.has(detail) or group.has(target) {
          group.push_unique(detail)
          group.push_unique(target)
        }
      }
    }

    groups.push(group)
  }

  groups
}

fn Drawn.lines_for(self, carriers: [Int]) -> List<Line> {
  own = carriers.map(key => @lines[key])
  var keys = copy carriers, lines = copy @lines
  for edit line in lines {
    if line.units != 0 and @share(line, own) is some(units) and units != 0 {
      line.units = units
      keys.push(line.key)
    }
  }

  batches = keys.map(key => @lines[key].batch)
  lines.filter(line => match line.tag.covers {
    :file => true
    :batch => batches.has(line.batch)
    :detail => line.detail is some(key) and keys.has(key)
  })
}

// Returns none if those carriers can't be a part.
fn Drawn.part(self, carriers: [Int], index: Int, limits: Limits) -> Text? {
  lines = @lines_for(carriers)
  text = try @text(lines, index)
  fits = text.lines().size <= (limits.records else Int.max_value())
    and text.size <= (limits.bytes else Int.max_value())
    and lines.sum(line => line.units.abs()) <= (limits.value else Int.max_value())
  if fits { text } else { none }
}

// Returns none if the split has to be refused. A drawn line is longer than all that its amount can
// take off the totals, so a part that's too large doesn't fit again with more in it, unless a share
// shrinks. Even then it ends at the first group that doesn't fit.
fn Drawn.expected_parts(self, limits: Limits) -> List<Text>? {
  if @finished_part(@groups().flatten(), 0, limits) is some(whole) { return [whole] }
  var done = List<Text>(), current = List<Int>()
  for group in @groups() {
    if not current.is_empty() and @part(current + group, done.size, limits) is none {
      done.push(try @finished_part(current, done.size, limits))
      current.clear()
    }

    current.extend(group)
    if current == group and @part(group, done.size, limits) is none { return none }
  }

  done + [try @finished_part(current, done.size, limits)]
}

// A part doesn't end elsewhere to keep a sum or a share from being negative, or to need no offset.
fn Drawn.finished_part(self, carriers: [Int], index: Int, limits: Limits) -> Text? {
  lines = @lines_for(carriers)
  if @first_negative(lines) is not none or @has_negative_share(lines) { return none }
  if @first_unfunded(lines) is not none { return none }
  @part(carriers, index, limits)
}

fn Drawn.actual_parts(self, limits: Limits, newline: Newline?) -> List<Text>? {
  described = layout.parse(@shape.json())
  checked_texts(described, @original(), limits, newline) catch e {
    match e {
      Refusal(_) | NegativeShare(_) => {}
      audit.Unsound(unsound) => expect unsound.reason.ends_with("can't be negative")
        or unsound.reason.contains("lacks the offset")
      records.Invalid(invalid) => fail invalid
    }

    return none
  }
}

// With a line ending, the parts are those of a file that had it on every line to begin with.
fn Drawn.as_sent(self, newline: Newline?) -> Drawn {
  ending = if (newline else return self) is :lf { "\n" } else { "\r\n" }
  Drawn { ..self, lines: @lines.map(line => Line { ..line, ending }), has_last_ending: true }
}

// Each limit is a share of the whole file, so that most of them bite.
fn Drawn.draw_limits(self, edit rng: random.Rng) -> Limits {
  text = @original()
  value = @lines.sum(line => line.units.abs())
  Limits {
    records: if coin(edit rng) { share(edit rng, text.lines().size) } else { none },
    bytes: if coin(edit rng) { share(edit rng, text.size) } else { none },
    value: if coin(edit rng) { share(edit rng, value) } else { none },
  }
}

// Returns the number of parts.
fn compare(file: Drawn, edit rng: random.Rng, newline: Newline? = none) -> Int {
  sent = file.as_sent(newline)
  limits = sent.draw_limits(edit rng)
  expected = sent.expected_parts(limits)
  expect file.actual_parts(limits, newline) == expected
  expected?.size else 0
}

fn share(edit rng: random.Rng, whole: Int) -> Int { rng.between(whole / 3, whole) }

test "a split of a drawn file matches the model" (seed: u32) {
  var rng = random.new(seed)
  file = drawn_files.draw(edit rng, has_offsets: each(false, true))
  _ = compare(file, edit rng)
}

test "a split with a line ending matches the model, and joins to make the original" (seed: u32) {
  var rng = random.new(seed)
  file = drawn_files.draw(edit rng, has_offsets: each(false, true))
  _ = compare(file, edit rng, each(Newline.all))
}

test "sums and offsets may leave out zeros, and keep that text while they're unchanged" (
  seed: u32,
) {
  var rng = random.new(seed)
  file = drawn_files.draw(edit rng, has_offsets: true)
  _ = compare(Drawn { ..file, dropped_zeros: each(1, 3) }, edit rng)
}

test "a sum that's never negative refuses just the files and the splits that have it so" {
  var rng = random.new(1), invalid = 0, refused = 0, divided = 0
  for _ in 0..500 {
    plain = drawn_files.draw(edit rng)
    var file = copy plain
    file.mark_sums(edit rng)
    if file.first_negative(file.lines) is some(at) {
      expect verify.read(layout.parse(file.shape.json()), file.original()) fails records.Invalid {
        line: at + 1,
        ..,
      }

      invalid += 1
    } else if file != plain {
      var same_limits = copy rng
      count = compare(file, edit rng)
      if count > 1 { divided += 1 }
      if count != compare(plain, edit same_limits) { refused += 1 }
    }
  }

  expect invalid >= 10 and refused >= 3 and divided >= 10
}

test "a required offset refuses just the files and the splits that lack it" {
  set_time_limit(120s)
  var rng = random.new(1), invalid = 0, refused = 0, divided = 0
  for _ in 0..1500 {
    plain = drawn_files.draw(edit rng, has_offsets: true)
    var file = copy plain
    file.mark_offsets(edit rng)
    if file.first_unfunded(file.lines) is some(at) {
      expect verify.read(layout.parse(file.shape.json()), file.original()) fails records.Invalid {
        line: at + 1,
        ..,
      }

      invalid += 1
    } else if file != plain {
      // Few limits leave a part with something to fund where the original had nothing.
      for _ in 0..4 {
        var same_limits = copy rng
        count = compare(file, edit rng)
        if count > 1 { divided += 1 }
        if count != compare(plain, edit same_limits) { refused += 1 }
      }
    }
  }

  expect invalid >= 10 and refused >= 3 and divided >= 10
}

// What the model is meant to reach. A change to the drawing could lose one of these unnoticed.
fn Drawn.features(self) -> List<(Str, Bool)> {
  in_headers = [drawn_layouts.Tag.file_header, :batch_header]
    .filter(tag => @shape.tags.has(tag))
    .flat_map(tag => @shape.columns_of(tag))
  reversals = @lines.filter(line => line.reverses is :detail(_))
  [
    ("fixed width", @shape.delimiter is none),
    ("quoted cells", @shape.delimiter is not none and @has_quotes),
    ("filler", @shape.has_filler),
    ("filler and no last ending", @shape.has_filler and not @has_last_ending),
    ("a hash in a header", in_headers.any(column => column.content is :hash(_, _))),
    ("a sum in a header", in_headers.any(column => column.content is :sum(_, _))),
    ("ids within a batch", @shape.ids_in_batch and @shape.renumbers_ids and reversals.size > 0),
    ("an addendum that reverses", reversals.any(line => line.tag is :correction)),
    ("an outside reversal", @lines.any(line => line.reverses is :outside)),
    ("an empty batch", @lines.any(line => line.detail is none and @carrier(line) is not none)),
    ("no file header", not @shape.tags.has(:file_header)),
    ("no batch header", not @shape.tags.has(:batch_header)),
    ("no batch trailer", @shape.tags.has(:batch_header) and not @shape.tags.has(:batch_trailer)),
    ("no file trailer", not @shape.tags.has(:file_trailer)),
  ]
}

test "every feature is in some drawn files that split into several parts" {
  var rng = random.new(1), reached = Map<Text, Int>(), refusals = 0
  for _ in 0..500 {
    file = drawn_files.draw(edit rng)
    count = compare(file, edit rng)
    if count == 0 { refusals += 1 }
    for (name, is_there) in file.features() {
      reached.get_or_insert(name, 0) += if is_there and count > 1 { 1 } else { 0 }
    }
  }

  expect reached.filter_map((name, count) => if count < 3 { name } else { none }) == []
  expect refusals >= 10
}

fn Drawn.offset_features(self) -> List<(Str, Bool)> {
  found = @lines.filter(line => drawn_layouts.offsets.has(line.tag))
  copied = found.filter(line => line.units != 0)
  [
    ("an offset of zero", copied.size < found.size),
    ("two kinds", copied.any(line => line.tag != copied[0].tag)),
    ("within a batch", copied.any(line => @shape.offset_of(line.tag) is some((_, _, :batch)))),
    ("with a minus", copied.any(line => @shape.offset_of(line.tag) is some((_, [_], _)))),
    ("with addenda", copied.any(line => @lines.count(other => other.detail == line.key) > 1)),
    (
      "a batch of only offsets",
      copied.any(line => @lines.all(other => other.batch != line.batch or @carrier(other) is none)),
    ),
    ("on the first line", copied.any(line => line.key == 0)),
    ("on the last line", copied.any(line => line.key == @lines.size - 1)),
    ("filler", @shape.has_filler and not copied.is_empty()),
  ]
}

test "every kind of offset is in some drawn files that split into several parts" {
  set_time_limit(120s)
  var rng = random.new(1), reached = Map<Text, Int>()
  for _ in 0..3000 {
    file = drawn_files.draw(edit rng, has_offsets: true)
    count = compare(file, edit rng)
    for (name, is_there) in file.offset_features() {
      reached.get_or_insert(name, 0) += if is_there and count > 1 { 1 } else { 0 }
    }
  }

  expect reached.filter_map((name, count) => if count < 3 { name } else { none }) == []
}

// A file in which a share shrinks, and the totals that take it in have little room.
fn draw_tight(edit rng: random.Rng) -> Drawn {
  loop {
    var file = drawn_files.draw(edit rng, has_offsets: true)
    file.dropped_zeros = rng.below(3)
    file.tighten(edit rng)
    if file.has_shrinking_share() and not file.has_negative_share(file.lines) { return file }
  }
}

// Whether some groups have a total that's too wide, and yet are within the limits with one more.
fn Drawn.outgrows_a_misfit(self, limits: Limits) -> Bool {
  all = @groups()
  for start in 0..all.size {
    for end in start + 1..all.size {
      if @part(all[start..end].flatten(), 0, Limits {}) is none
          and @part(all[start..=end].flatten(), 0, limits) is not none {
        return true
      }
    }
  }

  false
}

test "a part ends at its first misfit, unless that's a total that's too wide only for a while" {
  set_time_limit(120s)
  var rng = random.new(1), divided = 0, stepped_over = 0
  for _ in 0..300 {
    file = draw_tight(edit rng)
    for _ in 0..4 {
      limits = file.draw_limits(edit rng)
      expected = file.expected_parts(limits)
      if file.actual_parts(limits, none) != expected {
        expect file.outgrows_a_misfit(limits)
        stepped_over += 1
      } else if (expected?.size else 0) > 1 {
        divided += 1
      }
    }
  }

  expect divided >= 50 and stepped_over <= 5
}

// Each false alarm makes the search take another step, and each step builds the whole part again.
test "the careful search finds no room just where a total really is too wide" {
  set_time_limit(120s)
  var rng = random.new(2), recovered = 0
  for _ in 0..300 {
    file = draw_tight(edit rng)
    described = layout.parse(file.shape.json())
    text = file.original()
    contents = verify.read(described, text)
    original = Original.new(described, contents)
    all = groups.of(contents.records, original.offsets.copied)
    carriers = file.groups()
    fits =
      List.filled_by(all.size, at => file.part(carriers[..=at].flatten(), 0, Limits {}) is not none)
    for known in 0..all.size {
      for tried in known + 1..=all.size {
        var part = Filling.holding(original, all[..known])
        all_fit = not fits[known..tried].has(false)
        expect part.try_to_hold(all[..tried], 0, Limits {}) == all_fit
        if fits[tried - 1] and not all_fit { recovered += 1 }
      }
    }
  }

  expect recovered >= 50
}

test "the careful search passes only parts that are within the limits all the way" (seed: u32) {
  var rng = random.new(seed)
  file = draw_tight(edit rng)
  limits = file.draw_limits(edit rng)
  described = layout.parse(file.shape.json())
  text = file.original()
  contents = verify.read(described, text)
  original = Original.new(described, contents)
  all = groups.of(contents.records, original.offsets.copied)
  carriers = file.groups()
  known = rng.below(all.size)
  var all_fit = true
  for tried in known + 1..=all.size {
    all_fit = all_fit and file.part(carriers[..tried].flatten(), 0, limits) is not none
    var part = Filling.holding(original, all[..known])
    passes = part.try_to_hold(all[..tried], 0, limits)
    expect if tried == known + 1 { passes == all_fit } else { all_fit or not passes }
  }
}
