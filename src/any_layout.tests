// Compares the program with the slow model in drawn_splits.tests, on layouts and files that are
// drawn at random.
import random
import ./audit
import ./drawn_files { Drawn, draw_tight }
import ./drawn_layouts { pick }
import ./drawn_splits { as_sent, carrier, draw_limits, expected_parts, outgrows_a_misfit }
import ./layout
import ./parts { Limits }
import ./records { Newline }
import ./split { NegativeShare, Refusal }
import ./steps { checked_texts }
import ./verify

fn Drawn.actual_parts(self, limits: Limits, newline: Newline?) -> List<Text>? {
  described = layout.parse(@shape.json())
  checked_texts(described, @original(), limits, newline) catch e {
    match e {
      Refusal(_) | NegativeShare(_) => {}
      audit.Unsound(unsound) => expect unsound.reason.ends_with("can't be negative")
        or unsound.reason.contains("lacks the offset")
      records.Invalid(invalid) => fail invalid
    }

    return none
  }
}

// Returns the number of parts.
fn compare(file: Drawn, edit rng: random.Rng, newline: Newline? = none) -> Int {
  sent = as_sent(file, newline)
  limits = draw_limits(sent, edit rng)
  expected = expected_parts(sent, limits)
  expect file.actual_parts(limits, newline) == expected
  expected?.size else 0
}

test "a drawn file passes, and its amounts and reversals are found" (seed: u32) {
  var rng = random.new(seed)
  file = drawn_files.draw(edit rng, has_offsets: each(false, true))
  text = file.original()
  found = verify.read(layout.parse(file.shape.json()), text).records
  expect found.map(record => record.amount) == file.lines.map(line => line.units)
  expect found.map(record => record.target else -1)
    == file.lines.map(line => if line.reverses is :detail(key) { key } else { -1 })
}

test "a drawn file with any one control wrong doesn't pass" (seed: u32) {
  var rng = random.new(seed)
  file = drawn_files.draw(edit rng, has_offsets: each(false, true))
  described = layout.parse(file.shape.json())
  rows = file.cells(file.lines, 0) else panic("an original has a number")
  line = pick(edit rng, file.lines)
  for at, column in file.shape.columns_of(line.tag) {
    if column.content is not :count(_)
        | :sum(_, _)
        | :offset(_, _, _)
        | :hash(_, _)
        | :blocks
        | :sequence(_, _, _)
        | :same(_, _) {
      continue
    }

    var spoiled = copy rows, cell = copy rows[line.key][at].bytes
    cell[cell.size - 1] ^= 1
    spoiled[line.key][at] = cell.utf8_lossy()
    text = file.text_of(file.lines, spoiled)
    problem = verify.read(described, text).records.size catch e {
      // A wrong id may be noticed first at a reversal.
      expect e.line == line.key + 1 or e.reason.starts_with("it reverses")
      continue
    }

    panic("column {at + 1} of line {line.key + 1} of {problem} is wrong, but passed")
  }
}

test "a split of a drawn file matches the model" (seed: u32) {
  var rng = random.new(seed)
  file = drawn_files.draw(edit rng, has_offsets: each(false, true))
  _ = compare(file, edit rng)
}

test "a split with a line ending matches the model, and joins to make the original" (seed: u32) {
  var rng = random.new(seed)
  file = drawn_files.draw(edit rng, has_offsets: each(false, true))
  _ = compare(file, edit rng, each(Newline.all))
}

test "sums and offsets may leave out zeros, and keep that text while they're unchanged" (
  seed: u32,
) {
  var rng = random.new(seed)
  file = drawn_files.draw(edit rng, has_offsets: true)
  _ = compare(Drawn { ..file, dropped_zeros: each(1, 3) }, edit rng)
}

test "a part ends at its first misfit, unless that's a total that's too wide only for a while" {
  set_time_limit(120s)
  var rng = random.new(1), divided = 0, stepped_over = 0
  for _ in 0..300 {
    file = draw_tight(edit rng)
    for _ in 0..4 {
      limits = draw_limits(file, edit rng)
      expected = expected_parts(file, limits)
      if file.actual_parts(limits, none) != expected {
        expect outgrows_a_misfit(file, limits)
        stepped_over += 1
      } else if (expected?.size else 0) > 1 {
        divided += 1
      }
    }
  }

  expect divided >= 50 and stepped_over <= 5
}

// Draws some files and marks their layouts. Each that's still valid is split under several limits,
// with its marks and without. Some have to be invalid, some refused for a mark, and some divided.
fn compare_marked(
  files: Int,
  has_offsets: Bool,
  splits_each: Int,
  mark: fn(edit Drawn, edit random.Rng),
) {
  var rng = random.new(1), invalid = 0, refused = 0, divided = 0
  for _ in 0..files {
    plain = drawn_files.draw(edit rng, has_offsets)
    var file = copy plain
    mark(edit file, edit rng)
    if (file.first_unfunded(file.lines) else file.first_negative(file.lines)) is some(at) {
      described = layout.parse(file.shape.json())
      expect verify.read(described, file.original()) fails records.Invalid { line: at + 1, .. }
      invalid += 1
    } else if file != plain {
      for _ in 0..splits_each {
        var same_limits = copy rng
        count = compare(file, edit rng)
        if count > 1 { divided += 1 }
        if count != compare(plain, edit same_limits) { refused += 1 }
      }
    }
  }

  expect invalid >= 10 and refused >= 3 and divided >= 10
}

test "a sum that's never negative refuses just the files and the splits that have it so" {
  compare_marked(files: 500, has_offsets: false, splits_each: 1, mark: Drawn.mark_sums)
}

test "a required offset refuses just the files and the splits that lack it" {
  set_time_limit(120s)

  // Few limits leave a part with something to fund where the original had nothing.
  compare_marked(files: 1500, has_offsets: true, splits_each: 4, mark: Drawn.mark_offsets)
}

// Splits some drawn files, and expects each feature to be in a few that make several parts. A
// change to the drawing could otherwise lose one unnoticed.
fn compare_reaching(files: Int, has_offsets: Bool, features: fn(Drawn) -> List<(Text, Bool)>) {
  var rng = random.new(1), reached = Map<Text, Int>(), refusals = 0
  for _ in 0..files {
    file = drawn_files.draw(edit rng, has_offsets)
    count = compare(file, edit rng)
    if count == 0 { refusals += 1 }
    for (name, is_there) in features(file) {
      reached.get_or_insert(name, 0) += if is_there and count > 1 { 1 } else { 0 }
    }
  }

  expect reached.filter_map((name, count) => if count < 3 { name } else { none }) == []
  expect refusals >= 10
}

fn plain_features(file: Drawn) -> List<(Text, Bool)> {
  in_headers = [drawn_layouts.Tag.file_header, :batch_header]
    .filter(tag => file.shape.tags.has(tag))
    .flat_map(tag => file.shape.columns_of(tag))
  reversals = file.lines.filter(line => line.reverses is :detail(_))
  [
    ("fixed width", file.shape.delimiter is none),
    ("quoted cells", file.shape.delimiter is not none and file.has_quotes),
    ("filler", file.shape.has_filler),
    ("filler and no last ending", file.shape.has_filler and not file.has_last_ending),
    ("a hash in a header", in_headers.any(column => column.content is :hash(_, _))),
    ("a sum in a header", in_headers.any(column => column.content is :sum(_, _))),
    (
      "ids within a batch",
      file.shape.ids_in_batch and file.shape.renumbers_ids and reversals.size > 0,
    ),
    ("an addendum that reverses", reversals.any(line => line.tag is :correction)),
    ("an outside reversal", file.lines.any(line => line.reverses is :outside)),
    (
      "an empty batch",
      file.lines.any(line => line.detail is none and carrier(file, line) is not none),
    ),
    ("no file header", not file.shape.tags.has(:file_header)),
    ("no batch header", not file.shape.tags.has(:batch_header)),
    (
      "no batch trailer",
      file.shape.tags.has(:batch_header) and not file.shape.tags.has(:batch_trailer),
    ),
    ("no file trailer", not file.shape.tags.has(:file_trailer)),
  ]
}

test "every feature is in some drawn files that split into several parts" {
  compare_reaching(files: 500, has_offsets: false, features: plain_features)
}

fn offset_features(file: Drawn) -> List<(Text, Bool)> {
  found = file.lines.filter(line => drawn_layouts.offsets.has(line.tag))
  copied = found.filter(line => line.units != 0)
  [
    ("an offset of zero", copied.size < found.size),
    ("two kinds", copied.any(line => line.tag != copied[0].tag)),
    ("within a batch", copied.any(line => file.shape.offset_of(line.tag) is some((_, _, :batch)))),
    ("with a minus", copied.any(line => file.shape.offset_of(line.tag) is some((_, [_], _)))),
    ("with addenda", copied.any(line => file.lines.count(other => other.detail == line.key) > 1)),
    (
      "a batch of only offsets",
      copied.any(
        line => file.lines.all(other => other.batch != line.batch or carrier(file, other) is none)
      ),
    ),
    ("on the first line", copied.any(line => line.key == 0)),
    ("on the last line", copied.any(line => line.key == file.lines.size - 1)),
    ("filler", file.shape.has_filler and not copied.is_empty()),
  ]
}

test "every kind of offset is in some drawn files that split into several parts" {
  set_time_limit(120s)
  compare_reaching(files: 3000, has_offsets: true, features: offset_features)
}
