import ./parts { Limits }
import ./records { Newline }
import ./samples { ach_layout, any_cells_layout, payments, payments_layout, payroll }
import ./steps { checked_parts }

// Splits a file, and audits the parts after `spoil` has had its way with them.
fn verdict(
  described: Layout,
  text: Str,
  limits: Limits,
  spoil: fn(edit List<Part>),
  newline: Newline? = none,
) -> Text {
  _ = checked_parts(described, text, limits, newline, spoil) catch Unsound(e) { return e.reason }
  "sound"
}

test "a split that loses a part doesn't pass" {
  limits = Limits { records: 9 }
  expect verdict(payments_layout(), payments(), limits, _ => {}) == "sound"
  expect verdict(payments_layout(), payments(), limits, made => { made.pop() })
    == "the manifest doesn't lead back to the original"
}

test "renumbering can't turn a record into another kind" {
  described = layout.parse(`
    {"records": [
      {"name": "first", "role": "detail", "match": {"1": ["1"]}, "amount": "2"},
      {"role": "detail", "amount": "3", "controls": [{"at": "1", "holds": "sequence"}]}]}
    `)
  expect verdict(described, "155\n255\n", Limits { records: 1 }, _ => {})
    == "line 1 of part 2 wouldn't read back: it would be a different record"
}

// The verdict on the example file's split, after one change to its second part.
fn verdict_after(from: Str, to: Str, described: Layout = any_cells_layout()) -> Text {
  verdict(
    described,
    payments(),
    Limits { records: 10 },
    made => parts.change(edit made[1], from, to),
  )
}

fn changed_at(line: Int, part: Int) -> Text {
  "line {line} of part {part} wouldn't read back: it would be changed outside its controls"
}

test "a part with a wrong name, account or date doesn't pass, though it would join" {
  expect verdict_after("Cy", "Di") == changed_at(3, 2)
  expect verdict_after("19.99", "19.99,") == changed_at(7, 2)
  expect verdict_after("PAY,1,", `PAY,"1",`) == changed_at(3, 2)
  expect verdict_after("2027-01-06", "2027-01-07") == changed_at(1, 2)
  expect verdict(ach_layout(), payroll(), Limits { records: 10 }, made => {
    parts.change(edit made[0], "0764012511003", "0764012511009")
  }) == changed_at(6, 1)
}

test "a part with a cell too many doesn't pass" {
  expect verdict_after("19.99", "19.99,", payments_layout())
    == "line 7 of part 2 wouldn't read back: the line has 5 cells, but should have 4"
}

test "a part keeps its line endings, and has a byte-order mark only if the original does" {
  different =
    "line 1 of part 2 wouldn't read back: the part wouldn't begin and end as the original does"
  expect verdict_after("Wages\n", "Wages\r\n") == changed_at(2, 2)
  expect verdict_after("FILE", "\u{feff}FILE") == different
  expect verdict_after("9,895.24\n", "9,895.24") == different
}

// The verdict on a file with filler that's converted, after one change to its part. A slash in the
// change stands for the ending that was asked for.
fn converted_verdict(newline: Newline, from: Str, to: Str) -> Text {
  described = layout.parse(`
    {"record_length": 2, "blocks": {"records": 4, "filler": "#"}, "records": [
      {"role": "file_trailer", "match": {"1": ["T"]}}, {"role": "detail", "amount": "1"}]}
    `)
  ending = newline.ending.text
  verdict(described, "1a\r\nTb\n##\r\n##", Limits { records: 4 }, made => {
    parts.change(edit made[0], from.replace("/", ending), to.replace("/", ending))
  }, newline)
}

test "a converted part doesn't pass with any other ending, or with a change beside an ending" {
  (newline, other) = each((Newline.lf, "\r\n"), (Newline.crlf, "\n"))
  expect converted_verdict(newline, "1a/", "1a/") == "sound"
  expect converted_verdict(newline, "1a/", each("1a{other}", "1x/")) == changed_at(1, 1)
  expect converted_verdict(newline, "##/##/", each("##{other}##/", "##/##{other}", "##/##"))
    == "line 1 of part 1 wouldn't read back: the part wouldn't have {newline.name} at the end of every line"
}

test "a line that begins like a byte-order mark can't begin a part, where it would be misread" {
  described = layout.parse(`{"records": [{"role": "detail", "amount": "7"}]}`)
  expect verdict(described, "Ann   1\n\u{feff}Bo 2222\n", Limits { records: 1 }, _ => {})
    == changed_at(1, 2)
}

// Two batches, each with a detail and its addendum, are split into two parts. Then one line of the
// second is swapped for its like from the first.
fn verdict_with_swap(at: Size, from: Str, to: Str) -> Text {
  described = layout.parse(`
    {"records": [
      {"role": "batch_header", "match": {"1": ["H"]}},
      {"role": "detail", "match": {"1": ["D"]}, "amount": "2"},
      {"role": "addendum", "match": {"1": ["A"]}},
      {"role": "batch_trailer"}]}
    `)
  verdict(described, "H1\nD1\nA1\nT1\nH2\nD2\nA2\nT2\n", Limits { records: 4 }, made => {
    parts.change(edit made[1], from, to)
    parts.change_source(edit made[1], at, at)
  })
}

test "a record under another batch's header, or an addendum under another detail, doesn't pass" {
  problem = "of part 2 wouldn't read back: it would be under a different header or detail"
  expect verdict_with_swap(0, "H2", "H1") == "line 2 {problem}"
  expect verdict_with_swap(2, "A2", "A1") == "line 3 {problem}"
  expect verdict_with_swap(3, "T2", "T1") == "line 4 {problem}"
}

test "a part with the wrong file number doesn't pass" {
  problem = "line 1 of part 2 wouldn't read back: it would have the wrong file number"
  expect verdict_after(",42", each(",41", ",43")) == problem
  expect verdict(ach_layout(), payroll(), Limits { records: 10 }, made => {
    parts.change(edit made[1], "0930B", "0930A")
  }) == problem
}

test "a part whose figures aren't those of its bytes doesn't pass" {
  (lines, amount, value) = each((-1, 0, 0), (0, 1, 0), (0, 0, -1))
  expect verdict(ach_layout(), payroll(), Limits { records: 10 }, made => {
    parts.change_figures(edit made[1], lines, amount, value)
  }).ends_with("the part wouldn't have the size or the value that was worked out for it")
}
