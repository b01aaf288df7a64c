import ./layout { Layout }
import ./parts { Limits }
import ./samples { payments, payments_layout }
import ./split

// Splits a file, and audits the parts after `spoil` has had its way with them.
fn verdict(described: Layout, text: Str, limits: Limits, spoil: fn(edit List<Part>)) -> Text {
  file = verify.read(described, text)
  original = Original.new(described, file)
  var made = split.split(original, limits)
  spoil(edit made)
  listing = manifest.of("in", text, original, made)
  check(original, text, made, listing.encode()) catch e { return e.reason }
  "sound"
}

test "a split that loses a part doesn't pass" {
  limits = Limits { records: 9 }
  expect verdict(payments_layout(), payments(), limits, _ => {}) == "sound"
  expect verdict(payments_layout(), payments(), limits, made => { made.pop() })
    == "the manifest doesn't lead back to the original"
}

test "renumbering can't turn a record into another kind" {
  described = layout.parse(`
    {"records": [
      {"name": "first", "role": "detail", "match": {"1": ["1"]}, "amount": "2"},
      {"role": "detail", "amount": "3", "controls": [{"at": "1", "holds": "sequence"}]}]}
    `)
  expect verdict(described, "155\n255\n", Limits { records: 1 }, _ => {})
    == "line 1 of part 2 wouldn't read back: it would be a different record"
}
