// Which lines go in which part.
import server/scenarios { CommandResult, read_file, run_command }
import ./main { split_day, stopped, with_tool }
import ./samples { as_lines, funded_json, narrow_total_json }

// The file, its details and the references to them are all numbered.
const numbered_json: Str = `
  {"delimiter": ",", "records": [
    {"role": "file_header", "match": {"1": ["F"]}, "controls": [{"at": "2", "holds": "file_number"}]},
    {"name": "pay", "role": "detail", "match": {"1": ["P"]}, "amount": "3", "id": "2",
     "controls": [{"at": "2", "holds": "sequence"}]},
    {"name": "reversal", "role": "detail", "match": {"1": ["R"]}, "amount": "3", "id": "2", "reverses": "4",
     "controls": [{"at": "2", "holds": "sequence"}]},
    {"role": "addendum", "match": {"1": ["A"]}, "controls": [
      {"at": "2", "holds": "same", "field": "2", "of": "detail"}]},
    {"role": "file_trailer", "match": {"1": ["T"]}, "controls": [
      {"at": "2", "holds": "sum", "of": ["pay"], "minus": ["reversal"]}]}]}
  `

const numbered_day: Str = "F,9 P,1,70 P,2,50 A,2 P,3,8 R,4,50,2 T,78"

// The trailer has one column for the offset's amount.
const narrow_offset_json: Str = `
  {"records": [
    {"name": "credit", "role": "detail", "match": {"1": ["C"]}, "amount": "2-3"},
    {"name": "debit", "role": "detail", "match": {"1": ["D"]}, "amount": "2-3"},
    {"name": "funding", "role": "detail", "match": {"1": ["O"]}, "amount": "2-3", "controls": [
      {"at": "2-3", "holds": "offset", "of": ["credit"], "minus": ["debit"]}]},
    {"role": "file_trailer", "match": {"1": ["T"]}, "controls": [
      {"at": "2", "holds": "sum", "of": ["funding"]}]}]}
  `

// Expects a split to save and list just these parts, each with its value. A word stands for a line.
fn expect_parts(words: Str, described: Str, max_records: Int, expected: [(Str, Int)]) {
  done = split_day(as_lines(words), described, "--max-records {max_records}")
  var listed = ""
  for at, (part, value) in expected {
    name = "day-00{at + 1}.txt"
    text = as_lines(part)
    expect read_file("out/{name}") == text
    listed.add("{name}: {text.lines().size} records, {text.size} bytes, value {value}\n")
  }

  expect done == CommandResult { stdout: listed }
}

test "a reversal moves up to its detail, and join puts it back" with scenarios {
  with_tool(() => {
    expect_parts(numbered_day, numbered_json, 5, [
      ("F,9 P,1,70 T,70", 70),
      ("F,10 P,1,50 A,1 R,2,50,1 T,0", 100),
      ("F,11 P,1,8 T,8", 8),
    ])
    expect run_command("join out --out back.txt")
      == CommandResult { stdout: "back.txt: 7 records, 42 bytes, value 178\n" }
    expect read_file("back.txt") == as_lines(numbered_day)
  })
}

test "a detail isn't parted from its addendum or its reversal to make it fit" with scenarios {
  with_tool(() => {
    expect split_day(as_lines(numbered_day), numbered_json, "--max-records 4") == stopped(
      3,
      "day.txt can't be split: a part with only lines 3, 4, 6, which travel together, would have 5 records, and the limit is 4",
    )
  })
}

test "a part ends before a detail that would make its total too wide" with scenarios {
  with_tool(() => {
    expect_parts("D999 D001 D-01 T999", narrow_total_json, 3, [
      ("D999 T999", 999),
      ("D001 D-01 T000", 2),
    ])
  })
}

test "the search may step over a total that's too wide only for a while" with scenarios {
  with_tool(() => {
    expect_parts("C01 C01 C01 D01 C02 C01 O05 T5", narrow_offset_json, 5, [
      ("C01 C01 C01 O03 T3", 6),
      ("D01 C02 C01 O02 T2", 6),
    ])
  })
}

test "it doesn't step over a copy that's needed only for a while" with scenarios {
  with_tool(() => {
    expect_parts("B,1 P,0 P,0 P,0 P,0 P,5 R,5 P,7 R,7 P,9 O,9 A A T,10", funded_json, 7, [
      ("B,1 P,0 P,0 P,0 P,0 T,4", 0),
      ("B,1 P,5 R,5 T,2", 10),
      ("B,1 P,7 R,7 T,2", 14),
      ("B,1 P,9 O,9 A A T,2", 18),
    ])
  })
}

test "an offset of zero and an empty batch each go in one part" with scenarios {
  with_tool(() => {
    expect_parts("B,1 P,5 R,5 O,0 A R,7 P,7 T,5 B,2 T,0", funded_json, 4, [
      ("B,1 P,5 R,5 T,2", 10),
      ("B,1 O,0 A T,1", 0),
      ("B,1 R,7 P,7 T,2", 14),
      ("B,1 T,0", 0),
    ])
  })
}

test "a split is refused if it runs out of file numbers" with scenarios {
  with_tool(() => {
    described = `
      {"records": [
        {"role": "file_header", "match": {"1": ["H"]}, "controls": [
          {"at": "2", "holds": "file_number", "symbols": "ABC"}]},
        {"role": "detail", "match": {"1": ["D"]}, "amount": "2-3"}]}
      `
    expect split_day(as_lines("HB D10 D20 D30"), described, "--max-records 2") == stopped(
      3,
      "day.txt can't be split: a part with only line 4 would have no room for the file number of part 3 in field 2 of its file header",
    )
  })
}
