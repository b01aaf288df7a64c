import ./samples {
  ach_layout, as_lines, changed, file_funded_json, funded_json, payments, payments_layout, payroll,
}
import ./steps { verifying }

test "a wrong count, sum or number is found" {
  expect verifying.problem(payments_layout(), payments()) == "none"
  expect verifying.problem_after("800.00", "800.01")
    == `7: field 4 is "2950.50", but should be "2950.51"`
  expect verifying.problem_after("TOTAL,1,3", "TOTAL,1,4") == `7: field 3 is "4", but should be "3"`
  expect verifying.problem_after("TOTAL,2", "TOTAL,1") == `12: field 2 is "1", but should be "2"`
  expect verifying.problem_after("PAY,4", "PAY,1") == `9: field 2 is "1", but should be "4"`
  expect verifying.problem_after("NOTE,2", "NOTE,1") == `5: field 2 is "1", but should be "2"`
  expect verifying.problem_after("-855.26", "855.26")
    == `12: field 4 is "855.26", but should be "-855.26"`
  expect verifying.problem_after("END,2,13,2095.24", "END,2,13")
    == "13: the line ends before field 4"
}

test "the loss of any one line is found" {
  var lines = payments().lines().map(line => "{line}\n")
  lines.remove(each(0..13))
  expect verifying.problem(payments_layout(), lines.join("")) != "none"
}

test "a sum may leave out its last zeros, but padding has to be as described" {
  expect verifying.problem_after("2950.50", "2950.5") == "none"
  expect verifying.problem_after("2950.50", each("2950", "295", "", "02950.50"))
    .starts_with("7: field 4")
  expect verifying.problem_after("END,2,", "END,002,") == `13: field 2 is "002", but should be "2"`
}

test "headers and details may hold totals, and numbers may start again" {
  described = layout.parse(`
    {"records": [
      {"role": "batch_header", "match": {"1": ["H"]}, "controls": [
        {"at": "2-5", "holds": "sum", "of": ["detail"], "padding": "spaces", "signed": true}]},
      {"role": "detail", "match": {"1": ["D"]}, "amount": "4-5", "controls": [
        {"at": "3", "holds": "count", "of": ["addendum"]},
        {"at": "2", "holds": "sequence", "within": "batch", "start": 0}]},
      {"role": "addendum", "controls": [{"at": "2", "holds": "sequence", "within": "detail"}]}]}
    `)
  file = "H +12\nD0205\nA1\nA2\nD1107\nA1\nH  -3\nD00-3\n"
  expect verifying.problem(described, file) == "none"
  expect verifying.problem(described, changed(file, "A2\n", ""))
    == `2: field 3 is "2", but should be "1"`
  expect verifying.problem(described, changed(file, "D00", "D20"))
    == `8: field 2 is "2", but should be "0"`
}

test "an ACH file's hash, blocks and filler are verified" {
  filler = "{"9".repeat(94)}\n"
  expect verifying.problem(ach_layout(), payroll()) == "none"
  expect verifying.problem(ach_layout(), changed(payroll(), "632123456780", "632123456790"))
    == `9: field 11-20 is "0047611731", but should be "0047611732"`
  expect verifying.problem(ach_layout(), changed(payroll(), "632123456780", "6321234567X0"))
    == `4: field 4-11 is "1234567X", but should be digits`
  expect verifying.problem(ach_layout(), changed(payroll(), "9000002000002", "9000002000001"))
    == `15: field 8-13 is "000001", but should be "000002"`
  expect verifying.problem(ach_layout(), payroll() + filler)
    == "16: the last block needs 5 lines of filler, but has 6"
  expect verifying.problem(ach_layout(), payroll() + payroll())
    == "21: only filler can follow the file trailer"
}

test "a hash keeps the last digits of its sum" {
  described = layout.parse(`
    {"delimiter": "|", "records": [
      {"role": "detail", "match": {"1": ["D"]}, "amount": "2"},
      {"role": "file_trailer", "controls": [
        {"at": "2", "holds": "hash", "of": ["detail"], "field": "3", "digits": 3, "width": 3}]}]}
    `)
  expect verifying.problem(described, "D|1|{"9".repeat(30)}\n".repeat(20) + "D|1|27\nT|007\n")
    == "none"
}

test "a sum of zero has to be padded like any other" {
  described = layout.parse(`
    {"delimiter": ",", "decimals": 2, "decimal_point": true, "records": [
      {"role": "detail", "match": {"1": ["D"]}, "amount": "2"},
      {"role": "file_trailer", "controls": [{"at": "2", "holds": "sum", "of": ["detail"], "width": 6}]}]}
    `)
  expect verifying.problem(described, "D,0\nT,{each("000.00", "0000.0", "000000")}\n") == "none"
  short = each("0", "00", "000", "000.0")
  expect verifying.problem(described, "D,0\nT,{short}\n")
    == "2: field 2 is \"{short}\", but should be \"000.00\""
}

test "a sum or an offset passes just if what's left of it is padded to its width" {
  (amount, spellings) = each<(Text, List<Text>)>(
    ("60.00", ["60.00", "60.0", "60"]),
    ("60.50", ["60.50", "60.5"]),
    ("60.05", ["60.05"]),
    ("0.00", ["0.00", "0.0", "0"]),
  )
  (padding, fill) = each<(Text, u8)>(("zeros", '0'), ("spaces", ' '))
  width = each(0, 3, 5, 8)
  described = layout.parse(
    `
      {"delimiter": ",", "decimals": 2, "decimal_point": true, "records": [
        {"name": "pay", "role": "detail", "match": {"1": ["P"]}, "amount": "2"},
        {"name": "funding", "role": "detail", "match": {"1": ["O"]}, "amount": "2",
         "controls": [{"at": "2", "holds": "offset", "of": ["pay"], STYLE}]},
        {"role": "batch_header", "controls": [{"at": "2", "holds": "sum", "of": ["pay"], STYLE}]}]}
      `.replace("STYLE", "\"width\": {width}, \"padding\": \"{padding}\"")
  )
  right = spellings.map(spelling => spelling.pad_start(width, fill))
  for end in 1..=amount.size + 1 {
    for size in 0..10 {
      cut = "{amount}0"[..end]
      for text in [cut.pad_start(size, '0'), cut.pad_start(size), cut.pad_end(size)] {
        expect (verifying.problem(described, "B,{text}\nP,{amount}\n") == "none") == right.has(text)
        expect (verifying.problem(described, "B,{right[0]}\nP,{amount}\nO,{text}\n") == "none")
          == right.has(text)
      }
    }
  }
}

fn offset_problem(words: Str, described: Str = funded_json) -> Text {
  verifying.problem(layout.parse(described), as_lines(words))
}

test "an offset may come anywhere among its details, or not at all" {
  batch =
    each("O,20 P,50 R,30 T,3", "P,50 O,20 A R,30 T,3", "P,50 R,30 O,20 T,3", "R,30 T,1", "O,0 T,1")
  expect offset_problem("B,1 P,7 O,7 T,2 B,2 {batch} B,3 P,9 T,1") == "none"
  expect offset_problem("B,1 P,7 T,1 B,2 O,16 T,1 B,3 P,9 T,1", file_funded_json()) == "none"
}

test "an offset that's wrong, negative or badly written is found" {
  expect offset_problem("B,1 P,50 P,40 O,91 T,3")
    == "4: the offset is 91, but its details come to 90"
  expect offset_problem("B,1 P,50 O,0 T,2") == "3: the offset is 0, but its details come to 50"
  expect offset_problem("B,1 P,5 T,1 B,2 O,5 T,1")
    == "5: the offset is 5, but its details come to 0"
  expect offset_problem("B,1 R,30 O,-30 T,2") == "3: the offset is -30, but can't be negative"
  expect offset_problem("B,1 P,5 O,05 T,2") == `3: the offset in field 2 is "05", but should be "5"`
  expect offset_problem("B,1 P,5 O, T,2") == `3: field 2 is "", which isn't an offset's amount`
}

test "a wrong offset is named, and not the total above it that it spoils" {
  described = changed(funded_json, `"sequence"`, `"sum", "of": ["detail"]`)
  expect offset_problem("B,10 P,5 O,6 T,2", described)
    == "3: the offset is 6, but its details come to 5"
}

test "nothing is funded twice by one kind of offset" {
  expect offset_problem("B,1 O,5 P,5 O,5 T,3")
    == "4: the batch already has an offset of this kind, on line 2"
  expect offset_problem("B,1 P,5 O,5 T,2 B,2 O,5 T,1", file_funded_json())
    == "6: the file already has an offset of this kind, on line 3"
}

test "an offset has no part in a reversal" {
  described = changed(
    `
      {"delimiter": ",", "outside_reversals": OUTSIDE, "records": [
        {"name": "pay", "role": "detail", "match": {"1": ["P"]}, "amount": "2", "id": "3", "reverses": "4"},
        {"name": "funding", "role": "detail", "match": {"1": ["O"]}, "amount": "2", "id": "3", "reverses": "4",
         "controls": [{"at": "2", "holds": "offset", "of": ["pay"]}]},
        {"role": "addendum", "reverses": "2"}]}
      `,
    "OUTSIDE",
    each("true", "false"),
  )
  expect offset_problem("P,5,a, P,1,b,a O,6,o, A,", described) == "none"
  expect offset_problem("O,6,o, {each("P,6,a,o", "P,6,o,o", "P,5,a,o P,1,o,")}", described)
    == `2: it reverses "o", the id of the offset on line 1`
  id = each("a", "o", "gone")
  reason = "an offset or its addendum can't reverse anything"
  expect offset_problem("P,5,a, O,5,o,{id}", described) == "2: {reason}"
  expect offset_problem("P,0,a, O,0,o, A, A,{id}", described) == "4: {reason}"
}
