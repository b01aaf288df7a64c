import ./samples { changed, payments, payments_layout }
import ./steps { reading }

fn details_only() -> Layout {
  layout.parse(`{"delimiter": ",", "records": [{"role": "detail", "amount": "1"}]}`)
}

test "amounts count toward the value whatever their sign" {
  file = read(details_only(), "\u{feff}5\r\n-7\n2")
  expect file.records.map(record => record.amount) == [5, -7, 2] and value_of(file.records) == 14
  expect file.records.map(record => record.ending) == [:crlf, :lf, :missing]
}

test "records have to be in order" {
  expect reading.problem(payments_layout(), payments()) == "none"
  expect reading.problem_after("FILE,Acme Ltd,2027-01-06,41\n", "")
    == "1: this batch header can't come first"
  expect reading.problem_after("BATCH,1,Wages\n", "")
    == "2: this detail can't follow the file header above"
  expect reading.problem_after("PAY,1,", "NOTE,1,")
    == "3: this addendum can't follow the batch header above"
  expect reading.problem_after("TOTAL,1,3,2950.50\n", "")
    == "7: this batch header can't follow the detail above"
  expect reading.problem(payments_layout(), payments().repeat(2))
    == "14: this file header can't follow the file trailer above"
}

test "a file that's cut short is noticed" (lines: u8) {
  kept = payments().lines()[..lines % 13].map(line => "{line}\n").join("")
  expect reading.problem(payments_layout(), kept) != "none"
}

test "a line that can't be read is named" {
  expect reading.problem_after("NOTE", "MEMO") == "5: no record in the layout matches the line"
  expect reading.problem_after("NOTE", "\nNOTE") == "5: the line is empty"
  expect reading.problem_after("Cy", "C\ry") == "6: there's a carriage return inside the line"
  expect reading.problem_after("Cy", `"Cy`) == "6: a quote isn't closed"
  expect reading.problem_after("Cy,", "") == "6: the line ends before field 4"
  expect reading.problem_after("800.00", "8.001") == `6: field 4 is "8.001", which isn't an amount`
  fixed = layout.parse(`{"record_length": 2, "records": [{"role": "detail", "amount": "1-2"}]}`)
  expect reading.problem(fixed, "12\r\n123\n") == "2: the line has 3 bytes, but should have 2"
}

test "amounts that can't be added exactly are refused" {
  expect reading.problem(details_only(), "9223372036854775807\n0\n") == "none"
  expect reading.problem(details_only(), "9223372036854775807\n-1\n")
    == "2: the amounts up to here add up to more than 63 bits"
}

test "a text to match may have a quote, which a quoted cell doubles" {
  described = layout.parse(`
    {"delimiter": ",", "records": [
      {"name": "nail", "role": "detail", "match": {"2": ["5\" nail"]}, "amount": "1"},
      {"name": "other", "role": "detail", "amount": "1"}]}
    `)
  text = [`1,5" nail`, `1,"5"" nail"`, `1,5"" nail`].join("\n")
  expect read(described, text).records.map(record => record.kind) == [0, 0, 1]
}

test "a file has an ending only if every line has it, and there's no stray CR or LF" {
  expect ends_every_line("a\nb\n", :lf) and ends_every_line("a\r\nb\r\n", :crlf)
  expect not ends_every_line("a\r\n", :lf) and not ends_every_line("a\n", :crlf)
  text = each("", "a", "a\r", "a\nb", "a\r\nb", "a\r\nb\n", "\na\r\n", "a\r\r\n", "a\rb\r\n")
  expect not ends_every_line(text, each(Newline.all))
}

// Each of these is one cell. A quote counts only at the start of one.
const some_cells: List<Text> = ["", " ", "7", `""`, `"a,b"`, `","`, `"a"",""b"`, `5" nail`, `"a,"b`]

test "a line passes just if it has its kind's number of cells" (picks: List<u8>, more: u8) {
  cells = ["D", "1"] + picks.first_items(5).map(pick => some_cells[pick % some_cells.size])
  wanted = Int(more) % 8 + 1

  // The line would do for the second kind, but its cells don't choose its kind.
  described = layout.parse(
    changed(
      `
        {"delimiter": ",", "records": [
          {"name": "counted", "role": "detail", "match": {"1": ["D"]}, "cells": N, "amount": "2"},
          {"name": "other", "role": "detail", "amount": "2"}]}
        `,
      "N",
      "{wanted}",
    )
  )
  expect reading.problem(described, "X,1,,\n{cells.join(",")}{each("", "\n", "\r\n")}")
    == if cells.size == wanted {
      "none"
    } else {
      "2: the line has {cells.size} cells, but should have {wanted}"
    }
}

test "a delimiter that's added anywhere in the example is found, unless it's in quotes" {
  var text = payments()
  at = each(0..265)
  is_quoted = text[..at].count("\"") % 2 == 1
  text.insert(at, ",")
  expect (reading.problem(payments_layout(), text) == "none") == is_quoted
}
