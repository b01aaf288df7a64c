fn field(text: Str) -> Field { Field.read(text) else panic("that's a field") }

fn cell(line: Str, position: Str) -> Text? {
  (try Format.delimited(',').get(line, field(position))).utf8_lossy()
}

expect field("30-39").width() == 10 and "{field("7-7")}" == "7"
expect Field.read(each("", "0", "3-2", "1-", "-1", "a", "1-2-3")) is none
expect Field.read("2-999999999999999999") is none
expect field("1-3").overlaps(field("3-4")) and not field("1-3").overlaps(field("4"))

test "columns count from 1, and include the last" {
  expect Format.fixed_width.get("abcde", field("2-5")) == "bcde".bytes
  expect Format.fixed_width.get("abcde", field("2-6")) is none
}

test "cells may be empty, but not missing" {
  expect cell("a,,c,", "1") == "a" and cell("a,,c,", "2") == "" and cell("a,,c,", "4") == ""
  expect cell("a,,c,", "5") is none
}

test "a delimiter between quotes doesn't end a cell" {
  line = `"Smith, ""Jo, Jr""",5" nail,"12"`
  expect cell(line, "2") == `5" nail` and cell(line, "3") == "12"
  expect not Format.delimited(',').has_open_quote(line)
  expect Format.delimited(',').has_open_quote(each(`a,"b`, `a,"b""`, `"`))
}
