// What a layout can ask of a line's fields: a sum's sign and padding, and the number of cells.
import server/scenarios { CommandResult, read_file }
import ./main { check_day, split_day, stopped, with_tool }
import ./samples { as_lines, net_json }

const spaced_json: Str = `
  {"decimals": 2, "decimal_point": true, "records": [
    {"role": "detail", "match": {"1": ["P"]}, "amount": "2-9"},
    {"role": "file_trailer", "match": {"1": ["T"]}, "controls": [
      {"at": "2-9", "holds": "sum", "of": ["detail"], "padding": "spaces"}]}]}
  `

test "a split is refused if a part would be negative where the layout forbids it" with scenarios {
  with_tool(() => {
    options = "--max-records 3{each("", " --dry-run")}"
    expect split_day(as_lines("P050 P040 R030 T060"), net_json, options) == stopped(
      3,
      `day.txt can't be split: line 2 of part 2 wouldn't read back: field 2-4 is "-30", but can't be negative`,
    )
    expect read_file("out/day-001.txt") is none
  })
}

test "a sum that's never negative may be zero" with scenarios {
  with_tool(() => {
    day = as_lines("P050 R050 P040 R030 T010")
    expect split_day(day, net_json, "--max-records 3") == CommandResult {
      stdout: "day-001.txt: 3 records, 15 bytes, value 100\nday-002.txt: 3 records, 15 bytes, value 70\n",
    }

    expect read_file("out/day-001.txt") == "P050\nR050\nT000\n"
    expect read_file("out/day-002.txt") == "P040\nR030\nT010\n"
  })
}

test "an original is invalid if it's negative where the layout forbids it" with scenarios {
  with_tool(() => {
    day = as_lines(each("P010 R030 T-20", "P050 R030 T-20"))
    wrong = stopped(1, `day.txt: line 3: field 2-4 is "-20", but can't be negative`)
    expect check_day(day, net_json) == wrong
    expect split_day(day, net_json, "--max-records 3") == wrong
  })
}

test "a padded sum may leave out its last zeros, but a part's new sum has them" with scenarios {
  with_tool(() => {
    day = "P    10.5\nP      20\nP      30\nT    60.5\n"
    expect split_day(day, spaced_json, "--max-records 3") == CommandResult {
      stdout: "day-001.txt: 3 records, 30 bytes, value 30.50\nday-002.txt: 2 records, 20 bytes, value 30.00\n",
    }

    expect read_file("out/day-001.txt") == "P    10.5\nP      20\nT   30.50\n"
    expect read_file("out/day-002.txt") == "P      30\nT   30.00\n"
  })
}

test "a padded sum may leave out its point, and keeps its text if it's unchanged" with scenarios {
  with_tool(() => {
    day = "P      50\nP       0\nT      50\n"
    expect split_day(day, spaced_json, "--max-records 2").exit_code == 0
    expect read_file("out/day-001.txt") == "P      50\nT      50\n"
    expect read_file("out/day-002.txt") == "P       0\nT    0.00\n"
  })
}

test "a sum that leaves out its last zeros still has to fill its width" with scenarios {
  with_tool(() => {
    described = `
      {"delimiter": ",", "decimals": 2, "decimal_point": true, "records": [
        {"role": "detail", "match": {"1": ["P"]}, "amount": "2"},
        {"role": "file_trailer", "match": {"1": ["T"]}, "controls": [
          {"at": "2", "holds": "sum", "of": ["detail"], "width": 8}]}]}
      `
    expect check_day(as_lines("P,10.5 P,50 T,00060.5"), described)
      == stopped(1, `day.txt: line 3: field 2 is "00060.5", but should be "00060.50"`)
    expect check_day(as_lines("P,10.5 P,50 T,000060.5"), described).exit_code == 0
  })
}

test "a stray delimiter can't hide an amount from --max-value" with scenarios {
  with_tool(() => {
    described = `
      {"delimiter": ",", "decimals": 2, "decimal_point": true, "records": [
        {"role": "detail", "cells": 2, "amount": "2"}]}
      `
    expect split_day(as_lines("Ann,900.00 Bo,1,200.00"), described, "--max-value 1500")
      == stopped(1, "day.txt: line 2: the line has 3 cells, but should have 2")
    expect read_file("out/day-001.txt") is none
  })
}

test "nor can a Big5 name that holds the delimiter's byte" with scenarios {
  with_tool(() => {
    name: List<u8> = [0xa4, 0x75, 0xb7, '|']
    day = concat([name, "|1|900\n", name, "|2|900\n"])
    described = `{"delimiter": "|", "records": [{"role": "detail", "cells": 3, "amount": "3"}]}`
    expect split_day(day, described, "--max-value 1000")
      == stopped(1, "day.txt: line 1: the line has 4 cells, but should have 3")
  })
}
