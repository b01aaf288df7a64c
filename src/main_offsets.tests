// Splitting and joining balanced files.
import server/scenarios { CommandResult, read_file, run_command, write_file }
import ./main { check_day, split_day, stopped, with_tool }
import ./samples { as_lines, file_funded_json, funded_json }

const required_json: Str = `
  {"delimiter": ",", "records": [
    {"role": "batch_header", "match": {"1": ["B"]}, "cells": 2,
     "controls": [{"at": "2", "holds": "sequence"}]},
    {"name": "funding", "role": "detail", "match": {"1": ["D"], "2": ["OFFSET"]}, "cells": 3, "amount": "3",
     "controls": [{"at": "3", "holds": "offset", "of": ["credit"], "within": "batch", "required": true}]},
    {"name": "credit", "role": "detail", "match": {"1": ["C"]}, "cells": 3, "amount": "3"},
    {"name": "debit", "role": "detail", "match": {"1": ["D"]}, "cells": 4, "amount": "3"},
    {"role": "batch_trailer", "match": {"1": ["T"]}, "cells": 2, "controls": [
      {"at": "2", "holds": "count", "of": ["detail"]}]}]}
  `

const net_required_json: Str = `
  {"delimiter": ",", "records": [
    {"name": "credit", "role": "detail", "match": {"1": ["C"]}, "amount": "2"},
    {"name": "debit", "role": "detail", "match": {"1": ["D"]}, "amount": "2"},
    {"name": "funding", "role": "detail", "match": {"1": ["O"]}, "amount": "2", "controls": [
      {"at": "2", "holds": "offset", "of": ["credit"], "minus": ["debit"], "required": true}]},
    {"role": "file_trailer", "match": {"1": ["T"]}, "controls": [
      {"at": "2", "holds": "count", "of": ["detail"]}]}]}
  `

const seven_wages: List<Text> = [
  "101 091000019 1234567892701060930A094101FIRST BANK             ACME LTD",
  "5200ACME LTD                            1123456789PPDPAYROLL         270107   1091000010000001",
  "622144272509611178002        00001010251              EMPLOYEE                0091000010000001",
  "622909925047861425548        00001020502              EMPLOYEE                0091000010000002",
  "62282009675367760436         00001030753              EMPLOYEE                0091000010000003",
  "622273878287126614242        00001041004              EMPLOYEE                0091000010000004",
  "622531969374817077201        00001051255              EMPLOYEE                0091000010000005",
  "622482637352507069464        00001061506              EMPLOYEE                0091000010000006",
  "622699642630407608741        00001071757              EMPLOYEE                0091000010000007",
  "627846885253225437259        00007287008              OFFSET                  0091000010000008",
  "820000000804709307170000007287000000007287001123456789                         091000010000001",
  "9000001000002000000080470930717000000728700000000728700",
]

// The transaction code and the amount of each offset in an ACH file.
fn offsets_in(name: Str) -> List<Text> {
  text = read_file(name) else panic("the split wrote that part")
  text.lines().filter(line => line.contains("OFFSET")).map(line => "{line[1..3]} {line[29..39]}")
}

test "each part gets its share of its batch's offset" with scenarios {
  with_tool(() => {
    day = as_lines("B,1 P,50 P,40 P,30 O,120 T,4")
    expect split_day(day, funded_json, "--max-records 5") == CommandResult {
      stdout: "day-001.txt: 5 records, 23 bytes, value 180\nday-002.txt: 4 records, 18 bytes, value 60\n",
    }

    expect read_file("out/day-001.txt") == as_lines("B,1 P,50 P,40 O,90 T,3")
    expect read_file("out/day-002.txt") == as_lines("B,1 P,30 O,30 T,2")
  })
}

test "a file's offset brings its addenda and its batch, and is joined as one" with scenarios {
  with_tool(() => {
    day = as_lines("B,1 P,50 P,40 T,2 B,2 P,30 P,70 T,2 B,3 O,190 A,bank T,1")
    expect split_day(day, file_funded_json(), "--max-value 200") == CommandResult {
      stdout: "day-001.txt: 8 records, 38 bytes, value 180\nday-002.txt: 8 records, 39 bytes, value 200\n",
    }

    expect read_file("out/day-001.txt") == as_lines("B,1 P,50 P,40 T,2 B,2 O,90 A,bank T,1")
    expect run_command("join out --out back.txt")
      == CommandResult { stdout: "back.txt: 12 records, 57 bytes, value 380\n" }
    expect read_file("back.txt") == day
  })
}

test "a share of zero gets no copy, and nor does a batch that had no offset" with scenarios {
  with_tool(() => {
    day = as_lines("B,1 P,50 R,50 P,30 P,20 O,50 T,5 B,2 P,7 P,8 P,9 T,3")
    expect split_day(day, funded_json, "--max-records 5").stdout == """
      day-001.txt: 4 records, 18 bytes, value 100
      day-002.txt: 5 records, 23 bytes, value 100
      day-003.txt: 5 records, 20 bytes, value 24

      """
    expect read_file("out/day-002.txt") == as_lines("B,1 P,30 P,20 O,50 T,3")
  })
}

test "a negative share, a detail with no room for its copy and a wrong offset are refused"
    with scenarios {
  with_tool(() => {
    start = "day.txt can't be split:"
    expect split_day(as_lines("B,1 P,50 P,40 R,30 O,60 T,4"), funded_json, "--max-records 5")
      == stopped(3, "{start} part 2 would have a negative share, -30, of the offset on line 5")
    expect split_day(as_lines("B,1 P,20 P,60 O,80 T,3"), funded_json, "--max-value 100") == stopped(
      3,
      "{start} a part with only line 3 would have a value of 120, and the limit is 100",
    )
    wrong = stopped(1, "day.txt: line 4: the offset is 91, but its details come to 90")
    day = as_lines("B,1 P,50 P,40 O,91 T,3")
    expect split_day(day, funded_json, "--max-records 5") == wrong
    expect check_day(day, funded_json) == wrong
    expect read_file("out/day-001.txt") is none
  })
}

test "a batch has to have a required offset, unless there's nothing to fund" with scenarios {
  with_tool(() => {
    misspelled = as_lines("B,1 C,Ann,50 C,Bo,40 D,Offset,90, T,3")
    expect split_day(misspelled, required_json, "--max-value 100") == stopped(
      1,
      `day.txt: line 1: the batch lacks the offset "funding", which is required for 90`,
    )
    day = "B,1\nC,\"Lee, Bo\",50\nC,Ann,40\nD,OFFSET,90\nT,3\nB,2\nD,Cy,7,\nT,1\n"
    expect split_day(day, required_json, "--max-value 100") == CommandResult {
      stdout: "day-001.txt: 4 records, 35 bytes, value 100\nday-002.txt: 7 records, 45 bytes, value 87\n",
    }
  })
}

test "a split is refused if a part would lack a required offset" with scenarios {
  with_tool(() => {
    options = "--max-records 2{each("", " --dry-run")}"
    expect split_day(as_lines("C,50 D,50 T,2"), net_required_json, options) == stopped(
      3,
      `day.txt can't be split: line 1 of part 1 wouldn't read back: the file lacks the offset "funding", which is required for 50`,
    )
    expect read_file("out/day-001.txt") is none
  })
}

test "in the balanced ACH example, a debit offsets the credits and a credit the debits"
    with scenarios {
  with_tool(() => {
    write_file("pay.ach", samples.balanced())
    write_file("ach.json", samples.balanced_json())
    expect run_command("split pay.ach --layout ach.json --out out --max-value 6000").exit_code == 0
    expect offsets_in("out/pay-001.ach") == ["27 0000295050"]
    expect offsets_in("out/pay-002.ach") == ["27 0000174000", "22 0000095000"]
    expect run_command("join out --out back.ach").exit_code == 0
    expect read_file("back.ach") == samples.balanced()
  })
}

test "a copy counts toward an ACH part's blocks" with scenarios {
  with_tool(() => {
    lines = seven_wages + List.filled(8, "9".repeat(94))
    write_file("pay.ach", lines.map(line => "{line.pad_end(94)}\n").join(""))
    write_file("ach.json", samples.balanced_json())
    expect run_command("split pay.ach --layout ach.json --out out --max-bytes 950").stdout == """
      pay-001.ach: 10 records, 950 bytes, value 10307.50
      pay-002.ach: 10 records, 950 bytes, value 4266.50

      """
    expect offsets_in("out/pay-001.ach") == ["27 0000515375"]
    expect offsets_in("out/pay-002.ach") == ["27 0000213325"]
  })
}

test "a balanced ACH file whose offset is misspelled isn't split" with scenarios {
  with_tool(() => {
    day = samples.balanced().replace("OFFSET", "Offset")
    expect split_day(day, samples.balanced_json(), "--max-value 6000.00") == stopped(
      1,
      `day.txt: line 2: the batch lacks the offset "debit offset", which is required for 4690.50`,
    )
    expect read_file("out/day-001.txt") is none
  })
}
