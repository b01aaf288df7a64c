// Splitting with and without --line-ending.
import io
import server/scenarios { CommandResult, main_host, read_file, run_command }
import ./main { everything, split_day, split_pay, stopped, with_tool }
import ./samples { as_lines, funded_json }

const mixed_day: Str = "B,1\r\nP,50\nP,40\r\nP,30\nT,3"

const blocked_json: Str = `
  {"record_length": 6, "blocks": {"records": 5, "filler": "9"}, "records": [
    {"role": "file_header", "match": {"1": ["H"]}},
    {"role": "detail", "match": {"1": ["D"]}, "amount": "2-6"},
    {"role": "file_trailer", "match": {"1": ["T"]}, "controls": [
      {"at": "2-6", "holds": "sum", "of": ["detail"]}]}]}
  `

const blocked_day: Str = "HACME \nD00050\nD00040\nT00090\n999999\n"

fn as_crlf_lines(words: Str) -> Text { as_lines(words).replace("\n", "\r\n") }

test "without --line-ending, each line keeps its own" with scenarios {
  with_tool(() => {
    expect split_day(mixed_day, funded_json, "--max-records 4") == CommandResult {
      stdout: "day-001.txt: 4 records, 19 bytes, value 90\nday-002.txt: 3 records, 13 bytes, value 30\n",
    }

    expect read_file("out/day-001.txt") == "B,1\r\nP,50\nP,40\r\nT,2"
  })
}

test "--line-ending ends every line that way, and join still gives back the original"
    with scenarios {
  with_tool(() => {
    day = each("B,1\nP,50\nP,40\nP,30\nT,3\n", mixed_day)
    expect split_day(day, funded_json, "--max-records 4 --line-ending crlf") == CommandResult {
      stdout: "day-001.txt: 4 records, 22 bytes, value 90\nday-002.txt: 3 records, 16 bytes, value 30\n",
    }

    expect read_file("out/day-001.txt") == as_crlf_lines("B,1 P,50 P,40 T,2")
    expect read_file("out/day-002.txt") == as_crlf_lines("B,1 P,30 T,1")
    expect run_command("check out/day-001.txt --layout day.json")
      == CommandResult { stdout: "out/day-001.txt: 4 records, 22 bytes, value 90\n" }
    expect run_command("join out --out back.txt")
      == CommandResult { stdout: "back.txt: 5 records, {day.size} bytes, value 120\n" }
    expect read_file("back.txt") == day
  })
}

test "copies of an offset and its addenda are converted too" with scenarios {
  with_tool(() => {
    day = as_crlf_lines("B,1 P,50 P,40 P,30 O,120 A,bank T,4")
    expect split_day(day, funded_json, "--max-value 200 --line-ending lf") == CommandResult {
      stdout: "day-001.txt: 6 records, 30 bytes, value 180\nday-002.txt: 5 records, 25 bytes, value 60\n",
    }

    expect read_file("out/day-001.txt") == as_lines("B,1 P,50 P,40 O,90 A,bank T,3")
    expect read_file("out/day-002.txt") == as_lines("B,1 P,30 O,30 A,bank T,2")
    expect run_command("join out --out back.txt").exit_code == 0
    expect read_file("back.txt") == day
  })
}

test "a file that fits in one part is converted with its filler, and keeps its byte-order mark"
    with scenarios {
  with_tool(() => {
    day = "\u{feff}{blocked_day}"
    expect split_day(day, blocked_json, "--max-records 10 --line-ending crlf")
      == CommandResult { stdout: "day-001.txt: 5 records, 43 bytes, value 90\n" }
    expect read_file("out/day-001.txt") == day.replace("\n", "\r\n")
    expect run_command("join out --out back.txt").exit_code == 0
    expect read_file("back.txt") == day
  })
}

test "a dry run lists the converted sizes, and writes nothing" with scenarios {
  with_tool(() => {
    expect split_day(blocked_day, blocked_json, "--max-value 60 --line-ending crlf --dry-run")
      == CommandResult {
        stdout: "day-001.txt: 5 records, 40 bytes, value 50\nday-002.txt: 5 records, 40 bytes, value 40\n",
      }

    expect not main_host().run_function(() => io.exists("out"))
  })
}

test "--max-bytes applies to the converted parts" with scenarios {
  with_tool(() => {
    // This has 23 bytes with LF, and 28 with CR LF.
    words = "B,1 P,50 P,40 P,30 T,3"
    expect split_day(
      as_lines(words),
      funded_json,
      "--max-bytes 27 --line-ending crlf --dry-run",
    ).stdout
      == "day-001.txt: 4 records, 22 bytes, value 90\nday-002.txt: 3 records, 16 bytes, value 30\n"
    expect split_day(
      as_crlf_lines(words),
      funded_json,
      "--max-bytes 23 --line-ending lf --dry-run",
    ).stdout == "day-001.txt: 5 records, 23 bytes, value 120\n"
    expect split_day(as_lines(words), funded_json, "--max-bytes 15 --line-ending crlf") == stopped(
      3,
      "day.txt can't be split: a part with only line 2 would have 16 bytes, and the limit is 15",
    )
  })
}

test "--line-ending is lf or crlf, only split takes it, and it isn't a limit" with scenarios {
  with_tool(() => {
    _ = run_command("{split_pay} --max-records 10")
    before = everything()
    split_new = "split pay.csv --layout pay.json --out new"
    wrong = run_command(
      each(
        "{split_new} --max-records 10 --line-ending{each(" cr", " missing", " LF", "=", "")}",
        "check pay.csv --layout pay.json --line-ending lf",
        "join out --out new --line-ending lf",
      )
    )
    expect wrong.exit_code == 2 and wrong.stdout == "" and wrong.stderr.contains("--line-ending")
    expect run_command("{split_new} --line-ending lf")
      == stopped(2, "give at least one of --max-records, --max-bytes and --max-value")
    expect everything() == before
    expect run_command("split --help").stdout
      .contains("--line-ending NAME  end every line of every part this way (one of lf, crlf)")
  })
}
