// These tests run the real main on a simulated machine. This file has the helpers, and the tests of
// each command's everyday use. Each main_*.tests file takes one subject further.
import server/scenarios { CommandResult, main_host, read_file, run_command, write_file }
import ./samples { changed, payments, payments_json }

pub const split_pay: Str = "split pay.csv --layout pay.json --out out"

pub const two_parts: Str = """
  pay-001.csv: 10 records, 204 bytes, value 3101.00
  pay-002.csv: 9 records, 169 bytes, value 895.24

  """

pub fn with_tool(scene: fn()) {
  csv = payments()
  described = payments_json()
  scenarios.run(main, autostart: false, files: [("pay.csv", csv), ("pay.json", described)], scene)
}

pub fn stopped(exit_code: u8, message: Str) -> CommandResult {
  CommandResult { exit_code, stderr: "batchsplit: {message}\n" }
}

fn write_day(text: [u8], described: Str) {
  write_file("day.txt", text)
  write_file("day.json", described)
}

pub fn check_day(text: [u8], described: Str) -> CommandResult {
  write_day(text, described)
  run_command("check day.txt --layout day.json")
}

pub fn split_day(text: [u8], described: Str, options: Str) -> CommandResult {
  write_day(text, described)
  run_command("split day.txt --layout day.json --out out {options}")
}

// The name, identity, size and time of all that's in the working folder.
pub fn everything() -> List<(Text, io.Stat)> {
  main_host().run_function(() => io.walk(".", _ => true).map(entry => (entry.name, entry.stat)))
}

test "check reports a file's size, or its first problem" with scenarios {
  with_tool(() => {
    expect run_command("check pay.csv --layout pay.json")
      == CommandResult { stdout: "pay.csv: 13 records, 265 bytes, value 3996.24\n" }
    write_file("bad.csv", changed(payments(), "NOTE", "MEMO"))
    expect run_command("check bad.csv --layout pay.json")
      == stopped(1, "bad.csv: line 5: no record in the layout matches the line")
  })
}

test "a missing file or a bad layout exits with 2" with scenarios {
  with_tool(() => {
    expect run_command("check x --layout pay.json") == stopped(2, "x: no such file or folder")
    write_file("bad.json", `{"records": []}`)
    expect run_command("check pay.csv --layout bad.json")
      == stopped(2, "bad.json: no record has the role detail")
  })
}

test "split writes the parts, and lists them" with scenarios {
  with_tool(() => {
    expect run_command("{split_pay} --max-records 10") == CommandResult { stdout: two_parts }
    expect read_file("out/manifest.json") is some(text) and text.contains(`"name": "pay-002.csv"`)
    expect read_file("out/pay-002.csv") == """
      FILE,Acme Ltd,2027-01-06,42
      BATCH,1,Wages
      PAY,1,Cy,800.00
      TOTAL,1,1,800.00
      BATCH,2,Suppliers
      PAY,2,Bolts & Co,75.25
      PAY,3,Paper Inc,19.99
      TOTAL,2,2,95.24
      END,2,9,895.24

      """
  })
}

test "a dry run writes nothing" with scenarios {
  with_tool(() => {
    expect run_command("{split_pay} --max-records 10 --dry-run").stdout == two_parts
    expect read_file("out/pay-001.csv") is none
  })
}

test "a refusal says which lines don't fit, and writes nothing" with scenarios {
  with_tool(() => {
    start = "pay.csv can't be split: a part with only"
    expect run_command("{split_pay} --max-value 1199.99")
      == stopped(3, "{start} line 3 would have a value of 1200.00, and the limit is 1199.99")
    expect run_command("{split_pay} --max-bytes 150") == stopped(
      3,
      "{start} lines 4, 5, 10, which travel together, would have 181 bytes, and the limit is 150",
    )
    expect read_file("out/pay-001.csv") is none
  })
}

test "an original with a wrong total isn't split" with scenarios {
  with_tool(() => {
    write_file("pay.csv", changed(payments(), "2095.24", "2095.25"))
    expect run_command("{split_pay} --max-records 10")
      == stopped(1, `pay.csv: line 13: field 4 is "2095.25", but should be "2095.24"`)
    expect read_file("out/pay-001.csv") is none
  })
}

test "the limits have to make sense" with scenarios {
  with_tool(() => {
    expect run_command(split_pay)
      == stopped(2, "give at least one of --max-records, --max-bytes and --max-value")
    expect run_command("{split_pay} --max-value={each("1.234", "-1", "lots")}")
      == stopped(2, "--max-value must be an amount such as 2500.00")
    expect run_command("{split_pay} --max-records 0").exit_code == 2
  })
}

test "a part may reach each limit that's given, and is never one over it" with scenarios {
  with_tool(() => {
    write_file("pay.ach", samples.payroll())
    write_file("ach.json", samples.ach_json())

    // This layout's decimal point is implied, but that of --max-value is still written.
    (option, whole, less) =
      each(("records", "20", "19"), ("bytes", "1900", "1899"), ("value", "5640.50", "5640.49"))
    command = "split pay.ach --layout ach.json --out out --dry-run --max-{option}"
    expect run_command("{command} {whole}").stdout
      == "pay-001.ach: 20 records, 1,900 bytes, value 5640.50\n"
    expect run_command("{command} {less}").stdout.lines().size == 2
  })
}

test "join gives back the original, and never overwrites a file" with scenarios {
  with_tool(() => {
    _ = run_command("{split_pay} --max-records 9")
    expect run_command("join out --out back.csv")
      == CommandResult { stdout: "back.csv: 13 records, 265 bytes, value 3996.24\n" }
    expect read_file("back.csv") == payments()
    write_file("back.csv", "mine")
    expect run_command("join out --out back.csv") == stopped(4, "back.csv: it already exists")
    expect read_file("back.csv") == "mine"
  })
}
