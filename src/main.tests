// These tests run the real main on a simulated machine.
import server/scenarios { CommandResult, run_command, write_file }
import ./samples { changed, payments, payments_json }

fn with_tool(scene: fn()) {
  csv = payments()
  json = payments_json()
  scenarios.run(main, autostart: false, files: [("pay.csv", csv), ("pay.json", json)], scene)
}

fn stopped(exit_code: u8, message: Str) -> CommandResult {
  CommandResult { exit_code, stderr: "batchsplit: {message}\n" }
}

test "check reports a file's size, or its first problem" with scenarios {
  with_tool(() => {
    expect run_command("check pay.csv --layout pay.json")
      == CommandResult { stdout: "pay.csv: 13 records, 265 bytes, value 3996.24\n" }
    write_file("bad.csv", changed(payments(), "NOTE", "MEMO"))
    expect run_command("check bad.csv --layout pay.json")
      == stopped(1, "bad.csv: line 5: no record in the layout matches the line")
  })
}

test "a missing file or a bad layout exits with 2" with scenarios {
  with_tool(() => {
    expect run_command("check x --layout pay.json") == stopped(2, "x: no such file or folder")
    write_file("bad.json", `{"records": []}`)
    expect run_command("check pay.csv --layout bad.json")
      == stopped(2, "bad.json: no record has the role detail")
  })
}
