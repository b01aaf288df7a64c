// These tests run the real main on a simulated machine.
import file_details
import server/scenarios {
  CommandResult, check_all_or_nothing, check_concurrent, main_host, read_file, run_command,
  write_file,
}
import ./samples {
  as_lines, changed, file_funded_json, funded_json, net_json, payments, payments_json,
}

fn with_tool(scene: fn()) {
  csv = payments()
  described = payments_json()
  scenarios.run(main, autostart: false, files: [("pay.csv", csv), ("pay.json", described)], scene)
}

fn stopped(exit_code: u8, message: Str) -> CommandResult {
  CommandResult { exit_code, stderr: "batchsplit: {message}\n" }
}

fn write_day(text: [u8], described: Str) {
  write_file("day.txt", text)
  write_file("day.json", described)
}

fn check_day(text: [u8], described: Str) -> CommandResult {
  write_day(text, described)
  run_command("check day.txt --layout day.json")
}

fn split_day(text: [u8], described: Str, options: Str) -> CommandResult {
  write_day(text, described)
  run_command("split day.txt --layout day.json --out out {options}")
}

test "check reports a file's size, or its first problem" with scenarios {
  with_tool(() => {
    expect run_command("check pay.csv --layout pay.json")
      == CommandResult { stdout: "pay.csv: 13 records, 265 bytes, value 3996.24\n" }
    write_file("bad.csv", changed(payments(), "NOTE", "MEMO"))
    expect run_command("check bad.csv --layout pay.json")
      == stopped(1, "bad.csv: line 5: no record in the layout matches the line")
  })
}

test "a missing file or a bad layout exits with 2" with scenarios {
  with_tool(() => {
    expect run_command("check x --layout pay.json") == stopped(2, "x: no such file or folder")
    write_file("bad.json", `{"records": []}`)
    expect run_command("check pay.csv --layout bad.json")
      == stopped(2, "bad.json: no record has the role detail")
  })
}

const split_pay: Str = "split pay.csv --layout pay.json --out out"

const two_parts: Str = """
  pay-001.csv: 10 records, 204 bytes, value 3101.00
  pay-002.csv: 9 records, 169 bytes, value 895.24

  """

test "split writes the parts, and lists them" with scenarios {
  with_tool(() => {
    expect run_command("{split_pay} --max-records 10") == CommandResult { stdout: two_parts }
    expect read_file("out/manifest.json") is some(text) and text.contains(`"name": "pay-002.csv"`)
    expect read_file("out/pay-002.csv") == """
      FILE,Acme Ltd,2027-01-06,42
      BATCH,1,Wages
      PAY,1,Cy,800.00
      TOTAL,1,1,800.00
      BATCH,2,Suppliers
      PAY,2,Bolts & Co,75.25
      PAY,3,Paper Inc,19.99
      TOTAL,2,2,95.24
      END,2,9,895.24

      """
  })
}

test "a dry run writes nothing" with scenarios {
  with_tool(() => {
    expect run_command("{split_pay} --max-records 10 --dry-run").stdout == two_parts
    expect read_file("out/pay-001.csv") is none
  })
}

test "a refusal says which lines don't fit, and writes nothing" with scenarios {
  with_tool(() => {
    start = "pay.csv can't be split: a part with only"
    expect run_command("{split_pay} --max-value 1199.99")
      == stopped(3, "{start} line 3 would have a value of 1200.00, and the limit is 1199.99")
    expect run_command("{split_pay} --max-bytes 150") == stopped(
      3,
      "{start} lines 4, 5, 10, which travel together, would have 181 bytes, and the limit is 150",
    )
    expect read_file("out/pay-001.csv") is none
  })
}

test "an original with a wrong total isn't split" with scenarios {
  with_tool(() => {
    write_file("pay.csv", changed(payments(), "2095.24", "2095.25"))
    expect run_command("{split_pay} --max-records 10")
      == stopped(1, `pay.csv: line 13: field 4 is "2095.25", but should be "2095.24"`)
    expect read_file("out/pay-001.csv") is none
  })
}

test "the limits have to make sense" with scenarios {
  with_tool(() => {
    expect run_command(split_pay)
      == stopped(2, "give at least one of --max-records, --max-bytes and --max-value")
    expect run_command("{split_pay} --max-value={each("1.234", "-1", "lots")}")
      == stopped(2, "--max-value must be an amount such as 2500.00")
    expect run_command("{split_pay} --max-records 0").exit_code == 2
  })
}

test "a part may reach each limit that's given, and is never one over it" with scenarios {
  with_tool(() => {
    write_file("pay.ach", samples.payroll())
    write_file("ach.json", samples.ach_json())

    // This layout's decimal point is implied, but that of --max-value is still written.
    (option, whole, less) =
      each(("records", "20", "19"), ("bytes", "1900", "1899"), ("value", "5640.50", "5640.49"))
    command = "split pay.ach --layout ach.json --out out --dry-run --max-{option}"
    expect run_command("{command} {whole}").stdout
      == "pay-001.ach: 20 records, 1,900 bytes, value 5640.50\n"
    expect run_command("{command} {less}").stdout.lines().size == 2
  })
}

test "a folder that has files in it is left alone" with scenarios {
  with_tool(() => {
    _ = run_command("{split_pay} --max-records 10")
    before = read_file("out/pay-001.csv")
    expect run_command("{split_pay} --max-records 13") == stopped(4, "out: it already exists")
    expect read_file("out/pay-001.csv") == before
  })
}

test "join gives back the original, and never overwrites a file" with scenarios {
  with_tool(() => {
    _ = run_command("{split_pay} --max-records 9")
    expect run_command("join out --out back.csv")
      == CommandResult { stdout: "back.csv: 13 records, 265 bytes, value 3996.24\n" }
    expect read_file("back.csv") == payments()
    write_file("back.csv", "mine")
    expect run_command("join out --out back.csv") == stopped(4, "back.csv: it already exists")
    expect read_file("back.csv") == "mine"
  })
}

test "join writes nothing if a part or the manifest is damaged" with scenarios {
  with_tool(() => {
    _ = run_command("{split_pay} --max-records 9")
    listing = read_file("out/manifest.json") else panic("a split writes a manifest")
    write_file("out/pay-002.csv", "")
    expect run_command("join out --out back.csv")
      == stopped(1, "out: pay-002.csv has changed since it was written")
    write_file("out/manifest.json", changed(listing, "pay-002", "gone"))
    expect run_command("join out --out back.csv")
      == stopped(1, "out/gone.csv: no such file or folder")
    write_file("out/manifest.json", listing[..100])
    expect run_command("join out --out back.csv").exit_code == 1
    expect read_file("back.csv") is none
  })
}

test "a manifest can't name a file outside its folder" with scenarios {
  with_tool(() => {
    _ = run_command("{split_pay} --max-records 13")
    listing = read_file("out/manifest.json") else panic("a split writes a manifest")
    write_file("out/manifest.json", changed(listing, "pay-001", "../pay"))
    expect run_command("join out --out back.csv").exit_code == 2
  })
}

test "whatever fails, a split leaves all of its files or none" with scenarios {
  with_tool(() => check_all_or_nothing("{split_pay} --max-records 10"))
}

test "whatever fails, a join leaves the whole original or nothing" with scenarios {
  with_tool(() => {
    _ = run_command("{split_pay} --max-records 10")
    check_all_or_nothing("join out --out back.csv")
  })
}

test "two splits into one folder don't mix their parts" with scenarios {
  with_tool(() => {
    check_concurrent("{split_pay} --max-records 10", "{split_pay} --max-records 9", busy: ["busy"])
  })
}

fn set_mode(path: Path, mode: Int) {
  main_host().run_function(() => {
    file_details.chmod(path, mode)
    io.sync(path)  // Otherwise a power cut could undo it.
  })
}

fn mode_of(path: Path) -> Int? {
  main_host().run_function(() => file_details.metadata(path, false)?.mode)
}

test "a private file's parts, manifest and rejoined copy are for its owner alone" with scenarios {
  with_tool(() => {
    set_mode("pay.csv", each(0o600, 0o640))
    expect run_command("{split_pay} --max-records 10") == CommandResult { stdout: two_parts }
    expect mode_of("out") == 0o700 and mode_of("out/manifest.json") == 0o600
    expect mode_of("out/pay-001.csv") == 0o600 and mode_of("out/pay-002.csv") == 0o600
    expect run_command("join out --out back.csv").exit_code == 0
    expect mode_of("back.csv") == 0o600
  })
}

// Any mode that lets the owner read.
type Mode = Int where 0o400 <= it <= 0o777

fn lets_everyone_read(mode: Int) -> Bool { [mode / 64, mode / 8, mode].all(who => who % 8 >= 4) }

test "a split's output is private just if the original is" (
  original: Mode,
  described: Mode,
  is_linked: Bool,
) with scenarios {
  with_tool(() => {
    set_mode("pay.csv", original)
    set_mode("pay.json", described)
    main_host().run_function(() => file_details.make_symlink("pay.csv", "pay.lnk"))
    name = if is_linked { "pay.lnk" } else { "pay.csv" }
    expect run_command("split {name} --layout pay.json --out out --max-records 10").exit_code == 0
    modes = main_host().run_function(() => io.list_names("out")).map(file => mode_of("out/{file}"))
    expect modes.size == 3
    expect modes.all(mode => mode == if lets_everyone_read(original) { 0o644 } else { 0o600 })
  })
}

test "a joined file is private just if the manifest or a part is" (mode: Mode) with scenarios {
  with_tool(() => {
    _ = run_command("{split_pay} --max-records 10")
    set_mode("out/{each("manifest.json", "pay-001.csv", "pay-002.csv")}", mode)
    expect run_command("join out --out back.csv").exit_code == 0
    expect mode_of("back.csv") == if lets_everyone_read(mode) { 0o644 } else { 0o600 }
  })
}

test "wherever a command is stopped, nobody else can read what it has written" with scenarios {
  with_tool(() => {
    set_mode("pay.csv", 0o600)
    _ = run_command("{split_pay} --max-records 10")
    command = each("split pay.csv --layout pay.json --max-records 9", "join out")
    simulate(() => { _ = run_command("{command} --out new") })
    for name in main_host().edit_disk(disk => disk.files.keys()) {
      if name != "pay.json" { expect mode_of(system.any_path(name)) == 0o600 }
    }
  })
}

test "a split is refused if a part would be negative where the layout forbids it" with scenarios {
  with_tool(() => {
    options = "--max-records 3{each("", " --dry-run")}"
    expect split_day(as_lines("P050 P040 R030 T060"), net_json, options) == stopped(
      3,
      `day.txt can't be split: line 2 of part 2 wouldn't read back: field 2-4 is "-30", but can't be negative`,
    )
    expect read_file("out/day-001.txt") is none
  })
}

test "a sum that's never negative may be zero" with scenarios {
  with_tool(() => {
    day = as_lines("P050 R050 P040 R030 T010")
    expect split_day(day, net_json, "--max-records 3") == CommandResult {
      stdout: "day-001.txt: 3 records, 15 bytes, value 100\nday-002.txt: 3 records, 15 bytes, value 70\n",
    }

    expect read_file("out/day-001.txt") == "P050\nR050\nT000\n"
    expect read_file("out/day-002.txt") == "P040\nR030\nT010\n"
  })
}

test "an original is invalid if it's negative where the layout forbids it" with scenarios {
  with_tool(() => {
    day = as_lines(each("P010 R030 T-20", "P050 R030 T-20"))
    wrong = stopped(1, `day.txt: line 3: field 2-4 is "-20", but can't be negative`)
    expect check_day(day, net_json) == wrong
    expect split_day(day, net_json, "--max-records 3") == wrong
  })
}

test "an empty folder is left alone, and so is the working folder" with scenarios {
  with_tool(() => {
    main_host().run_function(() => io.make_folders("upload"))
    before = main_host().run_function(() => io.stat("upload"))
    out = each("upload", ".")
    expect run_command("split pay.csv --layout pay.json --out {out} --max-records 10")
      == stopped(4, "{out}: it already exists")
    expect main_host().run_function(() => io.stat("upload")) == before
  })
}

// Makes every kind of thing that --out could name, and returns a name for each.
fn make_taken_names() -> List<Text> {
  main_host().run_function(() => {
    io.make_folders("empty")
    io.make_folders("full/inner")
    io.save("file", "mine")
    file_details.make_pipe("pipe", 0o644)
    file_details.make_symlink("empty", "to-folder")
    file_details.make_symlink("file", "to-file")
    file_details.make_symlink("nothing", "to-nothing")
  })

  names: List<Text> = ["empty", "full", "file", "pipe", "to-folder", "to-file", "to-nothing"]
  names + names.map(name => "{name}/") + [".", "..", "/", "empty/.", "full/inner/..", "./empty"]
}

// The name, identity, size and time of all that's in the working folder.
fn everything() -> List<(Text, io.Stat)> {
  main_host().run_function(() => io.walk(".", _ => true).map(entry => (entry.name, entry.stat)))
}

test "an --out that exists in any form is refused, and nothing is touched" with scenarios {
  with_tool(() => {
    _ = run_command("{split_pay} --max-records 10")
    names = make_taken_names()
    before = everything()
    command = each("split pay.csv --layout pay.json --max-records 10", "join out")
    for name in names {
      expect run_command("{command} --out {name}") == stopped(4, "{name}: it already exists")
      expect everything() == before
    }
  })
}

test "a dry run fails if --out exists, or if the folder above it doesn't" with scenarios {
  with_tool(() => {
    write_file("parts/old.txt", "old\n")
    command = "split pay.csv --layout pay.json --max-records 10 --dry-run"
    expect run_command("{command} --out parts") == stopped(4, "parts: it already exists")
    expect run_command("{command} --out no/parts") == stopped(4, "no/parts: no such file or folder")
    expect run_command("{command} --out parts/new/") == CommandResult { stdout: two_parts }
  })
}

test "a dry run ends just as the split does, and writes nothing" with scenarios {
  with_tool(() => {
    taken = make_taken_names()
    ends: List<Text> = ["", "/", "/new", "/new/", "/new/deeper", "/.", "/.."]
    out = "{each(taken.filter(name => not name.has('/') and name != "..") + ["new"])}{each(ends)}"

    // With 8 records, the split is refused wherever it would go.
    command = "split pay.csv --layout pay.json --out {out} --max-records {each(10, 8)}"
    before = everything()
    dry = run_command("{command} --dry-run")
    expect everything() == before
    expect dry == run_command(command)
  })
}

// This was written before `join` checked any figures.
const day_manifest: Str = `
  {"original": {"name": "day.txt", "records": 4, "bytes": 20, "amount": "120", "value": "120",
      "sha256": "e72f943dbe32010018a3f197a9b3fc6ac8549c5fb1ab60a3f79a558c80121d8b"},
   "parts": [
    {"file": {"name": "day-001.txt", "records": 3, "bytes": 15, "amount": "90", "value": "90",
      "sha256": "9cd0198cc3d1f33a5c33dc8081ad721cc11c64bf36a84e0a07d606311278c1d6"},
     "lines": ["1-2", "4-4"], "restore": ["3:2:3:6"]},
    {"file": {"name": "day-002.txt", "records": 2, "bytes": 10, "amount": "30", "value": "30",
      "sha256": "78a79a47de3a36478f9cf0eefb41a039b09539191eb693bfb22f339efdb7f677"},
     "lines": ["3-4"], "restore": ["2:1:3:06"]}],
   "filler": ""}
  `

fn join_day(listing: Str) -> CommandResult {
  write_file("parts/day-001.txt", "P050\nP040\nT090\n")
  write_file("parts/day-002.txt", "R030\nT-30\n")
  write_file("parts/manifest.json", listing)
  run_command("join parts --out back.txt")
}

test "join prints the manifest's figures only if they're right" with scenarios {
  with_tool(() => {
    expect join_day(changed(day_manifest, `"records": 4`, `"records": 7`)) == stopped(
      1,
      "parts: the manifest lists 7 records and 20 bytes for day.txt, but it has 4 and 20",
    )
    expect join_day(changed(day_manifest, `"value": "120"`, `"value": "1"`))
      == stopped(1, "parts: the original's value in the manifest isn't the sum of the parts'")
    expect read_file("back.txt") is none
    expect join_day(day_manifest)
      == CommandResult { stdout: "back.txt: 4 records, 20 bytes, value 120\n" }
    expect read_file("back.txt") == "P050\nP040\nR030\nT060\n"
  })
}

test "each part gets its share of its batch's offset" with scenarios {
  with_tool(() => {
    day = as_lines("B,1 P,50 P,40 P,30 O,120 T,4")
    expect split_day(day, funded_json, "--max-records 5") == CommandResult {
      stdout: "day-001.txt: 5 records, 23 bytes, value 180\nday-002.txt: 4 records, 18 bytes, value 60\n",
    }

    expect read_file("out/day-001.txt") == as_lines("B,1 P,50 P,40 O,90 T,3")
    expect read_file("out/day-002.txt") == as_lines("B,1 P,30 O,30 T,2")
  })
}

test "a file's offset brings its addenda and its batch, and is joined as one" with scenarios {
  with_tool(() => {
    day = as_lines("B,1 P,50 P,40 T,2 B,2 P,30 P,70 T,2 B,3 O,190 A,bank T,1")
    expect split_day(day, file_funded_json(), "--max-value 200") == CommandResult {
      stdout: "day-001.txt: 8 records, 38 bytes, value 180\nday-002.txt: 8 records, 39 bytes, value 200\n",
    }

    expect read_file("out/day-001.txt") == as_lines("B,1 P,50 P,40 T,2 B,2 O,90 A,bank T,1")
    expect run_command("join out --out back.txt")
      == CommandResult { stdout: "back.txt: 12 records, 57 bytes, value 380\n" }
    expect read_file("back.txt") == day
  })
}

test "a share of zero gets no copy, and nor does a batch that had no offset" with scenarios {
  with_tool(() => {
    day = as_lines("B,1 P,50 R,50 P,30 P,20 O,50 T,5 B,2 P,7 P,8 P,9 T,3")
    expect split_day(day, funded_json, "--max-records 5").stdout == """
      day-001.txt: 4 records, 18 bytes, value 100
      day-002.txt: 5 records, 23 bytes, value 100
      day-003.txt: 5 records, 20 bytes, value 24

      """
    expect read_file("out/day-002.txt") == as_lines("B,1 P,30 P,20 O,50 T,3")
  })
}

test "a negative share, a detail with no room for its copy and a wrong offset are refused"
    with scenarios {
  with_tool(() => {
    start = "day.txt can't be split:"
    expect split_day(as_lines("B,1 P,50 P,40 R,30 O,60 T,4"), funded_json, "--max-records 5")
      == stopped(3, "{start} part 2 would have a negative share, -30, of the offset on line 5")
    expect split_day(as_lines("B,1 P,20 P,60 O,80 T,3"), funded_json, "--max-value 100") == stopped(
      3,
      "{start} a part with only line 3 would have a value of 120, and the limit is 100",
    )
    wrong = stopped(1, "day.txt: line 4: the offset is 91, but its details come to 90")
    day = as_lines("B,1 P,50 P,40 O,91 T,3")
    expect split_day(day, funded_json, "--max-records 5") == wrong
    expect check_day(day, funded_json) == wrong
    expect read_file("out/day-001.txt") is none
  })
}

// The transaction code and the amount of each offset in an ACH file.
fn offsets_in(name: Str) -> List<Text> {
  text = read_file(name) else panic("the split wrote that part")
  text.lines().filter(line => line.contains("OFFSET")).map(line => "{line[1..3]} {line[29..39]}")
}

test "in the balanced ACH example, a debit offsets the credits and a credit the debits"
    with scenarios {
  with_tool(() => {
    write_file("pay.ach", samples.balanced())
    write_file("ach.json", samples.balanced_json())
    expect run_command("split pay.ach --layout ach.json --out out --max-value 6000").exit_code == 0
    expect offsets_in("out/pay-001.ach") == ["27 0000295050"]
    expect offsets_in("out/pay-002.ach") == ["27 0000174000", "22 0000095000"]
    expect run_command("join out --out back.ach").exit_code == 0
    expect read_file("back.ach") == samples.balanced()
  })
}

const seven_wages: List<Text> = [
  "101 091000019 1234567892701060930A094101FIRST BANK             ACME LTD",
  "5200ACME LTD                            1123456789PPDPAYROLL         270107   1091000010000001",
  "622144272509611178002        00001010251              EMPLOYEE                0091000010000001",
  "622909925047861425548        00001020502              EMPLOYEE                0091000010000002",
  "62282009675367760436         00001030753              EMPLOYEE                0091000010000003",
  "622273878287126614242        00001041004              EMPLOYEE                0091000010000004",
  "622531969374817077201        00001051255              EMPLOYEE                0091000010000005",
  "622482637352507069464        00001061506              EMPLOYEE                0091000010000006",
  "622699642630407608741        00001071757              EMPLOYEE                0091000010000007",
  "627846885253225437259        00007287008              OFFSET                  0091000010000008",
  "820000000804709307170000007287000000007287001123456789                         091000010000001",
  "9000001000002000000080470930717000000728700000000728700",
]

test "a copy counts toward an ACH part's blocks" with scenarios {
  with_tool(() => {
    lines = seven_wages + List.filled(8, "9".repeat(94))
    write_file("pay.ach", lines.map(line => "{line.pad_end(94)}\n").join(""))
    write_file("ach.json", samples.balanced_json())
    expect run_command("split pay.ach --layout ach.json --out out --max-bytes 950").stdout == """
      pay-001.ach: 10 records, 950 bytes, value 10307.50
      pay-002.ach: 10 records, 950 bytes, value 4266.50

      """
    expect offsets_in("out/pay-001.ach") == ["27 0000515375"]
    expect offsets_in("out/pay-002.ach") == ["27 0000213325"]
  })
}

fn as_crlf_lines(words: Str) -> Text { as_lines(words).replace("\n", "\r\n") }

const mixed_day: Str = "B,1\r\nP,50\nP,40\r\nP,30\nT,3"

test "--line-ending ends every line that way, and join still gives back the original"
    with scenarios {
  with_tool(() => {
    day = each("B,1\nP,50\nP,40\nP,30\nT,3\n", mixed_day)
    expect split_day(day, funded_json, "--max-records 4 --line-ending crlf") == CommandResult {
      stdout: "day-001.txt: 4 records, 22 bytes, value 90\nday-002.txt: 3 records, 16 bytes, value 30\n",
    }

    expect read_file("out/day-001.txt") == as_crlf_lines("B,1 P,50 P,40 T,2")
    expect read_file("out/day-002.txt") == as_crlf_lines("B,1 P,30 T,1")
    expect run_command("check out/day-001.txt --layout day.json")
      == CommandResult { stdout: "out/day-001.txt: 4 records, 22 bytes, value 90\n" }
    expect run_command("join out --out back.txt")
      == CommandResult { stdout: "back.txt: 5 records, {day.size} bytes, value 120\n" }
    expect read_file("back.txt") == day
  })
}

test "without --line-ending, each line keeps its own" with scenarios {
  with_tool(() => {
    expect split_day(mixed_day, funded_json, "--max-records 4") == CommandResult {
      stdout: "day-001.txt: 4 records, 19 bytes, value 90\nday-002.txt: 3 records, 13 bytes, value 30\n",
    }

    expect read_file("out/day-001.txt") == "B,1\r\nP,50\nP,40\r\nT,2"
  })
}

test "copies of an offset and its addenda are converted too" with scenarios {
  with_tool(() => {
    day = as_crlf_lines("B,1 P,50 P,40 P,30 O,120 A,bank T,4")
    expect split_day(day, funded_json, "--max-value 200 --line-ending lf") == CommandResult {
      stdout: "day-001.txt: 6 records, 30 bytes, value 180\nday-002.txt: 5 records, 25 bytes, value 60\n",
    }

    expect read_file("out/day-001.txt") == as_lines("B,1 P,50 P,40 O,90 A,bank T,3")
    expect read_file("out/day-002.txt") == as_lines("B,1 P,30 O,30 A,bank T,2")
    expect run_command("join out --out back.txt").exit_code == 0
    expect read_file("back.txt") == day
  })
}

const blocked_json: Str = `
  {"record_length": 6, "blocks": {"records": 5, "filler": "9"}, "records": [
    {"role": "file_header", "match": {"1": ["H"]}},
    {"role": "detail", "match": {"1": ["D"]}, "amount": "2-6"},
    {"role": "file_trailer", "match": {"1": ["T"]}, "controls": [
      {"at": "2-6", "holds": "sum", "of": ["detail"]}]}]}
  `

const blocked_day: Str = "HACME \nD00050\nD00040\nT00090\n999999\n"

test "a file that fits in one part is converted with its filler, and keeps its byte-order mark"
    with scenarios {
  with_tool(() => {
    day = "\u{feff}{blocked_day}"
    expect split_day(day, blocked_json, "--max-records 10 --line-ending crlf")
      == CommandResult { stdout: "day-001.txt: 5 records, 43 bytes, value 90\n" }
    expect read_file("out/day-001.txt") == day.replace("\n", "\r\n")
    expect run_command("join out --out back.txt").exit_code == 0
    expect read_file("back.txt") == day
  })
}

test "a dry run lists the converted sizes, and writes nothing" with scenarios {
  with_tool(() => {
    expect split_day(blocked_day, blocked_json, "--max-value 60 --line-ending crlf --dry-run")
      == CommandResult {
        stdout: "day-001.txt: 5 records, 40 bytes, value 50\nday-002.txt: 5 records, 40 bytes, value 40\n",
      }

    expect not main_host().run_function(() => io.exists("out"))
  })
}

test "--max-bytes applies to the converted parts" with scenarios {
  with_tool(() => {
    // This has 23 bytes with LF, and 28 with CR LF.
    words = "B,1 P,50 P,40 P,30 T,3"
    expect split_day(
      as_lines(words),
      funded_json,
      "--max-bytes 27 --line-ending crlf --dry-run",
    ).stdout
      == "day-001.txt: 4 records, 22 bytes, value 90\nday-002.txt: 3 records, 16 bytes, value 30\n"
    expect split_day(
      as_crlf_lines(words),
      funded_json,
      "--max-bytes 23 --line-ending lf --dry-run",
    ).stdout == "day-001.txt: 5 records, 23 bytes, value 120\n"
    expect split_day(as_lines(words), funded_json, "--max-bytes 15 --line-ending crlf") == stopped(
      3,
      "day.txt can't be split: a part with only line 2 would have 16 bytes, and the limit is 15",
    )
  })
}

test "--line-ending is lf or crlf, only split takes it, and it isn't a limit" with scenarios {
  with_tool(() => {
    _ = run_command("{split_pay} --max-records 10")
    before = everything()
    split_new = "split pay.csv --layout pay.json --out new"
    wrong = run_command(
      each(
        "{split_new} --max-records 10 --line-ending{each(" cr", " missing", " LF", "=", "")}",
        "check pay.csv --layout pay.json --line-ending lf",
        "join out --out new --line-ending lf",
      )
    )
    expect wrong.exit_code == 2 and wrong.stdout == "" and wrong.stderr.contains("--line-ending")
    expect run_command("{split_new} --line-ending lf")
      == stopped(2, "give at least one of --max-records, --max-bytes and --max-value")
    expect everything() == before
    expect run_command("split --help").stdout
      .contains("--line-ending NAME  end every line of every part this way (one of lf, crlf)")
  })
}

test "a balanced ACH file whose offset is misspelled isn't split" with scenarios {
  with_tool(() => {
    day = samples.balanced().replace("OFFSET", "Offset")
    expect split_day(day, samples.balanced_json(), "--max-value 6000.00") == stopped(
      1,
      `day.txt: line 2: the batch lacks the offset "debit offset", which is required for 4690.50`,
    )
    expect read_file("out/day-001.txt") is none
  })
}

const required_json: Str = `
  {"delimiter": ",", "records": [
    {"role": "batch_header", "match": {"1": ["B"]}, "cells": 2,
     "controls": [{"at": "2", "holds": "sequence"}]},
    {"name": "funding", "role": "detail", "match": {"1": ["D"], "2": ["OFFSET"]}, "cells": 3, "amount": "3",
     "controls": [{"at": "3", "holds": "offset", "of": ["credit"], "within": "batch", "required": true}]},
    {"name": "credit", "role": "detail", "match": {"1": ["C"]}, "cells": 3, "amount": "3"},
    {"name": "debit", "role": "detail", "match": {"1": ["D"]}, "cells": 4, "amount": "3"},
    {"role": "batch_trailer", "match": {"1": ["T"]}, "cells": 2, "controls": [
      {"at": "2", "holds": "count", "of": ["detail"]}]}]}
  `

test "a batch has to have a required offset, unless there's nothing to fund" with scenarios {
  with_tool(() => {
    misspelled = as_lines("B,1 C,Ann,50 C,Bo,40 D,Offset,90, T,3")
    expect split_day(misspelled, required_json, "--max-value 100") == stopped(
      1,
      `day.txt: line 1: the batch lacks the offset "funding", which is required for 90`,
    )
    day = "B,1\nC,\"Lee, Bo\",50\nC,Ann,40\nD,OFFSET,90\nT,3\nB,2\nD,Cy,7,\nT,1\n"
    expect split_day(day, required_json, "--max-value 100") == CommandResult {
      stdout: "day-001.txt: 4 records, 35 bytes, value 100\nday-002.txt: 7 records, 45 bytes, value 87\n",
    }
  })
}

const net_required_json: Str = `
  {"delimiter": ",", "records": [
    {"name": "credit", "role": "detail", "match": {"1": ["C"]}, "amount": "2"},
    {"name": "debit", "role": "detail", "match": {"1": ["D"]}, "amount": "2"},
    {"name": "funding", "role": "detail", "match": {"1": ["O"]}, "amount": "2", "controls": [
      {"at": "2", "holds": "offset", "of": ["credit"], "minus": ["debit"], "required": true}]},
    {"role": "file_trailer", "match": {"1": ["T"]}, "controls": [
      {"at": "2", "holds": "count", "of": ["detail"]}]}]}
  `

test "a split is refused if a part would lack a required offset" with scenarios {
  with_tool(() => {
    options = "--max-records 2{each("", " --dry-run")}"
    expect split_day(as_lines("C,50 D,50 T,2"), net_required_json, options) == stopped(
      3,
      `day.txt can't be split: line 1 of part 1 wouldn't read back: the file lacks the offset "funding", which is required for 50`,
    )
    expect read_file("out/day-001.txt") is none
  })
}

test "a stray delimiter can't hide an amount from --max-value" with scenarios {
  with_tool(() => {
    described = `
      {"delimiter": ",", "decimals": 2, "decimal_point": true, "records": [
        {"role": "detail", "cells": 2, "amount": "2"}]}
      `
    expect split_day(as_lines("Ann,900.00 Bo,1,200.00"), described, "--max-value 1500")
      == stopped(1, "day.txt: line 2: the line has 3 cells, but should have 2")
    expect read_file("out/day-001.txt") is none
  })
}

test "nor can a Big5 name that holds the delimiter's byte" with scenarios {
  with_tool(() => {
    name: List<u8> = [0xa4, 0x75, 0xb7, '|']
    day = concat([name, "|1|900\n", name, "|2|900\n"])
    described = `{"delimiter": "|", "records": [{"role": "detail", "cells": 3, "amount": "3"}]}`
    expect split_day(day, described, "--max-value 1000")
      == stopped(1, "day.txt: line 1: the line has 4 cells, but should have 3")
  })
}

const spaced_json: Str = `
  {"decimals": 2, "decimal_point": true, "records": [
    {"role": "detail", "match": {"1": ["P"]}, "amount": "2-9"},
    {"role": "file_trailer", "match": {"1": ["T"]}, "controls": [
      {"at": "2-9", "holds": "sum", "of": ["detail"], "padding": "spaces"}]}]}
  `

test "a padded sum may leave out its last zeros, but a part's new sum has them" with scenarios {
  with_tool(() => {
    day = "P    10.5\nP      20\nP      30\nT    60.5\n"
    expect split_day(day, spaced_json, "--max-records 3") == CommandResult {
      stdout: "day-001.txt: 3 records, 30 bytes, value 30.50\nday-002.txt: 2 records, 20 bytes, value 30.00\n",
    }

    expect read_file("out/day-001.txt") == "P    10.5\nP      20\nT   30.50\n"
    expect read_file("out/day-002.txt") == "P      30\nT   30.00\n"
  })
}

test "a padded sum may leave out its point, and keeps its text if it's unchanged" with scenarios {
  with_tool(() => {
    day = "P      50\nP       0\nT      50\n"
    expect split_day(day, spaced_json, "--max-records 2").exit_code == 0
    expect read_file("out/day-001.txt") == "P      50\nT      50\n"
    expect read_file("out/day-002.txt") == "P       0\nT    0.00\n"
  })
}

test "a sum that leaves out its last zeros still has to fill its width" with scenarios {
  with_tool(() => {
    described = `
      {"delimiter": ",", "decimals": 2, "decimal_point": true, "records": [
        {"role": "detail", "match": {"1": ["P"]}, "amount": "2"},
        {"role": "file_trailer", "match": {"1": ["T"]}, "controls": [
          {"at": "2", "holds": "sum", "of": ["detail"], "width": 8}]}]}
      `
    expect check_day(as_lines("P,10.5 P,50 T,00060.5"), described)
      == stopped(1, `day.txt: line 3: field 2 is "00060.5", but should be "00060.50"`)
    expect check_day(as_lines("P,10.5 P,50 T,000060.5"), described).exit_code == 0
  })
}
