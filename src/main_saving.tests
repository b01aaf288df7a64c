// Output replaces nothing, and appears whole or not at all.
import file_details
import io
import server/scenarios {
  CommandResult, check_all_or_nothing, check_concurrent, main_host, read_file, run_command,
  write_file,
}
import ./main { everything, split_pay, stopped, two_parts, with_tool }

// Makes every kind of thing that --out could name, and returns a name for each.
fn make_taken_names() -> List<Text> {
  main_host().run_function(() => {
    io.make_folders("empty")
    io.make_folders("full/inner")
    io.save("file", "mine")
    file_details.make_pipe("pipe", 0o644)
    file_details.make_symlink("empty", "to-folder")
    file_details.make_symlink("file", "to-file")
    file_details.make_symlink("nothing", "to-nothing")
  })

  names: List<Text> = ["empty", "full", "file", "pipe", "to-folder", "to-file", "to-nothing"]
  names + names.map(name => "{name}/") + [".", "..", "/", "empty/.", "full/inner/..", "./empty"]
}

test "a folder that has files in it is left alone" with scenarios {
  with_tool(() => {
    _ = run_command("{split_pay} --max-records 10")
    before = read_file("out/pay-001.csv")
    expect run_command("{split_pay} --max-records 13") == stopped(4, "out: it already exists")
    expect read_file("out/pay-001.csv") == before
  })
}

test "an empty folder is left alone, and so is the working folder" with scenarios {
  with_tool(() => {
    main_host().run_function(() => io.make_folders("upload"))
    before = main_host().run_function(() => io.stat("upload"))
    out = each("upload", ".")
    expect run_command("split pay.csv --layout pay.json --out {out} --max-records 10")
      == stopped(4, "{out}: it already exists")
    expect main_host().run_function(() => io.stat("upload")) == before
  })
}

test "an --out that exists in any form is refused, and nothing is touched" with scenarios {
  with_tool(() => {
    _ = run_command("{split_pay} --max-records 10")
    names = make_taken_names()
    before = everything()
    command = each("split pay.csv --layout pay.json --max-records 10", "join out")
    for name in names {
      expect run_command("{command} --out {name}") == stopped(4, "{name}: it already exists")
      expect everything() == before
    }
  })
}

test "a dry run fails if --out exists, or if the folder above it doesn't" with scenarios {
  with_tool(() => {
    write_file("parts/old.txt", "old\n")
    command = "split pay.csv --layout pay.json --max-records 10 --dry-run"
    expect run_command("{command} --out parts") == stopped(4, "parts: it already exists")
    expect run_command("{command} --out no/parts") == stopped(4, "no/parts: no such file or folder")
    expect run_command("{command} --out parts/new/") == CommandResult { stdout: two_parts }
  })
}

test "a dry run ends just as the split does, and writes nothing" with scenarios {
  with_tool(() => {
    taken = make_taken_names()
    ends: List<Text> = ["", "/", "/new", "/new/", "/new/deeper", "/.", "/.."]
    out = "{each(taken.filter(name => not name.has('/') and name != "..") + ["new"])}{each(ends)}"

    // With 8 records, the split is refused wherever it would go.
    command = "split pay.csv --layout pay.json --out {out} --max-records {each(10, 8)}"
    before = everything()
    dry = run_command("{command} --dry-run")
    expect everything() == before
    expect dry == run_command(command)
  })
}

test "whatever fails, a split leaves all of its files or none" with scenarios {
  with_tool(() => check_all_or_nothing("{split_pay} --max-records 10"))
}

test "whatever fails, a join leaves the whole original or nothing" with scenarios {
  with_tool(() => {
    _ = run_command("{split_pay} --max-records 10")
    check_all_or_nothing("join out --out back.csv")
  })
}

test "two splits into one folder don't mix their parts" with scenarios {
  with_tool(() => {
    check_concurrent("{split_pay} --max-records 10", "{split_pay} --max-records 9", busy: ["busy"])
  })
}
