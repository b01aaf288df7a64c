// What comes from a private file is for its owner alone.
import file_details
import io
import system
import server/scenarios { CommandResult, main_host, run_command }
import ./main { split_pay, two_parts, with_tool }

// Any mode that lets the owner read.
type Mode = Int where 0o400 <= it <= 0o777

fn lets_everyone_read(mode: Int) -> Bool { [mode / 64, mode / 8, mode].all(who => who % 8 >= 4) }

fn set_mode(path: Path, mode: Int) {
  main_host().run_function(() => {
    file_details.chmod(path, mode)
    io.sync(path)  // Otherwise a power cut could undo it.
  })
}

fn mode_of(path: Path) -> Int? {
  main_host().run_function(() => file_details.metadata(path, false)?.mode)
}

test "a private file's parts, manifest and rejoined copy are for its owner alone" with scenarios {
  with_tool(() => {
    set_mode("pay.csv", each(0o600, 0o640))
    expect run_command("{split_pay} --max-records 10") == CommandResult { stdout: two_parts }
    expect mode_of("out") == 0o700 and mode_of("out/manifest.json") == 0o600
    expect mode_of("out/pay-001.csv") == 0o600 and mode_of("out/pay-002.csv") == 0o600
    expect run_command("join out --out back.csv").exit_code == 0
    expect mode_of("back.csv") == 0o600
  })
}

test "a split's output is private just if the original is" (
  original: Mode,
  described: Mode,
  is_linked: Bool,
) with scenarios {
  with_tool(() => {
    set_mode("pay.csv", original)
    set_mode("pay.json", described)
    main_host().run_function(() => file_details.make_symlink("pay.csv", "pay.lnk"))
    name = if is_linked { "pay.lnk" } else { "pay.csv" }
    expect run_command("split {name} --layout pay.json --out out --max-records 10").exit_code == 0
    modes = main_host().run_function(() => io.list_names("out")).map(file => mode_of("out/{file}"))
    expect modes.size == 3
    expect modes.all(mode => mode == if lets_everyone_read(original) { 0o644 } else { 0o600 })
  })
}

test "a joined file is private just if the manifest or a part is" (mode: Mode) with scenarios {
  with_tool(() => {
    _ = run_command("{split_pay} --max-records 10")
    set_mode("out/{each("manifest.json", "pay-001.csv", "pay-002.csv")}", mode)
    expect run_command("join out --out back.csv").exit_code == 0
    expect mode_of("back.csv") == if lets_everyone_read(mode) { 0o644 } else { 0o600 }
  })
}

test "wherever a command is stopped, nobody else can read what it has written" with scenarios {
  with_tool(() => {
    set_mode("pay.csv", 0o600)
    _ = run_command("{split_pay} --max-records 10")
    command = each("split pay.csv --layout pay.json --max-records 9", "join out")
    simulate(() => { _ = run_command("{command} --out new") })
    for name in main_host().edit_disk(disk => disk.files.keys()) {
      if name != "pay.json" { expect mode_of(system.any_path(name)) == 0o600 }
    }
  })
}
