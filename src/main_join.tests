// What `join` does with parts and a manifest that can't be trusted.
import server/scenarios { CommandResult, read_file, run_command, write_file }
import ./main { split_pay, stopped, with_tool }
import ./samples { changed }

// This was written before `join` checked any figures.
const day_manifest: Str = `
  {"original": {"name": "day.txt", "records": 4, "bytes": 20, "amount": "120", "value": "120",
      "sha256": "e72f943dbe32010018a3f197a9b3fc6ac8549c5fb1ab60a3f79a558c80121d8b"},
   "parts": [
    {"file": {"name": "day-001.txt", "records": 3, "bytes": 15, "amount": "90", "value": "90",
      "sha256": "9cd0198cc3d1f33a5c33dc8081ad721cc11c64bf36a84e0a07d606311278c1d6"},
     "lines": ["1-2", "4-4"], "restore": ["3:2:3:6"]},
    {"file": {"name": "day-002.txt", "records": 2, "bytes": 10, "amount": "30", "value": "30",
      "sha256": "78a79a47de3a36478f9cf0eefb41a039b09539191eb693bfb22f339efdb7f677"},
     "lines": ["3-4"], "restore": ["2:1:3:06"]}],
   "filler": ""}
  `

fn join_day(listing: Str) -> CommandResult {
  write_file("parts/day-001.txt", "P050\nP040\nT090\n")
  write_file("parts/day-002.txt", "R030\nT-30\n")
  write_file("parts/manifest.json", listing)
  run_command("join parts --out back.txt")
}

test "join writes nothing if a part or the manifest is damaged" with scenarios {
  with_tool(() => {
    _ = run_command("{split_pay} --max-records 9")
    listing = read_file("out/manifest.json") else panic("a split writes a manifest")
    write_file("out/pay-002.csv", "")
    expect run_command("join out --out back.csv")
      == stopped(1, "out: pay-002.csv has changed since it was written")
    write_file("out/manifest.json", changed(listing, "pay-002", "gone"))
    expect run_command("join out --out back.csv")
      == stopped(1, "out/gone.csv: no such file or folder")
    write_file("out/manifest.json", listing[..100])
    expect run_command("join out --out back.csv").exit_code == 1
    expect read_file("back.csv") is none
  })
}

test "a manifest can't name a file outside its folder" with scenarios {
  with_tool(() => {
    _ = run_command("{split_pay} --max-records 13")
    listing = read_file("out/manifest.json") else panic("a split writes a manifest")
    write_file("out/manifest.json", changed(listing, "pay-001", "../pay"))
    expect run_command("join out --out back.csv").exit_code == 2
  })
}

test "join prints the manifest's figures only if they're right" with scenarios {
  with_tool(() => {
    expect join_day(changed(day_manifest, `"records": 4`, `"records": 7`)) == stopped(
      1,
      "parts: the manifest lists 7 records and 20 bytes for day.txt, but it has 4 and 20",
    )
    expect join_day(changed(day_manifest, `"value": "120"`, `"value": "1"`))
      == stopped(1, "parts: the original's value in the manifest isn't the sum of the parts'")
    expect read_file("back.txt") is none
    expect join_day(day_manifest)
      == CommandResult { stdout: "back.txt: 4 records, 20 bytes, value 120\n" }
    expect read_file("back.txt") == "P050\nP040\nR030\nT060\n"
  })
}
