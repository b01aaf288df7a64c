import ./parts { Limits }
import ./samples { payments, payments_layout }
import ./split
import ./verify

test "the manifest says where each part's lines came from, and what they were" {
  described = payments_layout()
  text = payments()
  file = verify.read(described, text)
  original = Original.new(described, file)
  made = of("in.d/pay.csv", text, original, split.split(original, Limits { records: 10 }))
  expect made.original.name == "pay.csv" and made.original.amount == "3996.24"
  second = made.parts[1]
  expect second.file.name == "pay-002.csv" and second.file.amount == "895.24"
  expect "{second.lines}" == "[1-2, 6-9, 11-13]"
  expect second.restore.map(patch => "{patch}")[..3]
    == ["1:26:27:1", "3:4:5:3", "4:8:15:3%2C2950.5"]
  expect json.decode_strict<Manifest>(made.encode()) == made
}

expect part_name("pay.2027.csv", 2, 2) == "pay.2027-002.csv"
expect part_name("pay", 1, 1000) == "pay-0001"

test "runs and patches read back as they were written" (run: Run, patch: Patch) {
  expect Run.read("{run}") == run and Patch.read("{patch}") == patch
}

test "a patch may hold bytes that aren't UTF-8" {
  expect (try Patch.read("1:0:0:%80")).was == [0x80]
}
