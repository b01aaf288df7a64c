import ./manifest { Patch, Run }
import ./numbers
import ./parts { Limits, Original }
import ./samples { changed, payments, payments_layout }
import ./split
import ./verify

data Output { listing: Manifest, contents: List<List<u8>> }

fn output_for(text: [u8]) -> Output {
  described = payments_layout()
  file = verify.read(described, text)
  original = Original.new(described, file)
  made = split.split(original, Limits { records: 9 })
  Output {
    listing: manifest.of("pay", text, original, made),
    contents: made.map(part => part.bytes),
  }
}

fn Output.joined(self) -> List<u8> { join(@listing, @contents.map(bytes => bytes[..])) }

test "joining gives back every byte of the original" {
  text = each(
    payments(),
    payments().replace("\n", "\r\n"),
    changed(payments(), "Wages\n", "Wages\r\n"),
    "\u{feff}{payments().trim_end()}",
    changed(payments(), "2950.50", "2950.5"),
    changed(payments(), "950.50,2", "950.50, 002"),
  )
  bytes = text.bytes.replace("Bo", [0xe9, 0])
  expect output_for(bytes).joined() == bytes
}

test "a part that has changed is named" (position: u8) {
  var output = output_for(payments())
  edit bytes = output.contents[1]
  bytes[position % bytes.size] ^= 1
  expect output.joined() fails Damaged { reason: "pay-002 has changed since it was written" }
}

test "a wrong manifest never gives a wrong file" (
  runs: List<Run>,
  patch: Patch?,
  drops_part: Bool,
) {
  var output = output_for(payments())
  if not runs.is_empty() { output.listing.parts[0].lines = runs }
  if patch is some(extra) { output.listing.parts[1].restore.push(extra) }
  if drops_part {
    output.listing.parts.pop()
    output.contents.pop()
  }

  bytes = output.joined() catch e {
    expect e == wrong_manifest()
    return
  }

  expect bytes == payments().bytes
}

fn plus_cents(figure: Str, cents: Int) -> Text {
  payments_layout().show_amount((numbers.read(figure, 2) else panic("it's an amount")) + cents)
}

test "a manifest with any one figure wrong is refused" (error: i32) {
  if error == 0 { return }
  var output = output_for(payments())
  at = each(0..=output.listing.parts.size)
  edit listed = if at == 0 { output.listing.original } else { output.listing.parts[at - 1].file }
  match each(0..4) {
    0 => listed.records += error
    1 => listed.bytes += error
    2 => listed.amount = plus_cents(listed.amount, error)
    else => listed.value = plus_cents(listed.value, error)
  }

  _ = output.joined() catch e {
    expect e.reason.contains("manifest")
    return
  }

  panic("a wrong figure passed")
}

// Whether a file in three parts joins, if its manifest lists these values.
fn joins_with(total: Str, values: [Text]) -> Bool {
  var output = output_for(payments())
  output.listing.original.value = total
  for at, edit entry in output.listing.parts { entry.file.value = values[at] }
  _ = output.joined() catch _ { return false }
  true
}

test "figures are added up exactly, and have to be numbers" {
  most = "{Int.max_value()}"
  expect joins_with("3", ["0.5", "0.50", "2"]) and joins_with("-0.1", ["0.1", "-0.2", "0"])
  expect joins_with(most, [most, "1", "-1"]) and not joins_with("0", [most, most, "2"])
  expect not joins_with("3", ["1", "2", "0.001"]) and not joins_with("0.3", ["1", "2", "0"])
  junk = each("", "none", "0.", "0e0", "0.{"0".repeat(19)}")
  expect not joins_with(junk, ["0", "0", "0"]) and not joins_with("0", ["0", junk, "0"])
}
