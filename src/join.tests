import ./manifest { Patch, Run }
import ./parts { Limits, Original }
import ./samples { changed, payments, payments_layout }
import ./split
import ./verify

data Output { listing: Manifest, contents: List<List<u8>> }

fn output_for(text: [u8]) -> Output {
  described = payments_layout()
  file = verify.read(described, text)
  original = Original.new(described, file)
  made = split.split(original, Limits { records: 9 })
  Output {
    listing: manifest.of("pay", text, original, made),
    contents: made.map(part => part.bytes),
  }
}

fn Output.joined(self) -> List<u8> { join(@listing, @contents.map(bytes => bytes[..])) }

test "joining gives back every byte of the original" {
  text = each(
    payments(),
    payments().replace("\n", "\r\n"),
    changed(payments(), "Wages\n", "Wages\r\n"),
    "\u{feff}{payments().trim_end()}",
    changed(payments(), "2950.50", "2950.5"),
    changed(payments(), "950.50,2", "950.50, 002"),
  )
  bytes = text.bytes.replace("Bo", [0xe9, 0])
  expect output_for(bytes).joined() == bytes
}

test "a part that has changed is named" (position: u8) {
  var output = output_for(payments())
  edit bytes = output.contents[1]
  bytes[position % bytes.size] ^= 1
  expect output.joined() fails Damaged { reason: "pay-002 has changed since it was written" }
}

test "a wrong manifest never gives a wrong file" (
  runs: List<Run>,
  patch: Patch?,
  drops_part: Bool,
) {
  var output = output_for(payments())
  if not runs.is_empty() { output.listing.parts[0].lines = runs }
  if patch is some(extra) { output.listing.parts[1].restore.push(extra) }
  if drops_part {
    output.listing.parts.pop()
    output.contents.pop()
  }

  bytes = output.joined() catch e {
    expect e == wrong_manifest()
    return
  }

  expect bytes == payments().bytes
}
