// Splits small files that have offsets. Each word stands for a line.
import ./audit
import ./manifest
import ./parts { Limits, Original }
import ./samples { as_lines, changed, file_funded_json, funded_json }
import ./split { NegativeShare, Refusal }
import ./verify

// The parts, once they've been read back and joined.
fn divided(words: Str, limits: Limits, json: Str = funded_json) -> List<Text> {
  described = layout.parse(json)
  text = as_lines(words)
  file = verify.read(described, text)
  original = Original.new(described, file)
  made = split.split(original, limits)
  audit.check(original, text, made, manifest.of("in", text, original, made).encode())
  made.map(part => part.bytes.utf8_lossy().lines().join(" "))
}

test "a copy keeps the offset's place" {
  expect divided("B,1 P,1 P,2 P,3 O,15 P,4 P,5 T,6", Limits { records: 5 })
    == ["B,1 P,1 P,2 O,3 T,3", "B,1 P,3 O,7 P,4 T,3", "B,1 O,5 P,5 T,2"]
}

test "a batch of only offsets is left out of a part that has none of them" {
  expect divided("B,1 O,7 T,1 B,2 P,7 P,0 P,0 T,3", Limits { records: 6 }, file_funded_json())
    == ["B,1 O,7 T,1 B,2 P,7 T,1", "B,1 P,0 P,0 T,2"]
}

test "a share may be negative until its part is finished" {
  expect divided("B,1 R,30 P,50 P,40 O,60 T,4", Limits { records: 5 })
    == ["B,1 R,30 P,50 O,20 T,3", "B,1 P,40 O,40 T,2"]
  expect divided("B,1 R,30 P,50 O,20 T,3", Limits { bytes: 18 }) fails Refusal {
    group: [1],
    obstacle: :bytes(19, 18),
  }
}

test "a batch with no offset may be negative" {
  expect divided("B,1 P,5 R,5 T,2", Limits { records: 3 }) == ["B,1 P,5 T,1", "B,1 R,5 T,1"]
}

test "an offset of zero goes in one part, and no part may have a share of it" {
  limits = Limits { records: 4 }
  expect divided("B,1 P,5 R,5 O,0 A R,7 P,7 T,5", limits)
    == ["B,1 P,5 R,5 T,2", "B,1 O,0 A T,1", "B,1 R,7 P,7 T,2"]
  expect divided("B,1 O,0 P,5 R,5 T,3", limits) fails NegativeShare {
    part: 2,
    offset: 1,
    share: -5,
  }
}

// Two kinds of offset cover the same details.
const twice_funded_json: Str = `
  {"delimiter": ",", "records": [
    {"name": "pay", "role": "detail", "match": {"1": ["P"]}, "amount": "2"},
    {"name": "one", "role": "detail", "match": {"1": ["O"]}, "amount": "2",
     "controls": [{"at": "2", "holds": "offset", "of": ["pay"]}]},
    {"name": "other", "role": "detail", "match": {"1": ["Q"]}, "amount": "2",
     "controls": [{"at": "2", "holds": "offset", "of": ["pay"], "width": 3, "signed": true}]}]}
  `

test "each kind of offset has its own copy, which is padded as its layout says" {
  expect divided("P,5 P,7 O,12 Q,+12", Limits { value: 21 }, twice_funded_json)
    == ["P,5 O,5 Q,+05", "P,7 O,7 Q,+07"]
}

test "copies can't take a part's value past 63 bits" {
  large = 4 * Int(10).pow(18)
  expect divided(
    "P,{large} P,{1 - large} O,1 Q,+01",
    Limits { records: 3 },
    twice_funded_json,
  ) fails Refusal { group: [0], obstacle: :overflow }
}
