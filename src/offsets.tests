// Splits small files that have offsets. Each word stands for a line.
import ./audit
import ./parts { Limits }
import ./samples { as_lines, changed, file_funded_json, funded_json }
import ./split { NegativeShare, Refusal }
import ./steps { checked_texts }

// The parts, once they've been read back and joined.
fn divided(words: Str, limits: Limits, json: Str = funded_json) -> List<Text> {
  checked_texts(layout.parse(json), as_lines(words), limits).map(part => part.lines().join(" "))
}

test "a copy keeps the offset's place" {
  expect divided("B,1 P,1 P,2 P,3 O,15 P,4 P,5 T,6", Limits { records: 5 })
    == ["B,1 P,1 P,2 O,3 T,3", "B,1 P,3 O,7 P,4 T,3", "B,1 O,5 P,5 T,2"]
}

test "a batch of only offsets is left out of a part that has none of them" {
  expect divided("B,1 O,7 T,1 B,2 P,7 P,0 P,0 T,3", Limits { records: 6 }, file_funded_json())
    == ["B,1 O,7 T,1 B,2 P,7 T,1", "B,1 P,0 P,0 T,2"]
}

test "a share may be negative until its part is finished" {
  expect divided("B,1 R,30 P,50 P,40 O,60 T,4", Limits { records: 5 })
    == ["B,1 R,30 P,50 O,20 T,3", "B,1 P,40 O,40 T,2"]
  expect divided("B,1 R,30 P,50 O,20 T,3", Limits { bytes: 18 }) fails Refusal {
    group: [1],
    obstacle: :bytes(19, 18),
  }
}

test "a batch with no offset may be negative" {
  expect divided("B,1 P,5 R,5 T,2", Limits { records: 3 }) == ["B,1 P,5 T,1", "B,1 R,5 T,1"]
}

test "an offset of zero goes in one part, and no part may have a share of it" {
  limits = Limits { records: 4 }
  expect divided("B,1 P,5 R,5 O,0 A R,7 P,7 T,5", limits)
    == ["B,1 P,5 R,5 T,2", "B,1 O,0 A T,1", "B,1 R,7 P,7 T,2"]
  expect divided("B,1 O,0 P,5 R,5 T,3", limits) fails NegativeShare {
    part: 2,
    offset: 1,
    share: -5,
  }
}

// Two kinds of offset cover the same details.
const twice_funded_json: Str = `
  {"delimiter": ",", "records": [
    {"name": "pay", "role": "detail", "match": {"1": ["P"]}, "amount": "2"},
    {"name": "one", "role": "detail", "match": {"1": ["O"]}, "amount": "2",
     "controls": [{"at": "2", "holds": "offset", "of": ["pay"]}]},
    {"name": "other", "role": "detail", "match": {"1": ["Q"]}, "amount": "2",
     "controls": [{"at": "2", "holds": "offset", "of": ["pay"], "width": 3, "signed": true}]}]}
  `

test "each kind of offset has its own copy, which is padded as its layout says" {
  expect divided("P,5 P,7 O,12 Q,+12", Limits { value: 21 }, twice_funded_json)
    == ["P,5 O,5 Q,+05", "P,7 O,7 Q,+07"]
}

test "copies can't take a part's value past 63 bits" {
  large = 4 * Int(10).pow(18)
  expect divided(
    "P,{large} P,{1 - large} O,1 Q,+01",
    Limits { records: 3 },
    twice_funded_json,
  ) fails Refusal { group: [0], obstacle: :overflow }
}

// The offset is numbered, its addendum repeats its amount, and the trailer hashes the amounts.
const hashed_json: Str = `
  {"records": [
    {"name": "pay", "role": "detail", "match": {"1": ["P"]}, "amount": "2-4"},
    {"name": "refund", "role": "detail", "match": {"1": ["R"]}, "amount": "2-4"},
    {"name": "funding", "role": "detail", "match": {"1": ["O"]}, "amount": "2-4", "controls": [
      {"at": "2-4", "holds": "offset", "of": ["pay"], "minus": ["refund"]},
      {"at": "6", "holds": "sequence"}]},
    {"role": "addendum", "match": {"1": ["A"]}, "controls": [
      {"at": "2-4", "holds": "same", "field": "2-4", "of": "detail"}]},
    {"role": "file_trailer", "controls": [
      {"at": "2-4", "holds": "sum", "of": ["funding"]},
      {"at": "6-8", "holds": "hash", "field": "2-4", "of": ["detail"]}]}]}
  `

test "sums, hashes, numbers and repeated fields take a copy with its new amount" {
  expect divided("R010 P050 P030 O070#4 A070 T070#160", Limits { records: 5 }, hashed_json)
    == ["R010 P050 O040#3 A040 T040#100", "P030 O030#2 A030 T030#060"]
}

test "a hash may take in just some of an offset's columns" {
  json = changed(hashed_json, `"hash", "field": "2-4"`, `"hash", "field": "3"`)
  expect divided("P055 P035 O090#3 A090 T090#017", Limits { records: 4 }, json)
    == ["P055 O055#2 A055 T055#010", "P035 O035#2 A035 T035#006"]
}

test "a split is refused if a copy can't be hashed" {
  spaced = changed(hashed_json, `"offset"`, `"offset", "padding": "spaces"`)
  json = changed(spaced, `"hash", "field": "2-4"`, `"hash", "field": "2"`)
  expect divided(
    "P100 P005 O105#3 A105 T105#002",
    Limits { records: 4 },
    json,
  ) fails audit.Unsound {
    reason: `line 2 of part 2 wouldn't read back: field 2 is " ", but should be digits`,
  }
}

test "a share that's too wide for its columns closes its part early" {
  expect divided("P999 P002 R002 O999#4 A999 T999#002", Limits { records: 5 }, hashed_json)
    == ["P999 O999#2 A999 T999#998", "P002 R002 T000#004"]
}

test "a part ends at the first detail that doesn't fit, though the next would cancel its share" {
  day = "B,1 P,0 P,0 P,0 P,0 P,5 R,5 P,7 R,7 P,9 O,9 A A T,10"
  expect divided(day, Limits { records: 7 })
    == ["B,1 P,0 P,0 P,0 P,0 T,4", "B,1 P,5 R,5 T,2", "B,1 P,7 R,7 T,2", "B,1 P,9 O,9 A A T,2"]
}

test "a part ends where its value passes the limit, though later details would lower it" {
  expect divided("P,5 P,5 P,-5 P,9 O,14 Q,+14", Limits { value: 27 }, twice_funded_json)
    == ["P,5 O,5 Q,+05", "P,5 P,-5", "P,9 O,9 Q,+09"]
}

test "a detail that doesn't fit beside its copies is refused, whatever follows it" {
  expect divided(
    "P,4 P,5 P,10 P,-10 O,9 Q,+09",
    Limits { value: 27 },
    twice_funded_json,
  ) fails Refusal { group: [2], obstacle: :value(30, 27) }
}

// The trailer has the credits, and the debits with the offset.
const two_sided_json: Str = `
  {"delimiter": ",", "records": [
    {"name": "credit", "role": "detail", "match": {"1": ["C"]}, "amount": "2"},
    {"name": "debit", "role": "detail", "match": {"1": ["D"]}, "amount": "2"},
    {"name": "offset", "role": "detail", "match": {"1": ["O"]}, "amount": "2",
     "controls": [{"at": "2", "holds": "offset", "of": ["credit"], "minus": ["debit"]}]},
    {"role": "file_trailer", "match": {"1": ["T"]}, "controls": [
      {"at": "2", "holds": "sum", "of": ["credit"]},
      {"at": "3", "holds": "sum", "of": ["debit", "offset"]}]}]}
  `

test "a part ends by its own totals, and not by those that an earlier share would give it" {
  day = "C,10 C,100 C,500 D,100 C,1000 C,20 O,1530 T,1630,1630"
  expect divided(day, Limits { bytes: each(33, 34, 35) }, two_sided_json)
    == ["C,10 C,100 C,500 O,610 T,610,610", "D,100 C,1000 O,900 T,1000,1000", "C,20 O,20 T,20,20"]
}

// The trailer's total is zero in every part.
const zero_total_json: Str = `
  {"records": [
    {"name": "credit", "role": "detail", "match": {"1": ["C"]}, "amount": "2-9"},
    {"name": "debit", "role": "detail", "match": {"1": ["D"]}, "amount": "2-9"},
    {"name": "offset", "role": "detail", "match": {"1": ["O"]}, "amount": "2-13",
     "controls": [{"at": "2-13", "holds": "offset", "of": ["credit"], "minus": ["debit"]}]},
    {"role": "file_trailer", "match": {"1": ["T"]}, "controls": [
      {"at": "2-9", "holds": "sum", "of": ["credit"], "minus": ["debit", "offset"]}]}]}
  `

test "a trailer may hold what an offset leaves over" {
  day = "C00200000 C00200000 D00050000 C00200000 O000000550000 T00000000"
  expect divided(day, Limits { records: 5 }, zero_total_json) == [
    "C00200000 C00200000 D00050000 O000000350000 T00000000",
    "C00200000 O000000200000 T00000000",
  ]
}

test "a total that's too wide only for a while needn't stop a split" {
  json = changed(zero_total_json, `"2-9", "holds": "sum"`, `"2", "holds": "sum"`)
    .replace(`"of": ["credit"], "minus": ["debit", "offset"]`, `"of": ["offset"]`)

  // With just its debit, the second part would have no room for -1 in its trailer.
  day = "C00000001 C00000001 C00000001 D00000001 C00000002 C00000001 O000000000005 T5"
  expect divided(day, Limits { records: 5 }, json) == [
    "C00000001 C00000001 C00000001 O000000000003 T3",
    "D00000001 C00000002 C00000001 O000000000002 T2",
  ]
}
