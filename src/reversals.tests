import ./samples { changed }
import ./verify

// A detail is "D,amount,id,reverses", and an addendum is "A,reverses". Returns "3>2" if line 3
// reverses line 2.
fn found(lines: Str, options: Str = "") -> Text {
  described = layout.parse(
    changed(
      `
        {OPTIONS "delimiter": ",", "records": [
          {"role": "batch_header", "match": {"1": ["H"]}},
          {"role": "detail", "match": {"1": ["D"]}, "amount": "2", "id": "3", "reverses": "4"},
          {"role": "addendum", "reverses": "2"}]}
        `,
      "OPTIONS",
      options,
    )
  )
  text = lines.replace(";", "\n")
  file = verify.read(described, text) catch e { return "{e.line}: {e.reason}" }
  var pairs = List<Text>()
  for index, record in file.records {
    if record.target is some(target) { pairs.push("{index + 1}>{target + 1}") }
  }

  pairs.join(" ")
}

test "a reversal may point back, forward, into another batch or at another reversal" {
  expect found("H;D,1,a,c;D,1,b,a;H;D,1,c,;D,1,d,;A,b;A,") == "2>5 3>2 7>3"
}

test "padding doesn't count in an id" {
  expect found("H;D,1,007,;D,1,000,;D,1,x ,;D,1,, 7;D,1,,0;D,1,, x") == "5>2 6>3 7>4"
  expect found("H;D,1,0a,;D,1,,a")
    == `3: it reverses "a", but no other detail in the file has that id`
}

test "reversals may carry the same id as their detail" {
  expect found("H;D,1,a,a;D,1,a,;D,1,a,;A,a") == "2>3 5>3"
}

test "a repeated id is a problem only if something refers to it" {
  expect found("H;D,1,a,;D,1,a,") == ""
  expect found("H;D,1,a,;D,1,a,;D,1,b,a") == `4: it reverses "a", the id of both line 2 and line 3`
}

test "ids may belong to their batch" {
  options = `"ids_within": "batch",`
  expect found("H;D,1,a,;D,1,b,a;H;D,1,a,;D,1,b,a", options) == "3>2 6>5"
  expect found("H;D,1,a,;H;D,1,b,a", options)
    == `4: it reverses "a", but no other detail in the batch has that id`
}

test "a layout may allow the reversal of a detail from another file" {
  expect found("H;D,1,a,;D,1,b,z;D,1,c,a", `"outside_reversals": true,`) == "4>2"
}

test "a reversal of an outside detail, whose id it carries, may be reversed in turn" {
  options = `"outside_reversals": true,`
  expect found("H;D,1,a,a;D,1,x,;D,1,b,a", options) == "4>2"
  expect found("H;D,1,a,a;D,1,x,;D,1,a,a", options) == "4>2"
  expect found("H;D,1,b,a;D,1,a,;A,a", options) == "2>3"
}

test "an id is the same however its cell is quoted" {
  options = each("", `"outside_reversals": true,`)
  expect found(`H;D,1,"a",;D,1,b,"a"  ;D,1,c, "a";D,1,d,""  `, options) == "3>2 4>2"
  expect found(`H;D,1,5" nail,;D,1,b,"5"" nail"`, options) == "3>2"
}
