// A reversal is never parted from a detail whose id it names. The proofs and the read-back take
// the links as they're found, so this goes by the ids alone, and draws ones that often collide.
import random { Rng }
import ./drawn_layouts { coin, pick }
import ./layout
import ./parts { Limits }
import ./records
import ./samples { changed }
import ./split { Refusal }
import ./steps { checked_parts }
import ./verify

// An id is a position in `ids`.
data Line { tag: Text, batch: Int, id: Size? = none, reverses: Size? = none }

const ids: List<Text> = ["a", "b", `a"`, `"a"`, "c,d", "7"]

fn draw_id(edit rng: Rng, chance: F64) -> Size? {
  if rng.chance(chance) { rng.below(ids.size) } else { none }
}

fn draw_lines(edit rng: Rng) -> List<Line> {
  var lines = List<Line>()
  for batch in 0..rng.between(1, 2) {
    lines.push(Line { tag: "H", batch })
    for _ in 0..rng.between(1, 4) {
      id = draw_id(edit rng, 0.9)
      reverses = if rng.chance(0.15) { id } else { draw_id(edit rng, 0.3) }
      lines.push(Line { tag: "D", batch, id, reverses })
      if rng.chance(0.2) {
        lines.push(Line { tag: "A", batch, reverses: draw_id(edit rng, 0.7) })
      }
    }
  }

  lines
}

// Any of the ways to write an id, with or without quotes and padding.
fn cell(edit rng: Rng, id: Size?) -> Text {
  var text: Text = if id is some(at) { ids[at] } else { "" }
  if text == "7" { text = "0".repeat(rng.below(3)) + text }
  if not (text.has(',') or text.starts_with("\"")) and coin(edit rng) {
    return "{spaces(edit rng)}{text}{spaces(edit rng)}"
  }

  // Only a quote that begins its cell can hide a delimiter.
  before = if text.has(',') { "" } else { spaces(edit rng) }
  inside = "{spaces(edit rng)}{text.replace("\"", "\"\"")}{spaces(edit rng)}"
  "{before}\"{inside}\"{spaces(edit rng)}"
}

fn spaces(edit rng: Rng) -> Text { pick<Text>(edit rng, ["", "", " ", "  "]) }

fn layout_text(allows_outside: Bool, ids_in_batch: Bool) -> Text {
  scope = if ids_in_batch { "batch" } else { "file" }
  changed(
    `
      {OPTIONS, "delimiter": ",", "records": [
        {"role": "batch_header", "match": {"1": ["H"]}},
        {"role": "detail", "match": {"1": ["D"]}, "amount": "2", "id": "3", "reverses": "4"},
        {"role": "addendum", "reverses": "4"}]}
      `,
    "OPTIONS",
    "\"outside_reversals\": {allows_outside}, \"ids_within\": \"{scope}\"",
  )
}

// Splits a drawn file at every size. Returns how many references were checked in a split that had
// several parts.
fn check_drawn(edit rng: Rng) -> Int {
  lines = draw_lines(edit rng)
  ids_in_batch = coin(edit rng)
  described = layout.parse(layout_text(coin(edit rng), ids_in_batch))
  var text = ""
  for line in lines {
    text.add("{line.tag},1,{cell(edit rng, line.id)},{cell(edit rng, line.reverses)}\n")
  }

  _ = verify.read(described, text) catch records.Invalid(e) {
    expect e.reason.starts_with("it reverses")
    return 0
  }

  var checked = 0
  for most in 2..lines.size {
    made = checked_parts(described, text, Limits { records: most }) catch Refusal(_) { continue }
    for at, reversal in lines {
      id = reversal.reverses else continue
      for other, detail in lines {
        if detail.id != id or (ids_in_batch and detail.batch != reversal.batch) { continue }
        expect made.any(part => part.sources.has(at) and part.sources.has(other))
        checked += 1
      }
    }
  }

  checked
}

test "a reversal is in the same part as every detail that has the id that it names" (seed: u32) {
  var rng = random.new(seed)
  _ = check_drawn(edit rng)
}

test "many drawn files with reversals pass, and split into several parts" {
  var rng = random.new(1), reached = 0
  for _ in 0..1000 {
    if check_drawn(edit rng) > 0 { reached += 1 }
  }

  expect reached >= 150
}
