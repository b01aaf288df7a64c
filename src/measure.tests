// Measuring doesn't run the code that writes a part's lines, so this compares the two.
import random
import ./drawn_files { draw_tight }
import ./drawn_layouts { coin, pick }
import ./records { Newline }
import ./steps { with_groups }

test "a part with its own shares and totals measures just what it has when it's built" (seed: u32) {
  var rng = random.new(seed)
  file = if each(false, true) {
    draw_tight(edit rng)
  } else {
    drawn_files.draw(edit rng, coin(edit rng))
  }

  newline = pick<Newline?>(edit rng, [none, none, :lf, :crlf])
  with_groups(layout.parse(file.shape.json()), file.original(), newline, (original, all) => {
    for start in 0..all.size {
      cargo = all[start..rng.between(start + 1, all.size)].flatten()
      index = rng.below(9)
      shares = original.offsets.shares(cargo)
      part = original.build(cargo, index, Limits {}) catch Obstacle(_) {
        expect not has_room(original, cargo, shares, StandIns(), index, Limits {})
        continue
      }

      size = part.bytes.size
      expect has_room(original, cargo, shares, StandIns(), index, Limits { bytes: size })
      expect not has_room(original, cargo, shares, StandIns(), index, Limits { bytes: size - 1 })
    }
  })
}

test "a stand-in is measured in place of its total, and in each field that repeats that" {
  described = layout.parse(`
    {"delimiter": ",", "records": [
      {"role": "batch_header", "match": {"1": ["B"]}, "controls": [
        {"at": "2", "holds": "sum", "of": ["detail"]}]},
      {"role": "detail", "match": {"1": ["D"]}, "amount": "2", "controls": [
        {"at": "3", "holds": "same", "field": "2", "of": "batch_header"}]},
      {"role": "addendum", "controls": [{"at": "2", "holds": "same", "field": "3", "of": "detail"}]}]}
    `)
  with_groups(described, "B,1\nD,1,1\nB,7\nD,7,7\nA,7\n", none, (original, all) => {
    stand_ins = StandIns.of_pairs([((2, Field { first: 2, last: 2 }), -100)])
    size = "B,-100\nD,7,-100\nA,-100\n".size
    expect has_room(original, all[1], Shares(), stand_ins, 0, Limits { bytes: size })
    expect not has_room(original, all[1], Shares(), stand_ins, 0, Limits { bytes: size - 1 })
  })
}
