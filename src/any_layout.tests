// Compares the program with a slow model, on layouts and files that are drawn at random.
import random
import ./drawn_files { Drawn }
import ./drawn_layouts { pick }
import ./layout
import ./verify

fn Drawn.original(self) -> Text { @text(@lines, 0) else panic("an original has a number") }

test "a drawn file passes, and its amounts and reversals are found" (seed: u32) {
  var rng = random.new(seed)
  file = drawn_files.draw(edit rng)
  text = file.original()
  found = verify.read(layout.parse(file.shape.json()), text).records
  expect found.map(record => record.amount) == file.lines.map(line => line.units)
  expect found.map(record => record.target else -1)
    == file.lines.map(line => if line.reverses is :detail(key) { key } else { -1 })
}

test "a drawn file with any one control wrong doesn't pass" (seed: u32) {
  var rng = random.new(seed)
  file = drawn_files.draw(edit rng)
  described = layout.parse(file.shape.json())
  rows = file.cells(file.lines, 0) else panic("an original has a number")
  line = pick(edit rng, file.lines)
  for at, column in file.shape.columns_of(line.tag) {
    if column.content is not :count(_)
        | :sum(_, _)
        | :hash(_, _)
        | :blocks
        | :sequence(_, _, _)
        | :same(_, _) {
      continue
    }

    var spoiled = copy rows, cell = copy rows[line.key][at].bytes
    cell[cell.size - 1] ^= 1
    spoiled[line.key][at] = cell.utf8_lossy()
    text = file.text_of(file.lines, spoiled)
    problem = verify.read(described, text).records.size catch e {
      // A wrong id may be noticed first at a reversal.
      expect e.line == line.key + 1 or e.reason.starts_with("it reverses")
      continue
    }

    panic("column {at + 1} of line {line.key + 1} of {problem} is wrong, but passed")
  }
}
