// A slow model of a split, for a drawn file. It shares no code with the program.
import random
import ./drawn_files { Drawn, Line }
import ./drawn_layouts { coin }
import ./parts { Limits }
import ./records { Newline }

// The key of the line that stands for this one: its detail, or the header of a batch that has none.
pub fn carrier(file: Drawn, line: Line) -> Int? {
  if file.offset_above(line) is some(offset) and offset.units != 0 { return none }
  is_empty = not file.lines.any(other => other.batch == line.batch and other.detail is not none)
  if line.tag is :batch_header and is_empty { line.key } else { line.detail }
}

// The carriers that have to travel together, in the order in which the groups begin.
pub fn groups_in(file: Drawn) -> List<List<Int>> {
  var groups = List<List<Int>>()
  for first in file.lines.filter_map(line => carrier(file, line)) {
    if groups.any(group => group.has(first)) { continue }
    var group: List<Int> = [first]
    for _ in file.lines {
      for line in file.lines {
        (some(detail), :detail(target)) = (line.detail, line.reverses) else continue
        if group.has(detail) or group.has(target) {
          group.push_unique(detail)
          group.push_unique(target)
        }
      }
    }

    groups.push(group)
  }

  groups
}

fn lines_for(file: Drawn, carriers: [Int]) -> List<Line> {
  own = carriers.map(key => file.lines[key])
  var keys = copy carriers, lines = copy file.lines
  for edit line in lines {
    if line.units != 0 and file.share(line, own) is some(units) and units != 0 {
      line.units = units
      keys.push(line.key)
    }
  }

  batches = keys.map(key => file.lines[key].batch)
  lines.filter(line => match line.tag.covers {
    :file => true
    :batch => batches.has(line.batch)
    :detail => line.detail is some(key) and keys.has(key)
  })
}

// Returns none if those carriers can't be a part.
pub fn part_text(file: Drawn, carriers: [Int], index: Int, limits: Limits) -> Text? {
  lines = lines_for(file, carriers)
  text = try file.text(lines, index)
  fits = text.lines().size <= (limits.records else Int.max_value())
    and text.size <= (limits.bytes else Int.max_value())
    and lines.sum(line => line.units.abs()) <= (limits.value else Int.max_value())
  if fits { text } else { none }
}

// Returns none if the split has to be refused. A drawn line is longer than all that its amount can
// take off the totals, so a part that's too large doesn't fit again with more in it, unless a share
// shrinks. Even then it ends at the first group that doesn't fit.
pub fn expected_parts(file: Drawn, limits: Limits) -> List<Text>? {
  if finished_part(file, groups_in(file).flatten(), 0, limits) is some(whole) { return [whole] }
  var done = List<Text>(), current = List<Int>()
  for group in groups_in(file) {
    if not current.is_empty() and part_text(file, current + group, done.size, limits) is none {
      done.push(try finished_part(file, current, done.size, limits))
      current.clear()
    }

    current.extend(group)
    if current == group and part_text(file, group, done.size, limits) is none { return none }
  }

  done + [try finished_part(file, current, done.size, limits)]
}

// A part doesn't end elsewhere to keep a sum or a share from being negative, or to need no offset.
fn finished_part(file: Drawn, carriers: [Int], index: Int, limits: Limits) -> Text? {
  lines = lines_for(file, carriers)
  if file.first_negative(lines) is not none or file.has_negative_share(lines) { return none }
  if file.first_unfunded(lines) is not none { return none }
  part_text(file, carriers, index, limits)
}

// Whether some groups have a total that's too wide, and yet are within the limits with one more.
pub fn outgrows_a_misfit(file: Drawn, limits: Limits) -> Bool {
  all = groups_in(file)
  for start in 0..all.size {
    for end in start + 1..all.size {
      if part_text(file, all[start..end].flatten(), 0, Limits {}) is none
          and part_text(file, all[start..=end].flatten(), 0, limits) is not none {
        return true
      }
    }
  }

  false
}

// With a line ending, the parts are those of a file that had it on every line to begin with.
pub fn as_sent(file: Drawn, newline: Newline?) -> Drawn {
  ending = if (newline else return file) is :lf { "\n" } else { "\r\n" }
  Drawn { ..file, lines: file.lines.map(line => Line { ..line, ending }), has_last_ending: true }
}

// Each limit is a fraction of the whole file, so that most of them bite.
pub fn draw_limits(file: Drawn, edit rng: random.Rng) -> Limits {
  text = file.original()
  value = file.lines.sum(line => line.units.abs())
  Limits {
    records: if coin(edit rng) { draw_limit(edit rng, text.lines().size) } else { none },
    bytes: if coin(edit rng) { draw_limit(edit rng, text.size) } else { none },
    value: if coin(edit rng) { draw_limit(edit rng, value) } else { none },
  }
}

fn draw_limit(edit rng: random.Rng, whole: Int) -> Int { rng.between(whole / 3, whole) }
