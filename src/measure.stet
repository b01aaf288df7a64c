// Tells the search whether there would be room for a part, if its shares and totals were other than
// its own. Nothing here writes a part.
import ./controls { NoRoom }
import ./fields { Field }
import ./layout { Control }
import ./numbers
import ./offsets { Shares }
import ./parts { Draft, Limits, Obstacle, Original }
import ./totals { Totals }

// Numbers to measure in place of some totals. Each goes by its record's position in the original,
// and its field.
pub type StandIns = Map<(Size, Field), Int>

// Whether a part would be within its columns, records and bytes if it had these shares and totals.
// They may overstate its value, so that isn't held to its limit. `index` is how many parts come
// before it.
pub fn has_room(
  original: Original,
  cargo: [Size],
  shares: Shares,
  stand_ins: StandIns,
  index: Size,
  limits: Limits,
) -> Bool {
  sizes = Limits { ..limits, value: none }
  draft = original.draft(cargo, shares, sizes) catch Obstacle(_) { return false }
  size = byte_count(original, draft, stand_ins, index) catch NoRoom(_) { return false }
  size <= (limits.bytes else size)
}

// How many bytes a draft would have once it's written. It fails with a NoRoom as writing would.
fn byte_count(original: Original, draft: Draft, stand_ins: StandIns, part_index: Size) -> Int {
  file = draft.file
  due = Totals.new(original.layout, file.records) catch _ {
    panic("a verified record can be hashed")
  }

  var ruler = Ruler { due, part_index, sources: draft.sources, stand_ins }
  var size: Int = file.byte_order_mark.size
  for index, record in file.records {
    size += record.text.size + record.ending.text.size
    for control in original.layout.kinds[record.kind].controls {
      size += ruler.growth(control, index)
    }
  }

  // Of the lines, only the last one's ending bears on how a file is finished.
  ending = file.records[file.records.size - 1].ending.text
  size - ending.size + controls.finished(original.layout, file, copy ending.bytes).size
}

type Ruler { due: Totals, part_index: Size, sources: [Size], stand_ins: read StandIns }

// How many bytes a control of the record at `index` gains when it's rebuilt.
fn Ruler.growth(edit self, control: Control, index: Size) -> Int {
  layout = @due.layout

  // This had the text of the field that it repeats, so it grows just as that does.
  if control.rule is :same(field, scope) {
    parent = @due.range(scope, index).start
    above = layout.kinds[@due.records[parent].kind].controls
    repeated = above.first_where(other => other.field == field) else return 0
    return @growth(repeated, parent)
  }

  record = @due.records[index]
  found = layout.format.get(record.text, control.field) else panic("it was verified")
  wanted = match @stand_ins.get((@sources[index], control.field)) {
    some(number) => numbers.rewrite(found, number, control.style)
    none => controls.text_for(edit @due, @part_index, control, index, found)
  }

  controls.check_room(layout, record, control, found, wanted)
  wanted.size - found.size
}
