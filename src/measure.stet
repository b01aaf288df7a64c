// Tells the search whether there would be room for a part, if its shares and totals were other than
// its own. Nothing here writes a part.
import ./controls { NoRoom }
import ./description { Scope }
import ./fields { Field }
import ./layout { Control }
import ./numbers
import ./offsets { Shares }
import ./parts { Draft, Limits, Obstacle, Original }
import ./totals { Totals }

// Numbers to measure in place of some totals. Each goes by its record's position in the original,
// and its field.
pub type StandIns = Map<(Size, Field), Int>

// Whether a part would be within its columns, records and bytes if it had these shares and totals.
// They may overstate its value, so that isn't held to its limit. `index` is how many parts come
// before it.
pub fn has_room(
  original: Original,
  cargo: [Size],
  shares: Shares,
  stand_ins: StandIns,
  index: Size,
  limits: Limits,
) -> Bool {
  sizes = Limits { ..limits, value: none }
  draft = original.draft(cargo, shares, sizes) catch Obstacle(_) { return false }
  size = byte_count(original, draft, stand_ins, index) catch NoRoom(_) { return false }
  size <= (limits.bytes else size)
}

// How many bytes a draft would have once it's written. It fails with a NoRoom as writing would.
fn byte_count(original: Original, draft: Draft, stand_ins: StandIns, part_index: Size) -> Int {
  file = draft.file
  due = Totals.new(original.layout, file.records) catch _ {
    panic("a verified record can be hashed")
  }

  var ruler = Ruler { due, part_index, sources: draft.sources, stand_ins }
  var size: Int = file.byte_order_mark.size
  for index in 0..file.records.size { size += ruler.line_size(index) }

  // Of the lines, only the last one's ending bears on how a file is finished.
  ending = file.records[file.records.size - 1].ending.text
  size - ending.size + controls.finished(original.layout, file, copy ending.bytes).size
}

// Measures a draft's lines, which it has to be given in order.
type Ruler {
  due: Totals,
  part_index: Size,
  sources: [Size],
  stand_ins: read StandIns,
  growths: List<Int> = [],  // how many bytes each control so far gains when it's rebuilt
  starts: List<Size> = [],  // where each record's controls start in that list
}

fn Ruler.line_size(edit self, index: Size) -> Int {
  record = @due.records[index]
  @starts.push(@growths.size)
  var size: Int = record.text.size + record.ending.text.size
  for control in @due.layout.kinds[record.kind].controls {
    growth = match control.rule {
      :same(field, scope) => @repeated_growth(field, scope, index)
      else => @own_growth(control, index)
    }

    @growths.push(growth)
    size += growth
  }

  size
}

// A `same` field had the text of the one that it repeats, so it grows just as that does.
fn Ruler.repeated_growth(edit self, field: Field, scope: Scope, index: Size) -> Int {
  parent = @due.range(scope, index).start
  above = @due.layout.kinds[@due.records[parent].kind].controls
  at = above.find_where(control => control.field == field) else return 0
  @growths[@starts[parent] + at]
}

fn Ruler.own_growth(edit self, control: Control, index: Size) -> Int {
  layout = @due.layout
  record = @due.records[index]
  found = layout.format.get(record.text, control.field) else panic("it was verified")
  wanted = match @stand_ins.get((@sources[index], control.field)) {
    some(number) => numbers.rewrite(found, number, control.style)
    none => controls.text_for(edit @due, @part_index, control, index, found)
  }

  controls.check_room(layout, record, control, found, wanted)
  wanted.size - found.size
}
