// What an offset's share is, in the plainest terms. These are for claims, and none of this is
// built.
import ./groups { amount_at, is_payload, times }
import ./layout { Layout, Offset }
import ./records { Record }
import ./totals { start_of }

pub spec fn rule_at(layout: Layout, all: [Record], index: Int) -> Offset? {
  (try layout.kinds.get((try all.get(index)).kind)).offset
}

pub spec fn is_offset_at(layout: Layout, all: [Record], index: Int) -> Bool {
  rule_at(layout, all, index) is not none
}

// Whether a position is that of an offset that isn't zero.
pub spec fn is_shared(layout: Layout, all: [Record], index: Int) -> Bool {
  is_offset_at(layout, all, index) and amount_at(all, index) != 0
}

// Whether a position is that of such an offset, or of one of its addenda.
pub spec fn is_copied(layout: Layout, all: [Record], index: Int) -> Bool {
  is_payload(all, index) and is_shared(layout, all, start_of(all, :detail, index))
}

// Where the batch or the file starts that a record is in, whichever a kind of offset balances.
pub spec fn scope_start(all: [Record], rule: Offset, index: Int) -> Int {
  if rule.within is :file { 0 } else { start_of(all, :batch, index) }
}

// What the record at `index` adds to a kind of offset, in the batch or the file at `start`. There
// needn't be an offset there, so this can also say what a missing one would hold.
spec fn owed_within(all: [Record], rule: Offset, start: Int, index: Int) -> Int {
  record = all.get(index) else return 0
  if scope_start(all, rule, index) != start { return 0 }
  (rule.weights.get(record.kind) else 0) * record.amount
}

// The same for the offset that's at a position. No offset adds to another.
pub spec fn owed(layout: Layout, all: [Record], offset: Int, index: Int) -> Int {
  rule = rule_at(layout, all, offset) else return 0
  if is_offset_at(layout, all, index) { return 0 }
  owed_within(all, rule, scope_start(all, rule, offset), index)
}

pub spec fn share_of(layout: Layout, all: [Record], offset: Int, chosen: [Size]) -> Int {
  chosen.sum(index => owed(layout, all, offset, index))
}

// Whether each offset's amount is the whole file's share of it, and isn't negative.
pub spec fn has_right_offsets(layout: Layout, all: [Record]) -> Bool {
  every offset in 0..all.size {
    if is_offset_at(layout, all, offset) {
      all[offset].amount >= 0
        and all[offset].amount
          == range_list(0, all.size).sum(index => owed(layout, all, offset, index))
    }
  }
}

// Whether each batch or file has every required kind of offset that would hold more than zero.
pub spec fn has_required_offsets(layout: Layout, all: [Record]) -> Bool {
  every kind, described in layout.kinds {
    if described.offset is some(rule) and rule.is_required { is_funded_by(all, kind, rule) }
  }
}

pub spec fn is_funded_by(all: [Record], kind: Int, rule: Offset) -> Bool {
  every start: Size {
    if owed_before(all, rule, start, all.size) > 0 {
      any index, record in all {
        record.kind == kind and scope_start(all, rule, index) == start
      }
    }
  }
}

// What an offset would hold for the records before `end`, in the batch or the file at `start`.
pub spec fn owed_before(all: [Record], rule: Offset, start: Int, end: Int) -> Int {
  range_list(0, end).sum(index => owed_within(all, rule, start, index))
}

// Whether no reversal ties a record that's copied to another.
pub spec fn has_untied_copies(layout: Layout, all: [Record]) -> Bool {
  every index, record in all {
    if record.target is some(target) {
      not is_copied(layout, all, index) and not is_copied(layout, all, target)
    }
  }
}

// The amount that a record has in the part that's made of `sources`.
pub spec fn amount_in(layout: Layout, all: [Record], sources: [Size], index: Int) -> Int {
  if is_shared(layout, all, index) {
    share_of(layout, all, index, sources)
  } else {
    amount_at(all, index)
  }
}

// Whether a part has one copy of an offset and its addenda if its share isn't zero, and else none.
pub spec fn has_own_copies(layout: Layout, all: [Record], sources: [Size]) -> Bool {
  every index in 0..all.size {
    if is_copied(layout, all, index) {
      times(sources, index)
        == if share_of(layout, all, start_of(all, :detail, index), sources) == 0 { 0 } else { 1 }
    }
  }
}
