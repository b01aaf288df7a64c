part of offsets

// The terms and lemmas for the proof that the shares are right. None of this is built.

// Whether the record at `index` is in an offset's batch or file, and isn't an offset itself.
spec fn covers(layout: Layout, all: [Record], offset: Int, index: Int) -> Bool {
  rule_at(layout, all, offset) is some(rule)
    and not is_offset_at(layout, all, index)
    and (rule.within is :file or start_of(all, :batch, index) == start_of(all, :batch, offset))
}

// The amount at `index`, with the sign that an offset gives to its kind, or else zero.
spec fn weighted(layout: Layout, all: [Record], offset: Int, index: Int) -> Int {
  rule = rule_at(layout, all, offset) else return 0
  record = all.get(index) else return 0
  (rule.weights.get(record.kind) else 0) * record.amount
}

// Whether each record that's copied is listed once, under its offset, and no other is.
spec fn lists_copies(layout: Layout, all: [Record], copies: Map<Size, List<Size>>) -> Bool {
  every offset: Size {
    every index: Int {
      times(copies.get(offset) else [], index)
        == if is_copied(layout, all, index) and start_of(all, :detail, index) == offset {
          1
        } else {
          0
        }
    }
  }
}

// Whether a record is an offset within the batch that starts there, or with none, within the file.
spec fn is_offset_of(layout: Layout, all: [Record], index: Int, batch: Size?) -> Bool {
  rule = rule_at(layout, all, index) else return false
  if batch is some(start) {
    rule.within is :batch and start == start_of(all, :batch, index)
  } else {
    rule.within is :file
  }
}

// Whether each offset is listed once, under what it covers, and no other record is.
spec fn lists_offsets(layout: Layout, all: [Record], by_batch: Map<Size?, List<Size>>) -> Bool {
  every batch: Size? {
    every index: Int {
      times(by_batch.get(batch) else [], index)
        == if is_offset_of(layout, all, index, batch) { 1 } else { 0 }
    }
  }
}

proof fn no_offset(layout: Layout, all: [Record], by_batch: Map<Size?, List<Size>>, index: Size) {
  require lists_offsets(layout, all, by_batch) and by_batch.is_empty()
  claim not is_offset_at(layout, all, index)

  prove not is_offset_of(layout, all, index, none)
  prove not is_offset_of(layout, all, index, start_of(all, :batch, index))
}
