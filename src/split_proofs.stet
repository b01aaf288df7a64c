part of split

// The terms and lemmas for the proof that shares and amounts add up. None of this is built.

// Whether none of a part's shares is negative.
spec fn is_payable(part: Part, original: Original) -> Bool {
  all = original.file.records
  every offset in 0..all.size {
    if is_offset_at(original.layout, all, offset) {
      share_of(original.layout, all, offset, part.sources) >= 0
    }
  }
}

// Whether the parts' shares of an offset add up to its amount.
spec fn is_shared_out(original: Original, made: [Part], offset: Int) -> Bool {
  all = original.file.records
  made.sum(part => share_of(original.layout, all, offset, part.sources)) == amount_at(all, offset)
}

spec fn has_each_once(original: Original, made: [Part]) -> Bool {
  count = original.file.records.size
  (every part in made {
    every source in part.sources { source < count }
  })
    and every index in 0..count {
      if original.goes_once(index) { made.sum(part => times(part.sources, index)) == 1 }
    }
}

// How much of a record's amount is in a part.
spec fn held(original: Original, part: Part, index: Int) -> Int {
  times(part.sources, index)
    * amount_in(original.layout, original.file.records, part.sources, index)
}

proof fn adds_up(original: Original, made: [Part]) {
  require has_right_offsets(original.layout, original.file.records)
  require has_each_once(original, made) and every part in made { is_sound(part, original) }
  claim every offset in 0..original.file.records.size {
    if is_offset_at(original.layout, original.file.records, offset) {
      is_shared_out(original, made, offset)
    }
  }

  claim made.sum(part => part.amount) == original.file.records.sum(record => record.amount)

  all = original.file.records
  positions = range_list(0, all.size)
  prove every offset in 0..all.size {
    if is_offset_at(original.layout, all, offset) { is_shared_out(original, made, offset) }
  } by {
    shares_add_up(original, made, offset)
  }

  prove every index in 0..all.size {
    made.sum(part => held(original, part, index)) == amount_at(all, index)
  } by {
    all_is_held(original, made, index)
  }

  prove every part in made {
    part.amount == positions.sum(index => held(original, part, index))
  } by {
    groups.by_position(
      part.sources,
      all.size,
      index => amount_in(original.layout, all, part.sources, index),
    )
  }

  sum_by_rows_or_columns(
    made,
    positions,
    (part, index) => held(original, part, index),
    part => part.amount,
    index => amount_at(all, index),
  )
}

// Each detail that an offset covers is in one part, and adds to the share of just that one.
proof fn shares_add_up(original: Original, made: [Part], offset: Int) {
  require has_right_offsets(original.layout, original.file.records)
  require has_each_once(original, made)
    and is_offset_at(original.layout, original.file.records, offset)
  claim is_shared_out(original, made, offset)

  layout = original.layout
  all = original.file.records
  positions = range_list(0, all.size)
  prove every part in made {
    share_of(layout, all, offset, part.sources)
      == positions.sum(index => times(part.sources, index) * owed(layout, all, offset, index))
  } by {
    groups.by_position(part.sources, all.size, index => owed(layout, all, offset, index))
  }

  sum_by_rows_or_columns(
    made,
    positions,
    (part, index) => times(part.sources, index) * owed(layout, all, offset, index),
    part => share_of(layout, all, offset, part.sources),
    index => owed(layout, all, offset, index),
  )
}

// Between them, the parts hold all of a record's amount, whether or not it's shared out.
proof fn all_is_held(original: Original, made: [Part], index: Int) {
  require has_right_offsets(original.layout, original.file.records)
    and has_each_once(original, made)
  require every part in made {
    has_own_copies(original.layout, original.file.records, part.sources)
  }

  claim made.sum(part => held(original, part, index)) == amount_at(original.file.records, index)

  all = original.file.records
  if is_shared(original.layout, all, index) {
    shares_add_up(original, made, index)
  } else {
    sum_same(
      made,
      part => held(original, part, index),
      part => times(part.sources, index) * amount_at(all, index),
    )
  }
}
