part of totals

// The terms and lemmas for the proof that the totals are right. None of this is built.

// Whether `totals` has a tally's total before each record, and after the last.
spec fn is_running(layout: Layout, tally: Tally, all: [Record], totals: [Int]) -> Bool {
  totals.size == all.size + 1
    and every end in 0..=all.size { totals[end] == added_up(layout, tally, all[..end]) }
}

// Whether a range is the file, the batch or the detail of each record in it.
spec fn is_scope(all: [Record], scope: Scope, range: Range) -> Bool {
  every index in range.start..range.end {
    start_of(all, scope, index) == range.start and end_of(all, scope, index) == range.end
  }
}

// The records from one boundary to the next are all in the same scope.
proof fn one_scope(all: [Record], scope: Scope, range: Range) {
  require range.start <= range.end <= all.size
  require range.start == 0 or (range.start < all.size and begins(all[range.start], scope))
  require range.end == all.size or begins(all[range.end], scope)
  require every index in range.start + 1..range.end { not begins(all[index], scope) }
  claim is_scope(all, scope, range)
}
