part offsets_proofs

// Finds a file's offsets, and works out the share of each that some details call for.
import ./funding {
  covers, due_before, has_required_offsets, has_right_offsets, is_copied, is_funded_by,
  is_offset_at, is_shared, owed, rule_at, scope_start, share_of,
}
import ./groups { amount_at, times }
import ./layout { Layout, Offset }
import ./records { Record, invalid, is_offset }
import ./totals { start_of }

// By the position of each offset. One that's left out has a share of zero.
pub type Shares = Map<Size, Int>

pub type Offsets {
  pub readonly layout: read Layout,
  pub readonly records: [Record],
  // whether each record is an offset that isn't zero, or its addendum
  pub readonly copied: List<Bool>,
  copies: Map<Size, List<Size>>,     // each of those offsets, with its addenda
  pub readonly batches: List<Size>,  // where each record's batch starts
  by_batch: Map<Size?, List<Size>>,  // the offsets within each batch, or with none, the file
}
  claim @copied.size == @records.size
    and every index, is_so in @copied { is_so == is_copied(@layout, @records, index) }
  claim @batches.size == @records.size
    and every index, start in @batches { start == start_of(@records, :batch, index) }
  claim lists_copies(@layout, @records, @copies)
  claim lists_offsets(@layout, @records, @by_batch)

pub fn Offsets.new(layout: Layout, all: [Record]) -> Offsets {
  claim identical(result.layout, layout) and identical(result.records, all)

  batches = totals.starts(all, :batch)
  by_batch = positions(all).filter(index => is_offset(layout, all[index])).group_by(index => {
    if layout.kinds[all[index].kind].offset?.within == :batch { batches[index] } else { none }
  })

  details = totals.starts(all, :detail)
  copied = details.map(detail => is_offset(layout, all[detail]) and all[detail].amount != 0)
  copies = positions(all).filter(index => copied[index]).group_by(index => details[index])
  Offsets { layout, records: all, copied, copies, batches, by_batch }
}

fn positions(all: [Record]) -> List<Size> {
  claim result.size == all.size and every at, index in result { index == at }
  claim every index: Int {
    times(result, index) == if 0 <= index < all.size { 1 } else { 0 }
  }

  List.filled_by(all.size, index => index)
}

// Fails with a `records.Invalid` if an offset is repeated, negative or wrong.
pub fn check(layout: Layout, all: [Record]) {
  claim if succeeds { has_right_offsets(layout, all) }

  if layout.kinds.all(kind => kind.offset is none) { return }
  found = Offsets.new(layout, all)
  found.check_unique()
  everything = positions(all)
  shares = found.shares(everything)
  prove every offset in 0..all.size {
    share_of(layout, all, offset, everything)
      == range_list(0, all.size).sum(index => owed(layout, all, offset, index))
  } by {
    whole_share(layout, all, offset, everything)
  }

  for index, record in all {
    invariant every done in 0..index {
      if is_offset_at(layout, all, done) {
        0 <= all[done].amount and all[done].amount == share_of(layout, all, done, everything)
      }
    }

    if is_offset(layout, record) {
      check_amount(layout, index, record.amount, shares.get(index) else 0)
    }
  }
}

fn check_amount(layout: Layout, index: Size, amount: Int, due: Int) {
  subject = "the offset is {layout.show_amount(amount)}"
  if amount < 0 { fail invalid(index, "{subject}, but can't be negative") }
  if amount != due {
    fail invalid(index, "{subject}, but its details come to {layout.show_amount(due)}")
  }
}

// Fails with a `records.Invalid` at the first batch, or the file, that lacks a required offset.
pub fn check_required(layout: Layout, all: [Record]) {
  claim if succeeds { has_required_offsets(layout, all) }

  var problems = List<records.Invalid>()
  for at, kind in layout.kinds {
    invariant if problems.is_empty() {
      every done in 0..at {
        if layout.kinds[done].offset is some(its) and its.is_required {
          is_funded_by(all, done, its)
        }
      }
    }

    rule = kind.offset else continue
    if not rule.is_required { continue }
    (start, due) = first_unfunded(all, at, rule) else continue
    lack = "the {rule.within.name} lacks the offset \"{kind.name}\""
    problems.push(invalid(start, "{lack}, which is required for {layout.show_amount(due)}"))
  }

  if problems.min_by(problem => problem.line) is some(first) { fail first }
}

// Where a batch or the file starts that has no offset of a kind, and what one would hold there.
fn first_unfunded(all: [Record], kind: Size, rule: Offset) -> (Size, Int)? {
  claim (result is none) == is_funded_by(all, kind, rule)

  starts = totals.starts(all, if rule.within is :batch { :batch } else { :file })
  prove every index, start in starts { start == scope_start(all, rule, index) }
  var sums = Map<Size, Int>(), funded = Set<Size>()
  for index, record in all {
    invariant every start: Size {
      (sums.get(start) else 0) == due_before(all, rule, start, index)
    }

    invariant every start: Size {
      funded.has(start) == any done in 0..index { all[done].kind == kind and starts[done] == start }
    }

    sums.get_or_insert(starts[index], 0) += rule.weights[record.kind] * record.amount
    if record.kind == kind { funded.add(starts[index]) }
  }

  for start, due in sums {
    if due > 0 and not funded.has(start) { return (start, due) }
  }

  none
}

fn Offsets.check_unique(self) {
  for batch, found in @by_batch {
    for at, second in found {
      first = found[..at].first_where(other => @records[other].kind == @records[second].kind)
        else continue
      scope = if batch is none { "file" } else { "batch" }
      fail invalid(second, "the {scope} already has an offset of this kind, on line {first + 1}")
    }
  }
}

// The shares of the records at some positions.
pub fn Offsets.shares(self, chosen: [Size]) -> Shares {
  claim every offset: Size {
    (result.get(offset) else 0) == share_of(@layout, @records, offset, chosen)
  }

  var shares = Shares()
  if @by_batch.is_empty() {
    prove every offset: Size { share_of(@layout, @records, offset, chosen) == 0 } by {
      no_offset(@layout, @records, @by_batch, offset)
    }

    return shares
  }

  for at, index in chosen {
    // Each offset has its share of the records so far.
    invariant every offset: Size {
      (shares.get(offset) else 0) == share_of(@layout, @records, offset, chosen[..at])
    }

    @add(edit shares, index)
  }

  shares
}

fn Offsets.add(self, edit shares: Shares, index: Size) {
  claim every offset: Size {
    (shares.get(offset) else 0)
      == ((old shares).get(offset) else 0) + owed(@layout, @records, offset, index)
  }

  found = @covering(index)
  for at, offset in found {
    invariant every other: Size {
      (shares.get(other) else 0)
        == ((old shares).get(other) else 0)
          + times(found[..at], other) * funding.weighted(@layout, @records, other, index)
    }

    shares.get_or_insert(offset, 0) += @added_to(offset, index)
  }
}

// Whether any detail takes something off the share of an offset that's copied.
pub fn Offsets.can_shrink(self) -> Bool {
  not @copies.is_empty()
    and positions(@records).any(
      index => @covering(index).any(offset => @copied[offset] and @added_to(offset, index) < 0)
    )
}

// The position after an offset that's copied, and after its addenda.
pub fn Offsets.end_of_copy(self, offset: Size) -> Size { offset + @copies[offset].size }

// Whether a record is copied into a part with these shares.
pub spec fn Offsets.is_needed(self, shares: Shares, index: Int) -> Bool {
  is_copied(@layout, @records, index)
    and (shares.get(start_of(@records, :detail, index)) else 0) != 0
}

// The positions of the offsets and the addenda that are copied into a part with these shares.
pub fn Offsets.copies_for(self, shares: Shares) -> List<Size> {
  claim every index: Int {
    times(result, index) == if @is_needed(shares, index) { 1 } else { 0 }
  }

  var found = List<Size>()
  for offset, share in shares {
    invariant every index: Int {
      times(found, index)
        == if @is_needed(shares, index) and not _rest.has(start_of(@records, :detail, index)) {
          1
        } else {
          0
        }
    }

    if share != 0 and @copies.get(offset) is some(lines) { found.extend(lines) }
  }

  found
}

pub spec fn Offsets.amount_under(self, shares: Shares, index: Size) -> Int {
  if is_shared(@layout, @records, index) {
    shares.get(index) else 0
  } else {
    amount_at(@records, index)
  }
}

// A record's amount in a part with these shares. An offset of zero stays as it is.
pub fn Offsets.amount_with(self, shares: Shares, index: Size) -> Int {
  claim result == @amount_under(shares, index)

  record = @records[index]
  if @copied[index] and record.role is :detail { shares.get(index) else 0 } else { record.amount }
}

// The offsets of the file, and of a record's batch.
pub fn Offsets.covering(self, index: Size) -> List<Size> {
  claim every offset: Int {
    times(result, offset) == if covers(@layout, @records, offset, index) { 1 } else { 0 }
  }

  if is_offset(@layout, @records[index]) { return [] }
  (@by_batch.get(none) else []) + (@by_batch.get(@batches[index]) else [])
}

// What the record at `index` adds to an offset that covers it.
pub fn Offsets.added_to(self, offset: Size, index: Size) -> Int {
  rule = @layout.kinds[@records[offset].kind].offset else panic("it's an offset")
  rule.weights[@records[index].kind] * @records[index].amount
}
