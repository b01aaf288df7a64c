part offsets_proofs

// Finds a file's offsets, and works out the share of each that some details call for.
import ./funding { is_copied, is_offset_at, is_shared, owed, rule_at, share_of }
import ./groups { amount_at, times }
import ./layout { Layout }
import ./records { Record, is_offset }
import ./totals { start_of }

// By the position of each offset. One that's left out has a share of zero.
pub type Shares = Map<Size, Int>

pub type Offsets {
  pub readonly layout: read Layout,
  pub readonly records: [Record],
  // whether each record is an offset that isn't zero, or its addendum
  pub readonly copied: List<Bool>,
  // each of those offsets, with its addenda
  copies: Map<Size, List<Size>>,
  // where each record's batch starts
  pub readonly batches: List<Size>,
  // the offsets within each batch, or with none, the file
  pub readonly by_batch: Map<Size?, List<Size>>,
}
  claim @copied.size == @records.size
    and every index, is_so in @copied { is_so == is_copied(@layout, @records, index) }
  claim @batches.size == @records.size
    and every index, start in @batches { start == start_of(@records, :batch, index) }
  claim lists_copies(@layout, @records, @copies)
  claim lists_offsets(@layout, @records, @by_batch)

pub fn Offsets.new(layout: Layout, all: [Record]) -> Offsets {
  claim identical(result.layout, layout) and identical(result.records, all)

  batches = totals.starts(all, :batch)
  by_batch = positions(all).filter(index => is_offset(layout, all[index])).group_by(index => {
    if layout.kinds[all[index].kind].offset?.within == :batch { batches[index] } else { none }
  })

  details = totals.starts(all, :detail)
  copied = details.map(detail => is_offset(layout, all[detail]) and all[detail].amount != 0)
  copies = positions(all).filter(index => copied[index]).group_by(index => details[index])
  Offsets { layout, records: all, copied, copies, batches, by_batch }
}

pub fn positions(all: [Record]) -> List<Size> {
  claim result.size == all.size and every at, index in result { index == at }
  claim every index: Int {
    times(result, index) == if 0 <= index < all.size { 1 } else { 0 }
  }

  List.filled_by(all.size, index => index)
}

// The shares of the records at some positions.
pub fn Offsets.shares(self, chosen: [Size]) -> Shares {
  claim every offset: Size {
    (result.get(offset) else 0) == share_of(@layout, @records, offset, chosen)
  }

  var shares = Shares()
  if @by_batch.is_empty() {
    prove every offset: Size { share_of(@layout, @records, offset, chosen) == 0 } by {
      no_offset(@layout, @records, @by_batch, offset)
    }

    return shares
  }

  for at, index in chosen {
    // Each offset has its share of the records so far.
    invariant every offset: Size {
      (shares.get(offset) else 0) == share_of(@layout, @records, offset, chosen[..at])
    }

    @add(edit shares, index)
  }

  shares
}

fn Offsets.add(self, edit shares: Shares, index: Size) {
  claim every offset: Size {
    (shares.get(offset) else 0)
      == ((old shares).get(offset) else 0) + owed(@layout, @records, offset, index)
  }

  found = @covering(index)
  for at, offset in found {
    invariant every other: Size {
      (shares.get(other) else 0)
        == ((old shares).get(other) else 0)
          + times(found[..at], other) * weighted(@layout, @records, other, index)
    }

    shares.get_or_insert(offset, 0) += @added_to(offset, index)
  }
}

// Whether any detail takes something off the share of an offset that's copied.
pub fn Offsets.can_shrink(self) -> Bool {
  not @copies.is_empty()
    and positions(@records).any(
      index => @covering(index).any(offset => @copied[offset] and @added_to(offset, index) < 0)
    )
}

// The position after an offset that's copied, and after its addenda.
pub fn Offsets.end_of_copy(self, offset: Size) -> Size { offset + @copies[offset].size }

// Whether a record is copied into a part with these shares.
pub spec fn Offsets.is_needed(self, shares: Shares, index: Int) -> Bool {
  is_copied(@layout, @records, index)
    and (shares.get(start_of(@records, :detail, index)) else 0) != 0
}

// The positions of the offsets and the addenda that are copied into a part with these shares.
pub fn Offsets.copies_for(self, shares: Shares) -> List<Size> {
  claim every index: Int {
    times(result, index) == if @is_needed(shares, index) { 1 } else { 0 }
  }

  var found = List<Size>()
  for offset, share in shares {
    invariant every index: Int {
      times(found, index)
        == if @is_needed(shares, index) and not _rest.has(start_of(@records, :detail, index)) {
          1
        } else {
          0
        }
    }

    if share != 0 and @copies.get(offset) is some(lines) { found.extend(lines) }
  }

  found
}

pub spec fn Offsets.amount_under(self, shares: Shares, index: Size) -> Int {
  if is_shared(@layout, @records, index) {
    shares.get(index) else 0
  } else {
    amount_at(@records, index)
  }
}

// A record's amount in a part with these shares. An offset of zero stays as it is.
pub fn Offsets.amount_with(self, shares: Shares, index: Size) -> Int {
  claim result == @amount_under(shares, index)

  record = @records[index]
  if @copied[index] and record.role is :detail { shares.get(index) else 0 } else { record.amount }
}

// The offsets of the file, and of a record's batch.
pub fn Offsets.covering(self, index: Size) -> List<Size> {
  claim every offset: Int {
    times(result, offset) == if covers(@layout, @records, offset, index) { 1 } else { 0 }
  }

  if is_offset(@layout, @records[index]) { return [] }
  (@by_batch.get(none) else []) + (@by_batch.get(@batches[index]) else [])
}

// What the record at `index` adds to an offset that covers it.
pub fn Offsets.added_to(self, offset: Size, index: Size) -> Int {
  rule = @layout.kinds[@records[offset].kind].offset else panic("it's an offset")
  rule.weights[@records[index].kind] * @records[index].amount
}
