// Finds a file's offsets, and works out the share of each that some details call for.
import ./layout { Layout }
import ./records { Record, invalid, is_offset }
import ./totals

// By the position of each offset. One that's left out has a share of zero.
pub type Shares = Map<Size, Int>

pub type Offsets {
  pub readonly layout: read Layout,
  pub readonly records: [Record],
  // whether each record is an offset that isn't zero, or its addendum
  pub readonly copied: List<Bool>,
  copies: Map<Size, List<Size>>,     // each of those offsets, with its addenda
  batches: List<Size>,               // where each record's batch starts
  by_batch: Map<Size?, List<Size>>,  // the offsets within each batch, or with none, the file
}

pub fn Offsets.new(layout: Layout, all: [Record]) -> Offsets {
  batches = totals.starts(all, :batch)
  by_batch = positions(all).filter(index => is_offset(layout, all[index])).group_by(index => {
    if layout.kinds[all[index].kind].offset?.within == :batch { batches[index] } else { none }
  })

  details = totals.starts(all, :detail)
  copied = details.map(detail => is_offset(layout, all[detail]) and all[detail].amount != 0)
  copies = positions(all).filter(index => copied[index]).group_by(index => details[index])
  Offsets { layout, records: all, copied, copies, batches, by_batch }
}

fn positions(all: [Record]) -> List<Size> { List.filled_by(all.size, index => index) }

// Fails if there are two of one kind in the batch or the file that they cover.
pub fn Offsets.check_unique(self) {
  for batch, found in @by_batch {
    for at, second in found {
      first = found[..at].first_where(other => @records[other].kind == @records[second].kind)
        else continue
      scope = if batch is none { "file" } else { "batch" }
      fail invalid(second, "the {scope} already has an offset of this kind, on line {first + 1}")
    }
  }
}

// The amount that each offset should have.
pub fn Offsets.whole_shares(self) -> Shares { @shares(positions(@records)) }

// The shares of the records at some positions.
pub fn Offsets.shares(self, chosen: [Size]) -> Shares {
  var shares = Shares()
  if @by_batch.is_empty() { return shares }
  for index in chosen {
    for offset in @covering(index) { shares.get_or_insert(offset, 0) += @added_to(offset, index) }
  }

  shares
}

// The positions of the offsets and the addenda that are copied into a part with these shares.
pub fn Offsets.copies_for(self, shares: Shares) -> List<Size> {
  var found = List<Size>()
  for offset, share in shares {
    if share != 0 and @copies.get(offset) is some(lines) { found.extend(lines) }
  }

  found
}

// A record's amount in a part with these shares. An offset of zero stays as it is.
pub fn Offsets.amount_with(self, shares: Shares, index: Size) -> Int {
  record = @records[index]
  if @copied[index] and record.role is :detail { shares.get(index) else 0 } else { record.amount }
}

// The offsets of the file, and of a record's batch.
fn Offsets.covering(self, index: Size) -> List<Size> {
  if is_offset(@layout, @records[index]) { return [] }
  (@by_batch.get(none) else []) + (@by_batch.get(@batches[index]) else [])
}

// What the record at `index` adds to an offset that covers it.
fn Offsets.added_to(self, offset: Size, index: Size) -> Int {
  rule = @layout.kinds[@records[offset].kind].offset else panic("it's an offset")
  rule.weights[@records[index].kind] * @records[index].amount
}
