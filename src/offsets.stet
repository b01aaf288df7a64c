// Finds a file's offsets, and works out the share of each that some details call for.
import ./layout { Layout }
import ./numbers
import ./records { Record, invalid, is_offset }
import ./totals

// By the position of each offset. One that's left out has a share of zero.
pub type Shares = Map<Size, Int>

pub type Offsets {
  pub readonly layout: read Layout,
  pub readonly records: [Record],
  // whether each record is an offset that isn't zero, or its addendum
  pub readonly copied: List<Bool>,
  copies: Map<Size, List<Size>>,     // each of those offsets, with its addenda
  batches: List<Size>,               // where each record's batch starts
  by_batch: Map<Size?, List<Size>>,  // the offsets within each batch, or with none, the file
}

pub fn Offsets.new(layout: Layout, all: [Record]) -> Offsets {
  batches = totals.starts(all, :batch)
  by_batch = positions(all).filter(index => is_offset(layout, all[index])).group_by(index => {
    if layout.kinds[all[index].kind].offset?.within == :batch { batches[index] } else { none }
  })

  details = totals.starts(all, :detail)
  copied = details.map(detail => is_offset(layout, all[detail]) and all[detail].amount != 0)
  copies = positions(all).filter(index => copied[index]).group_by(index => details[index])
  Offsets { layout, records: all, copied, copies, batches, by_batch }
}

fn positions(all: [Record]) -> List<Size> { List.filled_by(all.size, index => index) }

// Fails with a `records.Invalid` if an offset is repeated, negative or wrong.
pub fn check(layout: Layout, all: [Record]) {
  if layout.kinds.all(kind => kind.offset is none) { return }
  found = Offsets.new(layout, all)
  found.check_unique()
  shares = found.shares(positions(all))
  for index, record in all {
    if is_offset(layout, record) {
      check_amount(layout, index, record.amount, shares.get(index) else 0)
    }
  }
}

fn check_amount(layout: Layout, index: Size, amount: Int, due: Int) {
  subject = "the offset is {layout.show_amount(amount)}"
  if amount < 0 { fail invalid(index, "{subject}, but can't be negative") }
  if amount != due {
    fail invalid(index, "{subject}, but its details come to {layout.show_amount(due)}")
  }
}

fn Offsets.check_unique(self) {
  for batch, found in @by_batch {
    for at, second in found {
      first = found[..at].first_where(other => @records[other].kind == @records[second].kind)
        else continue
      scope = if batch is none { "file" } else { "batch" }
      fail invalid(second, "the {scope} already has an offset of this kind, on line {first + 1}")
    }
  }
}

// The shares of the records at some positions.
pub fn Offsets.shares(self, chosen: [Size]) -> Shares {
  var shares = Shares()
  if @by_batch.is_empty() { return shares }
  for index in chosen {
    for offset in @covering(index) { shares.get_or_insert(offset, 0) += @added_to(offset, index) }
  }

  shares
}

pub fn Offsets.has_copies(self) -> Bool { not @copies.is_empty() }

// The positions of the offsets and the addenda that are copied into a part with these shares.
pub fn Offsets.copies_for(self, shares: Shares) -> List<Size> {
  var found = List<Size>()
  for offset, share in shares {
    if share != 0 and @copies.get(offset) is some(lines) { found.extend(lines) }
  }

  found
}

// A record's amount in a part with these shares. An offset of zero stays as it is.
pub fn Offsets.amount_with(self, shares: Shares, index: Size) -> Int {
  record = @records[index]
  if @copied[index] and record.role is :detail { shares.get(index) else 0 } else { record.amount }
}

// The most that a part needs while it's being filled: each copy's widest share, and the part's
// greatest value. They needn't all come at the same time.
pub data Peak { shares: Shares, value: i128 }

// The peak as these groups are added one at a time, once more than `skipped` of them are in.
pub fn Offsets.peak(self, added: [List<Size>], skipped: Size) -> Peak {
  var shares = Shares(), extremes = Map<Size, (Int, Int)>(), changed = List<Size>()
  var value: i128 = 0, greatest: i128 = 0
  for at, group in added {
    for index in group {
      value += @records[index].amount.abs()
      for offset in @covering(index) {
        if not @copied[offset] { continue }
        edit share = shares.get_or_insert(offset, 0)
        value -= share.abs()
        share += @added_to(offset, index)
        value += share.abs()
        changed.push(offset)
      }
    }

    if at < skipped { continue }
    greatest = max(greatest, value)
    while changed.pop() is some(offset) {
      edit so_far = extremes.get_or_insert(offset, (0, 0))
      so_far = (min(so_far.0, shares[offset]), max(so_far.1, shares[offset]))
    }
  }

  for offset, (low, high) in extremes {
    shares[offset] = if @width(offset, low) > @width(offset, high) { low } else { high }
  }

  Peak { shares, value: greatest }
}

// The bytes that a share is written in.
fn Offsets.width(self, offset: Size, share: Int) -> Size {
  control = @layout.kinds[@records[offset].kind].offset_control() else panic("it's an offset")
  if share == 0 { 0 } else { numbers.write(share, control.style).size }
}

// The offsets of the file, and of a record's batch.
fn Offsets.covering(self, index: Size) -> List<Size> {
  if is_offset(@layout, @records[index]) { return [] }
  (@by_batch.get(none) else []) + (@by_batch.get(@batches[index]) else [])
}

// What the record at `index` adds to an offset that covers it.
fn Offsets.added_to(self, offset: Size, index: Size) -> Int {
  rule = @layout.kinds[@records[offset].kind].offset else panic("it's an offset")
  rule.weights[@records[index].kind] * @records[index].amount
}
