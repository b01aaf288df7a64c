// Follows a part's value, shares and totals as records are added to it. They may fall as well as
// rise, so this notes the most room that each of them takes on the way.
import ./description { Scope }
import ./fields { Field }
import ./layout { Control, Rule }
import ./measure { StandIns }
import ./numbers
import ./offsets { Shares }
import ./parts { Limits, Original }
import ./records { Record }
import ./totals

// The widest that each share and total has been. They needn't all have come at the same time.
pub type Peak {
  pub readonly shares: Shares,
  pub readonly totals: StandIns,
  ranks: Map<(Size, Field), Rank>,
}

// A number's width, and to settle a tie, whether it's positive and its size.
type Rank = (Size, Bool, Int)

pub fn Peak.new() -> Peak { Peak { shares: Map(), totals: Map(), ranks: Map() } }

// Keeps a number if it's the widest yet in a control of the record at `position`.
fn Peak.note(edit self, original: Original, position: Size, control: Control, number: Int) {
  text = original.file.records[position].text
  was = original.layout.format.get(text, control.field) else panic("it was verified")
  rank = (numbers.rewrite(was, number, control.style).size, number > 0, number.abs())
  edit widest = @ranks.get_or_insert((position, control.field), rank)
  if rank < widest { return }
  widest = rank
  if control.rule is :offset {
    @shares[position] = number
  } else {
    @totals[(position, control.field)] = number
  }
}

// The share of each offset that's copied, and the value with those copies.
pub type RunningShares {
  original: read Original,
  value: i128 = 0,
  shares: Shares = Map(),
  to_note: List<Size> = [],  // the offsets that the peak hasn't seen as they are now
}

pub data ShareChange { offset: Size, was: Int, now: Int }

pub fn RunningShares.new(original: Original) -> RunningShares {
  from original

  RunningShares { original }
}

// Adds a record, and tells `on_change` of each share that this changes.
pub fn RunningShares.add(edit self, position: Size, on_change: fn(ShareChange)) {
  found = @original.offsets
  @value += found.records[position].amount.abs()
  for offset in found.covering(position) {
    added = found.added_to(offset, position)
    if added == 0 or not found.copied[offset] { continue }
    edit share = @shares.get_or_insert(offset, 0)
    change = ShareChange { offset, was: share, now: share + added }
    share = change.now
    @value += change.now.abs() - change.was.abs()
    @to_note.push(offset)
    on_change(change)
  }
}

pub fn RunningShares.is_worth_too_much(self, limits: Limits) -> Bool {
  @value > (limits.value else Int.max_value())
}

// Prepares for a peak that has seen nothing yet.
pub fn RunningShares.start_new_peak(edit self) { @to_note = @shares.keys() }

pub fn RunningShares.note(edit self, edit peak: Peak) {
  while @to_note.pop() is some(offset) {
    share = @shares[offset]
    if share == 0 { continue }
    kind = @original.layout.kinds[@original.file.records[offset].kind]
    control = kind.offset_control() else panic("it's an offset")
    peak.note(@original, offset, control, share)
  }
}

// The totals in a part's headers, trailers and copies.
pub type RunningTotals {
  original: read Original,
  sums: Map<(Scope, Size), List<i128>> = Map(),  // each tally, by a scope and where that starts
  users: Map<Size, Int> = Map(),  // how many records need each header, trailer or offset
  to_note: List<Size> = [],  // those that the peak hasn't seen as they are now
}

pub fn RunningTotals.new(original: Original) -> RunningTotals {
  from original

  RunningTotals { original }
}

pub fn RunningTotals.add(edit self, position: Size) {
  @carry(position, @original.file.records[position].amount, 1)
}

// An offset may have many addenda, so they move only when the copy comes or goes.
pub fn RunningTotals.change_copy(edit self, change: ShareChange) {
  ShareChange { offset, was, now } = change
  if was != 0 { @carry_copy(offset, was, -1, with_addenda: now == 0) }
  if now != 0 { @carry_copy(offset, now, 1, with_addenda: was == 0) }
}

// Here and below, a `sign` of 1 puts something in the part, and -1 takes it out.
fn RunningTotals.carry_copy(edit self, offset: Size, share: Int, sign: Int, with_addenda: Bool) {
  _ = @use(offset, sign)
  @carry(offset, share, sign)
  @tally(:detail, offset, offset, share, sign)
  if not with_addenda { return }
  for addendum in offset + 1..@original.offsets.end_of_copy(offset) {
    @carry(addendum, 0, sign)
    @tally(:detail, offset, addendum, 0, sign)
  }
}

// A record brings its headers and trailers, which a count or a hash may take in.
fn RunningTotals.carry(edit self, position: Size, amount: Int, sign: Int) {
  @count(position, amount, sign)
  for around in @original.frame([position]) {
    if @use(around, sign) { @count(around, 0, sign) }
  }
}

// Returns true if this brings the record into the part, or takes it out.
fn RunningTotals.use(edit self, position: Size, sign: Int) -> Bool {
  @to_note.push(position)
  edit users = @users.get_or_insert(position, 0)
  users += sign
  users == 0 or (users == 1 and sign == 1)
}

fn RunningTotals.count(edit self, position: Size, amount: Int, sign: Int) {
  @tally(:file, position, position, amount, sign)
  @tally(:batch, position, position, amount, sign)
}

// Adds the record at `position` to the totals of the scope that `inside` is in.
fn RunningTotals.tally(
  edit self,
  scope: Scope,
  inside: Size,
  position: Size,
  amount: Int,
  sign: Int,
) {
  described = @original.layout
  record = Record { ..@original.file.records[position], amount }
  key = @key(scope, inside)
  edit sums = @sums.get_or_insert_by(key, () => List.filled(described.tallies.size, i128(0)))
  for at, tally in described.tallies {
    sums[at] += sign * totals.added_by(described, tally, record)
  }
}

// Only a copy's totals change within a detail, and there `position` is its offset's.
fn RunningTotals.key(self, scope: Scope, position: Size) -> (Scope, Size) {
  match scope {
    :file => (scope, 0)
    :batch => (scope, @original.offsets.batches[position])
    :detail => (scope, position)
  }
}

// Prepares for a peak that has seen nothing yet.
pub fn RunningTotals.start_new_peak(edit self) { @to_note = @users.keys() }

pub fn RunningTotals.note(edit self, edit peak: Peak) {
  found = @original.offsets
  while @to_note.pop() is some(position) {
    if @users[position] == 0 { continue }
    end = if found.copied[position] { found.end_of_copy(position) } else { position + 1 }
    for line in position..end {
      for control in found.layout.kinds[found.records[line].kind].controls {
        number = @number(control.rule, position) else continue
        peak.note(@original, line, control, number)
      }
    }
  }
}

// What a control holds now, or none if it isn't a total.
fn RunningTotals.number(self, rule: Rule, position: Size) -> Int? {
  match rule {
    :total(tally, scope) => Int(@sums[@key(scope, position)][tally])
    :hash(tally, scope, digits) => Int(@sums[@key(scope, position)][tally] % Int(10).pow(digits))
    else => none
  }
}
