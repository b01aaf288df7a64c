// Follows a part's shares, totals and value as details are added to it. They may fall as well as
// rise, so this finds the most room that each of them takes on the way.
import ./description { Scope }
import ./fields { Field }
import ./layout { Rule }
import ./measure { StandIns, has_room }
import ./numbers
import ./offsets { Shares }
import ./parts { Limits, Original }
import ./records { Record }
import ./totals

pub type Filling {
  original: read Original,
  follows_totals: Bool,
  pub readonly group_count: Size = 0,
  value: i128 = 0,
  shares: Shares = Map(),
  running: Map<(Scope, Size), List<i128>> = Map(),  // each tally, by a scope and where that starts
  users: Map<Size, Int> = Map(),  // how many records need each header, trailer or offset
  changed: List<Size> = [],  // those that have yet to be measured again
}

// The widest that each share and total has been. They needn't all have come at the same time.
data Peak {
  shares: Shares = Map(),
  totals: StandIns = Map(),
  ranks: Map<(Size, Field), Rank> = Map(),
}

// A number's width, and to settle a tie, whether it's positive and its size.
type Rank = (Size, Bool, Int)

// An empty part, whose totals aren't followed. They're worked out from its widest shares and all of
// its details, which is quick, but makes them too wide or too narrow if they take in an offset.
pub fn Filling.rough(original: Original) -> Filling {
  from original

  Filling { original, follows_totals: false }
}

// A part that has these groups already, whether or not they fit.
pub fn Filling.holding(original: Original, all: [List<Size>]) -> Filling {
  from original

  var part = Filling { original, follows_totals: true, group_count: all.size }
  for position in all.flatten() { part.add(position) }
  part.changed.clear()
  part
}

// `all` is the groups that the part has, and some more. This adds those if the part has room for
// the widest that it gets after any of them. If there's just one, false means that it doesn't fit.
// `index` is how many parts come before this.
pub fn Filling.try_to_hold(edit self, all: [List<Size>], index: Size, limits: Limits) -> Bool {
  var next = copy self, peak = Peak {}
  next.changed = next.users.keys()
  for group in all[@group_count..] {
    for position in group { next.add(position) }
    if next.value > (limits.value else Int.max_value()) { return false }
    while next.changed.pop() is some(position) { next.measure(edit peak, position) }
  }

  if not has_room(@original, all.flatten(), peak.shares, peak.totals, index, limits) {
    return false
  }

  next.group_count = all.size
  self = next
  true
}

fn Filling.add(edit self, position: Size) {
  found = @original.offsets
  @carry(position, found.records[position].amount, 1)
  for offset in found.covering(position) {
    added = found.added_to(offset, position)
    if added == 0 or not found.copied[offset] { continue }

    // An offset may have many addenda, so they move only when the copy comes or goes.
    was = @shares.get(offset) else 0
    now = was + added
    if was != 0 { @carry_copy(offset, was, -1, with_addenda: now == 0) }
    if now != 0 { @carry_copy(offset, now, 1, with_addenda: was == 0) }
    @shares[offset] = now
  }
}

// Here and below, a `sign` of 1 puts something in the part, and -1 takes it out.
fn Filling.carry_copy(edit self, offset: Size, share: Int, sign: Int, with_addenda: Bool) {
  _ = @use(offset, sign)
  @carry(offset, share, sign)
  if not @follows_totals { return }
  @tally(:detail, offset, offset, share, sign)
  if not with_addenda { return }
  for addendum in offset + 1..@original.offsets.end_of_copy(offset) {
    @carry(addendum, 0, sign)
    @tally(:detail, offset, addendum, 0, sign)
  }
}

// A record brings its headers and trailers, which a count or a hash may take in.
fn Filling.carry(edit self, position: Size, amount: Int, sign: Int) {
  @value += sign * amount.abs()
  if not @follows_totals { return }
  @count(position, amount, sign)
  for around in @original.frame([position]) {
    if @use(around, sign) { @count(around, 0, sign) }
  }
}

// Returns true if this brings the record into the part, or takes it out.
fn Filling.use(edit self, position: Size, sign: Int) -> Bool {
  @changed.push(position)
  edit users = @users.get_or_insert(position, 0)
  users += sign
  users == 0 or (users == 1 and sign == 1)
}

fn Filling.count(edit self, position: Size, amount: Int, sign: Int) {
  @tally(:file, position, position, amount, sign)
  @tally(:batch, position, position, amount, sign)
}

// Adds the record at `position` to the totals of the scope that `inside` is in.
fn Filling.tally(edit self, scope: Scope, inside: Size, position: Size, amount: Int, sign: Int) {
  described = @original.layout
  record = Record { ..@original.file.records[position], amount }
  key = @key(scope, inside)
  edit sums = @running.get_or_insert_by(key, () => List.filled(described.tallies.size, i128(0)))
  for at, tally in described.tallies {
    sums[at] += sign * totals.added_by(described, tally, record)
  }
}

// Only a copy's totals change within a detail, and there `position` is its offset's.
fn Filling.key(self, scope: Scope, position: Size) -> (Scope, Size) {
  match scope {
    :file => (scope, 0)
    :batch => (scope, @original.offsets.batches[position])
    :detail => (scope, position)
  }
}

// Measures the controls of a header, a trailer, or an offset and its addenda.
fn Filling.measure(self, edit peak: Peak, position: Size) {
  if @users[position] == 0 { return }
  found = @original.offsets
  has_addenda = @follows_totals and found.copied[position]
  end = if has_addenda { found.end_of_copy(position) } else { position + 1 }
  for line in position..end {
    record = found.records[line]
    for control in found.layout.kinds[record.kind].controls {
      number = @number(control.rule, position) else continue
      was = found.layout.format.get(record.text, control.field) else panic("it was verified")
      rank = (numbers.rewrite(was, number, control.style).size, number > 0, number.abs())
      edit widest = peak.ranks.get_or_insert((line, control.field), rank)
      if rank < widest { continue }
      widest = rank
      if control.rule is :offset {
        peak.shares[line] = number
      } else {
        peak.totals[(line, control.field)] = number
      }
    }
  }
}

// What a control holds now, or none if it isn't followed.
fn Filling.number(self, rule: Rule, position: Size) -> Int? {
  match rule {
    :offset => @shares[position]
    :total(tally, scope) if @follows_totals => Int(@running[@key(scope, position)][tally])
    :hash(tally, scope, digits) if @follows_totals =>
      Int(@running[@key(scope, position)][tally] % Int(10).pow(digits))
    else => none
  }
}
