// A part that's being filled, for the rough search and for the careful one.
//
// Each has a `try_to_hold`, whose `all` is the groups that the part has, and some more. It adds
// those if the part has room for the widest that it gets after any of them. If there's just one,
// false means that it doesn't fit. `index` is how many parts come before this.
import ./measure { has_room }
import ./parts { Limits, Original }
import ./running { Peak, RunningShares, RunningTotals }

// This follows only the shares. Its totals are worked out from the widest of those and all of its
// details, which is quick, but makes them too wide or too narrow if they take in an offset.
pub type RoughFilling { original: read Original, group_count: Size, shares: RunningShares }

pub fn RoughFilling.empty(original: Original) -> RoughFilling {
  from original

  RoughFilling { original, group_count: 0, shares: RunningShares.new(original) }
}

pub fn RoughFilling.try_to_hold(edit self, all: [List<Size>], index: Size, limits: Limits) -> Bool {
  var next = copy self, peak = Peak.new()
  for group in all[@group_count..] {
    for position in group {
      next.shares.add(position, _ => {})
    }

    if next.shares.is_worth_too_much(limits) { return false }
    next.shares.note(edit peak)
  }

  if not has_room(@original, all.flatten(), peak.shares, peak.totals, index, limits) {
    return false
  }

  next.group_count = all.size
  next.shares.start_new_peak()
  self = next
  true
}

// This follows the totals too, so it measures each at a value that it really has.
pub type CarefulFilling {
  original: read Original,
  group_count: Size,
  shares: RunningShares,
  totals: RunningTotals,
}

// A part that has these groups already, whether or not they fit.
pub fn CarefulFilling.holding(original: Original, all: [List<Size>]) -> CarefulFilling {
  from original

  var part = CarefulFilling {
    original,
    group_count: 0,
    shares: RunningShares.new(original),
    totals: RunningTotals.new(original),
  }

  for group in all { part.add(group) }
  part.start_new_peak()
  part
}

pub fn CarefulFilling.try_to_hold(
  edit self,
  all: [List<Size>],
  index: Size,
  limits: Limits,
) -> Bool {
  var next = copy self, peak = Peak.new()
  for group in all[@group_count..] {
    next.add(group)
    if next.shares.is_worth_too_much(limits) { return false }
    next.shares.note(edit peak)
    next.totals.note(edit peak)
  }

  if not has_room(@original, all.flatten(), peak.shares, peak.totals, index, limits) {
    return false
  }

  next.start_new_peak()
  self = next
  true
}

fn CarefulFilling.add(edit self, group: [Size]) {
  @group_count += 1
  for position in group {
    @totals.add(position)
    @shares.add(position, change => @totals.change_copy(change))
  }
}

fn CarefulFilling.start_new_peak(edit self) {
  @shares.start_new_peak()
  @totals.start_new_peak()
}
