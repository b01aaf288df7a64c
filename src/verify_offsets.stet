// Verifies a file's offsets: that each is right, and that none that's required is missing.
import ./funding {
  has_required_offsets, has_right_offsets, is_funded_by, is_offset_at, owed, owed_before,
  scope_start, share_of,
}
import ./layout { Layout, Offset }
import ./offsets { Offsets, positions }
import ./records { Record, invalid, is_offset }
import ./totals

// Fails with a `records.Invalid` if an offset is repeated, negative or wrong.
pub fn check(layout: Layout, all: [Record]) {
  claim if succeeds { has_right_offsets(layout, all) }

  if layout.kinds.all(kind => kind.offset is none) { return }
  found = Offsets.new(layout, all)
  check_unique(all, found.by_batch)
  everything = positions(all)
  shares = found.shares(everything)

  for index, record in all {
    invariant every done in 0..index {
      if is_offset_at(layout, all, done) {
        0 <= all[done].amount and all[done].amount == share_of(layout, all, done, everything)
      }
    }

    if is_offset(layout, record) {
      check_amount(layout, index, record.amount, shares.get(index) else 0)
    }
  }
}

fn check_unique(all: [Record], by_batch: Map<Size?, List<Size>>) {
  for batch, found in by_batch {
    for at, second in found {
      first = found[..at].first_where(other => all[other].kind == all[second].kind) else continue
      scope = if batch is none { "file" } else { "batch" }
      fail invalid(second, "the {scope} already has an offset of this kind, on line {first + 1}")
    }
  }
}

fn check_amount(layout: Layout, index: Size, amount: Int, due: Int) {
  subject = "the offset is {layout.show_amount(amount)}"
  if amount < 0 { fail invalid(index, "{subject}, but can't be negative") }

  if amount != due {
    fail invalid(index, "{subject}, but its details come to {layout.show_amount(due)}")
  }
}

// Fails with a `records.Invalid` at the first batch, or the file, that lacks a required offset.
pub fn check_required(layout: Layout, all: [Record]) {
  claim if succeeds { has_required_offsets(layout, all) }

  var problems = List<records.Invalid>()
  for at, kind in layout.kinds {
    invariant if problems.is_empty() {
      every done in 0..at {
        if layout.kinds[done].offset is some(its) and its.is_required {
          is_funded_by(all, done, its)
        }
      }
    }

    rule = kind.offset else continue
    if not rule.is_required { continue }
    (start, due) = first_unfunded(all, at, rule) else continue
    lack = "the {rule.within.name} lacks the offset \"{kind.name}\""
    problems.push(invalid(start, "{lack}, which is required for {layout.show_amount(due)}"))
  }

  if problems.min_by(problem => problem.line) is some(first) { fail first }
}

// Where a batch or the file starts that has no offset of a kind, and what one would hold there.
fn first_unfunded(all: [Record], kind: Size, rule: Offset) -> (Size, Int)? {
  claim (result is none) == is_funded_by(all, kind, rule)

  starts = totals.starts(all, if rule.within is :batch { :batch } else { :file })
  prove every index, start in starts { start == scope_start(all, rule, index) }
  var sums = Map<Size, Int>(), funded = Set<Size>()
  for index, record in all {
    invariant every start: Size {
      (sums.get(start) else 0) == owed_before(all, rule, start, index)
    }

    invariant every start: Size {
      funded.has(start) == any done in 0..index { all[done].kind == kind and starts[done] == start }
    }

    sums.get_or_insert(starts[index], 0) += rule.weights[record.kind] * record.amount
    if record.kind == kind { funded.add(starts[index]) }
  }

  for start, due in sums {
    if due > 0 and not funded.has(start) { return (start, due) }
  }

  none
}
