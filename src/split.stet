part split_proofs

// Decides which details go in which part.
import ./filling { CarefulFilling, RoughFilling }
import ./funding {
  amount_in, has_own_copies, has_right_offsets, has_untied_copies, is_offset_at, is_shared, owed,
  share_of,
}
import ./groups { amount_at, is_whole, times }
import ./parts {
  Limits, Obstacle, Original, Part, has_same_text, is_measured, is_sound, is_within, keeps_batches,
}

// A group that doesn't fit in a part, even alone. It's empty if the file has no details.
pub data Refusal { group: List<Size>, obstacle: Obstacle }

// A finished part's share of the offset at a position. Parts count from 1.
pub data NegativeShare { part: Int, offset: Size, share: Int }

// Whether a part was built from just the lines that a refusal names, and met just that obstacle.
spec fn was_tried(refused: Refusal, limits: Limits) -> Bool {
  any Original.build(_, cargo, _, given) failed obstacle {
    cargo == refused.group and given == limits and obstacle == refused.obstacle
  }
}

// Fills each part with as many of the next groups as fit.
pub fn split(original: Original, limits: Limits) -> List<Part> {
  proved require has_right_offsets(original.layout, original.file.records)
  proved require has_untied_copies(original.layout, original.file.records)

  // No part is over a limit, with its copies counted.
  claim if succeeds {
    every part in result { is_within(part, limits) and is_measured(part, original) }
  }

  // No record is changed outside its controls.
  claim if succeeds {
    every part in result { has_same_text(part, original) }
  }

  // No detail is parted from an addendum or a reversal.
  claim if succeeds {
    every part in result { is_whole(original.file.records, part.sources) }
  }

  // Records keep their order, and each detail is under the batch header that it had.
  claim if succeeds {
    every part in result {
      part.sources.is_sorted() and keeps_batches(original.file.records, part.sources)
    }
  }

  // Every detail and addendum that isn't copied is in just one part, once.
  claim if succeeds {
    every index in 0..original.file.records.size {
      if original.goes_once(index) { result.sum(part => times(part.sources, index)) == 1 }
    }
  }

  // A part has one copy of each offset that it has a share of, and no other.
  claim if succeeds {
    every part in result {
      has_own_copies(original.layout, original.file.records, part.sources)
    }
  }

  // No more and no less is funded than in the original, and no part has a negative share.
  claim if succeeds {
    every offset in 0..original.file.records.size {
      if is_offset_at(original.layout, original.file.records, offset) {
        is_shared_out(original, result, offset)
      }
    }
  }

  claim if succeeds {
    every part in result { is_payable(part, original) }
  }

  // The parts' amounts sum exactly to the original's.
  claim if succeeds {
    result.sum(part => part.amount) == original.file.records.sum(record => record.amount)
  }

  // Lines that are said not to fit in a part by themselves don't.
  claim if fails Refusal(refused) { was_tried(refused, limits) }

  all = groups.of(original.file.records, original.offsets.copied)
  proof groups.about_joined(original.file.records, all)

  // This comes first since a net total can fit its columns though that of some of the details
  // doesn't.
  whole = original.build(all.flatten(), 0, limits) catch Obstacle(obstacle) {
    if all.is_empty() { fail Refusal { group: [], obstacle } }
    made = divide(original, all, limits)
    proof adds_up(original, made)
    return made
  }

  proof adds_up(original, [whole])
  [whole]
}

// How many bytes a part takes depends on the digits of its totals and numbers. So this doesn't
// estimate that, but builds parts of several sizes and measures them.
fn divide(original: Original, all: [List<Size>], limits: Limits) -> List<Part> {
  proved require has_untied_copies(original.layout, original.file.records)
  proved require every group in all { original.is_cargo(group) }
  claim if succeeds {
    every part in result {
      is_within(part, limits) and is_sound(part, original) and is_payable(part, original)
    }
  }

  claim if succeeds {
    every index in 0..original.file.records.size {
      if original.goes_once(index) {
        result.sum(part => times(part.sources, index)) == all.sum(group => times(group, index))
      }
    }
  }

  claim if fails Refusal(refused) { was_tried(refused, limits) }

  can_shrink = original.offsets.can_shrink()
  var done = List<Part>(), start = 0, end = all.size, count = 1
  while start < all.size {
    // The finished parts hold just the groups before `start`.
    invariant every index in 0..original.file.records.size {
      if original.goes_once(index) {
        done.sum(part => times(part.sources, index))
          == all[..start].sum(group => times(group, index))
      }
    }

    invariant every part in done {
      is_within(part, limits) and is_sound(part, original) and is_payable(part, original)
    }

    rest = all[start..end]
    count = if end == all.size {
      next_count(original, rest, done.size, limits, count, can_shrink)
    } else {
      careful_count(original, rest, 0, done.size, limits)
    }

    proof groups.about_joined(original.file.records, rest[..count])

    part = original.build(rest[..count].flatten(), done.size, limits) catch Obstacle(obstacle) {
      if count == 1 { fail Refusal { group: rest[0], obstacle } }

      // The search measured this part with other shares than its own. Search again, short of it.
      end = start + count - 1
      continue
    }

    check_shares(part, done.size + 1)
    done.push(part)
    start += count
    end = all.size
  }

  done
}

// How many of the groups that are left go in the next part, which has `index` parts before it.
fn next_count(
  original: Original,
  rest: [List<Size>],
  index: Size,
  limits: Limits,
  guess: Size,
  can_shrink: Bool,
) -> Size {
  require rest.size >= 1
  claim 1 <= result <= rest.size

  if not can_shrink {
    return most_that_fit(
      rest.size,
      guess,
      tried => would_fit(original, rest[..tried], index, limits),
    )
  }

  // Like the search above, this may step over a total that's too wide only for a while. Some files
  // can be split just because it does.
  var part = RoughFilling.empty(original)
  count = most_that_fit(rest.size, guess, tried => part.try_to_hold(rest[..tried], index, limits))
  if part.group_count == 0 or count == rest.size { return count }
  if not would_fit(original, rest[..count + 1], index, limits) { return count }

  // That was a false alarm, and a rough search could meet another every few details from here on.
  careful_count(original, rest, count, index, limits)
}

fn would_fit(original: Original, chosen: [List<Size>], index: Size, limits: Limits) -> Bool {
  _ = original.build(chosen.flatten(), index, limits) catch Obstacle(_) { return false }
  true
}

// The count before the first misfit that's past `known`, or else one more than `known`.
fn careful_count(
  original: Original,
  rest: [List<Size>],
  known: Size,
  index: Size,
  limits: Limits,
) -> Size {
  require known < rest.size
  claim known < result <= rest.size

  var part = CarefulFilling.holding(original, rest[..known])
  known + before_first_misfit(
    rest.size - known,
    1,
    (_, more) => part.try_to_hold(rest[..known + more], index, limits),
  )
}

// A part shrinks when a detail cancels a share, so a plain search could step over a count that
// doesn't fit. This one moves only over counts that are all sure to fit. As that test is cautious,
// it searches again from where it stopped, until not even one more fits. It returns 1 if none does.
fn before_first_misfit(available: Size, guess: Size, all_fit: fn(Size, Size) -> Bool) -> Size {
  require available >= 1
  claim 1 <= result <= available

  var known: Size = 0
  loop {
    before = known
    count = most_that_fit(available, if known == 0 { guess } else { known + 1 }, tried => {
      if tried > known and all_fit(known, tried) { known = tried }
      tried <= known
    })

    if known == before { return count }
  }
}

fn check_shares(part: Part, number: Int) {
  claim succeeds == every _, share in part.shares { share >= 0 }

  for offset, share in part.shares {
    if share < 0 { fail NegativeShare { part: number, offset, share } }
  }
}

// Returns a count that fits when one more doesn't, or 1 if it finds none. It works outward from the
// guess in growing steps, and then bisects, so a good guess takes just two tries.
fn most_that_fit<E>(available: Size, guess: Int, fits: fn(Size) -> Bool fails E) -> Size {
  require available >= 1
  claim if succeeds { 1 <= result <= available }

  var fitting = 0, too_many = available + 1, tried = min(guess, available), step = 1
  while too_many - fitting > 1 {
    if not (fitting < tried < too_many) { tried = (fitting + too_many) / 2 }
    if fits(tried) {
      fitting = tried
      tried += step
    } else {
      too_many = tried
      tried -= step
    }

    step = min(step * 2, available)
  }

  max(fitting, 1)
}
