// Decides which details go in which part.
import ./groups { amount_of, is_payload, is_whole, times }
import ./parts {
  Limits, Obstacle, Original, Part, has_same_text, is_measured, is_within, keeps_batches,
}

// A group that doesn't fit in a part, even alone. It's empty if the file has no details.
pub data Refusal { group: List<Size>, obstacle: Obstacle }

// A finished part's share of the offset at a position. Parts count from 1.
pub data NegativeShare { part: Int, offset: Size, share: Int }

// Fills each part with as many of the next groups as fit.
pub fn split(original: Original, limits: Limits) -> List<Part> {
  // No part is over a limit.
  claim if succeeds {
    every part in result { is_within(part, limits) and is_measured(part, original) }
  }

  // No record is changed outside its controls.
  claim if succeeds {
    every part in result { has_same_text(part, original) }
  }

  // No detail is parted from an addendum or a reversal.
  claim if succeeds {
    every part in result { is_whole(original.file.records, part.sources) }
  }

  // Records keep their order, and each detail is under the batch header that it had.
  claim if succeeds {
    every part in result {
      part.sources.is_sorted() and keeps_batches(original.file.records, part.sources)
    }
  }

  // Every detail and addendum is in just one part, once.
  claim if succeeds {
    every index in 0..original.file.records.size {
      if is_payload(original.file.records, index) {
        result.sum(part => times(part.sources, index)) == 1
      }
    }
  }

  // The parts' amounts sum exactly to the original's.
  claim if succeeds {
    result.sum(part => part.amount) == original.file.records.sum(record => record.amount)
  }

  all = groups.of(original.file.records, original.offsets.copied)
  proof groups.about_joined(original.file.records, all)

  // This comes first since a net total can fit its columns though that of some of the details
  // doesn't.
  whole = original.build(all.flatten(), 0, limits) catch Obstacle(obstacle) {
    if all.is_empty() { fail Refusal { group: [], obstacle } }
    return divide(original, all, limits)
  }

  [whole]
}

// How many bytes a part takes depends on the digits of its totals and numbers. So this doesn't
// estimate that, but builds parts of several sizes and measures them.
fn divide(original: Original, all: [List<Size>], limits: Limits) -> List<Part> {
  proved require every group in all { is_whole(original.file.records, group) }
  claim if succeeds {
    every part in result { is_whole(original.file.records, part.sources) }
  }

  claim if succeeds {
    every part in result { is_within(part, limits) and is_measured(part, original) }
  }

  claim if succeeds {
    every part in result {
      part.sources.is_sorted() and keeps_batches(original.file.records, part.sources)
    }
  }

  claim if succeeds {
    every index in 0..original.file.records.size {
      if is_payload(original.file.records, index) {
        result.sum(part => times(part.sources, index)) == all.sum(group => times(group, index))
      }
    }
  }

  claim if succeeds {
    every part in result { has_same_text(part, original) }
  }

  claim if succeeds {
    result.sum(part => part.amount) == all.sum(group => amount_of(original.file.records, group))
  }

  var done = List<Part>(), start = 0, count = 1
  while start < all.size {
    // The finished parts hold the amounts of just the groups before `start`.
    invariant done.sum(part => part.amount)
      == all[..start].sum(group => amount_of(original.file.records, group))
    invariant every index in 0..original.file.records.size {
      if is_payload(original.file.records, index) {
        done.sum(part => times(part.sources, index))
          == all[..start].sum(group => times(group, index))
      }
    }

    rest = all[start..]
    count = next_count(original, rest, done.size, limits, count)
    proof groups.about_joined(original.file.records, rest[..count])

    // Only a lone group can fail here, as any more than that have been tried.
    part = original.build(rest[..count].flatten(), done.size, limits) catch Obstacle(obstacle) {
      fail Refusal { group: rest[0], obstacle }
    }

    check_shares(part, done.size + 1)
    done.push(part)
    start += count
  }

  done
}

// How many of the groups that are left go in the next part, which has `index` parts before it.
fn next_count(
  original: Original,
  rest: [List<Size>],
  index: Size,
  limits: Limits,
  guess: Size,
) -> Size {
  require rest.size >= 1
  claim 1 <= result <= rest.size

  if original.offsets.has_copies() {
    return before_first_misfit(
      rest.size,
      guess,
      (known, tried) => original.fits_throughout(rest[..tried], known, index, limits),
    )
  }

  most_that_fit(rest.size, guess, tried => {
    _ = original.build(rest[..tried].flatten(), index, limits) catch Obstacle(_) { return false }
    true
  })
}

// A part shrinks when a detail cancels a share, so a plain search could step over a count that
// doesn't fit. This one moves only over counts that are all sure to fit. As that test is cautious,
// it searches again from where it stopped, until not even one more fits. It returns 1 if none does.
fn before_first_misfit(available: Size, guess: Size, all_fit: fn(Size, Size) -> Bool) -> Size {
  require available >= 1
  claim 1 <= result <= available

  var known: Size = 0
  loop {
    before = known
    count = most_that_fit(available, if known == 0 { guess } else { known + 1 }, tried => {
      if tried > known and all_fit(known, tried) { known = tried }
      tried <= known
    })

    if known == before { return count }
  }
}

fn check_shares(part: Part, number: Int) {
  for offset, share in part.shares {
    if share < 0 { fail NegativeShare { part: number, offset, share } }
  }
}

// Returns a count that fits when one more doesn't, or 1 if it finds none. It works outward from the
// guess in growing steps, and then bisects, so a good guess takes just two tries.
fn most_that_fit<E>(available: Size, guess: Int, fits: fn(Size) -> Bool fails E) -> Size {
  require available >= 1
  claim if succeeds { 1 <= result <= available }

  var fitting = 0, too_many = available + 1, tried = min(guess, available), step = 1
  while too_many - fitting > 1 {
    if not (fitting < tried < too_many) { tried = (fitting + too_many) / 2 }
    if fits(tried) {
      fitting = tried
      tried += step
    } else {
      too_many = tried
      tried -= step
    }

    step = min(step * 2, available)
  }

  max(fitting, 1)
}
