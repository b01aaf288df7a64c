part split_proofs

// Decides which details go in which part.
import ./funding {
  amount_in, has_own_copies, has_right_offsets, has_untied_copies, is_offset_at, is_shared, owed,
  share_of,
}
import ./groups { amount_at, is_whole, times }
import ./parts {
  Limits, Obstacle, Original, Part, has_same_text, is_measured, is_sound, is_within, keeps_batches,
}
import ./search { Found, Search, was_tried }

// A group that doesn't fit in a part, even alone. It's empty if the file has no details.
pub data Refusal { group: List<Size>, obstacle: Obstacle }

// A finished part's share of the offset at a position. Parts count from 1.
pub data NegativeShare { part: Int, offset: Size, share: Int }

// Fills each part with as many of the next groups as fit.
pub fn split(original: Original, limits: Limits) -> List<Part> {
  proved require has_right_offsets(original.layout, original.file.records)
  proved require has_untied_copies(original.layout, original.file.records)

  // No part is over a limit, with its copies counted.
  claim if succeeds {
    every part in result { is_within(part, limits) and is_measured(part, original) }
  }

  // No record is changed outside its controls.
  claim if succeeds {
    every part in result { has_same_text(part, original) }
  }

  // No detail is parted from an addendum or a reversal.
  claim if succeeds {
    every part in result { is_whole(original.file.records, part.sources) }
  }

  // Records keep their order, and each detail is under the batch header that it had.
  claim if succeeds {
    every part in result {
      part.sources.is_sorted() and keeps_batches(original.file.records, part.sources)
    }
  }

  // Every detail and addendum that isn't copied is in just one part, once.
  claim if succeeds {
    every index in 0..original.file.records.size {
      if original.goes_once(index) { result.sum(part => times(part.sources, index)) == 1 }
    }
  }

  // A part has one copy of each offset that it has a share of, and no other.
  claim if succeeds {
    every part in result {
      has_own_copies(original.layout, original.file.records, part.sources)
    }
  }

  // No more and no less is funded than in the original, and no part has a negative share.
  claim if succeeds {
    every offset in 0..original.file.records.size {
      if is_offset_at(original.layout, original.file.records, offset) {
        is_shared_out(original, result, offset)
      }
    }
  }

  claim if succeeds {
    every part in result { is_payable(part, original) }
  }

  // The parts' amounts sum exactly to the original's.
  claim if succeeds {
    result.sum(part => part.amount) == original.file.records.sum(record => record.amount)
  }

  // Lines that are said not to fit in a part by themselves don't.
  claim if fails Refusal(refused) { was_tried(refused.group, limits, refused.obstacle) }

  all = groups.of(original.file.records, original.offsets.copied)
  proof groups.about_joined(original.file.records, all)

  // This comes first since a net total can fit its columns though that of some of the details
  // doesn't.
  whole = original.build(all.flatten(), 0, limits) catch Obstacle(obstacle) {
    if all.is_empty() { fail Refusal { group: [], obstacle } }
    made = divide(original, all, limits)
    proof adds_up(original, made)
    return made
  }

  proof adds_up(original, [whole])
  [whole]
}

// Makes one part after another, until every group is in one.
fn divide(original: Original, all: [List<Size>], limits: Limits) -> List<Part> {
  proved require has_untied_copies(original.layout, original.file.records)
  proved require every group in all { original.is_cargo(group) }
  claim if succeeds {
    every part in result {
      is_within(part, limits) and is_sound(part, original) and is_payable(part, original)
    }
  }

  claim if succeeds {
    every index in 0..original.file.records.size {
      if original.goes_once(index) {
        result.sum(part => times(part.sources, index)) == all.sum(group => times(group, index))
      }
    }
  }

  claim if fails Refusal(refused) { was_tried(refused.group, limits, refused.obstacle) }

  can_shrink = original.offsets.can_shrink()
  var done = List<Part>(), start = 0, guess: Size = 1
  while start < all.size {
    // The finished parts hold just the groups before `start`.
    invariant every index in 0..original.file.records.size {
      if original.goes_once(index) {
        done.sum(part => times(part.sources, index))
          == all[..start].sum(group => times(group, index))
      }
    }

    invariant every part in done {
      is_within(part, limits) and is_sound(part, original) and is_payable(part, original)
    }

    search = Search { original, can_shrink, limits, rest: all[start..], index: done.size }
    Found { part, count } = search.next_part(guess) catch Obstacle(obstacle) {
      fail Refusal { group: all[start], obstacle }
    }

    check_shares(part, done.size + 1)
    done.push(part)
    start += count
    guess = count
  }

  done
}

fn check_shares(part: Part, number: Int) {
  claim succeeds == every _, share in part.shares { share >= 0 }

  for offset, share in part.shares {
    if share < 0 { fail NegativeShare { part: number, offset, share } }
  }
}
