// Finds where a part ends. How many bytes it takes depends on the digits of its totals and numbers,
// so this doesn't estimate that, but tries parts of several sizes. There are three searches:
//
// - If no share can shrink, parts are just built. That's so in most files.
// - If one can, a part that doesn't fit may fit again once a later detail cancels a copy. It still
//   has to end at the first misfit, so the rough search measures each share at its widest.
// - That can misjudge a total that takes in an offset. If building shows that it stopped too soon
//   or too late, the careful search takes over, and measures each total at its widest too.
//
// The first two may step over a total that's too wide only for a while, and the careful one never
// does. Some files can be split only by stepping over one, so it can't replace them.
import ./filling { CarefulFilling, RoughFilling }
import ./funding { has_untied_copies }
import ./groups { times }
import ./parts { Limits, Obstacle, Original, Part, is_sound, is_within }

// The search for one part.
pub data Search {
  original: read Original,
  can_shrink: Bool,  // whether any of the original's shares can
  limits: Limits,
  rest: [List<Size>],  // the groups that are in no part yet
  index: Size,         // how many parts come before this
}

// A part, and how many groups it holds.
pub data Found { part: Part, count: Size }

// Whether a part was built from just these lines, and met just that obstacle.
pub spec fn was_tried(group: [Size], limits: Limits, obstacle: Obstacle) -> Bool {
  any Original.build(_, cargo, _, given) failed met {
    cargo == group and given == limits and met == obstacle
  }
}

// Builds a part of as many of the next groups as fit, which may be about `guess`. If the first
// group doesn't fit by itself, this fails with its Obstacle.
pub fn Search.next_part(self, guess: Size) -> Found {
  require @rest.size >= 1
  proved require has_untied_copies(@original.layout, @original.file.records)
  proved require every group in @rest { @original.is_cargo(group) }
  claim if succeeds {
    1 <= result.count <= @rest.size
      and is_within(result.part, @limits)
      and is_sound(result.part, @original)
      and @original.are_shares(result.part.shares, result.part.sources)
  }

  claim if succeeds {
    every index in 0..@original.file.records.size {
      if @original.goes_once(index) {
        times(result.part.sources, index) == @rest[..result.count].sum(group => times(group, index))
      }
    }
  }

  claim if fails Obstacle(obstacle) { was_tried(@rest[0], @limits, obstacle) }

  var count = if @can_shrink { @roughly(guess) } else { @by_building(guess) }
  if count == 0 {
    // Only building the first group can show why it doesn't fit.
    count = 1
  } else if @can_shrink and count < @rest.size and @builds(count + 1) {
    // The rough search stopped too soon, and could do so again every few details from here on.
    count = @carefully(from: count, most: @rest.size)
  }

  loop {
    proof groups.about_joined(@original.file.records, @rest[..count])
    part = @build(count) catch Obstacle(obstacle) {
      if count == 1 { fail obstacle }

      // The rough search went too far, so start again, short of that.
      count = @carefully(from: 0, most: count - 1)
      continue
    }

    return Found { part, count }
  }
}

fn Search.build(self, count: Size) -> Part {
  @original.build(@rest[..count].flatten(), @index, @limits)
}

fn Search.builds(self, count: Size) -> Bool {
  _ = @build(count) catch Obstacle(_) { return false }
  true
}

fn Search.by_building(self, guess: Size) -> Size {
  most_that_fit(@rest.size, guess, tried => @builds(tried))
}

fn Search.roughly(self, guess: Size) -> Size {
  var part = RoughFilling.empty(@original)
  most_that_fit(@rest.size, guess, tried => part.try_to_hold(@rest[..tried], @index, @limits))
}

// The count before the first misfit that's past `from`, or else one more than `from`.
fn Search.carefully(self, from: Size, most: Size) -> Size {
  require from < most <= @rest.size
  claim from < result <= most

  var part = CarefulFilling.holding(@original, @rest[..from])
  count =
    before_first_misfit(from, most, tried => part.try_to_hold(@rest[..tried], @index, @limits))
  max(count, from + 1)
}

// Moves on from a count only over counts that are all sure to fit, which `can_reach` tells. As that
// test is cautious, it searches again from where it stopped, until not even one more fits.
fn before_first_misfit(from: Size, most: Size, can_reach: fn(Size) -> Bool) -> Size {
  require from <= most
  claim from <= result <= most

  var count = from
  loop {
    more = most_that_fit(most - count, 1, tried => can_reach(count + tried))
    if more == 0 { return count }
    count += more
  }
}

// Returns a count that fits when one more doesn't, or 0 if it finds none. It works outward from the
// guess in growing steps, and then bisects, so a good guess takes just two tries.
fn most_that_fit(available: Size, guess: Size, fits: fn(Size) -> Bool) -> Size {
  claim result <= available

  var fitting = 0, too_many = available + 1, tried: Int = min(guess, available), step = 1
  while too_many - fitting > 1 {
    if not (fitting < tried < too_many) { tried = (fitting + too_many) / 2 }
    if fits(tried) {
      fitting = tried
      tried += step
    } else {
      too_many = tried
      tried -= step
    }

    step = min(step * 2, available)
  }

  fitting
}
