part of groups

// The terms and lemmas for claims about which records go where. None of this is built.

// The amount of the record at a position.
pub spec fn amount_at(all: [Record], index: Int) -> Int { all.get(index)?.amount else 0 }

pub spec fn amount_of(all: [Record], chosen: [Size]) -> Int {
  chosen.sum(index => amount_at(all, index))
}

// How often a position is among the chosen ones.
pub spec fn times(chosen: [Size], index: Int) -> Int {
  chosen.sum(each => if each == index { 1 } else { 0 })
}

// Whether a position is that of a detail or an addendum.
pub spec fn is_payload(all: [Record], index: Int) -> Bool {
  0 <= index < all.size and all[index].role is :detail | :addendum
}

// Whether the first record is an addendum that follows the second, or a reversal of it.
pub spec fn belongs_to(all: [Record], one: Int, other: Int) -> Bool {
  is_payload(all, one)
    and is_payload(all, other)
    and ((all[one].role is :addendum and other == one - 1) or all[one].target == other)
}

// Whether some positions include either both or neither of any two records that belong together.
pub spec fn is_whole(all: [Record], chosen: [Size]) -> Bool {
  every one in 0..all.size {
    every other in 0..all.size {
      if belongs_to(all, one, other) { chosen.has(one) == chosen.has(other) }
    }
  }
}

// What holds of some groups holds of them together.
pub proof fn about_joined(all: [Record], groups: [List<Size>]) {
  require every group in groups { is_whole(all, group) }
  claim is_whole(all, groups.flat_map(group => group))
  claim amount_of(all, groups.flat_map(group => group))
    == groups.sum(group => amount_of(all, group))
  claim every index in 0..all.size {
    times(groups.flat_map(group => group), index) == groups.sum(group => times(group, index))
  }
}

// Adding headers and trailers, and reordering, leaves the details and their amounts as they were.
pub proof fn about_framed(all: [Record], cargo: [Size], frame: [Size], framed: [Size]) {
  require is_permutation(framed, cargo + frame)
  require every index in frame { not is_payload(all, index) }
  claim amount_of(all, framed) == amount_of(all, cargo)

  claim every index in 0..all.size {
    if is_payload(all, index) { times(framed, index) == times(cargo, index) }
  }
}

// Groups that hold each position as often as a list does have the same amount as that list.
proof fn same_amount(all: [Record], groups: [List<Size>], positions: [Size]) {
  require every index in positions { index < all.size }
  require every group in groups {
    every index in group { index < all.size }
  }

  require every index in 0..all.size {
    groups.sum(group => times(group, index)) == times(positions, index)
  }

  claim groups.sum(group => amount_of(all, group)) == amount_of(all, positions)

  joined = groups.flat_map(group => group)
  prove every index in joined + positions {
    joined.count_of(index) == positions.count_of(index)
  } by {
    sum_by_pieces(joined, groups, each => if each == index { 1 } else { 0 })
    times_is_count(joined, index)
    times_is_count(positions, index)
  }

  permutation_sum(joined, positions, index => amount_at(all, index))
  sum_by_pieces(joined, groups, index => amount_at(all, index))
}

proof fn times_is_count(chosen: [Size], index: Size) {
  claim times(chosen, index) == chosen.count_of(index)
}
