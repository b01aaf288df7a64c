part of groups

// The terms and lemmas for claims about which records go where. None of this is built.

// The amount of the record at a position.
pub spec fn amount_at(all: [Record], index: Int) -> Int { all.get(index)?.amount else 0 }

// How often a position is among the chosen ones.
pub spec fn times(chosen: [Size], index: Int) -> Int {
  chosen.sum(each => if each == index { 1 } else { 0 })
}

// Whether a position is that of a detail or an addendum.
pub spec fn is_payload(all: [Record], index: Int) -> Bool {
  0 <= index < all.size and all[index].role is :detail | :addendum
}

// Whether the first record is an addendum that follows the second, or a reversal of it.
pub spec fn belongs_to(all: [Record], one: Int, other: Int) -> Bool {
  is_payload(all, one)
    and is_payload(all, other)
    and ((all[one].role is :addendum and other == one - 1) or all[one].target == other)
}

// Whether some positions include either both or neither of any two records that belong together.
pub spec fn is_whole(all: [Record], chosen: [Size]) -> Bool {
  every one in 0..all.size {
    every other in 0..all.size {
      if belongs_to(all, one, other) { chosen.has(one) == chosen.has(other) }
    }
  }
}

// What holds of some groups holds of them together.
pub proof fn about_joined(all: [Record], groups: [List<Size>]) {
  require every group in groups { is_whole(all, group) }
  claim is_whole(all, groups.flat_map(group => group))
  claim every index in 0..all.size {
    times(groups.flat_map(group => group), index) == groups.sum(group => times(group, index))
  }
}

// Adding headers and trailers, and reordering, leaves the details as they were.
pub proof fn about_framed(all: [Record], cargo: [Size], frame: [Size], framed: [Size]) {
  require is_permutation(framed, cargo + frame)
  require every index in frame { not is_payload(all, index) }
  claim every index in 0..all.size {
    if is_payload(all, index) { times(framed, index) == times(cargo, index) }
  }
}

// A sum over some positions takes each position as often as it's there.
pub proof fn by_position(chosen: [Size], count: Int, term: fn(Int) -> Int) {
  require every index in chosen { index < count }
  claim chosen.sum(index => term(index))
    == range_list(0, count).sum(index => times(chosen, index) * term(index))

  if chosen.last() is some(last) {
    rest = chosen[..chosen.size - 1]
    by_position(rest, count, term)
    sum_differs_at(
      range_list(0, count),
      last,
      index => times(chosen, index) * term(index),
      index => times(rest, index) * term(index),
    )
  }
}

pub proof fn about_times(chosen: [Size]) {
  claim every index: Size { chosen.has(index) == (times(chosen, index) > 0) }
}
