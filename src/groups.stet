// Works out which records have to travel together.
import ./records { Record }

// Returns each group as the positions of its records, in the order in which the groups begin. A
// group is a detail with its addenda, and all that's tied to them through any chain of reversals.
// A batch with no details is a group too, which its header stands for, so that it isn't lost.
pub fn of(all: [Record]) -> List<List<Size>> {
  leader = leaders(all.size, ties(all))
  var cargo = List<Size>()
  for index in 0..all.size {
    if is_cargo(all, index) { cargo.push(index) }
  }

  cargo.group_by(index => leader[index]).values()
}

fn is_cargo(all: [Record], index: Size) -> Bool {
  match all[index].role {
    :detail | :addendum => true
    :batch_header => not (all.get(index + 1) is some(next) and next.role is :detail)
    :file_header | :batch_trailer | :file_trailer => false
  }
}

// Two records that can't be parted.
data Tie { one: Size, other: Size }

fn ties(all: [Record]) -> List<Tie> {
  var found = List<Tie>()
  for index, record in all {
    if record.role is :addendum and index > 0 { found.push(Tie { one: index, other: index - 1 }) }
    if record.target is some(target) { found.push(Tie { one: index, other: target }) }
  }

  found
}

// For each record, the first record of its group. This is a union-find.
fn leaders(count: Size, tied: [Tie]) -> List<Size> {
  var parent: List<Size> = List.filled_by(count, index => index)
  for tie in tied {
    one = root(edit parent, tie.one)
    other = root(edit parent, tie.other)
    parent[max(one, other)] = min(one, other)
  }

  // A parent comes before its children, so it already points at the root.
  for index in 0..count { parent[index] = parent[parent[index]] }
  parent
}

// Halves the path as it goes, so that a long chain of reversals isn't walked again and again.
fn root(edit parent: List<Size>, from: Size) -> Size {
  var at = from
  while parent[at] != at {
    parent[at] = parent[parent[at]]
    at = parent[at]
  }

  at
}
