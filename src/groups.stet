part groups_proofs

// Works out which records have to travel together.
import ./records { Record }

// Returns each group as the positions of its records, in the order in which the groups begin. A
// group is a detail with its addenda, and all that's tied to them through any chain of reversals.
// A batch with no details is a group too, which its header stands for, so that it isn't lost.
// A record that's `copied` into the parts that need it is in no group.
pub fn of(all: [Record], copied: [Bool]) -> List<List<Size>> {
  require copied.size == all.size
  proved require every one in 0..all.size {
    every other in 0..all.size {
      if belongs_to(all, one, other) { copied[one] == copied[other] }
    }
  }

  claim every group in result { is_whole(all, group) }
  claim every group in result {
    every index in group { index < all.size and not copied[index] }
  }

  claim every index in 0..all.size {
    if is_payload(all, index) and not copied[index] {
      result.sum(group => times(group, index)) == 1
    }
  }

  by_leader(cargo(all, copied), leaders(all.size, ties(all)))
}

// The positions of the records that go in just one part.
fn cargo(all: [Record], copied: [Bool]) -> List<Size> {
  require copied.size == all.size
  claim every index in result { index < all.size and not copied[index] }
  claim every index in 0..all.size {
    if is_payload(all, index) and not copied[index] {
      result.has(index) and times(result, index) == 1
    }
  }

  var found = List<Size>()
  for index in 0..all.size {
    invariant every each in found { each < index and not copied[each] }
    invariant every done in 0..index {
      if is_payload(all, done) and not copied[done] { found.has(done) and times(found, done) == 1 }
    }

    if needs_a_part(all, index) and not copied[index] { found.push(index) }
  }

  found
}

fn by_leader(positions: [Size], leader: [Size]) -> List<List<Size>> {
  require every index in positions { index < leader.size }
  claim every group in result {
    every index in group { index < leader.size and positions.has(index) }
  }

  claim every group in result {
    every one in group {
      every other in positions {
        if leader[one] == leader[other] { group.has(other) }
      }
    }
  }

  claim every index in 0..leader.size {
    result.sum(group => times(group, index)) == times(positions, index)
  }

  groups = positions.group_by(index => leader[index])
  prove every index in positions { groups.has(leader[index]) }
  prove every first, group in groups {
    identical(group, positions.filter(index => leader[index] == first))
  }

  prove every wanted in 0..leader.size {
    groups.values().sum(group => times(group, wanted)) == times(positions, wanted)
  } by {
    sum_by_groups(positions, index => leader[index], groups, each => if each == wanted {
      1
    } else {
      0
    })
  }

  groups.values()
}

// Whether a record has to be put in a part, and doesn't just come as a header or a trailer.
fn needs_a_part(all: [Record], index: Size) -> Bool {
  match all[index].role {
    :detail | :addendum => true
    :batch_header => not (all.get(index + 1) is some(next) and next.role is :detail)
    :file_header | :batch_trailer | :file_trailer => false
  }
}

// Two records that can't be parted.
data Tie { one: Size, other: Size }

fn ties(all: [Record]) -> List<Tie> {
  claim every one in 0..all.size {
    every other in 0..all.size {
      if belongs_to(all, one, other) { result.has(Tie { one, other }) }
    }
  }

  var found = List<Tie>()
  for index, record in all {
    if record.role is :addendum and index > 0 { found.push(Tie { one: index, other: index - 1 }) }
    if record.target is some(target) { found.push(Tie { one: index, other: target }) }
  }

  found
}

// For each record, the first record of its group. This is a union-find.
fn leaders(count: Size, tied: [Tie]) -> List<Size> {
  require every tie in tied { tie.one < count and tie.other < count }
  claim result.size == count
  claim every tie in tied { result[tie.one] == result[tie.other] }

  var parent: List<Size> = List.filled_by(count, index => index)
  spec var roots = parent
  for at, tie in tied {
    invariant parent.size == count and has_roots(parent, roots)
    invariant every done in tied[..at] { roots[done.one] == roots[done.other] }

    one = root(edit parent, tie.one, proof_only(roots))
    other = root(edit parent, tie.other, proof_only(roots))
    parent[max(one, other)] = min(one, other)
    spec roots = roots.map(its => if its == max(one, other) { min(one, other) } else { its })
  }

  // A parent comes before its children, so it already points at the root.
  for index in 0..count {
    invariant every done in 0..index { parent[done] == roots[done] }

    parent[index] = parent[parent[index]]
  }

  parent
}

// Whether following parents from each record leads to the root that's listed for it.
spec fn has_roots(parent: [Size], roots: [Size]) -> Bool {
  roots.size == parent.size and every at in 0..parent.size {
    parent[at] <= at and roots[parent[at]] == roots[at] and (parent[at] != at or roots[at] == at)
  }
}

// Halves the path as it goes, so that a long chain of reversals isn't walked again and again.
fn root(edit parent: List<Size>, from: Size, roots: ProofOnly<List<Size>>) -> Size {
  proved require from < parent.size and has_roots(parent, roots)
  claim has_roots(parent, roots) and result < parent.size and result == roots[from]
  claim roots[result] == result

  var at = from
  while parent[at] != at {
    parent[at] = parent[parent[at]]
    at = parent[at]
  }

  at
}
