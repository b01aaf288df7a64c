// Finds the detail that each reversal refers to.
import ./fields { Field }
import ./funding { has_untied_copies, is_copied }
import ./layout { Layout }
import ./records { Record, invalid, is_offset, quoted }
import ./totals { start_of }

spec fn differs_only_in_targets(all: [Record], before: [Record]) -> Bool {
  all.size == before.size and every at, record in all {
    identical(record, Record { ..before[at], target: record.target })
  }
}

proof fn same_copies(layout: Layout, all: [Record], before: [Record]) {
  require differs_only_in_targets(all, before)
  claim every index: Int {
    is_copied(layout, all, index) == is_copied(layout, before, index)
  }
}

// Sets each reversal's `target`. A reversal may come before its detail, or reverse another
// reversal.
pub fn resolve(layout: Layout, edit all: List<Record>) {
  claim differs_only_in_targets(all, old all)
  claim if has_untied_copies(layout, old all) { has_untied_copies(layout, all) }

  if layout.kinds.all(kind => kind.reverses is none) { return }
  var start = 0
  for end in 1..=all.size {
    if end == all.size or (layout.ids_within is :batch and all[end].role is :batch_header) {
      link(layout, edit all, start, end)
      start = end
    }
  }
}

fn link(layout: Layout, edit all: List<Record>, start: Size, end: Size) {
  proved require start_of(all, :detail, start) == start
  claim differs_only_in_targets(all, old all)
  claim if has_untied_copies(layout, old all) { has_untied_copies(layout, all) }

  for (reversal, target) in links(layout, all, start, end) {
    invariant every index, record in all {
      if record.target is some(its) and its != (old all)[index].target {
        not is_copied(layout, old all, index) and not is_copied(layout, old all, its)
      }
    }

    all[reversal].target = target
  }

  proof same_copies(layout, all, old all)
}

// `detail` is the reversal itself, or the detail that it's an addendum of.
data Reference { index: Size, detail: Size, id: List<u8> }

// The position of each reversal among the records start..end, and that of its detail.
fn links(layout: Layout, all: [Record], start: Size, end: Size) -> List<(Size, Size)> {
  proved require start_of(all, :detail, start) == start
  claim if succeeds {
    every pair in result {
      not is_copied(layout, all, pair.0) and not is_copied(layout, all, pair.1)
    }
  }

  var references = List<Reference>(), details_by_id = Map<List<u8>, List<Size>>()

  // In some formats a reversal has the same id as its detail. Such an echo is a candidate only if
  // the detail is outside the file.
  var echoes = Set<Size>(), first_echo_by_id = Map<List<u8>, Size>(), detail = start
  for index in start..end {
    invariant detail == start_of(all, :detail, max(index - 1, start))
    invariant every found in references { not is_copied(layout, all, found.index) }
    invariant every _, echo in first_echo_by_id { not is_copied(layout, all, echo) }

    if all[index].role is not :addendum { detail = index }
    id = id_in(layout, all, index, layout.kinds[all[index].kind].reverses) else continue
    if is_offset(layout, all[detail]) {
      fail invalid(index, "an offset or its addendum can't reverse anything")
    }

    references.push(Reference { index, detail, id })
    details_by_id[id] = []
    if own_id(layout, all, detail) == id {
      echoes.add(detail)
      if not first_echo_by_id.has(id) { first_echo_by_id[id] = detail }
    }
  }

  for index in start..end {
    invariant every _, found in details_by_id {
      every each in found { each < all.size and all[each].role is :detail }
    }

    if all[index].role is not :detail { continue }
    id = own_id(layout, all, index) else continue
    if not echoes.has(index) and edit details_by_id.get(id) is some(details) { details.push(index) }
  }

  references.filter_map(reference => {
    subject = "it reverses {quoted(reference.id)}"
    candidates = details_by_id.get(reference.id) else panic("every reference's id was added")
    if candidates.first_where(index => is_offset(layout, all[index])) is some(offset) {
      fail invalid(reference.index, "{subject}, the id of the offset on line {offset + 1}")
    }

    match candidates {
      [target] => (reference.index, target)
      [first, second, ..] => fail invalid(
        reference.index,
        "{subject}, the id of both line {first + 1} and line {second + 1}",
      )
      [] => {
        if not layout.allows_outside_reversals {
          fail invalid(
            reference.index,
            "{subject}, but no other detail in the {layout.ids_within.name} has that id",
          )
        }

        // This may mean the outside detail or any echo of it, so they all go with the first.
        echo = try first_echo_by_id.get(reference.id)
        if echo == reference.detail { return none }
        (reference.index, echo)
      }
    }
  })
}

fn own_id(layout: Layout, all: [Record], index: Size) -> List<u8>? {
  id_in(layout, all, index, layout.kinds[all[index].kind].id)
}

// An id without its padding or quotes, so that it matches however it's written. A blank one is
// none.
fn id_in(layout: Layout, all: [Record], index: Size, field: Field?) -> List<u8>? {
  at = try field
  whole = layout.format.get_whole(all[index].text, at) else fail records.too_short(index, at)
  text = layout.format.unquote(whole.trim_chars(" "))
  id = text.trim_chars(" ")
  if id.is_empty() { return none }
  if not id.all(byte => byte.is_digit()) { return copy id }
  copy id[min(id.skip(0, "0"), id.size - 1)..]
}
