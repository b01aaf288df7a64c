part of parts

// The terms and lemmas for the proofs that a detail stays under its own batch's header, and that
// a part has its own shares.

// Whether `headers` has the position of each batch header before `end`, in order.
spec fn lists_headers(all: [Record], headers: [Size], end: Int) -> Bool {
  headers.is_sorted()
    and (every header in headers { header < end and is_header(all, header) })
    and every index in 0..end {
      if is_header(all, index) { headers.has(index) }
    }
}

// Whether some positions include that of a record's batch header, if it has one.
spec fn has_header(all: [Record], chosen: [Size], index: Int) -> Bool {
  every header in 0..all.size {
    if is_header_of(all, header, index) { chosen.has(header) }
  }
}

// Up to the next header in the list, a record can have no header but this one.
proof fn only_header(all: [Record], headers: [Size], batch: Int) {
  require lists_headers(all, headers, all.size)
  claim if 0 <= batch < headers.size {
    every index in headers[batch]..(headers.get(batch + 1) else all.size) {
      every header in 0..all.size {
        if is_header_of(all, header, index) { header == headers[batch] }
      }
    }
  }
}

// No other header can come between a record and its own, since a part keeps the original's order.
proof fn own_header_is_nearest(all: [Record], sources: [Size]) {
  require sources.is_sorted()
  require every source in sources { has_header(all, sources, source) }
  claim keeps_batches(all, sources)
}

// Whether some positions leave out every copy, and nothing that belongs with them.
pub spec fn Original.is_cargo(self, chosen: [Size]) -> Bool {
  is_whole(@file.records, chosen) and every index in chosen {
    index < @file.records.size and not is_copied(@layout, @file.records, index)
  }
}

pub spec fn Original.are_shares(self, shares: Shares, chosen: [Size]) -> Bool {
  every offset: Size {
    (shares.get(offset) else 0) == share_of(@layout, @file.records, offset, chosen)
  }
}

// Whether the details and addenda in `sources` are the cargo, and the copies for some shares.
spec fn Original.carries(self, sources: [Size], cargo: [Size], shares: Shares) -> Bool {
  (every source in sources { source < @file.records.size })
    and every index in 0..@file.records.size {
      if is_payload(@file.records, index) {
        times(sources, index)
          == times(cargo, index) + if @offsets.is_needed(shares, index) { 1 } else { 0 }
      }
    }
}

// Whether a file has the records at some positions, with the endings and the amounts that they have
// in a part with these shares.
spec fn Original.is_chosen(self, file: BatchFile, sources: [Size], shares: Shares) -> Bool {
  file.byte_order_mark == @file.byte_order_mark
    and file.records.size == sources.size
    and every at, source in sources {
      @file.records.get(source) is some(record)
        and file.records[at].text == record.text
        and file.records[at].kind == record.kind
        and file.records[at].ending == converted(record, @newline).ending
        and file.records[at].amount == @offsets.amount_under(shares, source)
    }
}

spec fn Original.is_draft(self, draft: Draft, shares: Shares) -> Bool {
  @is_chosen(draft.file, draft.sources, shares)
    and draft.record_count == draft.sources.size + @layout.filler_count(draft.sources.size)
    and draft.value == draft.file.records.sum(record => record.amount.abs())
}

// Whether a part's figures are right for the shares that it was given.
spec fn Original.has_figures(self, part: Part) -> Bool {
  is_counted(part, @layout)
    and part.amount == part.sources.sum(source => @offsets.amount_under(part.shares, source))
    and part.value == part.sources.sum(source => @offsets.amount_under(part.shares, source).abs())
}

proof fn with_own_figures(original: Original, part: Part) {
  require original.has_figures(part) and original.are_shares(part.shares, part.sources)
  claim is_measured(part, original)
}

// Copies, headers and trailers add nothing to a share, so a part's shares are those of its cargo.
proof fn with_own_shares(original: Original, sources: [Size], cargo: [Size], shares: Shares) {
  require original.is_cargo(cargo) and original.are_shares(shares, cargo)
  require original.carries(sources, cargo, shares)
  claim original.are_shares(shares, sources)
  claim has_own_copies(original.layout, original.file.records, sources)

  layout = original.layout
  all = original.file.records
  prove every offset: Size {
    share_of(layout, all, offset, sources) == share_of(layout, all, offset, cargo)
  } by {
    groups.by_position(sources, all.size, index => owed(layout, all, offset, index))
    groups.by_position(cargo, all.size, index => owed(layout, all, offset, index))
    sum_same(
      range_list(0, all.size),
      index => times(sources, index) * owed(layout, all, offset, index),
      index => times(cargo, index) * owed(layout, all, offset, index),
    )
  }
}

// An offset is copied with all of its addenda, and nothing else belongs with it.
proof fn stays_whole(original: Original, sources: [Size], cargo: [Size], shares: Shares) {
  require funding.has_untied_copies(original.layout, original.file.records)
  require original.is_cargo(cargo) and original.carries(sources, cargo, shares)
  claim is_whole(original.file.records, sources)

  groups.about_times(sources)
}
