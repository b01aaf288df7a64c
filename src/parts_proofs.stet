part of parts

// The terms and lemmas for the proof that a detail stays under its own batch's header.

// Whether `headers` has the position of each batch header before `end`, in order.
spec fn lists_headers(all: [Record], headers: [Size], end: Int) -> Bool {
  headers.is_sorted()
    and (every header in headers { header < end and is_header(all, header) })
    and every index in 0..end {
      if is_header(all, index) { headers.has(index) }
    }
}

// Whether some positions include that of a record's batch header, if it has one.
spec fn has_header(all: [Record], chosen: [Size], index: Int) -> Bool {
  every header in 0..all.size {
    if is_header_of(all, header, index) { chosen.has(header) }
  }
}

// Up to the next header in the list, a record can have no header but this one.
proof fn only_header(all: [Record], headers: [Size], batch: Int) {
  require lists_headers(all, headers, all.size)
  claim if 0 <= batch < headers.size {
    every index in headers[batch]..(headers.get(batch + 1) else all.size) {
      every header in 0..all.size {
        if is_header_of(all, header, index) { header == headers[batch] }
      }
    }
  }
}

// No other header can come between a record and its own, since a part keeps the original's order.
proof fn own_header_is_nearest(all: [Record], sources: [Size]) {
  require sources.is_sorted()
  require every source in sources { has_header(all, sources, source) }
  claim keeps_batches(all, sources)
}
