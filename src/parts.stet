part parts_proofs

// Builds one part from some of the original's details, and holds it to the receiver's limits.
import ./controls { NoRoom }
import ./funding { amount_in, has_own_copies, is_copied, owed, share_of }
import ./groups { is_payload, is_whole, times }
import ./layout { Layout }
import ./offsets { Offsets, Shares }
import ./records { BatchFile, Ending, Newline, Record }
import ./unchanged { Values }

pub data Limits {
  records: Int? = none,
  bytes: Int? = none,
  value: Int? = none,  // in the amounts' smallest unit
}

// Why some details can't be a part.
pub type Obstacle =
  | records(needed: Int, limit: Int)
  | bytes(needed: Int, limit: Int)
  | value(needed: Int, limit: Int)
  | field(NoRoom)
  | overflow  // With several copies, a part can have a greater value than the original.

fn Limits.check_records(self, needed: Int) {
  if @records is some(limit) and needed > limit { fail Obstacle.records(needed, limit) }
}

fn Limits.check_bytes(self, needed: Int) {
  if @bytes is some(limit) and needed > limit { fail Obstacle.bytes(needed, limit) }
}

fn Limits.check_value(self, needed: Int) {
  if @value is some(limit) and needed > limit { fail Obstacle.value(needed, limit) }
}

// A part whose records have been chosen, but not yet written.
pub type Draft {
  pub readonly sources: List<Size>,
  pub readonly file: BatchFile,
  record_count: Int,
  value: Int,
}

pub type Part {
  pub readonly sources: List<Size>,  // the position of each of its records in the original
  pub readonly bytes: List<u8>,
  pub readonly record_count: Int,  // with any filler
  pub readonly amount: Int,
  pub readonly value: Int,
  pub readonly shares: Shares,
  pub readonly control_values: ProofOnly<List<Values>>,  // for each of its records
}

// Whether a part's bytes are the lines that it was built from, changed only in their controls and
// to any ending that was asked for.
pub spec fn has_same_text(part: Part, original: Original) -> Bool {
  all = original.file.records
  (every source in part.sources { source < all.size })
    and unchanged.is_file_of(
      original.layout,
      part.bytes,
      original.file.byte_order_mark,
      part.sources.map(source => converted(all[source], original.newline)),
      part.control_values,
    )
}

spec fn converted(record: Record, newline: Newline?) -> Record {
  match newline {
    some(:lf) => Record { ..record, ending: :lf }
    some(:crlf) => Record { ..record, ending: :crlf }
    none => record
  }
}

pub spec fn is_within(part: Part, limits: Limits) -> Bool {
  part.record_count <= (limits.records else part.record_count)
    and part.bytes.size <= (limits.bytes else part.bytes.size)
    and part.value <= (limits.value else part.value)
}

spec fn is_counted(part: Part, layout: Layout) -> Bool {
  part.record_count == part.sources.size + layout.filler_count(part.sources.size)
}

// A part's figures are those of the records that it was built from, with its share in each copy.
pub spec fn is_measured(part: Part, original: Original) -> Bool {
  all = original.file.records
  is_counted(part, original.layout)
    and part.amount
      == part.sources.sum(source => amount_in(original.layout, all, part.sources, source))
    and part.value
      == part.sources.sum(source => amount_in(original.layout, all, part.sources, source).abs())
}

// Whether a position is that of a batch header.
pub spec fn is_header(all: [Record], index: Int) -> Bool {
  0 <= index < all.size and all[index].role is :batch_header
}

// Whether `header` is the nearest batch header above a detail or an addendum.
pub spec fn is_header_of(all: [Record], header: Int, index: Int) -> Bool {
  is_header(all, header)
    and is_payload(all, index)
    and header < index
    and every between in header + 1..index { not is_header(all, between) }
}

// Whether the nearest batch header above each detail and addendum in a part is the one that it had
// in the original.
pub spec fn keeps_batches(all: [Record], sources: [Size]) -> Bool {
  every at, source in sources {
    every header in 0..all.size {
      if is_header_of(all, header, source) {
        sources[..at].last_where(above => is_header(all, above)) == header
      }
    }
  }
}

// Whether a part's records are unchanged, in order and under their own headers, with all that
// belongs to them and the copies that they call for.
pub spec fn is_sound(part: Part, original: Original) -> Bool {
  all = original.file.records
  is_measured(part, original)
    and has_same_text(part, original)
    and part.sources.is_sorted()
    and keeps_batches(all, part.sources)
    and is_whole(all, part.sources)
    and has_own_copies(original.layout, all, part.sources)
}

// Whether a position is that of a detail or an addendum that isn't copied.
pub spec fn Original.goes_once(self, index: Int) -> Bool {
  is_payload(@file.records, index) and not is_copied(@layout, @file.records, index)
}

// A verified file, with its offsets and the positions of its batches' headers and trailers.
pub type Original {
  pub readonly layout: read Layout,
  pub readonly file: read BatchFile,
  pub readonly newline: Newline?,  // for its parts. With none, each line keeps its own ending.
  pub readonly offsets: Offsets,
  headers: List<Size>,
  trailers: List<Size>,
}
  claim identical(@offsets.layout, @layout) and identical(@offsets.records, @file.records)
  claim every index in @headers + @trailers { not is_payload(@file.records, index) }
  claim lists_headers(@file.records, @headers, @file.records.size)

pub fn Original.new(layout: Layout, file: BatchFile, newline: Newline? = none) -> Original {
  var headers = List<Size>(), trailers = List<Size>()
  for index, record in file.records {
    invariant lists_headers(file.records, headers, index)

    if record.role is :batch_header { headers.push(index) }
    if record.role is :batch_trailer { trailers.push(index) }
  }

  Original { layout, file, newline, offsets: Offsets.new(layout, file.records), headers, trailers }
}

// The ending that one of the original's records has in a part.
pub fn Original.ending_for(self, record: Record) -> Ending { @newline?.ending else record.ending }

// Whether a part's last line has an ending.
pub fn Original.ends_last_line(self) -> Bool { @newline is not none or @file.ends_with_newline }

// Builds the part that carries the records at the positions in `cargo`, and its share of each
// offset, or fails with an Obstacle. `index` is how many parts come before it.
pub fn Original.build(self, cargo: [Size], index: Size, limits: Limits) -> Part {
  claim if succeeds { is_within(result, limits) }
  claim if succeeds and funding.has_untied_copies(@layout, @file.records) and @is_cargo(cargo) {
    is_sound(result, self) and @are_shares(result.shares, result.sources)
  }

  // Apart from copies, a part has the details and addenda that it was given, and no others.
  claim if succeeds {
    every payload in 0..@file.records.size {
      if @goes_once(payload) { times(result.sources, payload) == times(cargo, payload) }
    }
  }

  shares = @offsets.shares(cargo)
  draft = @draft(cargo, shares, limits)
  part = @write(draft, shares, index)
  limits.check_bytes(part.bytes.size)
  prove if funding.has_untied_copies(@layout, @file.records) and @is_cargo(cargo) {
    @are_shares(part.shares, part.sources)
      and has_own_copies(@layout, @file.records, part.sources)
      and is_whole(@file.records, part.sources)
      and is_measured(part, self)
  } by {
    with_own_shares(self, part.sources, cargo, part.shares)
    stays_whole(self, part.sources, cargo, part.shares)
    with_own_figures(self, part)
  }

  part
}

// Chooses the records of a part that has copies for these shares, whether or not they're its own.
// It fails with an Obstacle if they're too many or worth too much.
pub fn Original.draft(self, cargo: [Size], shares: Shares, limits: Limits) -> Draft {
  from self
  claim if succeeds {
    @is_draft(result, shares) and @carries(result.sources, cargo, shares)
  }

  claim if succeeds {
    result.sources.is_sorted() and keeps_batches(@file.records, result.sources)
  }

  claim if succeeds {
    result.record_count <= (limits.records else result.record_count)
      and result.value <= (limits.value else result.value)
  }

  sources = @sources_for(cargo, shares)
  record_count = sources.size + @layout.filler_count(sources.size)
  limits.check_records(record_count)
  file = @file_of(sources, shares)
  value = checked_value(file.records) else fail Obstacle.overflow
  limits.check_value(value)
  Draft { sources, file, record_count, value }
}

// The positions of the cargo, the copies for some shares, and their headers and trailers, in order.
fn Original.sources_for(self, cargo: [Size], shares: Shares) -> List<Size> {
  claim if result.all(source => source < @file.records.size) { @carries(result, cargo, shares) }
  claim result.is_sorted() and keeps_batches(@file.records, result)

  carried = cargo + @offsets.copies_for(shares)
  spec inside = carried
  sources = (carried + @frame(carried)).sorted()
  proof groups.about_framed(@file.records, inside, @frame(inside), sources)
  proof own_header_is_nearest(@file.records, sources)
  sources
}

// The records at some positions, as a file of their own whose controls have yet to be rebuilt.
fn Original.file_of(self, sources: [Size], shares: Shares) -> BatchFile {
  from self
  claim @is_chosen(result, sources, shares)

  chosen = sources.map(source => {
    record = @file.records[source]
    moved(record, @offsets.amount_with(shares, source), @ending_for(record), sources)
  })

  BatchFile {
    byte_order_mark: @file.byte_order_mark,
    records: chosen,
    ends_with_newline: @ends_last_line(),
  }
}

// Rebuilds a draft's controls, or fails with an Obstacle if one has no room.
fn Original.write(self, take draft: Draft, take shares: Shares, index: Size) -> Part {
  proved require @is_draft(draft, shares)
  claim if succeeds { @has_figures(result) and has_same_text(result, self) }
  claim if succeeds {
    identical(result.sources, old draft.sources)
      and identical(result.shares, old shares)
      and result.record_count == old draft.record_count
      and result.value == old draft.value
  }

  Draft { sources, file, record_count, value } = take draft
  rebuilt = controls.rebuild(@layout, file, index) catch NoRoom(e) { fail Obstacle.field(e) }
  proof unchanged.same_lines(
    @layout,
    file.records,
    sources.map(source => converted(@file.records[source], @newline)),
    rebuilt.values,
  )
  amount = file.records.sum(record => record.amount)
  bytes = take rebuilt.bytes
  Part { sources, bytes, record_count, amount, value, shares, control_values: rebuilt.values }
}

// The headers and trailers that have to go around some cargo.
pub fn Original.frame(self, cargo: [Size]) -> List<Size> {
  claim every index in result { not is_payload(@file.records, index) }
  claim every index in cargo { has_header(@file.records, cargo + result, index) }

  var frame = List<Size>(), next_batch = 0
  all = @file.records
  if all[0].role is :file_header { frame.push(0) }
  if all[all.size - 1].role is :file_trailer { frame.push(all.size - 1) }
  if @headers.is_empty() { return frame }
  ordered = cargo.sorted()
  for at, index in ordered {
    invariant every done, each in ordered {
      if done < at or each < next_batch { has_header(all, cargo + frame, each) }
    }

    if index < next_batch { continue }
    batch = @headers.partition_point(header => header <= index) - 1
    next_batch = @headers.get(batch + 1) else all.size
    proof only_header(all, @headers, batch)

    // An empty batch's header is its cargo.
    if @headers[batch] != index { frame.push(@headers[batch]) }
    if @trailers.get(batch) is some(trailer) { frame.push(trailer) }
  }

  frame
}

fn checked_value(chosen: [Record]) -> Int? {
  claim if result is some(total) { total == chosen.sum(record => record.amount.abs()) }

  var value = 0
  for record in chosen { value = try value.checked_add(record.amount.abs()) }
  value
}

// A record as it is in a part, where the detail that it reverses has a new position. A copy of an
// offset has a new amount too, which isn't in its text until it's written.
fn moved(record: Record, amount: Int, ending: Ending, sources: [Size]) -> Record {
  from record
  claim identical(result, Record { ..record, amount, ending, target: result.target })

  target = record.target else return Record { ..record, amount, ending }
  position = sources.partition_point(source => source < target)
  if sources.get(position) != target { panic("a reversal was parted from its detail") }
  Record { ..record, amount, ending, target: position }
}
