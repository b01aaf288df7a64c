// What it means for a file to hold some records unchanged, apart from their controls. These terms
// are for claims, and none of this is built.
import ./fields { Span }
import ./layout { Control, Layout }
import ./records { Record }

// The text that's in each control field of one record, from left to right.
pub spec data Values { texts: List<List<u8>> }

// The text of a record between the control at `at` and the one before. The first gap begins the
// line, and there's one after the last control too.
spec fn gap(layout: Layout, text: [u8], controls: [Control], at: Int) -> [u8] {
  start = span_of(layout, text, controls, at - 1)?.end else 0
  end = span_of(layout, text, controls, at)?.start else text.size
  if start <= end <= text.size { text[start..end] } else { [] }
}

pub spec fn span_of(layout: Layout, text: [u8], controls: [Control], at: Int) -> Span? {
  layout.format.locate(text, (try controls.get(at)).field)
}

// A line as far as the end of the last control that has a text.
pub spec fn start_with(layout: Layout, text: [u8], controls: [Control], texts: [List<u8>]) -> [u8] {
  last = texts.last() else return []
  at = texts.size - 1
  start_with(layout, text, controls, texts[..at]) + gap(layout, text, controls, at) + last
}

// A record's line, with these values in its controls and every other byte as it was.
pub spec fn line_with(layout: Layout, record: Record, values: Values) -> [u8] {
  controls = layout.kinds.get(record.kind)?.controls else []
  start_with(layout, record.text, controls, values.texts)
    + gap(layout, record.text, controls, controls.size)
    + record.ending.text.bytes
}

// The lines of as many records as have values.
pub spec fn lines_with(layout: Layout, all: [Record], values: [Values]) -> [u8] {
  last = values.last() else return []
  at = values.size - 1
  record = all.get(at) else return []
  lines_with(layout, all, values[..at]) + line_with(layout, record, last)
}

// Whether there's a text for each control of each record, and no more.
pub spec fn has_values(layout: Layout, all: [Record], values: [Values]) -> Bool {
  values.size == all.size and every at, record in all {
    layout.kinds.get(record.kind) is some(kind) and values[at].texts.size == kind.controls.size
  }
}

// Whether some bytes are a file of these records, which are changed only in their controls.
pub spec fn is_file_of(
  layout: Layout,
  bytes: [u8],
  mark: [u8],
  all: [Record],
  values: [Values],
) -> Bool {
  has_values(layout, all, values)
    and consists_of(layout, bytes, mark + lines_with(layout, all, values))
}

// Whether a file's bytes are some lines, followed only by filler. Its last ending may be left off.
pub spec fn consists_of(layout: Layout, bytes: [u8], lines: [u8]) -> Bool {
  is_padded(layout, bytes, lines)
    or is_padded(layout, bytes + ['\n'], lines)
    or is_padded(layout, bytes + ['\r', '\n'], lines)
}

pub spec fn is_padded(layout: Layout, bytes: [u8], lines: [u8]) -> Bool {
  lines.is_prefix_of(bytes) and every at in lines.size..bytes.size {
    bytes[at] is '\r' | '\n' or bytes[at] == layout.filler
  }
}

// Only the records' text matters, and not what they reverse.
pub proof fn same_lines(layout: Layout, one: [Record], other: [Record], values: [Values]) {
  require one.size == other.size
  require every at, record in one {
    record.text == other[at].text
      and record.kind == other[at].kind
      and record.ending == other[at].ending
  }

  claim lines_with(layout, one, values) == lines_with(layout, other, values)
}
