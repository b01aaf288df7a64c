// Takes a file through the program's steps without the command line, for the tests of every module.
import ./audit
import ./groups
import ./layout { Layout }
import ./manifest
import ./parts { Limits, Original, Part }
import ./records { Newline }
import ./samples { any_cells_layout, changed, payments }
import ./split
import ./verify

// How far a file is taken: its records are only read, or it's verified too.
pub type Step = reading | verifying

// The first problem that a step finds, after its line's number.
pub fn Step.problem(self, described: Layout, text: [u8]) -> Text {
  _ = match self {
    :reading => records.read(described, text)
    :verifying => verify.read(described, text)
  } catch e {
    return "{e.line}: {e.reason}"
  }

  "none"
}

// The problem with the example file after one change to it.
pub fn Step.problem_after(self, from: Str, to: Str) -> Text {
  @problem(any_cells_layout(), changed(payments(), from, to))
}

pub const reading = Step.reading
pub const verifying = Step.verifying

// Verifies a file, splits it and reads the parts back, and fails as those do. `spoil` may change
// the parts before they're read back.
pub fn checked_parts(
  described: Layout,
  text: [u8],
  limits: Limits,
  newline: Newline? = none,
  spoil: fn(edit List<Part>) = leave_alone,
) -> List<Part> {
  file = verify.read(described, text)
  original = Original.new(described, file, newline)
  var made = split.split(original, limits)
  spoil(edit made)
  audit.check(original, text, made, manifest.of("in", text, original, made).encode())
  made
}

pub fn leave_alone(edit _made: List<Part>) {}

// The text of each of those parts.
pub fn checked_texts(
  described: Layout,
  text: [u8],
  limits: Limits,
  newline: Newline? = none,
) -> List<Text> {
  checked_parts(described, text, limits, newline).map(part => part.bytes.utf8_lossy())
}

// Verifies a file, and calls `check` with it and its groups, as the search has them.
pub fn with_groups(
  described: Layout,
  text: [u8],
  newline: Newline?,
  check: fn(Original, [List<Size>]),
) {
  file = verify.read(described, text)
  original = Original.new(described, file, newline)
  check(original, groups.of(file.records, original.offsets.copied))
}
