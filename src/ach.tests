// Tries examples/ach.json on the kinds of line that examples/payroll.ach lacks.
import ./samples { ach_layout, changed, payroll }
import ./verify

fn problem(text: Str) -> Text {
  described = ach_layout()
  _ = verify.read(described, text) catch e { return "{e.line}: {e.reason}" }
  "none"
}

// The example file, with one of its debits given another transaction code.
fn as_debit(code: Int) -> Text {
  changed(payroll(), "6271234567802001", "6{code}1234567802001")
}

// The example file, with another addendum to its last detail.
fn with_addendum(start: Str, trace: Str) -> Text {
  changed(payroll(), "{"705JANUARY".pad_end(83)}00010000007", "{start.pad_end(79)}{trace}")
}

const last_trace: Str = "091000010000007"

test "a loan debit passes" { expect problem(as_debit(55)) == "none" }

test "a change or a return passes" {
  expect problem(with_addendum(each("798C01", "799R01"), last_trace)) == "none"
}
