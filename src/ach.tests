// Tries examples/ach.json on the kinds of line that examples/payroll.ach lacks.
import ./samples { ach_layout, changed, payroll }
import ./steps { verifying }

fn problem(text: Str) -> Text { verifying.problem(ach_layout(), text) }

// The example file, with one of its debits or its credits given another transaction code.
fn as_debit(code: Int) -> Text {
  changed(payroll(), "6271234567802001", "6{code}1234567802001")
}

fn as_credit(code: Int) -> Text {
  changed(payroll(), "6220764012511001", "6{code}0764012511001")
}

// The example file, with another addendum to its last detail.
fn with_addendum(start: Str, trace: Str) -> Text {
  changed(payroll(), "{"705JANUARY".pad_end(83)}00010000007", "{start.pad_end(79)}{trace}")
}

const last_trace: Str = "091000010000007"

test "a loan debit passes" { expect problem(as_debit(55)) == "none" }

test "a change or a return passes" {
  expect problem(with_addendum(each("798C01", "799R01"), last_trace)) == "none"
}

// The codes for checking, savings, general ledger and loan accounts.
const credits: List<Int> = [21, 22, 23, 24, 31, 32, 33, 34, 41, 42, 43, 44, 51, 52, 53, 54]
const debits: List<Int> = [26, 27, 28, 29, 36, 37, 38, 39, 46, 47, 48, 49, 55, 56]

test "each transaction code counts on its own side, and not on the other" {
  code = each(credits + debits)
  expect (problem(as_credit(code)) == "none") == credits.has(code)
  expect (problem(as_debit(code)) == "none") == debits.has(code)
}

test "no other account has a code that ends in 5" {
  expect problem(as_debit(each(25, 35, 45))) == "11: no record in the layout matches the line"
}

test "a change or a return has to repeat every column of its detail's trace number" {
  var trace = copy last_trace.bytes
  trace[each(0..15)] ^= 1
  expect problem(with_addendum(each("798C01", "799R01"), trace.utf8_lossy()))
    .starts_with("13: field 80-94")
}
