// The example files, for the tests of every module.
import ./layout { Layout }

const payments_json_bytes: [u8] = embed "../examples/payments.json"
const payments_bytes: [u8] = embed "../examples/payments.csv"
const ach_json_bytes: [u8] = embed "../examples/ach.json"
const payroll_bytes: [u8] = embed "../examples/payroll.ach"

pub fn payments_json() -> Text { payments_json_bytes.utf8_lossy() }

pub fn payments() -> Text { payments_bytes.utf8_lossy() }

pub fn payments_layout() -> Layout { layout.parse(payments_json()) }

pub fn payroll() -> Text { payroll_bytes.utf8_lossy() }

pub fn ach_json() -> Text { ach_json_bytes.utf8_lossy() }

pub fn ach_layout() -> Layout { layout.parse(ach_json()) }

// The trailer holds the payments less the refunds, and its receiver takes no minus sign.
pub const net_json: Str = `
  {"records": [
    {"name": "pay", "role": "detail", "match": {"1": ["P"]}, "amount": "2-4"},
    {"name": "refund", "role": "detail", "match": {"1": ["R"]}, "amount": "2-4"},
    {"role": "file_trailer", "match": {"1": ["T"]}, "controls": [
      {"at": "2-4", "holds": "sum", "of": ["pay"], "minus": ["refund"], "never_negative": true}]}]}
  `

// Changes the one place where a text has `from`.
pub fn changed(text: Str, from: Str, to: Str) -> Text {
  require text.count(from) == 1

  text.replace(from, to)
}
