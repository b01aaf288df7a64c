// The example files, for the tests of every module.
import ./layout { Layout }

const payments_json_bytes: [u8] = embed "../examples/payments.json"
const payments_bytes: [u8] = embed "../examples/payments.csv"
const ach_json_bytes: [u8] = embed "../examples/ach.json"
const payroll_bytes: [u8] = embed "../examples/payroll.ach"
const balanced_json_bytes: [u8] = embed "../examples/ach-balanced.json"
const balanced_bytes: [u8] = embed "../examples/balanced.ach"

pub fn payments_json() -> Text { payments_json_bytes.utf8_lossy() }

pub fn payments() -> Text { payments_bytes.utf8_lossy() }

pub fn payments_layout() -> Layout { layout.parse(payments_json()) }

// The same without `cells`, for the checks that a line with the wrong number wouldn't reach.
pub fn any_cells_layout() -> Layout {
  var text = payments_json()
  for count in 3..=5 { text = text.replace("\"cells\": {count},", "") }
  layout.parse(text)
}

pub fn payroll() -> Text { payroll_bytes.utf8_lossy() }

pub fn ach_json() -> Text { ach_json_bytes.utf8_lossy() }

pub fn ach_layout() -> Layout { layout.parse(ach_json()) }

pub fn balanced_json() -> Text { balanced_json_bytes.utf8_lossy() }

pub fn balanced() -> Text { balanced_bytes.utf8_lossy() }

// The trailer's total is no wider than one detail's amount.
pub const narrow_total_json: Str = `
  {"records": [
    {"role": "detail", "match": {"1": ["D"]}, "amount": "2-4"},
    {"role": "file_trailer", "match": {"1": ["T"]}, "controls": [
      {"at": "2-4", "holds": "sum", "of": ["detail"]}]}]}
  `

// The trailer holds the payments less the refunds, and its receiver takes no minus sign.
pub const net_json: Str = `
  {"records": [
    {"name": "pay", "role": "detail", "match": {"1": ["P"]}, "amount": "2-4"},
    {"name": "refund", "role": "detail", "match": {"1": ["R"]}, "amount": "2-4"},
    {"role": "file_trailer", "match": {"1": ["T"]}, "controls": [
      {"at": "2-4", "holds": "sum", "of": ["pay"], "minus": ["refund"], "never_negative": true}]}]}
  `

// In each batch, an offset funds the payments less the refunds.
pub const funded_json: Str = `
  {"delimiter": ",", "records": [
    {"role": "batch_header", "match": {"1": ["B"]}, "controls": [{"at": "2", "holds": "sequence"}]},
    {"name": "pay", "role": "detail", "match": {"1": ["P"]}, "amount": "2"},
    {"name": "refund", "role": "detail", "match": {"1": ["R"]}, "amount": "2"},
    {"name": "funding", "role": "detail", "match": {"1": ["O"]}, "amount": "2", "controls": [
      {"at": "2", "holds": "offset", "of": ["pay"], "minus": ["refund"], "within": "batch"}]},
    {"role": "addendum", "match": {"1": ["A"]}},
    {"role": "batch_trailer", "match": {"1": ["T"]}, "controls": [
      {"at": "2", "holds": "count", "of": ["detail"]}]}]}
  `

// The same, with one offset for the whole file.
pub fn file_funded_json() -> Text { changed(funded_json, `, "within": "batch"`, "") }

// Changes the one place where a text has `from`.
pub fn changed(text: Str, from: Str, to: Str) -> Text {
  require text.count(from) == 1

  text.replace(from, to)
}

// A file that has a line for each word.
pub fn as_lines(words: Str) -> Text { "{words.replace(" ", "\n")}\n" }
