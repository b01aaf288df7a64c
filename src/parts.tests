import ./samples { ach_layout, changed, narrow_total_json, payments, payments_layout, payroll }
import ./verify

fn built(
  described: Layout,
  text: Str,
  cargo: [Size],
  limits: Limits = Limits {},
  newline: Newline? = none,
) -> Text {
  file = verify.read(described, text)
  Original.new(described, file, newline).build(cargo, 0, limits).bytes.utf8_lossy()
}

const reversed_part: Str = """
  FILE,Acme Ltd,2027-01-06,41
  BATCH,1,Wages
  PAY,1,"Lee, Bo",950.50
  NOTE,1,Includes overtime
  TOTAL,1,1,950.50
  BATCH,2,Suppliers
  REV,2,"Lee, Bo",950.50,1
  TOTAL,2,1,-950.50
  END,2,9,0.00

  """

test "a part has its own totals and numbers, and its reversal follows the detail's new number" {
  expect built(payments_layout(), payments(), [3, 4, 9]) == reversed_part
}

test "a batch with nothing in the part is left out, and the next takes its number" {
  expect built(payments_layout(), payments(), [10]).lines()[1..]
    == ["BATCH,1,Suppliers", "PAY,1,Paper Inc,19.99", "TOTAL,1,1,19.99", "END,1,5,19.99"]
}

fn limited(limits: Limits) -> Text { built(payments_layout(), payments(), [3, 4, 9], limits) }

test "a part may reach each limit exactly, with its headers and trailers, but not pass it" {
  size = reversed_part.size
  expect limited(Limits { records: 9, bytes: size, value: 190100 }) == reversed_part
  expect limited(Limits { records: 8 }) fails :records(9, 8)
  expect limited(Limits { bytes: size - 1 }) fails :bytes(_, _)
  expect limited(Limits { value: 190099 }) fails :value(190100, 190099)
}

test "a total that's too wide for its columns is never cut short" {
  described = layout.parse(narrow_total_json)
  text = "D999\r\nD001\r\nD-01\r\nT999"
  expect built(described, text, [2]) == "D-01\r\nT-01"
  expect built(described, text, [0, 1]) fails :field(NoRoom { wanted: "1000", .. })
}

test "filler makes up a part's last block, and counts toward its limits" {
  lines = built(ach_layout(), payroll(), [10]).lines().map(line => "{line[..55]}")
  expect lines[4] == "9000001000001000000010012345678000000050000000000000000"
  expect lines.size == 10 and lines[5..].all(line => line == "9".repeat(55))
  expect built(ach_layout(), payroll(), [10], Limits { records: 9 }) fails :records(10, 9)
  expect built(ach_layout(), payroll(), [10], Limits { bytes: 949 }) fails :bytes(950, 949)
}

fn blocks_of_three() -> Layout {
  layout.parse(`
    {"record_length": 1, "blocks": {"records": 3, "filler": "#"}, "records": [
      {"role": "file_trailer", "match": {"1": ["T"]}}, {"role": "detail", "amount": "1"}]}
    `)
}

test "a part ends with a newline only if the original does" {
  described = blocks_of_three()
  expect built(described, "1\r\n2\r\nT", [0]) == "1\r\nT\r\n#"
  expect built(described, "1\n2\n3\nT\n#\n#", [0, 1]) == "1\n2\nT"
  expect built(described, "1\n2\n3\nT\n#\n#\n", [0]) == "1\nT\n#\n"
}

test "an ending that's asked for is on every line, with the filler and the last" {
  text = each("1\n2\nT\n", "1\r\n2\r\nT\r\n", "1\r\n2\nT", "1\n2\n3\nT\r\n#\r\n#")
  expect built(blocks_of_three(), text, [0], newline: :lf) == "1\nT\n#\n"
  expect built(blocks_of_three(), text, [0], newline: :crlf) == "1\r\nT\r\n#\r\n"
  expect built(blocks_of_three(), text, [0, 1], newline: :crlf) == "1\r\n2\r\nT\r\n"
}

test "a part's bytes are counted with their new endings" {
  limits = Limits { bytes: 6 }
  expect built(blocks_of_three(), "1\n2\nT", [0, 1], limits, :crlf) fails :bytes(9, 6)
  expect built(blocks_of_three(), "1\r\n2\r\nT\r\n", [0, 1], limits, :lf) == "1\n2\nT\n"
}

// These spoil a part as a fault in building it might, for the tests of the audit.
pub fn change(edit part: Part, from: Str, to: Str) {
  part.bytes = changed(part.bytes.utf8_lossy(), from, to).into_bytes()
}

pub fn change_source(edit part: Part, at: Size, source: Size) { part.sources[at] = source }

pub fn change_figures(edit part: Part, records: Int, amount: Int, value: Int) {
  part.record_count += records
  part.amount += amount
  part.value += value
}
