// Numbers as records write them. An amount is always a whole number of its smallest unit, such as
// cents, so sums are exact.

// An Int holds every number of 18 digits.
pub type Places = Int where 0 <= it <= 18

pub type Padding = zeros | spaces

pub data Style {
  width: Size = 0,  // A shorter number is padded on the left.
  padding: Padding = :zeros,
  places: Places = 0,       // With none, there's no decimal point.
  is_signed: Bool = false,  // Whether a number that isn't negative has a plus sign.
}

// Reads a number such as "0012", " -12" or, with `places` of 2, "12.5", which is 1250. Returns none
// rather than round it, or if it's too large for an Int.
pub fn read(text: [u8], places: Places) -> Int? {
  trimmed = text.trim_chars(" ")
  is_negative = trimmed.starts_with("-")
  unsigned = if is_negative or trimmed.starts_with("+") { trimmed[1..] } else { trimmed }
  (whole, fraction) = unsigned.cut('.')
  var units = try (try whole.parse_digits(10)).checked_mul(Int(10).pow(places))
  if fraction is some(digits) {
    if digits.size > places { return none }
    units = try units.checked_add((try digits.parse_digits(10)) * Int(10).pow(places - digits.size))
  }

  if is_negative { -units } else { units }
}

// The result is wider than the style's width if the number needs that.
pub fn write(units: Int, style: Style) -> Text {
  sign = if units < 0 { "-" } else if style.is_signed { "+" } else { "" }
  digits = with_point(units.abs(), style.places)
  match style.padding {
    :zeros => "{sign}{digits.pad_start(style.width - sign.size, '0')}"
    :spaces => "{sign}{digits}".pad_start(style.width)
  }
}

// Whether a text is a way to write a number in a style. It may leave out its last zeros, or the
// point too. What's left has to be padded, or the parts would be written differently from the
// original.
pub fn stands_for(text: [u8], units: Int, style: Style) -> Bool {
  if read(text, style.places) != units { return false }
  (_, fraction) = text.cut('.')
  places = Places.of(fraction?.size else 0) else return false
  read(text, places) is some(shortened) and text == write(shortened, Style { ..style, places })
}

// The text for a number, in a field that has held `found`. One that's unchanged keeps its text.
pub fn rewrite(found: [u8], units: Int, style: Style) -> List<u8> {
  if stands_for(found, units, style) { copy found } else { write(units, style).into_bytes() }
}

fn with_point(units: Int, places: Places) -> Text {
  if places == 0 { return "{units}" }
  scale = Int(10).pow(places)
  "{units / scale}.{(units % scale).zero_pad(places)}"
}

expect read("0012", 0) == 12 and read("  -12 ", 0) == -12 and read("+12", 0) == 12
expect read("12.5", 2) == 1250 and read("12", 2) == 1200 and read("-0.05", 2) == -5

expect read(each("", " ", "-", "1 2", "1.", ".5", "1.234", "1.-2", "--1", "1e3", "1,000"), 2)
  is none

expect read("1.0", 0) is none
expect read("92233720368547758.07", 2) == Int.max_value()
expect read(each("92233720368547758.08", "92233720368547759", "-92233720368547758.08"), 2) is none

expect write(12, Style { width: 5 }) == "00012" and write(-12, Style { width: 5 }) == "-0012"
expect write(-12, Style { width: 5, padding: :spaces }) == "  -12"
expect write(5, Style { places: 2, is_signed: true }) == "+0.05"
expect write(123, Style { width: 2 }) == "123"

test "a number reads back as it was written" (units: Int, width: u8, style: Style) {
  if units == Int.min_value() { return }  // No file has this total, since its size isn't an Int.
  expect read(write(units, Style { ..style, width }), style.places) == units
}
