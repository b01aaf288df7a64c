import ./layout
import ./records
import ./samples { ach_layout, changed, narrow_total_json, payments, payments_layout, payroll }
import ./steps { checked_parts, checked_texts }

// The lines of the original that each part holds.
fn lines_by_part(text: Str, limits: Limits) -> List<List<Int>> {
  checked_parts(payments_layout(), text, limits).map(part => part.sources.map(source => source + 1))
}

test "a file within the limits stays whole" {
  expect lines_by_part(payments(), Limits { records: 13 }) == [List.filled_by(13, at => at + 1)]
}

test "parts are filled in order, and a reversal moves up to join its detail" {
  expect lines_by_part(payments(), Limits { records: 10 })
    == [[1, 2, 3, 4, 5, 7, 8, 10, 12, 13], [1, 2, 6, 7, 8, 9, 11, 12, 13]]
  expect lines_by_part(payments(), Limits { value: 197625 })
    == [[1, 2, 3, 7, 13], [1, 2, 4, 5, 7, 8, 10, 12, 13], [1, 2, 6, 7, 8, 9, 11, 12, 13]]
}

test "a group that doesn't fit alone is refused" {
  expect lines_by_part(payments(), Limits { records: 8 }) fails Refusal {
    group: [3, 4, 9],
    obstacle: :records(9, 8),
  }
}

test "a file with no details is one part, if that fits" {
  text = "FILE,,,1\nEND,0,2,0.00\n"
  expect lines_by_part(text, Limits { records: 2 }) == [[1, 2]]
  expect lines_by_part(text, Limits { records: 1 }) fails Refusal { group: [], .. }
}

// The file ID modifier of each part, when the original has the one that's given.
fn modifiers(first: Str) -> List<Text> {
  text = changed(payroll(), "0930A", "0930{first}")
  checked_texts(ach_layout(), text, Limits { records: 10 }).map(part => "{part[33..34]}")
}

test "each part has the next file number, so that none looks like a duplicate" {
  expect modifiers("A") == ["A", "B"] and modifiers("Z") == ["Z", "0"]
  expect modifiers("9") fails Refusal { obstacle: :field(_), .. }
  expect modifiers("?") fails records.Invalid { line: 1, .. }
}

test "a part is closed early if its total would be too wide for its columns" {
  described = layout.parse(narrow_total_json)
  expect checked_texts(described, "D999\nD001\nD-01\nT999\n", Limits { records: 3 })
    == ["D999\nT999\n", "D001\nD-01\nT000\n"]
}
