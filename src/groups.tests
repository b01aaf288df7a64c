import ./samples { changed, payments, payments_layout }
import ./verify

fn groups_in(text: Str) -> List<List<Size>> {
  all = verify.read(payments_layout(), text).records
  of(all, all.map(_ => false))
}

test "a detail is grouped with its addendum and with a reversal in another batch" {
  expect groups_in(payments()) == [[2], [3, 4, 9], [5], [8], [10]]
}

test "an empty batch is a group" {
  expect groups_in(changed(payments(), "END,2,13", "BATCH,3,\nTOTAL,3,0,0\nEND,3,15")).last()
    == [12]
}

type Position = Size where it < 12

test "records share a leader only if a chain of ties joins them" (
  pairs: List<(Position, Position)>,
) {
  // Relabels one whole group for each tie.
  var expected: List<Size> = List.filled_by(12, index => index)
  for (one, other) in pairs {
    kept = min(expected[one], expected[other])
    dropped = max(expected[one], expected[other])
    expected = expected.map(label => if label == dropped { kept } else { label })
  }

  expect leaders(12, pairs.map(((one, other)) => Tie { one, other })) == expected
}
