// Compares the careful search's test for room with the slow model.
import random
import ./drawn_files { Drawn, draw_tight }
import ./drawn_splits { draw_limits, groups_in, part_text }
import ./layout
import ./steps { with_groups }

// Whether the model finds that the first group fits in a part, then the first two, and so on.
fn fits_by_count(file: Drawn, limits: Limits) -> List<Bool> {
  carriers = groups_in(file)
  List.filled_by(
    carriers.size,
    at => part_text(file, carriers[..=at].flatten(), 0, limits) is not none,
  )
}

// Each false alarm makes the search take another step, and each step measures the whole part again.
test "the careful search finds no room just where a total really is too wide" {
  set_time_limit(120s)
  var rng = random.new(2), recovered = 0
  for _ in 0..300 {
    file = draw_tight(edit rng)
    fits = fits_by_count(file, Limits {})
    with_groups(layout.parse(file.shape.json()), file.original(), none, (original, all) => {
      for known in 0..all.size {
        for tried in known + 1..=all.size {
          var part = CarefulFilling.holding(original, all[..known])
          all_fit = not fits[known..tried].has(false)
          expect part.try_to_hold(all[..tried], 0, Limits {}) == all_fit
          if fits[tried - 1] and not all_fit { recovered += 1 }
        }
      }
    })
  }

  expect recovered >= 50
}

test "the careful search passes only parts that are within the limits all the way" (seed: u32) {
  var rng = random.new(seed)
  file = draw_tight(edit rng)
  limits = draw_limits(file, edit rng)
  fits = fits_by_count(file, limits)
  with_groups(layout.parse(file.shape.json()), file.original(), none, (original, all) => {
    known = rng.below(all.size)
    for tried in known + 1..=all.size {
      var part = CarefulFilling.holding(original, all[..known])
      all_fit = not fits[known..tried].has(false)
      passes = part.try_to_hold(all[..tried], 0, limits)
      expect if tried == known + 1 { passes == all_fit } else { all_fit or not passes }
    }
  })
}
