import ./samples { doubtful }
import ./textbook

fn percents(found: Extremes) -> (F64, F64) {
  (100.0 * found.dimmest.reflectance(550.0), 100.0 * found.brightest.reflectance(550.0))
}

test "with 12 wide ranges, the extremes are the textbook's, out of all 4,096" {
  (design, ranges) = doubtful(u64(each(0..4)), 12, 25)
  every_corner = textbook.corner_percents(design, ranges, 550).sorted_by(percent => percent)
  (least, most) = percents(extremes(design, ranges, 550.0))
  expect (least - every_corner[0]).abs() < 1e-9 and (most - every_corner[4095]).abs() < 1e-9
}

test "with 13 or 14 ranges of up to 6 nm, climbing finds both extremes 46 times in 50" {
  var guesses_missed = 0, climbs_missed = 0
  for seed in 0..50 {
    (design, ranges) = doubtful(u64(seed), 13 + seed % 2, 6)
    (least, most) = percents(try_all(design, ranges, 550.0))
    (guessed_least, guessed_most) = percents(guess(design, ranges, 550.0))
    (found_least, found_most) = percents(extremes(design, ranges, 550.0))
    expect least <= found_least <= guessed_least and guessed_most <= found_most <= most
    if guessed_least != least or guessed_most != most { guesses_missed += 1 }
    if found_least != least or found_most != most { climbs_missed += 1 }
  }

  // The guess shows that these coatings are hard enough to tell.
  expect guesses_missed > 20 and climbs_missed <= 4
}

type ManyLayers = Int where 13 <= it <= 30

test "however many wide ranges there are, changing one layer's end does no better" (
  seed: u64,
  layers: ManyLayers,
) {
  (design, ranges) = doubtful(seed, layers, 25)
  found = extremes(design, ranges, 550.0)
  (least, most) = percents(found)
  for at, range in ranges {
    for nm in [range.low, range.high] {
      var changed = copy found
      changed.dimmest.films[at].nanometers = F64(nm)
      changed.brightest.films[at].nanometers = F64(nm)
      expect percents(changed).0 >= least and percents(changed).1 <= most
    }
  }
}
