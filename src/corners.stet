// A corner is a coating that has each layer at one end of its range. This finds the corners that
// reflect the least and the most of a color. Each uncertain layer doubles how many there are.
import ./optics { Extremes, Stack }
import ./recipe { Recipe }
import ./thickness { Range }

// Every corner is tried for up to this many uncertain layers.
const most_combined = 12

// The same, for the search, which looks at thousands of plans.
const most_combined_roughly = 6

// With too many to try, a guess is improved this many neighboring layers at a time.
const group_size = 8

pub spec fn is_corner(stack: Stack, design: Recipe, ranges: [Range]) -> Bool {
  identical(stack.glass_index, design.glass_index)
    and stack.films.size == ranges.size == design.layers.size
    and every at, film in stack.films {
      design.materials.get(design.layers[at].material) is some(material)
        and identical(film.index, material.index)
        and (identical(film.nanometers, F64(ranges[at].low))
          or identical(film.nanometers, F64(ranges[at].high)))
    }
}

pub spec fn are_all_tried(ranges: [Range]) -> Bool {
  ranges.count(range => range.low < range.high) <= 12
}

pub fn extremes(design: Recipe, ranges: [Range], wavelength: F64) -> Extremes {
  require ranges.size == design.layers.size

  claim is_corner(result.dimmest, design, ranges) and is_corner(result.brightest, design, ranges)
  claim every stack: Stack {
    if are_all_tried(ranges) and is_corner(stack, design, ranges) {
      result.encloses(stack, wavelength)
    }
  }

  if ranges.count(range => range.low < range.high) <= most_combined {
    return try_all(design, ranges, wavelength)
  }

  start = guess(design, ranges, wavelength)
  Extremes {
    dimmest: climb(start.dimmest, :dimmer, design, ranges, wavelength),
    brightest: climb(start.brightest, :brighter, design, ranges, wavelength),
  }
}

// This is quicker, and may miss. So it's only for proposing a plan, and never for accepting one.
pub fn rough_extremes(design: Recipe, ranges: [Range], wavelength: F64) -> Extremes {
  if uncertain_layers(ranges).size <= most_combined_roughly {
    return try_all(design, ranges, wavelength)
  }

  guess(design, ranges, wavelength)
}

fn uncertain_layers(ranges: [Range]) -> List<Int> {
  List.filled_by(ranges.size, at => at).filter(at => not ranges[at].is_exact())
}

fn try_all(design: Recipe, ranges: [Range], wavelength: F64) -> Extremes {
  require ranges.size == design.layers.size

  claim is_corner(result.dimmest, design, ranges) and is_corner(result.brightest, design, ranges)
  claim every stack: Stack {
    if is_corner(stack, design, ranges) { result.encloses(stack, wavelength) }
  }

  thinnest = design.stack(ranges.map(range => F64(range.low)))
  others: List<F64?> = ranges.map(range => if range.is_exact() { none } else { F64(range.high) })
  thinnest.extreme_variants(others, wavelength)
}

type Corner { stack: Stack, share: F64 }

// If its range is narrow, each uncertain layer moves the reflected amplitude along a short line.
// Together they cover a polygon with two corners for each, and this picks from those. A wide range
// bends its line, and turns those of the layers below it, so then the extremes may be elsewhere.
fn guess(design: Recipe, ranges: [Range], wavelength: F64) -> Extremes {
  require ranges.size == design.layers.size

  claim is_corner(result.dimmest, design, ranges) and is_corner(result.brightest, design, ranges)

  uncertain = uncertain_layers(ranges)
  thinnest = design.stack(ranges.map(range => F64(range.low)))
  pulls = design.stack(ranges.map(range => range.middle())).pulls(wavelength)
  var outline = List<Corner>()
  for edge in uncertain {
    invariant every corner in outline { is_corner(corner.stack, design, ranges) }

    for side in [false, true] {
      var stack = copy thinnest
      for at in uncertain {
        invariant is_corner(stack, design, ranges)

        if pulls[at].is_left_of(pulls[edge]) == side {
          stack.films[at].nanometers = F64(ranges[at].high)
        }
      }

      outline.push(Corner { share: stack.reflectance(wavelength), stack })
    }
  }

  outline.sort_by(corner => corner.share)
  Extremes { dimmest: outline[0].stack, brightest: outline[outline.size - 1].stack }
}

type Direction = dimmer | brighter

// Tries every combination of each group's ends, until no group does better. The groups overlap by
// half. That can still stop short of the extreme, but never does worse than where it started.
fn climb(
  start: Stack,
  direction: Direction,
  design: Recipe,
  ranges: [Range],
  wavelength: F64,
) -> Stack {
  proved require is_corner(start, design, ranges)

  claim is_corner(result, design, ranges)

  uncertain = uncertain_layers(ranges)
  var best = copy start
  loop {
    invariant is_corner(best, design, ranges)

    before = best.reflectance(wavelength)
    for first in 0..uncertain.size - group_size / 2 by group_size / 2 {
      invariant is_corner(best, design, ranges)

      group = uncertain[first..].first_items(group_size)
      found = best.extreme_variants(other_ends(best, ranges, group), wavelength)
      best = if direction is :brighter { found.brightest } else { found.dimmest }
    }

    after = best.reflectance(wavelength)
    is_better = if direction is :brighter { after > before } else { after < before }
    if not is_better { return best }
  }
}

// For each layer in the group, the end of its range that the corner doesn't have.
fn other_ends(corner: Stack, ranges: [Range], group: [Int]) -> List<F64?> {
  List.filled_by(ranges.size, at => {
    (low, high) = (F64(ranges[at].low), F64(ranges[at].high))
    if not group.has(at) { none } else if corner.films[at].nanometers == low { high } else { low }
  })
}
