// What makes a design valid, in the spec's words. Only claims use this, and it calls none of the
// code that they judge.
import ./brief { Brief, Shafts }
import ./design { Design }
import ./teeth { Pair }

// The pitch diameters add up to twice the spacing, give or take the tolerance.
pub spec fn fits_between(shafts: Shafts, pair: Pair) -> Bool {
  diameters = shafts.module_mm.units * pair.driver + shafts.module_mm.units * pair.driven
  2 * (shafts.spacing_mm.units - shafts.tolerance_mm.units) <= diameters
    and diameters <= 2 * (shafts.spacing_mm.units + shafts.tolerance_mm.units)
}

pub spec fn has_enough_teeth(brief: Brief, pair: Pair) -> Bool {
  min(pair.driver, pair.driven) >= brief.min_teeth
}

// `passed` lists the pairs that have passed the old module's check.
pub spec fn is_valid_pair(brief: Brief, passed: [Pair], pair: Pair) -> Bool {
  fits_between(brief.shafts, pair) and has_enough_teeth(brief, pair) and passed.has(pair)
}

pub spec fn is_valid_final_drive(brief: Brief, sprockets: Pair) -> Bool {
  has_enough_teeth(brief, sprockets)
    and brief.final_drive.driver.from <= sprockets.driver <= brief.final_drive.driver.to
    and brief.final_drive.driven.from <= sprockets.driven <= brief.final_drive.driven.to
}

pub spec fn is_same_ratio(a: Pair, b: Pair) -> Bool { a.driven * b.driver == b.driven * a.driver }

pub spec fn is_higher_ratio(a: Pair, b: Pair) -> Bool { a.driven * b.driver > b.driven * a.driver }

// Twice the micrometers by which a pair misses the spacing.
spec fn distance_from_spacing(shafts: Shafts, pair: Pair) -> Int {
  diameters = shafts.module_mm.units * pair.driver + shafts.module_mm.units * pair.driven
  max(diameters - 2 * shafts.spacing_mm.units, 2 * shafts.spacing_mm.units - diameters)
}

// `a` is closer to the spacing than `b`, or it's as close and no larger.
pub spec fn is_preferred(shafts: Shafts, a: Pair, b: Pair) -> Bool {
  distance_from_spacing(shafts, a) < distance_from_spacing(shafts, b)
    or (distance_from_spacing(shafts, a) == distance_from_spacing(shafts, b)
      and a.driver <= b.driver)
}

pub spec fn has_preferred_pairs(brief: Brief, passed: [Pair], design: Design) -> Bool {
  every pair in design.pairs {
    every other in passed {
      if is_valid_pair(brief, passed, other) and is_same_ratio(other, pair) {
        is_preferred(brief.shafts, pair, other)
      }
    }
  }
}

// Each `driven / driver` is below the one before it. Multiplying out keeps that exact.
pub spec fn ratios_fall(pairs: [Pair]) -> Bool {
  every gear in 1..pairs.size {
    pairs[gear].driven * pairs[gear - 1].driver < pairs[gear - 1].driven * pairs[gear].driver
  }
}

pub spec fn is_valid(brief: Brief, passed: [Pair], design: Design) -> Bool {
  design.pairs.size == brief.speeds_kmh.size
    and is_valid_final_drive(brief, design.final_drive)
    and every pair in design.pairs { is_valid_pair(brief, passed, pair) }
    and ratios_fall(design.pairs)
}

// The two designs give the same ratio in the final drive and in each gear, whatever their teeth.
pub spec fn are_same_ratios(a: Design, b: Design) -> Bool {
  is_same_ratio(a.final_drive, b.final_drive)
    and a.pairs.size == b.pairs.size
    and every gear in 0..a.pairs.size { is_same_ratio(a.pairs[gear], b.pairs[gear]) }
}

// Each gear needs a ratio of its own, so there are no more gears than there are ratios on offer.
pub proof fn gears_need_ratios(gears: [Pair], offered: [Pair]) {
  require ratios_fall(gears)
  require every pair in gears {
    any other in offered { is_same_ratio(pair, other) }
  }

  claim gears.size <= offered.size

  prove every upper in 0..gears.size {
    every lower in 0..upper {
      place_of(gears[lower], offered) != place_of(gears[upper], offered)
    }
  } by {
    falls_between(gears, lower, upper)
  }

  pigeonhole_in_range(gears, pair => place_of(pair, offered), 0, offered.size)
}

spec fn place_of(pair: Pair, offered: [Pair]) -> Int {
  offered.find_where(other => is_same_ratio(pair, other)) else offered.size
}

pub proof fn ratios_are_ordered(a: Pair, b: Pair, c: Pair) {
  claim if is_higher_ratio(a, c) { is_higher_ratio(a, b) or is_higher_ratio(b, c) }
}

pub proof fn falls_between(gears: [Pair], lower: Int, upper: Int) {
  require ratios_fall(gears), 0 <= lower < upper < gears.size
  claim gears[upper].driven * gears[lower].driver < gears[lower].driven * gears[upper].driver

  if lower + 1 < upper { falls_between(gears, lower, upper - 1) }
}
