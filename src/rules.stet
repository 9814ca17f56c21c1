// What makes a design valid, in the spec's words. Only claims use this, and it calls none of the
// code that they judge.
import ./brief { Brief, Shafts, Speed }
import ./demands { Demand, GearDemands }
import ./design { Design, Fault }
import ./teeth { Pair }

// The pitch diameters add up to twice the spacing, give or take the tolerance.
pub spec fn fits_between(shafts: Shafts, pair: Pair) -> Bool {
  diameters = shafts.module_mm.units * pair.driver + shafts.module_mm.units * pair.driven
  2 * (shafts.spacing_mm.units - shafts.tolerance_mm.units) <= diameters
    and diameters <= 2 * (shafts.spacing_mm.units + shafts.tolerance_mm.units)
}

pub spec fn has_enough_teeth(brief: Brief, pair: Pair) -> Bool {
  min(pair.driver, pair.driven) >= brief.min_teeth
}

// `passed` lists the pairs that have passed the old module's check.
pub spec fn is_valid_pair(brief: Brief, passed: [Pair], pair: Pair) -> Bool {
  fits_between(brief.shafts, pair) and has_enough_teeth(brief, pair) and passed.has(pair)
}

pub spec fn is_valid_final_drive(brief: Brief, sprockets: Pair) -> Bool {
  has_enough_teeth(brief, sprockets)
    and brief.final_drive.driver.from <= sprockets.driver <= brief.final_drive.driver.to
    and brief.final_drive.driven.from <= sprockets.driven <= brief.final_drive.driven.to
}

pub spec fn is_same_ratio(a: Pair, b: Pair) -> Bool { a.driven * b.driver == b.driven * a.driver }

pub spec fn is_higher_ratio(a: Pair, b: Pair) -> Bool { a.driven * b.driver > b.driven * a.driver }

// Twice the micrometers by which a pair misses the spacing.
spec fn distance_from_spacing(shafts: Shafts, pair: Pair) -> Int {
  diameters = shafts.module_mm.units * pair.driver + shafts.module_mm.units * pair.driven
  max(diameters - 2 * shafts.spacing_mm.units, 2 * shafts.spacing_mm.units - diameters)
}

// `a` is closer to the spacing than `b`, or it's as close and no larger.
pub spec fn is_preferred(shafts: Shafts, a: Pair, b: Pair) -> Bool {
  distance_from_spacing(shafts, a) < distance_from_spacing(shafts, b)
    or (distance_from_spacing(shafts, a) == distance_from_spacing(shafts, b)
      and a.driver <= b.driver)
}

// Only pairs that meet the gear's demands compete. Those with one ratio give the same speed.
pub spec fn has_preferred_pairs(brief: Brief, passed: [Pair], design: Design) -> Bool {
  every gear, pair in design.pairs {
    every other in passed {
      if is_valid_pair(brief, passed, other)
          and has_demanded_teeth(brief, gear, other)
          and is_same_ratio(other, pair) {
        is_preferred(brief.shafts, pair, other)
      }
    }
  }
}

// Each `driven / driver` is below the one before it. Multiplying out keeps that exact.
pub spec fn ratios_fall(pairs: [Pair]) -> Bool {
  every gear in 1..pairs.size {
    pairs[gear].driven * pairs[gear - 1].driver < pairs[gear - 1].driven * pairs[gear].driver
  }
}

// These rules hold whatever the brief demands.
pub spec fn is_buildable(brief: Brief, passed: [Pair], design: Design) -> Bool {
  design.pairs.size == brief.speeds_kmh.size
    and is_valid_final_drive(brief, design.final_drive)
    and every pair in design.pairs { is_valid_pair(brief, passed, pair) }
    and ratios_fall(design.pairs)
}

// The brief counts its gears from 1, and these rules count them from 0.
pub spec fn entry_for(brief: Brief, gear: Int) -> GearDemands? {
  brief.demands.gears.first_where(entry => entry.gear == gear + 1)
}

pub spec fn is_demanded_final_drive(brief: Brief, sprockets: Pair) -> Bool {
  brief.demands.keep_final_drive is none or brief.demands.keep_final_drive == sprockets
}

// A kept pair has to have just those teeth, and is exempt from hunting.
pub spec fn has_teeth(hunting: Bool, keep: Pair?, pair: Pair) -> Bool {
  if keep is some(kept) { pair == kept } else { not hunting or pair.driver.gcd(pair.driven) == 1 }
}

pub spec fn has_demanded_teeth(brief: Brief, gear: Int, pair: Pair) -> Bool {
  has_teeth(brief.demands.hunting, entry_for(brief, gear)?.keep, pair)
}

// Both speeds are in millimeters an hour, times the teeth of the two driven wheels.
pub spec fn is_at_least(brief: Brief, final_drive: Pair, pair: Pair, limit: Speed?) -> Bool {
  low = limit else return true
  brief.input_rpm * 60 * brief.wheel_circumference_mm * final_drive.driver * pair.driver
    >= 100_000 * low.units * final_drive.driven * pair.driven
}

pub spec fn is_at_most(brief: Brief, final_drive: Pair, pair: Pair, limit: Speed?) -> Bool {
  high = limit else return true
  brief.input_rpm * 60 * brief.wheel_circumference_mm * final_drive.driver * pair.driver
    <= 100_000 * high.units * final_drive.driven * pair.driven
}

pub spec fn is_within_limits(brief: Brief, final_drive: Pair, gear: Int, pair: Pair) -> Bool {
  is_at_least(brief, final_drive, pair, entry_for(brief, gear)?.min_kmh)
    and is_at_most(brief, final_drive, pair, entry_for(brief, gear)?.max_kmh)
}

pub spec fn meets_demands(brief: Brief, design: Design) -> Bool {
  is_demanded_final_drive(brief, design.final_drive) and every gear, pair in design.pairs {
    has_demanded_teeth(brief, gear, pair)
      and is_within_limits(brief, design.final_drive, gear, pair)
  }
}

pub spec fn is_valid(brief: Brief, passed: [Pair], design: Design) -> Bool {
  is_buildable(brief, passed, design) and meets_demands(brief, design)
}

// A fault for a missed limit has that gear's limit, and its speed rounded to the wrong side of it.
pub spec fn has_true_figures(brief: Brief, design: Design, fault: Fault?) -> Bool {
  match fault {
    some(:too_slow(gear, kmh, minimum)) => entry_for(brief, gear)?.min_kmh == minimum
      and kmh.units < 100 * minimum.units
      and is_speed_between(brief, design, gear, kmh.units, kmh.units + 1)
    some(:too_fast(gear, kmh, maximum)) => entry_for(brief, gear)?.max_kmh == maximum
      and kmh.units > 100 * maximum.units
      and is_speed_between(brief, design, gear, kmh.units - 1, kmh.units)
    else => true
  }
}

// `low` and `high` are in meters an hour.
spec fn is_speed_between(brief: Brief, design: Design, gear: Int, low: Int, high: Int) -> Bool {
  pair = design.pairs.get(gear) else return false
  drivers = design.final_drive.driver * pair.driver
  drivens = design.final_drive.driven * pair.driven
  1000 * low * drivens
    <= brief.input_rpm * 60 * brief.wheel_circumference_mm * drivers
    <= 1000 * high * drivens
}

// The design would be valid if the brief made all of its demands but this one.
pub spec fn is_valid_without(
  brief: Brief,
  passed: [Pair],
  dropped: Demand,
  design: Design,
) -> Bool {
  is_buildable(brief, passed, design)
    and (dropped is :keep_final_drive or is_demanded_final_drive(brief, design.final_drive))
    and every gear, pair in design.pairs {
      entry = entry_for(brief, gear)
      keep = if dropped is :keep(at) and at == gear { none } else { entry?.keep }
      low = if dropped is :min_kmh(at) and at == gear { none } else { entry?.min_kmh }
      high = if dropped is :max_kmh(at) and at == gear { none } else { entry?.max_kmh }
      has_teeth(brief.demands.hunting and dropped is not :hunting, keep, pair)
        and is_at_least(brief, design.final_drive, pair, low)
        and is_at_most(brief, design.final_drive, pair, high)
    }
}

// Each kept part meets the minimum tooth count, and fits the shafts or is within its ranges.
pub spec fn are_kept_parts_valid(brief: Brief, passed: [Pair]) -> Bool {
  (if brief.demands.keep_final_drive is some(kept) { is_valid_final_drive(brief, kept) })
    and every gear in 0..brief.speeds_kmh.size {
      if entry_for(brief, gear)?.keep is some(kept) { is_valid_pair(brief, passed, kept) }
    }
}

// The two designs give the same ratio in the final drive and in each gear, whatever their teeth.
pub spec fn are_same_ratios(a: Design, b: Design) -> Bool {
  is_same_ratio(a.final_drive, b.final_drive)
    and a.pairs.size == b.pairs.size
    and every gear in 0..a.pairs.size { is_same_ratio(a.pairs[gear], b.pairs[gear]) }
}

// Each gear needs a ratio of its own, so there are no more gears than there are ratios available.
pub proof fn gears_need_ratios(gears: [Pair], available: [Pair]) {
  require ratios_fall(gears)
  require every pair in gears {
    any other in available { is_same_ratio(pair, other) }
  }

  claim gears.size <= available.size

  prove every upper in 0..gears.size {
    every lower in 0..upper {
      place_of(gears[lower], available) != place_of(gears[upper], available)
    }
  } by {
    falls_between(gears, lower, upper)
  }

  pigeonhole_in_range(gears, pair => place_of(pair, available), 0, available.size)
}

spec fn place_of(pair: Pair, available: [Pair]) -> Int {
  available.find_where(other => is_same_ratio(pair, other)) else available.size
}

pub proof fn ratios_are_ordered(a: Pair, b: Pair, c: Pair) {
  claim if is_higher_ratio(a, c) { is_higher_ratio(a, b) or is_higher_ratio(b, c) }
}

pub proof fn falls_between(gears: [Pair], lower: Int, upper: Int) {
  require ratios_fall(gears), 0 <= lower < upper < gears.size
  claim gears[upper].driven * gears[lower].driver < gears[lower].driven * gears[upper].driver

  if lower + 1 < upper { falls_between(gears, lower, upper - 1) }
}

// A higher ratio is slower, in a pair or in the final drive.
pub proof fn limits_follow_ratios(
  brief: Brief,
  drive: Pair,
  slower: Pair,
  other_drive: Pair,
  faster: Pair,
  limit: Speed?,
) {
  require not is_higher_ratio(other_drive, drive), not is_higher_ratio(faster, slower)
  claim if is_at_least(brief, drive, slower, limit) {
    is_at_least(brief, other_drive, faster, limit)
  }

  claim if is_at_most(brief, other_drive, faster, limit) { is_at_most(brief, drive, slower, limit) }
}

// A scooter whose top gear has a legal limit can't pass it in any gear.
pub proof fn no_gear_passes_the_top_speed(brief: Brief, passed: [Pair], design: Design) {
  require is_valid(brief, passed, design)
  claim every pair in design.pairs {
    is_at_most(brief, design.final_drive, pair, entry_for(brief, design.pairs.size - 1)?.max_kmh)
  }

  top = design.pairs.size - 1
  limit = entry_for(brief, top)?.max_kmh
  prove every gear in 0..top {
    is_at_most(brief, design.final_drive, design.pairs[gear], limit)
  } by {
    falls_between(design.pairs, gear, top)
    limits_follow_ratios(
      brief,
      design.final_drive,
      design.pairs[gear],
      design.final_drive,
      design.pairs[top],
      limit,
    )
  }
}
