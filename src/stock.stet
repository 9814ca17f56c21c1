// The parts that the search may use: the final drives, and each gear's own pairs. This is where
// the demands take effect, so that the search never sees a design that misses one.
part proofs/stock

import ./brief { Brief, Speed }
import ./design { Design }
import ./parts
import ./pools { are_in_order, is_chosen_from, reachable }
import ./road_speed { RoadSpeed }
import ./rules {
  are_same_ratios, entry_for, has_preferred_pairs, has_teeth, is_at_least, is_at_most,
  is_demanded_final_drive, is_preferred, is_same_ratio, is_valid, is_valid_final_drive,
  is_valid_pair, is_within_limits, limits_follow_ratios, ratios_fall,
}
import ./span { Span, covers }
import ./teeth { Pair }

// Each list has one part for each ratio, from the highest ratio to the lowest.
pub data Stock {
  final_drives: List<Pair>,
  by_gear: List<Frozen<List<Pair>>>,  // Gears that may have the same pairs share one list.
}

pub spec fn pairs_in(stock: Stock, gear: Int) -> [Pair] {
  if 0 <= gear < stock.by_gear.size { stock.by_gear[gear].value } else { [] }
}

// `chosen` has one of each gear's pairs, within that gear's speed limits, and its ratios fall.
pub spec fn is_made_from(brief: Brief, stock: Stock, final_drive: Pair, chosen: [Pair]) -> Bool {
  chosen.size == brief.speeds_kmh.size and ratios_fall(chosen) and every gear, pair in chosen {
    pairs_in(stock, gear).has(pair) and is_within_limits(brief, final_drive, gear, pair)
  }
}

pub spec fn is_in_stock(brief: Brief, stock: Stock, design: Design) -> Bool {
  stock.final_drives.has(design.final_drive)
    and is_made_from(brief, stock, design.final_drive, design.pairs)
}

// These are valid and in order, and have the ratio of every final drive that's valid, whatever the
// demands.
pub spec fn are_final_drives(brief: Brief, final_drives: [Pair]) -> Bool {
  ratios_fall(final_drives)
    and (every drive in final_drives { is_valid_final_drive(brief, drive) })
    and every sprockets: Pair {
      if is_valid_final_drive(brief, sprockets) {
        any drive in final_drives { is_same_ratio(sprockets, drive) }
      }
    }
}

// The stock has a part for each ratio that the rules and the demands on teeth allow, and no others.
pub spec fn is_stock_for(brief: Brief, passed: [Pair], stock: Stock) -> Bool {
  stock.by_gear.size == brief.speeds_kmh.size
    and ratios_fall(stock.final_drives)
    and are_demanded_drives(brief, stock.final_drives)
    and every gear in 0..brief.speeds_kmh.size {
      ratios_fall(pairs_in(stock, gear))
        and are_suited(brief, passed, entry_for(brief, gear)?.keep, pairs_in(stock, gear))
    }
}

pub spec fn is_in_order(brief: Brief, stock: Stock) -> Bool {
  stock.by_gear.size == brief.speeds_kmh.size
    and every gear in 0..stock.by_gear.size { ratios_fall(pairs_in(stock, gear)) }
}

// `final_drives` lists those that there would be without demands.
pub fn Stock.new(brief: Brief, passed: [Pair], final_drives: [Pair]) -> Stock {
  proved require are_final_drives(brief, final_drives)
  claim is_stock_for(brief, passed, result)

  free = Frozen.of(suited_pairs(brief, passed, none))
  var by_gear = List<Frozen<List<Pair>>>()
  for gear in 0..brief.speeds_kmh.size {
    invariant by_gear.size == gear and every lower in 0..gear {
      ratios_fall(by_gear[lower].value)
        and are_suited(brief, passed, entry_for(brief, lower)?.keep, by_gear[lower].value)
    }

    keep = brief.demands.on(gear).keep
    by_gear.push(if keep is none { free } else { Frozen.of(suited_pairs(brief, passed, keep)) })
  }

  Stock { final_drives: demanded_drives(brief, final_drives), by_gear }
}

fn demanded_drives(brief: Brief, final_drives: [Pair]) -> List<Pair> {
  proved require are_final_drives(brief, final_drives)
  claim ratios_fall(result) and are_demanded_drives(brief, result)

  kept = brief.demands.keep_final_drive else return final_drives
  if parts.drive_fault(brief, kept) is none { [kept] } else { [] }
}

// Pairs are ruled out before one is picked for each ratio, since the one that's preferred may be
// the one that misses a demand.
fn suited_pairs(brief: Brief, passed: [Pair], keep: Pair?) -> List<Pair> {
  claim ratios_fall(result) and are_suited(brief, passed, keep, result)

  suited = passed.filter(pair => if keep is some(kept) {
    pair == kept
  } else {
    not brief.demands.hunting or pair.is_hunting()
  })

  parts.gear_pairs(brief, suited)
}

// Lists each gear's pool for the span's final drives.
pub fn Stock.pools(self, brief: Brief, span: Span) -> List<[Pair]> {
  proved require is_in_order(brief, self)
  claim result.size == brief.speeds_kmh.size and are_in_order(result)
  claim every drive: Pair {
    every chosen: List<Pair> {
      if covers(span, drive) and is_made_from(brief, self, drive, chosen) {
        is_chosen_from(result, chosen, brief.speeds_kmh.size)
      }
    }
  }

  // For a single final drive, there are no others.
  claim if span.slowest == span.fastest {
    every chosen: List<Pair> {
      is_chosen_from(result, chosen, brief.speeds_kmh.size)
        == is_made_from(brief, self, span.slowest, chosen)
    }
  }

  var pools = List<[Pair]>()
  pools.reserve(@by_gear.size)
  for gear, pairs in @by_gear { pools.push(within_limits(brief, span, gear, pairs.value)) }

  prove every drive: Pair {
    every gear: Int {
      every pair: Pair {
        if covers(span, drive) and is_within_limits(brief, drive, gear, pair) {
          can_meet_limits(brief, span, gear, pair)
        }
      }
    }
  }

  pools
}

// The pairs go from slowest to fastest, so those that are within the limits are side by side.
fn within_limits(brief: Brief, span: Span, gear: Size, pairs: [Pair]) -> [Pair] {
  from pairs
  proved require ratios_fall(pairs)
  claim ratios_fall(result) and are_within_limits(brief, span, gear, pairs, result)

  demanded = brief.demands.on(gear)
  var within = pairs
  if demanded.min_kmh is some(low) {
    too_slow = within.partition_point(pair => RoadSpeed(brief, span.fastest, pair).is_below(low))
    proof minimum_cuts_at(brief, span.fastest, within, low, too_slow)
    within = within[too_slow..]
  }

  if demanded.max_kmh is some(high) {
    slow_enough =
      within.partition_point(pair => not RoadSpeed(brief, span.slowest, pair).is_above(high))
    proof maximum_cuts_at(brief, span.slowest, within, high, slow_enough)
    within = within[..slow_enough]
  }

  within
}

// Says whether any design is made from the stock. It's quick, as it scores nothing.
pub fn Stock.has_design(self, brief: Brief) -> Bool {
  proved require is_in_order(brief, self)
  claim result == any design: Design { is_in_stock(brief, self, design) }

  for final_drive in @final_drives {
    if reachable(@pools(brief, Span.only(final_drive))) is some(pools) {
      spec firsts = pools.map(pairs => pairs[0])
      prove is_chosen_from(pools, firsts, brief.speeds_kmh.size)
      return true
    }
  }

  false
}
