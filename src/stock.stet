// The parts that the search may use: the final drives, and each gear's own pairs. This is where
// the demands take effect, so that the search never sees a design that misses one.
import ./brief { Brief }
import ./design { Design }
import ./pairing
import ./parts
import ./rules { is_within_limits, ratios_fall }
import ./teeth { Pair }

// Each list has one part for each ratio, from the highest ratio to the lowest.
pub data Stock {
  final_drives: List<Pair>,
  by_gear: List<Frozen<List<Pair>>>,  // Gears that may have the same pairs share one list.
}

pub spec fn pairs_in(stock: Stock, gear: Int) -> [Pair] {
  if 0 <= gear < stock.by_gear.size { stock.by_gear[gear].value } else { [] }
}

// `chosen` has one of each gear's pairs, within that gear's speed limits, and its ratios fall.
pub spec fn is_made_from(brief: Brief, stock: Stock, final_drive: Pair, chosen: [Pair]) -> Bool {
  chosen.size == brief.speeds_kmh.size and ratios_fall(chosen) and every gear, pair in chosen {
    pairs_in(stock, gear).has(pair) and is_within_limits(brief, final_drive, gear, pair)
  }
}

// `final_drives` lists those that there would be without demands. Pairs are ruled out before one
// is picked for each ratio, since the preferred one may be the one that misses a demand.
pub fn Stock.new(brief: Brief, passed: [Pair], final_drives: [Pair]) -> Stock {
  demands = brief.demands
  free = Frozen.of(
    parts.gear_pairs(brief, passed.filter(pair => not demands.hunting or pair.is_hunting()))
  )

  var by_gear = List<Frozen<List<Pair>>>()
  for gear in 0..brief.speeds_kmh.size {
    if demands.on(gear).keep is some(kept) {
      by_gear.push(Frozen.of(parts.gear_pairs(brief, passed.filter(pair => pair == kept))))
    } else {
      by_gear.push(free)
    }
  }

  kept = demands.keep_final_drive else return Stock { final_drives, by_gear }
  is_usable = kept.meets(brief.min_teeth) and brief.final_drive.allows(kept)
  Stock { final_drives: if is_usable { [kept] } else { [] }, by_gear }
}

// Lists the pairs that each gear may have with this final drive.
pub fn Stock.offers(self, brief: Brief, final_drive: Pair) -> List<[Pair]> {
  var offers = List<[Pair]>()
  offers.reserve(@by_gear.size)
  for gear, pairs in @by_gear {
    offers.push(within_limits(brief, final_drive, gear, pairs.value))
  }

  offers
}

// The pairs go from slowest to fastest, so those that are within the limits are side by side.
fn within_limits(brief: Brief, final_drive: Pair, gear: Size, pairs: [Pair]) -> [Pair] {
  from pairs

  demanded = brief.demands.on(gear)
  var within = pairs
  if demanded.min_kmh is some(low) {
    within = within[within.partition_point(pair => brief.speed_over(final_drive, pair, low) < 0)..]
  }

  if demanded.max_kmh is some(high) {
    within =
      within[..within.partition_point(pair => brief.speed_over(final_drive, pair, high) <= 0)]
  }

  within
}

// Returns a design that's made from the stock, if there is one. It's quick, as it scores nothing.
pub fn Stock.any_design(self, brief: Brief) -> Design? {
  for final_drive in @final_drives {
    if pairing.reachable(@offers(brief, final_drive)) is some(offers) {
      return Design { final_drive, pairs: offers.map(pairs => pairs[0]) }
    }
  }

  none
}
