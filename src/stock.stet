// The parts that the search may use: the final drives, and each gear's own pairs.
import ./brief { Brief }
import ./parts
import ./rules { ratios_fall }
import ./teeth { Pair }

// Each list has one part for each ratio, from the highest ratio to the lowest.
pub data Stock {
  final_drives: List<Pair>,
  by_gear: List<Frozen<List<Pair>>>,  // Gears that may have the same pairs share one list.
}

pub spec fn pairs_in(stock: Stock, gear: Int) -> [Pair] {
  if 0 <= gear < stock.by_gear.size { stock.by_gear[gear].value } else { [] }
}

// `chosen` has one of each gear's pairs, and its ratios fall.
pub spec fn is_made_from(brief: Brief, stock: Stock, _final_drive: Pair, chosen: [Pair]) -> Bool {
  chosen.size == brief.speeds_kmh.size
    and ratios_fall(chosen)
    and every gear, pair in chosen { pairs_in(stock, gear).has(pair) }
}

pub fn Stock.new(brief: Brief, passed: [Pair], final_drives: [Pair]) -> Stock {
  pairs = Frozen.of(parts.gear_pairs(brief, passed))
  Stock { final_drives, by_gear: List.filled(brief.speeds_kmh.size, pairs) }
}

// Lists the pairs that each gear may have with this final drive.
pub fn Stock.offers(self, _brief: Brief, _final_drive: Pair) -> List<[Pair]> {
  var offers = List<[Pair]>()
  for pairs in @by_gear { offers.push(pairs.value) }
  offers
}
