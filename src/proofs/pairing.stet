// Why no design is passed over that should have been returned.
part of pairing

// The least that one of the pairs costs in this gear.
spec fn cheapest(brief: Brief, final_drive: Pair, gear: Int, pairs: [Pair]) -> Int {
  claim result >= 0
  claim every pair in pairs { result <= exact_speed_cost(brief, final_drive, gear, pair) }
  claim pairs.is_empty()
    or any pair in pairs { result == exact_speed_cost(brief, final_drive, gear, pair) }

  last = pairs.last() else return 0
  cost = exact_speed_cost(brief, final_drive, gear, last)
  if pairs.size == 1 { return cost }
  min(cost, cheapest(brief, final_drive, gear, pairs[..pairs.size - 1]))
}

// The least that so many of the lowest gears cost, if each could have its cheapest pair.
spec fn cheapest_below(brief: Brief, final_drive: Pair, gears: Int, pairs: [Pair]) -> Int {
  claim result >= 0

  if gears <= 0 { return 0 }
  cheapest_below(brief, final_drive, gears - 1, pairs)
    + cheapest(brief, final_drive, gears - 1, pairs)
}

proof fn none_is_cheaper(brief: Brief, final_drive: Pair, pairs: [Pair], chosen: [Pair]) {
  require every pair in chosen { pairs.has(pair) }
  claim cheapest_below(brief, final_drive, chosen.size, pairs)
    <= exact_cost(brief, final_drive, chosen)

  if not chosen.is_empty() {
    none_is_cheaper(brief, final_drive, pairs, chosen[..chosen.size - 1])
  }
}

// Of two pairs that miss a speed on the same side, the one that's further out costs more.
proof fn further_costs_more(
  brief: Brief,
  final_drive: Pair,
  gear: Int,
  pairs: [Pair],
  slower: Int,
  faster: Int,
) {
  require ratios_fall(pairs), 0 <= slower <= faster < pairs.size
  claim if exact_speed_miss(brief, final_drive, gear, pairs[faster]) < 0 {
    exact_speed_cost(brief, final_drive, gear, pairs[faster])
      <= exact_speed_cost(brief, final_drive, gear, pairs[slower])
  }

  claim if exact_speed_miss(brief, final_drive, gear, pairs[slower]) >= 0 {
    exact_speed_cost(brief, final_drive, gear, pairs[slower])
      <= exact_speed_cost(brief, final_drive, gear, pairs[faster])
  }

  if slower < faster { falls_between(pairs, slower, faster) }
  higher_is_slower(brief, gear, final_drive, pairs[slower], final_drive, pairs[faster])
}
