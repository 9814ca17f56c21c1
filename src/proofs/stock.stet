// Why the designs that are made from the stock stand for all the valid ones.
part of stock

spec fn are_demanded_drives(brief: Brief, final_drives: [Pair]) -> Bool {
  opaque
  (every drive in final_drives {
    is_valid_final_drive(brief, drive) and is_demanded_final_drive(brief, drive)
  })
    and every sprockets: Pair {
      if is_valid_final_drive(brief, sprockets) and is_demanded_final_drive(brief, sprockets) {
        any drive in final_drives { is_same_ratio(sprockets, drive) }
      }
    }
}

spec fn is_suited(brief: Brief, passed: [Pair], keep: Pair?, pair: Pair) -> Bool {
  is_valid_pair(brief, passed, pair) and has_teeth(brief.demands.hunting, keep, pair)
}

// `pairs` has the preferred one of each ratio that suits the gear, and no others.
spec fn are_suited(brief: Brief, passed: [Pair], keep: Pair?, pairs: [Pair]) -> Bool {
  opaque
  (every pair in pairs { is_suited(brief, passed, keep, pair) }) and every other in passed {
    if is_suited(brief, passed, keep, other) {
      (any pair in pairs { is_same_ratio(other, pair) }) and every pair in pairs {
        if is_same_ratio(other, pair) { is_preferred(brief.shafts, pair, other) }
      }
    }
  }
}

// The span's fastest end reaches the gear's minimum, and its slowest end keeps to the maximum.
spec fn can_meet_limits(brief: Brief, span: Span, gear: Int, pair: Pair) -> Bool {
  is_at_least(brief, span.fastest, pair, entry_for(brief, gear)?.min_kmh)
    and is_at_most(brief, span.slowest, pair, entry_for(brief, gear)?.max_kmh)
}

spec fn are_within_limits(
  brief: Brief,
  span: Span,
  gear: Int,
  pairs: [Pair],
  within: [Pair],
) -> Bool {
  every pair: Pair {
    within.has(pair) == (pairs.has(pair) and can_meet_limits(brief, span, gear, pair))
  }
}

proof fn minimum_cuts_at(brief: Brief, drive: Pair, pairs: [Pair], low: Speed, cut: Int) {
  require ratios_fall(pairs), 0 <= cut <= pairs.size
  require cut == 0 or not is_at_least(brief, drive, pairs[cut - 1], low)
  require cut == pairs.size or is_at_least(brief, drive, pairs[cut], low)
  claim every pair: Pair {
    pairs[cut..].has(pair) == (pairs.has(pair) and is_at_least(brief, drive, pair, low))
  }

  prove every at in 0..pairs.size { is_at_least(brief, drive, pairs[at], low) == (at >= cut) } by {
    if at < cut {
      later_is_faster(brief, drive, pairs, at, cut - 1, low)
    } else {
      later_is_faster(brief, drive, pairs, cut, at, low)
    }
  }
}

proof fn maximum_cuts_at(brief: Brief, drive: Pair, pairs: [Pair], high: Speed, cut: Int) {
  require ratios_fall(pairs), 0 <= cut <= pairs.size
  require cut == 0 or is_at_most(brief, drive, pairs[cut - 1], high)
  require cut == pairs.size or not is_at_most(brief, drive, pairs[cut], high)
  claim every pair: Pair {
    pairs[..cut].has(pair) == (pairs.has(pair) and is_at_most(brief, drive, pair, high))
  }

  prove every at in 0..pairs.size { is_at_most(brief, drive, pairs[at], high) == (at < cut) } by {
    if at < cut {
      later_is_faster(brief, drive, pairs, at, cut - 1, high)
    } else {
      later_is_faster(brief, drive, pairs, cut, at, high)
    }
  }
}

proof fn later_is_faster(
  brief: Brief,
  drive: Pair,
  pairs: [Pair],
  slower: Int,
  faster: Int,
  limit: Speed,
) {
  require ratios_fall(pairs), 0 <= slower <= faster < pairs.size
  claim if is_at_least(brief, drive, pairs[slower], limit) {
    is_at_least(brief, drive, pairs[faster], limit)
  }

  claim if is_at_most(brief, drive, pairs[faster], limit) {
    is_at_most(brief, drive, pairs[slower], limit)
  }

  limits_follow_ratios(brief, drive, pairs[slower], drive, pairs[faster], limit)
}

pub proof fn stock_is_valid(brief: Brief, passed: [Pair], stock: Stock, design: Design) {
  require is_stock_for(brief, passed, stock), is_in_stock(brief, stock, design)
  claim is_valid(brief, passed, design) and has_preferred_pairs(brief, passed, design)

  prove every gear, pair in design.pairs {
    is_suited(brief, passed, entry_for(brief, gear)?.keep, pair)
  }
}

spec fn with_ratio_of(pair: Pair, available: [Pair]) -> Pair {
  claim if any other in available { is_same_ratio(pair, other) } { available.has(result) }
  claim is_same_ratio(pair, result)

  available.first_where(other => is_same_ratio(pair, other)) else pair
}

// The design with the same ratios that's made from the stock.
pub spec fn twin_of(stock: Stock, design: Design) -> Design {
  opaque
  Design {
    final_drive: with_ratio_of(design.final_drive, stock.final_drives),
    pairs: range_list(0, design.pairs.size)
      .map(gear => with_ratio_of(design.pairs[gear], pairs_in(stock, gear))),
  }
}

pub proof fn twin_is_in_stock(brief: Brief, passed: [Pair], stock: Stock, design: Design) {
  require is_stock_for(brief, passed, stock), is_valid(brief, passed, design)
  claim are_same_ratios(twin_of(stock, design), design)
    and is_in_stock(brief, stock, twin_of(stock, design))

  twin = twin_of(stock, design)
  prove twin.pairs.size == design.pairs.size and every gear in 0..design.pairs.size {
    twin.pairs[gear] == with_ratio_of(design.pairs[gear], pairs_in(stock, gear))
  }

  prove are_same_ratios(twin, design)
  prove every gear, pair in design.pairs {
    is_suited(brief, passed, entry_for(brief, gear)?.keep, pair)
  }

  prove every gear, pair in twin.pairs { pairs_in(stock, gear).has(pair) }
  prove every gear, pair in twin.pairs {
    is_within_limits(brief, twin.final_drive, gear, pair)
  } by {
    // The twin's pair is no slower than the design's, so it reaches the minimum.
    limits_follow_ratios(
      brief,
      design.final_drive,
      design.pairs[gear],
      twin.final_drive,
      pair,
      entry_for(brief, gear)?.min_kmh,
    )

    // The ratios are equal, so the same holds the other way around, for the maximum.
    limits_follow_ratios(
      brief,
      twin.final_drive,
      pair,
      design.final_drive,
      design.pairs[gear],
      entry_for(brief, gear)?.max_kmh,
    )
  }
}

pub proof fn stock_has_any_design(brief: Brief, passed: [Pair], stock: Stock) {
  require is_stock_for(brief, passed, stock)
  claim (any design: Design { is_in_stock(brief, stock, design) })
    == any design: Design { is_valid(brief, passed, design) }

  prove every design: Design {
    if is_valid(brief, passed, design) { is_in_stock(brief, stock, twin_of(stock, design)) }
  } by {
    twin_is_in_stock(brief, passed, stock, design)
  }
}
