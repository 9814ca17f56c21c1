// Why no design has a pair that's cut from a gear's pool.
part of pools

// `left` is part of the gear's pairs, and has all those that are in a design.
spec fn is_cut_from(pools: [[Pair]], gear: Int, left: [Pair]) -> Bool {
  (every pair in left { pool_for(pools, gear).has(pair) }) and every chosen: List<Pair> {
    if is_chosen_from(pools, chosen, pools.size) and 0 <= gear < chosen.size {
      left.has(chosen[gear])
    }
  }
}

proof fn cut_loses_nothing(pools: [[Pair]], reached: [[Pair]], too_slow: Int) {
  require reached.size < pools.size, 0 <= too_slow <= pools[reached.size].size
  require are_in_order(pools), are_in_order(reached)
  require too_slow == 0
    or (reached.last() is some(lower)
      and lower.size > 0
      and is_cut_from(pools, reached.size - 1, lower)
      and not is_higher_ratio(lower[0], pools[reached.size][too_slow - 1]))
  claim is_cut_from(pools, reached.size, pools[reached.size][too_slow..])

  gear = reached.size
  pairs = pools[gear]
  if too_slow > 0 {
    prove every chosen: List<Pair> {
      if is_chosen_from(pools, chosen, pools.size) { pairs[too_slow..].has(chosen[gear]) }
    } by {
      is_past_the_cut(reached[gear - 1], chosen[gear - 1], pairs, chosen[gear], too_slow)
    }
  }
}

proof fn is_past_the_cut(below: [Pair], lower: Pair, pairs: [Pair], upper: Pair, too_slow: Int) {
  require ratios_fall(below),
    ratios_fall(pairs),
    below.has(lower),
    pairs.has(upper),
    is_higher_ratio(lower, upper)
  require 0 < too_slow <= pairs.size, not is_higher_ratio(below[0], pairs[too_slow - 1])
  claim pairs[too_slow..].has(upper)

  if below.find(lower) is some(place) and pairs.find(upper) is some(at) {
    // A pair before the cut is no faster than `below[0]`, which is no faster than `lower`.
    if place > 0 { falls_between(below, 0, place) }
    if at < too_slow - 1 { falls_between(pairs, at, too_slow - 1) }

    // So `upper`, which is faster than `lower`, is faster than `below[0]` too.
    ratios_are_ordered(lower, below[0], upper)
    ratios_are_ordered(below[0], pairs[too_slow - 1], upper)
  }
}
