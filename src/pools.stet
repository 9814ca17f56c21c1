// A gear's pool is the pairs that it may have with some final drive, from slowest to fastest.
part proofs/pools

import ./rules { falls_between, is_higher_ratio, ratios_are_ordered, ratios_fall }
import ./teeth { Pair }

pub spec fn pool_for(pools: [[Pair]], gear: Int) -> [Pair] {
  if 0 <= gear < pools.size { pools[gear] } else { [] }
}

// Each gear's pairs go from the highest ratio to the lowest.
pub spec fn are_in_order(pools: [[Pair]]) -> Bool {
  every pairs in pools { ratios_fall(pairs) }
}

// `chosen` has one of its own pairs for each of so many gears, and its ratios fall.
pub spec fn is_chosen_from(pools: [[Pair]], chosen: [Pair], gears: Int) -> Bool {
  chosen.size == gears
    and ratios_fall(chosen)
    and every gear, pair in chosen { pool_for(pools, gear).has(pair) }
}

// Each gear has a pair, and the ratios of their first pairs fall.
pub spec fn have_falling_firsts(pools: [[Pair]]) -> Bool {
  (every pairs in pools { not pairs.is_empty() })
    and every gear in 1..pools.size { is_higher_ratio(pools[gear - 1][0], pools[gear][0]) }
}

// Leaves out each gear's pairs that are no faster than the slowest left to the gear below, since no
// design has them. Each gear's first pair then makes a design. Returns none if there's no design.
pub fn reachable(pools: [[Pair]]) -> List<[Pair]>? {
  proved require are_in_order(pools)
  claim if result is some(reached) {
    reached.size == pools.size
      and are_in_order(reached)
      and have_falling_firsts(reached)
      and every chosen: List<Pair> {
        is_chosen_from(reached, chosen, pools.size) == is_chosen_from(pools, chosen, pools.size)
      }
  } else {
    every chosen: List<Pair> { not is_chosen_from(pools, chosen, pools.size) }
  }

  var reached = List<[Pair]>()
  for gear, pairs in pools {
    invariant reached.size == gear and are_in_order(reached) and have_falling_firsts(reached)
    invariant every lower in 0..gear { is_cut_from(pools, lower, reached[lower]) }

    too_slow = if reached.last() is some(lower) {
      pairs.partition_point(pair => not lower[0].has_higher_ratio(pair))
    } else {
      0
    }

    proof cut_loses_nothing(pools, reached, too_slow)
    if too_slow == pairs.size { return none }
    reached.push(pairs[too_slow..])
  }

  reached
}
