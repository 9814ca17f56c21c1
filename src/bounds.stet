// The least that a design can score, with any final drive in a span.
//
// A gear's cost depends only on its own pair and its neighbors'. So a pass from top gear down finds
// the least that each choice of a pair can lead to. For a single final drive, that's exact.
part proofs/bounds

import ./brief { Brief }
import ./formula {
  exact_cost, exact_span_cost, exact_span_miss, exact_speed_cost, exact_step_cost, higher_is_slower,
  miss_keeps_its_side, span_costs_no_more,
}
import ./pools { are_in_order, is_chosen_from, pool_for }
import ./road_speed { RoadSpeed }
import ./rules { falls_between, is_at_least, is_higher_ratio, ratios_fall }
import ./score { Score, span_cost, step_cost }
import ./span { Span, covers }
import ./teeth { Pair }

// A pair for one gear. `least` is the least that this gear and those above it can then cost.
pub data Choice { pair: Pair, speed_cost: Score, least: Score }

// A rival is any way to choose the pairs that beats the cutoff.
pub spec fn is_rival(
  brief: Brief,
  final_drive: Pair,
  pools: [[Pair]],
  cutoff: Int,
  rival: [Pair],
) -> Bool {
  is_chosen_from(pools, rival, brief.speeds_kmh.size)
    and exact_cost(brief, final_drive, rival) < cutoff
}

// No way to choose the pairs costs less than `least`, with any final drive in the span.
pub spec fn is_lower_bound(brief: Brief, span: Span, pools: [[Pair]], least: Int) -> Bool {
  opaque
  every drive: Pair {
    every rival: List<Pair> {
      if covers(span, drive) and is_chosen_from(pools, rival, brief.speeds_kmh.size) {
        least <= exact_cost(brief, drive, rival)
      }
    }
  }
}

// No design with a final drive in the span scores less. It's quick, because it ignores the steps.
pub fn least_without_steps(brief: Brief, span: Span, pools: [[Pair]]) -> Score {
  require pools.size == brief.speeds_kmh.size
  proved require are_in_order(pools)
  claim result == cheapest_below(brief, span, brief.speeds_kmh.size, pools)
  claim is_lower_bound(brief, span, pools, result)

  var total: Score = 0
  for gear in 0..brief.speeds_kmh.size { total += least_speed_cost(brief, span, gear, pools[gear]) }

  prove every drive: Pair {
    every rival: List<Pair> {
      if covers(span, drive) and is_chosen_from(pools, rival, brief.speeds_kmh.size) {
        total <= exact_cost(brief, drive, rival)
      }
    }
  } by {
    none_is_cheaper(brief, span, drive, pools, rival)
  }

  total
}

// No design with a final drive in the span scores less. This counts the steps, and to save time it
// looks no higher than the cutoff.
pub fn least_with_steps(brief: Brief, span: Span, pools: [[Pair]], cutoff: Score) -> Score {
  require pools.size == brief.speeds_kmh.size
  proved require are_in_order(pools)
  claim is_lower_bound(brief, span, pools, result)

  by_gear = choices_by_gear(brief, span, pools, cutoff)
  least = if by_gear[0].first() is some(best) { min(best.least, cutoff) } else { cutoff }
  proof first_choice_is_a_bound(brief, span, pools, by_gear[0], cutoff, least)
  least
}

// Lists each gear's choices, cheapest first, without those that can't beat the cutoff.
pub fn choices_by_gear(
  brief: Brief,
  span: Span,
  pools: [[Pair]],
  cutoff: Score,
) -> List<List<Choice>> {
  proved require are_in_order(pools)
  claim result.size == brief.speeds_kmh.size
  claim every gear, choices in result {
    is_cheapest_first(choices)
      and are_sound(brief, span, gear, pool_for(pools, gear), choices, gear_above(result, gear))
      and are_enough(brief, span, gear, pools, choices, cutoff)
  }

  gears = brief.speeds_kmh.size
  var by_gear = List.filled(gears, List<Choice>())

  // The budget is what's left of the cutoff if every lower gear costs as little as it can.
  var budget = cutoff - least_without_steps(brief, span, pools)
  for gear in reverse 0..gears {
    invariant budget == cutoff - cheapest_below(brief, span, gear, pools)

    budget += least_speed_cost(brief, span, gear, pools[gear])
    next_gear: [Choice] = if gear + 1 < gears { by_gear[gear + 1] } else { [] }
    choices = choices_for(brief, span, gear, pools[gear], next_gear, budget)
    proof budget_is_enough(brief, span, gear, pools, choices, next_gear, cutoff)
    by_gear[gear] = choices
  }

  by_gear
}

// Lists one gear's choices that lead to less than the budget, cheapest first.
fn choices_for(
  brief: Brief,
  span: Span,
  gear: Size,
  pairs: [Pair],
  next_gear: [Choice],
  budget: Score,
) -> List<Choice> {
  proved require ratios_fall(pairs), is_cheapest_first(next_gear), gear < brief.speeds_kmh.size
  claim is_cheapest_first(result)
  claim are_sound(brief, span, gear, pairs, result, next_gear)
  claim every pair in pairs {
    is_listed(brief, span, gear, pair, result, next_gear, budget)
  }

  is_top = gear + 1 == brief.speeds_kmh.size
  if not is_top and next_gear.is_empty() { return [] }

  set_aside = if is_top { 0 } else { next_gear[0].least }
  near = cheaper_than(brief, span, gear, pairs, budget - set_aside)
  proof falling_pairs_differ(near)

  var choices = List<Choice>()
  for at, pair in near {
    invariant every choice in choices { near[..at].has(choice.pair) }
    invariant every done in near[..at] {
      is_listed(brief, span, gear, done, choices, next_gear, budget)
    }

    own = span_cost(brief, span, gear, pair)
    above = if is_top { 0 } else { least_above(brief, gear, pair, next_gear, budget - own) }
    if above < budget - own {
      choices.push(Choice { pair, speed_cost: own, least: own + above })
    }
  }

  prove every pair in pairs {
    is_listed(brief, span, gear, pair, choices, next_gear, budget)
  }

  choices.sort_by(choice => choice.least)
  choices
}

// Returns the least that the step up from `gear` and all the gears above it can cost, or `limit`
// if there's no way to cost less than that.
fn least_above(brief: Brief, gear: Size, pair: Pair, next_gear: [Choice], limit: Score) -> Score {
  proved require is_cheapest_first(next_gear)
  claim every next in next_gear {
    if is_higher_ratio(pair, next.pair) {
      result <= exact_step_cost(brief, gear, pair, next.pair) + next.least
    }
  }

  claim result == limit or any next in next_gear {
    is_higher_ratio(pair, next.pair)
      and result == exact_step_cost(brief, gear, pair, next.pair) + next.least
  }

  var least = limit
  for next in next_gear {
    if next.least >= least { break }
    if pair.has_higher_ratio(next.pair) {
      least = min(least, step_cost(brief, gear, pair, next.pair) + next.least)
    }
  }

  least
}

// Returns each gear's nearest pair, whether or not their ratios fall, or none if a pool is empty.
pub fn nearest_pairs(brief: Brief, final_drive: Pair, pools: [[Pair]]) -> List<Pair>? {
  proved require pools.size == brief.speeds_kmh.size, are_in_order(pools)

  span = Span.only(final_drive)
  var nearest = List<Pair>()
  for gear, pairs in pools {
    too_slow = count_too_slow(brief, span, gear, pairs)
    either_side = pairs[max(too_slow - 1, 0)..].first_items(2)
    nearest.push(try either_side.min_by(pair => span_cost(brief, span, gear, pair)))
  }

  nearest
}

// The nearest speed comes from the last pair that's too slow, or from the one after it.
fn least_speed_cost(brief: Brief, span: Span, gear: Size, pairs: [Pair]) -> Score {
  proved require ratios_fall(pairs), gear < brief.speeds_kmh.size
  claim result == cheapest(brief, span, gear, pairs)

  if pairs.is_empty() { return 0 }  // Then there's no design, and any bound is true.

  too_slow = count_too_slow(brief, span, gear, pairs)
  min(
    span_cost(brief, span, gear, pairs[max(too_slow - 1, 0)]),
    span_cost(brief, span, gear, pairs[min(too_slow, pairs.size - 1)]),
  )
}

// Returns the pairs whose speed costs less than `limit`, which are side by side.
fn cheaper_than(brief: Brief, span: Span, gear: Size, pairs: [Pair], limit: Score) -> [Pair] {
  from pairs
  proved require ratios_fall(pairs), gear < brief.speeds_kmh.size
  claim ratios_fall(result) and every pair in result { pairs.has(pair) }
  claim every pair in pairs {
    result.has(pair) or exact_span_cost(brief, span, gear, pair) >= limit
  }

  too_slow = count_too_slow(brief, span, gear, pairs)
  start = pairs[..too_slow].partition_point(pair => span_cost(brief, span, gear, pair) >= limit)
  faster = pairs[too_slow..].partition_point(pair => span_cost(brief, span, gear, pair) < limit)
  end = too_slow + faster
  prove start == 0 or span_cost(brief, span, gear, pairs[..too_slow][start - 1]) >= limit
  prove end == pairs.size or span_cost(brief, span, gear, pairs[too_slow..][faster]) >= limit
  proof only_costly_are_cut(brief, span, gear, pairs, start, too_slow, end, limit)
  pairs[start..end]
}

// Counts the pairs that don't reach the wanted speed. Costs rise on both sides of that place.
fn count_too_slow(brief: Brief, span: Span, gear: Size, pairs: [Pair]) -> Size {
  proved require ratios_fall(pairs), gear < brief.speeds_kmh.size
  claim result <= pairs.size and costs_rise_from(brief, span, gear, pairs, result)

  wanted = brief.speeds_kmh[gear]
  too_slow = pairs.partition_point(pair => RoadSpeed(brief, span.fastest, pair).is_below(wanted))
  proof costs_turn_at(brief, span, gear, pairs, too_slow)
  too_slow
}
