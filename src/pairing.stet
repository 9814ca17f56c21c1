// Chooses all of a gearbox's pairs together, for one final drive.
//
// A gear's cost depends only on its own pair and its neighbors'. So a pass from top gear down finds
// the least that each choice can lead to, and a pass back up follows the best few choices. The
// first pass also works for a span of final drives, and then gives a bound for all of them.
part proofs/choices, proofs/starts

import ./brief { Brief }
import ./design { Design }
import ./formula {
  exact_cost, exact_span_cost, exact_span_miss, exact_speed_cost, exact_step_cost, higher_is_slower,
  miss_keeps_its_side, span_costs_no_more,
}
import ./pools { are_in_order, is_chosen_from, pool_for }
import ./road_speed { RoadSpeed }
import ./rules { falls_between, is_at_least, is_higher_ratio, ratios_fall }
import ./score { Score, span_cost, step_cost }
import ./shortlist { Count }
import ./span { Span, covers }
import ./teeth { Pair }

// A pair for one gear. `least` is the least that this gear and those above it can then cost.
data Choice { pair: Pair, speed_cost: Score, least: Score }

// The pairs of the lowest gears, what they cost, and the best score of a design that starts so.
data Start { pairs: List<Pair>, cost: Score, least: Score }

// A rival is any way to choose the pairs that beats the cutoff.
pub spec fn is_rival(
  brief: Brief,
  final_drive: Pair,
  pools: [[Pair]],
  cutoff: Int,
  rival: [Pair],
) -> Bool {
  is_chosen_from(pools, rival, brief.speeds_kmh.size)
    and exact_cost(brief, final_drive, rival) < cutoff
}

// No design is repeated, and a rival is only left out for `count` others that are as good.
pub spec fn are_best_designs(
  brief: Brief,
  final_drive: Pair,
  pools: [[Pair]],
  count: Int,
  cutoff: Int,
  designs: [Design],
) -> Bool {
  designs.all_distinct(design => design.pairs)
    and every design in designs {
      design.final_drive == final_drive
        and is_chosen_from(pools, design.pairs, brief.speeds_kmh.size)
    }
    and every rival: List<Pair> {
      if is_rival(brief, final_drive, pools, cutoff, rival) {
        (any design in designs { design.pairs == rival })
          or (designs.size == count and every design in designs {
            exact_cost(brief, final_drive, design.pairs) <= exact_cost(brief, final_drive, rival)
          })
      }
    }
}

// No way to choose the pairs costs less than `least`, with any final drive in the span.
pub spec fn is_lower_bound(brief: Brief, span: Span, pools: [[Pair]], least: Int) -> Bool {
  opaque
  every drive: Pair {
    every rival: List<Pair> {
      if covers(span, drive) and is_chosen_from(pools, rival, brief.speeds_kmh.size) {
        least <= exact_cost(brief, drive, rival)
      }
    }
  }
}

// Returns the `count` best designs that score less than `cutoff`, best first.
pub fn best_designs(
  brief: Brief,
  final_drive: Pair,
  pools: [[Pair]],
  count: Count,
  cutoff: Score,
) -> List<Design> {
  require pools.size == brief.speeds_kmh.size
  proved require are_in_order(pools)
  claim every design in result {
    design.final_drive == final_drive and is_chosen_from(pools, design.pairs, brief.speeds_kmh.size)
  }

  claim are_best_designs(brief, final_drive, pools, count, cutoff, result)

  span = Span.only(final_drive)
  by_gear = choices_by_gear(brief, span, pools, cutoff)
  var starts: List<Start> = [Start { pairs: [], cost: 0, least: 0 }]
  for gear, choices in by_gear {
    // Each start has a pair for every gear so far, and knows what they cost.
    invariant every start in starts { is_start(brief, final_drive, gear, pools, start) }

    // No rival has been lost, unless `count` starts lead to designs that are as good.
    invariant every rival: List<Pair> {
      if is_rival(brief, final_drive, pools, cutoff, rival) {
        is_allowed_for(brief, final_drive, gear, starts, count, rival)
      }
    }

    // Each start that's kept leads to a design that scores its `least`, so nothing that comes of
    // the others can be better than all of those.
    longer = best_longer(brief, starts, choices, count, cutoff)
    prove every next in longer {
      is_start(brief, final_drive, gear + 1, pools, next)
        and can_go_on(brief, next, gear_above(by_gear, gear), cutoff)
    } by {
      longer_is_sound(
        brief,
        span,
        final_drive,
        gear,
        pools,
        starts,
        choices,
        gear_above(by_gear, gear),
        cutoff,
        next,
      )
    }

    prove every rival: List<Pair> {
      if is_rival(brief, final_drive, pools, cutoff, rival) {
        is_allowed_for(brief, final_drive, gear + 1, longer, count, rival)
      }
    } by {
      rival_stays_allowed_for(
        brief, span, final_drive, gear, pools, starts, choices, longer, count, cutoff, rival,
      )
    }

    starts = longer
  }

  starts.map(start => Design { final_drive, pairs: start.pairs })
}

// Adds a gear to the starts in every way, and keeps the best `count`.
fn best_longer(
  brief: Brief,
  starts: [Start],
  choices: [Choice],
  count: Count,
  cutoff: Score,
) -> List<Start> {
  proved require starts.all_distinct(start => start.pairs),
    choices.all_distinct(choice => choice.pair)
  claim result.all_distinct(next => next.pairs)
  claim every next in result { comes_from(brief, starts, choices, cutoff, next) }
  claim are_best(brief, starts, choices, count, cutoff, result)

  var longer = List<Start>()
  for at, start in starts {
    invariant longer.all_distinct(next => next.pairs)

    // Each came of an earlier start, so this one's can't repeat it.
    invariant every next in longer {
      any i in 0..at { is_one_longer(next.pairs, starts[i].pairs) }
    }

    invariant every i in 0..at {
      is_accounted_for(brief, starts[i], choices, count, cutoff, longer)
    }

    longer.append(start.all_longer(brief, choices, cutoff))

    // Memory grows with the count and with the choices, but never with the one times the other.
    prove longer.size <= 2 * count + choices.size

    // Waiting until half can go keeps the sorts few.
    if longer.size / 2 >= count {
      spec all = longer
      keep_best(edit longer, count)
      prove every i in 0..=at {
        is_accounted_for(brief, starts[i], choices, count, cutoff, longer)
      } by {
        stays_accounted_for(brief, starts[i], choices, count, cutoff, all, longer)
      }
    }
  }

  spec all = longer
  keep_best(edit longer, count)
  prove every start in starts {
    is_accounted_for(brief, start, choices, count, cutoff, longer)
  } by {
    stays_accounted_for(brief, start, choices, count, cutoff, all, longer)
  }

  longer
}

// Of starts that tie, the earlier ones stay.
fn keep_best(edit starts: List<Start>, count: Count) {
  proved require starts.all_distinct(start => start.pairs)
  claim starts.size <= count and starts.all_distinct(start => start.pairs)
  claim every start in starts { (old starts).has(start) }
  claim keeps_up(old starts, starts, count)

  starts.sort_by(start => start.least)
  starts.truncate(count)
}

// Lists this start with each choice that can follow it.
fn Start.all_longer(self, brief: Brief, choices: [Choice], cutoff: Score) -> List<Start> {
  proved require choices.all_distinct(choice => choice.pair)
  claim result.size <= choices.size and result.all_distinct(next => next.pairs)
  claim every next in result {
    any choice in choices {
      can_follow(brief, self, choice, cutoff) and is_followed(brief, self, choice, next)
    }
  }

  claim every choice in choices { is_tried(brief, self, choice, cutoff, result) }

  var longer = List<Start>()
  for place, choice in choices {
    invariant every next in longer {
      any i in 0..place {
        can_follow(brief, self, choices[i], cutoff) and is_followed(brief, self, choices[i], next)
      }
    }

    if @followed_by(brief, choice, cutoff) is some(next) { longer.push(next) }
  }

  longer
}

// Returns none if the ratio wouldn't fall, or if no design that starts so beats the cutoff.
fn Start.followed_by(self, brief: Brief, choice: Choice, cutoff: Score) -> Start? {
  claim (result is not none) == can_follow(brief, self, choice, cutoff)
  claim if result is some(next) { is_followed(brief, self, choice, next) }

  var cost = @cost
  if @pairs.last() is some(lower) {
    if not lower.has_higher_ratio(choice.pair) { return none }
    cost += step_cost(brief, @pairs.size - 1, lower, choice.pair)
  }

  least = cost + choice.least
  if least >= cutoff { return none }
  Start { pairs: @pairs + [choice.pair], cost: cost + choice.speed_cost, least }
}

// Lists each gear's choices, cheapest first, without those that can't beat the cutoff.
fn choices_by_gear(brief: Brief, span: Span, pools: [[Pair]], cutoff: Score) -> List<List<Choice>> {
  proved require are_in_order(pools)
  claim result.size == brief.speeds_kmh.size
  claim every gear, choices in result {
    is_cheapest_first(choices)
      and are_sound(brief, span, gear, pool_for(pools, gear), choices, gear_above(result, gear))
      and are_enough(brief, span, gear, pools, choices, cutoff)
  }

  gears = brief.speeds_kmh.size
  var by_gear = List.filled(gears, List<Choice>())

  // The budget is what's left of the cutoff if every lower gear costs as little as it can.
  var budget = cutoff - least_score(brief, span, pools)
  for gear in reverse 0..gears {
    invariant budget == cutoff - cheapest_below(brief, span, gear, pools)

    budget += least_speed_cost(brief, span, gear, pools[gear])
    next_gear: [Choice] = if gear + 1 < gears { by_gear[gear + 1] } else { [] }
    choices = choices_for(brief, span, gear, pools[gear], next_gear, budget)
    proof budget_is_enough(brief, span, gear, pools, choices, next_gear, cutoff)
    by_gear[gear] = choices
  }

  by_gear
}

// Lists one gear's choices that lead to less than the budget, cheapest first.
fn choices_for(
  brief: Brief,
  span: Span,
  gear: Size,
  pairs: [Pair],
  next_gear: [Choice],
  budget: Score,
) -> List<Choice> {
  proved require ratios_fall(pairs), is_cheapest_first(next_gear), gear < brief.speeds_kmh.size
  claim is_cheapest_first(result)
  claim are_sound(brief, span, gear, pairs, result, next_gear)
  claim every pair in pairs {
    is_listed(brief, span, gear, pair, result, next_gear, budget)
  }

  is_top = gear + 1 == brief.speeds_kmh.size
  if not is_top and next_gear.is_empty() { return [] }

  set_aside = if is_top { 0 } else { next_gear[0].least }
  near = cheaper_than(brief, span, gear, pairs, budget - set_aside)
  proof falling_pairs_differ(near)

  var choices = List<Choice>()
  for at, pair in near {
    invariant every choice in choices { near[..at].has(choice.pair) }
    invariant every done in near[..at] {
      is_listed(brief, span, gear, done, choices, next_gear, budget)
    }

    own = span_cost(brief, span, gear, pair)
    above = if is_top { 0 } else { least_above(brief, gear, pair, next_gear, budget - own) }
    if above < budget - own {
      choices.push(Choice { pair, speed_cost: own, least: own + above })
    }
  }

  prove every pair in pairs {
    is_listed(brief, span, gear, pair, choices, next_gear, budget)
  }

  choices.sort_by(choice => choice.least)
  choices
}

// Returns the least that the step up from `gear` and all the gears above it can cost, or `limit`
// if there's no way to cost less than that.
fn least_above(brief: Brief, gear: Size, pair: Pair, next_gear: [Choice], limit: Score) -> Score {
  proved require is_cheapest_first(next_gear)
  claim every next in next_gear {
    if is_higher_ratio(pair, next.pair) {
      result <= exact_step_cost(brief, gear, pair, next.pair) + next.least
    }
  }

  claim result == limit or any next in next_gear {
    is_higher_ratio(pair, next.pair)
      and result == exact_step_cost(brief, gear, pair, next.pair) + next.least
  }

  var least = limit
  for next in next_gear {
    if next.least >= least { break }
    if pair.has_higher_ratio(next.pair) {
      least = min(least, step_cost(brief, gear, pair, next.pair) + next.least)
    }
  }

  least
}

// No design with a final drive in the span scores less. This counts the steps, and to save time it
// looks no higher than the cutoff.
pub fn least_with_steps(brief: Brief, span: Span, pools: [[Pair]], cutoff: Score) -> Score {
  require pools.size == brief.speeds_kmh.size
  proved require are_in_order(pools)
  claim is_lower_bound(brief, span, pools, result)

  by_gear = choices_by_gear(brief, span, pools, cutoff)
  least = if by_gear[0].first() is some(best) { min(best.least, cutoff) } else { cutoff }
  proof first_choice_is_a_bound(brief, span, pools, by_gear[0], cutoff, least)
  least
}

// No design with a final drive in the span scores less. It's quick, because it ignores the steps.
pub fn least_score(brief: Brief, span: Span, pools: [[Pair]]) -> Score {
  require pools.size == brief.speeds_kmh.size
  proved require are_in_order(pools)
  claim result == cheapest_below(brief, span, brief.speeds_kmh.size, pools)
  claim is_lower_bound(brief, span, pools, result)

  var total: Score = 0
  for gear in 0..brief.speeds_kmh.size { total += least_speed_cost(brief, span, gear, pools[gear]) }

  prove every drive: Pair {
    every rival: List<Pair> {
      if covers(span, drive) and is_chosen_from(pools, rival, brief.speeds_kmh.size) {
        total <= exact_cost(brief, drive, rival)
      }
    }
  } by {
    none_is_cheaper(brief, span, drive, pools, rival)
  }

  total
}

// The nearest speed comes from the last pair that's too slow, or from the one after it.
fn least_speed_cost(brief: Brief, span: Span, gear: Size, pairs: [Pair]) -> Score {
  proved require ratios_fall(pairs), gear < brief.speeds_kmh.size
  claim result == cheapest(brief, span, gear, pairs)

  if pairs.is_empty() { return 0 }  // Then there's no design, and any bound is true.

  too_slow = count_too_slow(brief, span, gear, pairs)
  min(
    span_cost(brief, span, gear, pairs[max(too_slow - 1, 0)]),
    span_cost(brief, span, gear, pairs[min(too_slow, pairs.size - 1)]),
  )
}

// Returns the pairs whose speed costs less than `limit`, which are side by side.
fn cheaper_than(brief: Brief, span: Span, gear: Size, pairs: [Pair], limit: Score) -> [Pair] {
  from pairs
  proved require ratios_fall(pairs), gear < brief.speeds_kmh.size
  claim ratios_fall(result) and every pair in result { pairs.has(pair) }
  claim every pair in pairs {
    result.has(pair) or exact_span_cost(brief, span, gear, pair) >= limit
  }

  too_slow = count_too_slow(brief, span, gear, pairs)
  start = pairs[..too_slow].partition_point(pair => span_cost(brief, span, gear, pair) >= limit)
  faster = pairs[too_slow..].partition_point(pair => span_cost(brief, span, gear, pair) < limit)
  end = too_slow + faster
  prove start == 0 or span_cost(brief, span, gear, pairs[..too_slow][start - 1]) >= limit
  prove end == pairs.size or span_cost(brief, span, gear, pairs[too_slow..][faster]) >= limit
  proof only_costly_are_cut(brief, span, gear, pairs, start, too_slow, end, limit)
  pairs[start..end]
}

// Counts the pairs that don't reach the wanted speed. Costs rise on both sides of that place.
fn count_too_slow(brief: Brief, span: Span, gear: Size, pairs: [Pair]) -> Size {
  proved require ratios_fall(pairs), gear < brief.speeds_kmh.size
  claim result <= pairs.size and costs_rise_from(brief, span, gear, pairs, result)

  wanted = brief.speeds_kmh[gear]
  too_slow = pairs.partition_point(pair => RoadSpeed(brief, span.fastest, pair).is_below(wanted))
  proof costs_turn_at(brief, span, gear, pairs, too_slow)
  too_slow
}
