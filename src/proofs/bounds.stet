// Why the pass from top gear down finds the least that each choice can lead to.
part of bounds

// The least that one of the pairs costs in this gear.
spec fn cheapest(brief: Brief, span: Span, gear: Int, pairs: [Pair]) -> Int {
  claim result >= 0
  claim every pair in pairs { result <= exact_span_cost(brief, span, gear, pair) }
  claim pairs.is_empty() or any pair in pairs { result == exact_span_cost(brief, span, gear, pair) }

  last = pairs.last() else return 0
  cost = exact_span_cost(brief, span, gear, last)
  if pairs.size == 1 { return cost }
  min(cost, cheapest(brief, span, gear, pairs[..pairs.size - 1]))
}

// The least that so many of the lowest gears cost, if each could have its cheapest pair.
spec fn cheapest_below(brief: Brief, span: Span, gears: Int, pools: [[Pair]]) -> Int {
  claim result >= 0

  if gears <= 0 { return 0 }
  cheapest_below(brief, span, gears - 1, pools)
    + cheapest(brief, span, gears - 1, pool_for(pools, gears - 1))
}

proof fn none_is_cheaper(brief: Brief, span: Span, drive: Pair, pools: [[Pair]], chosen: [Pair]) {
  require covers(span, drive), every gear, pair in chosen { pool_for(pools, gear).has(pair) }
  claim cheapest_below(brief, span, chosen.size, pools) <= exact_cost(brief, drive, chosen)

  if not chosen.is_empty() {
    top = chosen.size - 1
    none_is_cheaper(brief, span, drive, pools, chosen[..top])
    span_costs_no_more(brief, span, drive, top, chosen[top])
  }
}

// Of two pairs that miss a speed on the same side, the one that's further out costs more.
proof fn further_costs_more(
  brief: Brief,
  span: Span,
  gear: Int,
  pairs: [Pair],
  slower: Int,
  faster: Int,
) {
  require ratios_fall(pairs), 0 <= slower <= faster < pairs.size
  claim exact_span_miss(brief, span, gear, pairs[slower])
    <= exact_span_miss(brief, span, gear, pairs[faster])
  claim if exact_span_miss(brief, span, gear, pairs[faster]) <= 0 {
    exact_span_cost(brief, span, gear, pairs[faster])
      <= exact_span_cost(brief, span, gear, pairs[slower])
  }

  claim if exact_span_miss(brief, span, gear, pairs[slower]) >= 0 {
    exact_span_cost(brief, span, gear, pairs[slower])
      <= exact_span_cost(brief, span, gear, pairs[faster])
  }

  higher_is_slower(brief, gear, span.slowest, pairs[slower], span.slowest, pairs[faster])
  higher_is_slower(brief, gear, span.fastest, pairs[slower], span.fastest, pairs[faster])
}

// The further a pair is from `turn`, on either side, the more its speed costs.
spec fn costs_rise_from(brief: Brief, span: Span, gear: Int, pairs: [Pair], turn: Int) -> Bool {
  every faster in 0..pairs.size {
    every slower in 0..faster {
      slower_cost = exact_span_cost(brief, span, gear, pairs[slower])
      faster_cost = exact_span_cost(brief, span, gear, pairs[faster])
      (faster >= turn or faster_cost <= slower_cost)
        and (slower < turn or slower_cost <= faster_cost)
    }
  }
}

proof fn costs_turn_at(brief: Brief, span: Span, gear: Int, pairs: [Pair], turn: Int) {
  require ratios_fall(pairs), 0 <= gear < brief.speeds_kmh.size, 0 <= turn <= pairs.size
  require turn == 0 or not is_at_least(brief, span.fastest, pairs[turn - 1], brief.speeds_kmh[gear])
  require turn == pairs.size
    or is_at_least(brief, span.fastest, pairs[turn], brief.speeds_kmh[gear])
  claim costs_rise_from(brief, span, gear, pairs, turn)

  // Rounding can't take a pair past the wanted speed.
  prove every at in 0..turn { exact_span_miss(brief, span, gear, pairs[at]) <= 0 } by {
    miss_keeps_its_side(brief, span.fastest, gear, pairs[turn - 1])
    further_costs_more(brief, span, gear, pairs, at, turn - 1)
  }

  prove every at in turn..pairs.size { exact_span_miss(brief, span, gear, pairs[at]) >= 0 } by {
    // Nor can it take one back below that speed.
    miss_keeps_its_side(brief, span.fastest, gear, pairs[turn])
    further_costs_more(brief, span, gear, pairs, turn, at)
  }

  prove every faster in 0..pairs.size {
    every slower in 0..faster {
      slower_cost = exact_span_cost(brief, span, gear, pairs[slower])
      faster_cost = exact_span_cost(brief, span, gear, pairs[faster])
      (faster >= turn or faster_cost <= slower_cost)
        and (slower < turn or slower_cost <= faster_cost)
    }
  } by {
    further_costs_more(brief, span, gear, pairs, slower, faster)
  }
}

proof fn only_costly_are_cut(
  brief: Brief,
  span: Span,
  gear: Int,
  pairs: [Pair],
  start: Int,
  turn: Int,
  end: Int,
  limit: Int,
) {
  require 0 <= start <= turn <= end <= pairs.size, costs_rise_from(brief, span, gear, pairs, turn)
  require start == 0 or exact_span_cost(brief, span, gear, pairs[start - 1]) >= limit
  require end == pairs.size or exact_span_cost(brief, span, gear, pairs[end]) >= limit
  claim every pair in pairs {
    pairs[start..end].has(pair) or exact_span_cost(brief, span, gear, pair) >= limit
  }
}

proof fn falling_pairs_differ(pairs: [Pair]) {
  require ratios_fall(pairs)
  claim pairs.all_distinct(pair => pair)

  prove every upper in 0..pairs.size {
    every lower in 0..upper { pairs[lower] != pairs[upper] }
  } by {
    falls_between(pairs, lower, upper)
  }
}

spec fn is_cheapest_first(choices: [Choice]) -> Bool {
  every later in 0..choices.size {
    every earlier in 0..later { choices[earlier].least <= choices[later].least }
  }
}

pub spec fn gear_above(by_gear: [List<Choice>], gear: Int) -> [Choice] {
  if 0 <= gear + 1 < by_gear.size { by_gear[gear + 1] } else { [] }
}

// A choice's `least` isn't too low: one of the next gear's choices leads to it.
spec fn is_sound(brief: Brief, span: Span, gear: Int, choice: Choice, next_gear: [Choice]) -> Bool {
  choice.speed_cost == exact_span_cost(brief, span, gear, choice.pair)
    and if gear + 1 == brief.speeds_kmh.size {
      choice.least == choice.speed_cost
    } else {
      any next in next_gear {
        is_higher_ratio(choice.pair, next.pair)
          and choice.least
            == choice.speed_cost + exact_step_cost(brief, gear, choice.pair, next.pair) + next.least
      }
    }
}

pub spec fn are_sound(
  brief: Brief,
  span: Span,
  gear: Int,
  pairs: [Pair],
  choices: [Choice],
  next_gear: [Choice],
) -> Bool {
  opaque
  choices.all_distinct(choice => choice.pair) and every choice in choices {
    pairs.has(choice.pair) and is_sound(brief, span, gear, choice, next_gear)
  }
}

spec fn has_choice(choices: [Choice], pair: Pair, cost: Int) -> Bool {
  any choice in choices { choice.pair == pair and choice.least <= cost }
}

// The pair is a choice if it can lead to less than the budget, and its `least` isn't too high.
spec fn is_listed(
  brief: Brief,
  span: Span,
  gear: Int,
  pair: Pair,
  choices: [Choice],
  next_gear: [Choice],
  budget: Int,
) -> Bool {
  own = exact_span_cost(brief, span, gear, pair)
  if gear + 1 == brief.speeds_kmh.size { return own >= budget or has_choice(choices, pair, own) }

  every next in next_gear {
    cost = own + exact_step_cost(brief, gear, pair, next.pair) + next.least
    if is_higher_ratio(pair, next.pair) and cost < budget { has_choice(choices, pair, cost) }
  }
}

// What a rival's speeds cost from `gear` up, with the steps between them.
pub spec fn cost_from(brief: Brief, final_drive: Pair, rival: [Pair], gear: Int) -> Int {
  if not (0 <= gear < rival.size) { return 0 }
  exact_cost(brief, final_drive, rival)
    - exact_cost(brief, final_drive, rival[..gear + 1])
    + exact_speed_cost(brief, final_drive, gear, rival[gear])
}

// With any final drive in the span, every rival's pair for this gear is a choice, whose `least` is
// no more than it costs the rival.
pub spec fn are_enough(
  brief: Brief,
  span: Span,
  gear: Int,
  pools: [[Pair]],
  choices: [Choice],
  cutoff: Int,
) -> Bool {
  opaque
  every drive: Pair {
    every rival: List<Pair> {
      if covers(span, drive)
          and is_rival(brief, drive, pools, cutoff, rival)
          and 0 <= gear < rival.size {
        has_choice(choices, rival[gear], cost_from(brief, drive, rival, gear))
      }
    }
  }
}

// The lower gears cost a rival at least what the budget has set aside for them.
proof fn budget_is_enough(
  brief: Brief,
  span: Span,
  gear: Int,
  pools: [[Pair]],
  choices: [Choice],
  next_gear: [Choice],
  cutoff: Int,
) {
  require 0 <= gear < brief.speeds_kmh.size
  require gear + 1 == brief.speeds_kmh.size
    or are_enough(brief, span, gear + 1, pools, next_gear, cutoff)
  require every pair in pool_for(pools, gear) {
    is_listed(
      brief,
      span,
      gear,
      pair,
      choices,
      next_gear,
      cutoff - cheapest_below(brief, span, gear, pools),
    )
  }

  claim are_enough(brief, span, gear, pools, choices, cutoff)

  prove every drive: Pair {
    every rival: List<Pair> {
      if covers(span, drive) and is_rival(brief, drive, pools, cutoff, rival) {
        has_choice(choices, rival[gear], cost_from(brief, drive, rival, gear))
      }
    }
  } by {
    none_is_cheaper(brief, span, drive, pools, rival[..gear])
    one_more_gear(brief, drive, rival, gear)
    span_costs_no_more(brief, span, drive, gear, rival[gear])
  }
}

// What a rival costs from first gear up is all that it costs.
proof fn first_choice_is_a_bound(
  brief: Brief,
  span: Span,
  pools: [[Pair]],
  choices: [Choice],
  cutoff: Int,
  least: Int,
) {
  require are_enough(brief, span, 0, pools, choices, cutoff)
  require least <= cutoff, every choice in choices { least <= choice.least }
  claim is_lower_bound(brief, span, pools, least)

  prove every drive: Pair {
    every rival: List<Pair> {
      if covers(span, drive) and is_chosen_from(pools, rival, brief.speeds_kmh.size) {
        least <= exact_cost(brief, drive, rival)
      }
    }
  }
}

proof fn one_more_gear(brief: Brief, final_drive: Pair, rival: [Pair], gear: Int) {
  require 0 <= gear < rival.size
  claim exact_cost(brief, final_drive, rival[..gear + 1])
    == exact_cost(brief, final_drive, rival[..gear])
      + (if gear == 0 {
        0
      } else {
        exact_step_cost(brief, gear - 1, rival[gear - 1], rival[gear])
      })
      + exact_speed_cost(brief, final_drive, gear, rival[gear])
}
