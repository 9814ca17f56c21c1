// Why the pass back up can keep just the best few starts.
part of pairing

spec fn is_start(
  brief: Brief,
  final_drive: Pair,
  gears: Int,
  pools: [[Pair]],
  start: Start,
) -> Bool {
  is_chosen_from(pools, start.pairs, gears)
    and start.cost == exact_cost(brief, final_drive, start.pairs)
}

spec fn step_to(brief: Brief, start: Start, choice: Choice) -> Int {
  lower = start.pairs.last() else return 0
  exact_step_cost(brief, start.pairs.size - 1, lower, choice.pair)
}

spec fn least_after(brief: Brief, start: Start, choice: Choice) -> Int {
  start.cost + step_to(brief, start, choice) + choice.least
}

spec fn can_follow(brief: Brief, start: Start, choice: Choice, cutoff: Int) -> Bool {
  least_after(brief, start, choice) < cutoff
    and if start.pairs.last() is some(lower) { is_higher_ratio(lower, choice.pair) }
}

spec fn is_followed(brief: Brief, start: Start, choice: Choice, next: Start) -> Bool {
  next.pairs == start.pairs + [choice.pair]
    and next.cost == start.cost + step_to(brief, start, choice) + choice.speed_cost
    and next.least == least_after(brief, start, choice)
}

spec fn is_one_longer(longer: [Pair], pairs: [Pair]) -> Bool {
  longer.size == pairs.size + 1 and longer[..pairs.size] == pairs
}

spec fn comes_from(
  brief: Brief,
  starts: [Start],
  choices: [Choice],
  cutoff: Int,
  next: Start,
) -> Bool {
  any start in starts {
    any choice in choices {
      can_follow(brief, start, choice, cutoff) and is_followed(brief, start, choice, next)
    }
  }
}

spec fn is_tried(brief: Brief, start: Start, choice: Choice, cutoff: Int, longer: [Start]) -> Bool {
  if can_follow(brief, start, choice, cutoff) {
    any next in longer { is_followed(brief, start, choice, next) }
  } else {
    true
  }
}

// There's no room for another start that leads to `cost`.
spec fn has_no_room(starts: [Start], count: Int, cost: Int) -> Bool {
  starts.size == count and every start in starts { start.least <= cost }
}

// At least `count` starts lead to `cost` or less, so that's still true of the best `count`.
spec fn is_outdone(starts: [Start], count: Int, cost: Int) -> Bool {
  starts.count(start => start.least <= cost) >= count
}

// Each way to go on from the start is listed, unless `count` others are as good.
spec fn is_accounted_for(
  brief: Brief,
  start: Start,
  choices: [Choice],
  count: Int,
  cutoff: Int,
  longer: [Start],
) -> Bool {
  every choice in choices {
    is_tried(brief, start, choice, cutoff, longer)
      or is_outdone(longer, count, least_after(brief, start, choice))
  }
}

// The later list only lacks a start if `count` others are as good.
spec fn only_drops_outdone(earlier: [Start], later: [Start], count: Int) -> Bool {
  (every start in earlier { later.has(start) or is_outdone(later, count, start.least) })
    and every cost: Score {
      if is_outdone(earlier, count, cost) { is_outdone(later, count, cost) }
    }
}

proof fn stays_accounted_for(
  brief: Brief,
  start: Start,
  choices: [Choice],
  count: Count,
  cutoff: Score,
  earlier: [Start],
  later: [Start],
) {
  require is_accounted_for(brief, start, choices, count, cutoff, earlier),
    only_drops_outdone(earlier, later, count)
  claim is_accounted_for(brief, start, choices, count, cutoff, later)
}

spec fn are_best(
  brief: Brief,
  starts: [Start],
  choices: [Choice],
  count: Int,
  cutoff: Int,
  longer: [Start],
) -> Bool {
  longer.size <= count and every start in starts {
    every choice in choices {
      is_tried(brief, start, choice, cutoff, longer)
        or has_no_room(longer, count, least_after(brief, start, choice))
    }
  }
}

// A start's `least` isn't too low: it's the score of a whole design, or a choice leads on to it.
spec fn can_go_on(brief: Brief, start: Start, choices: [Choice], cutoff: Int) -> Bool {
  if start.pairs.size == brief.speeds_kmh.size { return start.least == start.cost }

  any choice in choices {
    can_follow(brief, start, choice, cutoff) and least_after(brief, start, choice) == start.least
  }
}

// The rival's lowest gears are among the starts, or else `count` starts lead to designs as good.
spec fn is_allowed_for(
  brief: Brief,
  final_drive: Pair,
  gears: Int,
  starts: [Start],
  count: Int,
  rival: [Pair],
) -> Bool {
  (0 <= gears <= rival.size and any start in starts { start.pairs == rival[..gears] })
    or (gears > 0 and has_no_room(starts, count, exact_cost(brief, final_drive, rival)))
}

proof fn longer_is_sound(
  brief: Brief,
  span: Span,
  final_drive: Pair,
  gear: Int,
  pools: [[Pair]],
  starts: [Start],
  choices: [Choice],
  next_gear: [Choice],
  cutoff: Int,
  next: Start,
) {
  require every start in starts { is_start(brief, final_drive, gear, pools, start) }
  require span.slowest == final_drive, span.fastest == final_drive
  require are_sound(brief, span, gear, pool_for(pools, gear), choices, next_gear)
  require comes_from(brief, starts, choices, cutoff, next)
  claim is_start(brief, final_drive, gear + 1, pools, next)
    and can_go_on(brief, next, next_gear, cutoff)
}

proof fn rival_stays_allowed_for(
  brief: Brief,
  span: Span,
  final_drive: Pair,
  gear: Int,
  pools: [[Pair]],
  starts: [Start],
  choices: [Choice],
  longer: [Start],
  count: Int,
  cutoff: Int,
  rival: List<Pair>,
) {
  require 0 <= gear < brief.speeds_kmh.size, is_rival(brief, final_drive, pools, cutoff, rival)
  require starts.all_distinct(start => start.pairs)
  require every start in starts { is_start(brief, final_drive, gear, pools, start) }
  require gear == 0 or every start in starts { can_go_on(brief, start, choices, cutoff) }
  require covers(span, final_drive), are_enough(brief, span, gear, pools, choices, cutoff)
  require are_best(brief, starts, choices, count, cutoff, longer)
  require is_allowed_for(brief, final_drive, gear, starts, count, rival)
  claim is_allowed_for(brief, final_drive, gear + 1, longer, count, rival)

  cost = exact_cost(brief, final_drive, rival)
  if starts.first_where(start => start.pairs == rival[..gear]) is some(start) {
    if choices.first_where(
      choice => choice.pair == rival[gear]
        and choice.least <= cost_from(brief, final_drive, rival, gear)
    ) is some(choice) {
      prove start.pairs + [choice.pair] == rival[..gear + 1]
    }
  } else {
    stays_full(brief, gear, starts, choices, longer, count, cutoff, cost)
  }
}

// Each start has a longer one of its own that's as good, so `count` of those are kept.
proof fn stays_full(
  brief: Brief,
  gear: Int,
  starts: [Start],
  choices: [Choice],
  longer: [Start],
  count: Int,
  cutoff: Int,
  cost: Int,
) {
  require 0 <= gear < brief.speeds_kmh.size, starts.all_distinct(start => start.pairs)
  require every start in starts {
    start.pairs.size == gear and can_go_on(brief, start, choices, cutoff)
  }

  require are_best(brief, starts, choices, count, cutoff, longer), has_no_room(starts, count, cost)
  claim has_no_room(longer, count, cost)

  if not has_no_room(longer, count, cost) {
    good = longer.filter(next => next.least <= cost)
    origins = good.map(next => next.pairs[..min(gear, next.pairs.size)])
    prove every start in starts { origins.has(start.pairs) }

    pigeonhole(starts, start => start.pairs[..], origins)
  }
}
