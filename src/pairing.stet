// Chooses all of a gearbox's pairs together, for one final drive.
//
// src/bounds.stet finds the least that each choice of a pair can lead to. This follows the best few
// of those choices from first gear up.
part proofs/pairing

import ./bounds {
  Choice, are_enough, are_sound, choices_by_gear, cost_from, gear_above, is_rival, nearest_pairs,
}
import ./brief { Brief }
import ./design { Design }
import ./formula { exact_cost, exact_step_cost }
import ./pools { are_in_order, is_chosen_from, pool_for }
import ./rules { is_higher_ratio }
import ./score { Score, no_cutoff, one_point, score_of, step_cost }
import ./shortlist { Count }
import ./span { Span, covers }
import ./teeth { Pair }

// The pairs of the lowest gears, what they cost, and the best score of a design that starts so.
data Start { pairs: List<Pair>, cost: Score, least: Score }

// The designs are different rivals, and one is only left out for `count` others that are as good.
pub spec fn are_best_designs(
  brief: Brief,
  final_drive: Pair,
  pools: [[Pair]],
  count: Int,
  cutoff: Int,
  designs: [Design],
) -> Bool {
  designs.all_distinct(design => design.pairs)
    and every design in designs {
      design.final_drive == final_drive
        and is_rival(brief, final_drive, pools, cutoff, design.pairs)
    }
    and every rival: List<Pair> {
      if is_rival(brief, final_drive, pools, cutoff, rival) {
        (any design in designs { design.pairs == rival })
          or (designs.size == count and every design in designs {
            exact_cost(brief, final_drive, design.pairs) <= exact_cost(brief, final_drive, rival)
          })
      }
    }
}

// How far above the score of the nearest pairs to look first. Any margins give the same designs.
const margins = [one_point, 100 * one_point]

// Returns the `count` best designs that score less than `cutoff`, best first.
pub fn best_with_drive(
  brief: Brief,
  final_drive: Pair,
  pools: [[Pair]],
  count: Count,
  cutoff: Score,
) -> List<Design> {
  require pools.size == brief.speeds_kmh.size
  proved require are_in_order(pools)
  claim are_best_designs(brief, final_drive, pools, count, cutoff, result)

  // With no cutoff, every pair is tried with every other. It's far quicker to guess at one, and any
  // guess that leaves enough designs leaves the best ones.
  if cutoff == no_cutoff and nearest_pairs(brief, final_drive, pools) is some(pairs) {
    guess = score_of(brief, Design { final_drive, pairs })
    for margin in margins {
      near = best_below(brief, final_drive, pools, count, guess + margin)
      if near.size == count { return near }
    }
  }

  best_below(brief, final_drive, pools, count, cutoff)
}

fn best_below(
  brief: Brief,
  final_drive: Pair,
  pools: [[Pair]],
  count: Count,
  cutoff: Score,
) -> List<Design> {
  proved require pools.size == brief.speeds_kmh.size, are_in_order(pools)
  claim are_best_designs(brief, final_drive, pools, count, cutoff, result)

  span = Span.only(final_drive)
  by_gear = choices_by_gear(brief, span, pools, cutoff)
  var starts: List<Start> = [Start { pairs: [], cost: 0, least: 0 }]
  for gear, choices in by_gear {
    // Each start has a pair for every gear so far, and knows what they cost.
    invariant every start in starts { is_start(brief, final_drive, gear, pools, start) }

    // Once it has every gear, a start is a design that beats the cutoff.
    invariant gear < by_gear.size or every start in starts { start.cost < cutoff }

    // No rival has been lost, unless `count` starts lead to designs that are as good.
    invariant every rival: List<Pair> {
      if is_rival(brief, final_drive, pools, cutoff, rival) {
        is_allowed_for(brief, final_drive, gear, starts, count, rival)
      }
    }

    // Each start that's kept leads to a design that scores its `least`, so nothing that comes of
    // the others can be better than all of those.
    longer = best_longer(brief, starts, choices, count, cutoff)
    prove every next in longer {
      is_start(brief, final_drive, gear + 1, pools, next)
        and can_go_on(brief, next, gear_above(by_gear, gear), cutoff)
    } by {
      longer_is_sound(
        brief,
        span,
        final_drive,
        gear,
        pools,
        starts,
        choices,
        gear_above(by_gear, gear),
        cutoff,
        next,
      )
    }

    prove every rival: List<Pair> {
      if is_rival(brief, final_drive, pools, cutoff, rival) {
        is_allowed_for(brief, final_drive, gear + 1, longer, count, rival)
      }
    } by {
      rival_stays_allowed_for(
        brief, span, final_drive, gear, pools, starts, choices, longer, count, cutoff, rival,
      )
    }

    starts = longer
  }

  starts.map(start => Design { final_drive, pairs: start.pairs })
}

// Adds a gear to the starts in every way, and keeps the best `count`.
fn best_longer(
  brief: Brief,
  starts: [Start],
  choices: [Choice],
  count: Count,
  cutoff: Score,
) -> List<Start> {
  proved require starts.all_distinct(start => start.pairs),
    choices.all_distinct(choice => choice.pair)
  claim result.all_distinct(next => next.pairs)
  claim every next in result { comes_from(brief, starts, choices, cutoff, next) }
  claim are_best(brief, starts, choices, count, cutoff, result)

  var longer = List<Start>()
  for at, start in starts {
    invariant longer.all_distinct(next => next.pairs)
    invariant at < starts.size or longer.size <= count

    // Each came of an earlier start, so this one's can't repeat it.
    invariant every next in longer {
      any i in 0..at { is_one_longer(next.pairs, starts[i].pairs) }
    }

    invariant every i in 0..at {
      is_accounted_for(brief, starts[i], choices, count, cutoff, longer)
    }

    longer.append(start.all_longer(brief, choices, cutoff))

    // Memory grows with the count and with the choices, but never with the one times the other.
    prove longer.size <= 2 * count + choices.size

    // Waiting until half can go, or until the last start, keeps the sorts few.
    if longer.size / 2 >= count or at + 1 == starts.size {
      spec all = longer
      keep_best(edit longer, count)
      prove every i in 0..=at {
        is_accounted_for(brief, starts[i], choices, count, cutoff, longer)
      } by {
        stays_accounted_for(brief, starts[i], choices, count, cutoff, all, longer)
      }
    }
  }

  longer
}

// Of starts that tie, the earlier ones stay.
fn keep_best(edit starts: List<Start>, count: Count) {
  proved require starts.all_distinct(start => start.pairs)
  claim starts.size <= count and starts.all_distinct(start => start.pairs)
  claim every start in starts { (old starts).has(start) }
  claim only_drops_outdone(old starts, starts, count)

  starts.sort_by(start => start.least)
  starts.truncate(count)
}

// Lists this start with each choice that can follow it.
fn Start.all_longer(self, brief: Brief, choices: [Choice], cutoff: Score) -> List<Start> {
  proved require choices.all_distinct(choice => choice.pair)
  claim result.size <= choices.size and result.all_distinct(next => next.pairs)
  claim every next in result {
    any choice in choices {
      can_follow(brief, self, choice, cutoff) and is_followed(brief, self, choice, next)
    }
  }

  claim every choice in choices { is_tried(brief, self, choice, cutoff, result) }

  var longer = List<Start>()
  for place, choice in choices {
    invariant every next in longer {
      any i in 0..place {
        can_follow(brief, self, choices[i], cutoff) and is_followed(brief, self, choices[i], next)
      }
    }

    if @followed_by(brief, choice, cutoff) is some(next) { longer.push(next) }
  }

  longer
}

// Returns none if the ratio wouldn't fall, or if no design that starts so beats the cutoff.
fn Start.followed_by(self, brief: Brief, choice: Choice, cutoff: Score) -> Start? {
  claim (result is not none) == can_follow(brief, self, choice, cutoff)
  claim if result is some(next) { is_followed(brief, self, choice, next) }

  var cost = @cost
  if @pairs.last() is some(lower) {
    if not lower.has_higher_ratio(choice.pair) { return none }
    cost += step_cost(brief, @pairs.size - 1, lower, choice.pair)
  }

  least = cost + choice.least
  if least >= cutoff { return none }
  Start { pairs: @pairs + [choice.pair], cost: cost + choice.speed_cost, least }
}
