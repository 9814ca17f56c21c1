// Searches the final drive and all the pairs together.
part proofs/search

import ./bounds
import ./brief { Brief }
import ./design { Design }
import ./formula { exact_cost, exact_score, same_ratios_score_the_same }
import ./obstacle { Obstacle, is_obstacle }
import ./pairing { are_best_designs }
import ./parts
import ./pools { are_in_order, is_chosen_from, pool_for, reachable }
import ./rules {
  are_same_ratios, gears_need_ratios, has_preferred_pairs, is_buildable, is_valid, ratios_fall,
}
import ./score { Score, no_cutoff, score_of }
import ./shortlist { Count, Scored, Shortlist, accounts_for, are_distinct, is_full }
import ./span { Span, covers }
import ./stock {
  Stock, is_in_order, is_in_stock, is_made_from, is_stock_for, stock_has_any_design, stock_is_valid,
  twin_is_in_stock, twin_of,
}
import ./teeth { Pair }

// Why there's no valid design at all.
pub type NoDesign =
  | no_final_drive
  | too_few_ratios(ratios: Size, gears: Size)
  | demands_unmet(Obstacle)

// A design with these ratios is shown, or else `count` are shown and none of them scores worse.
pub spec fn is_shown_or_beaten(brief: Brief, shown: [Scored], count: Int, design: Design) -> Bool {
  accounts_for(shown, count, design, exact_score(brief, design))
}

// The design has the ratios of the one that's left out, whatever its teeth.
pub spec fn is_left_out(left_out: Design?, design: Design) -> Bool {
  left_out is some(other) and are_same_ratios(other, design)
}

// Returns the `count` best valid designs that don't have the ratios of `left_out`, or all of them
// if there are fewer. `passed` lists the pairs that have passed the old module's check.
pub fn best_designs(brief: Brief, passed: [Pair], left_out: Design?, count: Count) -> List<Scored> {
  claim if succeeds {
    every entry in result {
      is_valid(brief, passed, entry.design) and entry.score == exact_score(brief, entry.design)
    }
  }

  claim if succeeds {
    every place in 1..result.size { result[place - 1].score <= result[place].score }
  }

  // The designs are the best there are, and none repeats another or the one that's left out.
  claim if succeeds { result.size <= count and are_distinct(result) }
  claim if succeeds {
    every entry in result { not is_left_out(left_out, entry.design) }
  }

  claim if succeeds {
    every design: Design {
      if is_valid(brief, passed, design) and not is_left_out(left_out, design) {
        is_shown_or_beaten(brief, result, count, design)
      }
    }
  }

  claim if succeeds {
    every entry in result { has_preferred_pairs(brief, passed, entry.design) }
  }

  // It finds a design, unless the only one is left out.
  claim if succeeds and left_out is none { result.size > 0 }

  // It only says that there's no design if there's none.
  claim if fails {
    every design: Design { not is_valid(brief, passed, design) }
  }

  claim if fails NoDesign.demands_unmet(found) { is_obstacle(brief, passed, found) }
  claim if fails NoDesign.no_final_drive | NoDesign.too_few_ratios(_, _) {
    every design: Design { not is_buildable(brief, passed, design) }
  }

  final_drives = parts.final_drives(brief)
  if final_drives.is_empty() { fail NoDesign.no_final_drive }

  pairs = parts.gear_pairs(brief, passed)
  gears = brief.speeds_kmh.size

  // So the refusal below never turns away a brief that has a design.
  prove every design: Design {
    if is_buildable(brief, passed, design) { gears <= pairs.size }
  } by {
    if is_buildable(brief, passed, design) { gears_need_ratios(design.pairs, pairs) }
  }

  if pairs.size < gears { fail NoDesign.too_few_ratios(pairs.size, gears) }

  stock = Stock.new(brief, passed, final_drives)
  proof stock_has_any_design(brief, passed, stock)
  if not stock.has_design(brief) {
    fail NoDesign.demands_unmet(obstacle.find(brief, passed, final_drives))
  }

  var best = Shortlist.new(count)
  search_final_drives(edit best, brief, stock, left_out)
  prove every entry in best.entries {
    if is_in_stock(brief, stock, entry.design) {
      is_valid(brief, passed, entry.design) and has_preferred_pairs(brief, passed, entry.design)
    }
  } by {
    stock_is_valid(brief, passed, stock, entry.design)
  }

  prove every design: Design {
    if is_valid(brief, passed, design) and not is_left_out(left_out, design) {
      is_shown_or_beaten(brief, best.entries, count, design)
    }
  } by {
    twin_stands_in(brief, passed, stock, left_out, best.entries, count, design)
  }

  best.entries
}

// Offers each final drive's best designs, unless it has none that could get on the list.
fn search_final_drives(edit best: Shortlist, brief: Brief, stock: Stock, left_out: Design?) {
  proved require is_in_order(brief, stock), ratios_fall(stock.final_drives)
  proved require has_true_scores(brief, best.entries)
  claim best.room == old best.room and has_true_scores(brief, best.entries)
  claim every entry in best.entries {
    (old best.entries).has(entry)
      or (is_in_stock(brief, stock, entry.design) and not is_left_out(left_out, entry.design))
  }

  claim every drive in stock.final_drives {
    is_searched(brief, drive, stock, left_out, best.entries, best.room)
  }

  // The most promising go first, which soon lowers the cutoff and rules out the rest.
  drives = stock.final_drives
  var promising =
    List.filled_by(drives.size, place => (least_for_drive(brief, stock, drives[place]), place))
  promising.sort_by(((least, _)) => least)
  var span_bounds = Map<Span, Score>()
  for at, (least, place) in promising {
    invariant every done in 0..at {
      is_searched(brief, drives[promising[done].1], stock, left_out, best.entries, best.room)
    }

    final_drive = drives[place]
    cutoff = best.cutoff()
    if least >= cutoff {
      prove every rest in at..promising.size {
        is_searched(brief, drives[promising[rest].1], stock, left_out, best.entries, best.room)
      } by {
        // The rest have bounds that are no lower, so the cutoff rules them out too.
        bound_rules_out(
          brief,
          drives[promising[rest].1],
          stock,
          left_out,
          best.entries,
          best.room,
          cutoff,
          promising[rest].0,
        )
      }

      break
    }

    if best.entries.size == best.room
        and is_ruled_out(edit span_bounds, brief, stock, place, cutoff) {
      continue
    }

    pools = reachable(stock.pools(brief, Span.only(final_drive))) else continue

    // One to spare makes up for a design that's left out.
    wanted = best.room.saturating_add(1)
    found = pairing.best_with_drive(brief, final_drive, pools, wanted, cutoff)
    spec earlier = best.entries
    offer_all(edit best, brief, found, left_out)
    proof offers_are_enough(
      brief, final_drive, stock, left_out, pools, found, wanted, earlier, best.entries, best.room,
      cutoff,
    )
  }
}

// How many neighboring final drives to try to rule out at once. Any sizes give the same designs.
const span_sizes = [512, 64, 8]

// Says whether a span around this final drive has no design that beats the cutoff.
//
// A speed that's kept from the wanted one spoils the steps too. `least_for_drive` ignores those,
// and then rules out hardly anything. Counting them is slow, so neighbors share the work.
fn is_ruled_out(
  edit known: Map<Span, Score>,
  brief: Brief,
  stock: Stock,
  place: Size,
  cutoff: Score,
) -> Bool {
  proved require is_in_order(brief, stock), ratios_fall(stock.final_drives)
  proved require place < stock.final_drives.size, are_span_bounds(brief, stock, known)
  claim are_span_bounds(brief, stock, known)
  claim if result {
    is_never_beaten(brief, stock.final_drives[place], stock, cutoff)
  }

  for size in span_sizes {
    // A wide span would leave many pairs to try, and seldom be ruled out.
    span = Span.around(stock.final_drives, place, size)
    if not span.is_narrow() { continue }

    if not known.has(span) { known[span] = least_in_span(brief, stock, span, cutoff) }
    if known[span] >= cutoff { return true }
  }

  false
}

fn least_in_span(brief: Brief, stock: Stock, span: Span, cutoff: Score) -> Score {
  proved require is_in_order(brief, stock)
  claim is_span_bound(brief, stock, span, result)

  pools = reachable(stock.pools(brief, span)) else return cutoff
  bounds.least_with_steps(brief, span, pools, cutoff)
}

fn least_for_drive(brief: Brief, stock: Stock, final_drive: Pair) -> Score {
  proved require is_in_order(brief, stock)
  claim is_never_beaten(brief, final_drive, stock, result)

  span = Span.only(final_drive)
  bounds.least_without_steps(brief, span, stock.pools(brief, span))
}

fn offer_all(edit best: Shortlist, brief: Brief, designs: [Design], left_out: Design?) {
  proved require has_true_scores(brief, best.entries)
  claim best.room == old best.room and has_true_scores(brief, best.entries)
  claim every entry in best.entries {
    (old best.entries).has(entry)
      or (designs.has(entry.design) and not is_left_out(left_out, entry.design))
  }

  claim keeps_up(brief, old best.entries, best.entries, best.room)
  claim every design in designs {
    is_left_out(left_out, design) or is_shown_or_beaten(brief, best.entries, best.room, design)
  }

  for design in designs {
    if left_out is some(other) and other.has_same_ratios(design) { continue }

    spec earlier = best.entries
    best.offer(Scored { design, score: score_of(brief, design) })
    proof offer_keeps_up(brief, earlier, best.entries, best.room)
  }
}
