// Why searching one part of each ratio, a final drive at a time, finds the best of all designs.
part of search

spec fn has_true_scores(brief: Brief, entries: [Scored]) -> Bool {
  every entry in entries { entry.score == exact_score(brief, entry.design) }
}

// Every design that's made of this final drive and the stock's pairs is left out or accounted for.
spec fn is_searched(
  brief: Brief,
  final_drive: Pair,
  stock: Stock,
  left_out: Design?,
  entries: [Scored],
  count: Int,
) -> Bool {
  opaque
  every design: Design {
    if design.final_drive == final_drive and is_made_from(brief, stock, final_drive, design.pairs) {
      is_left_out(left_out, design) or is_shown_or_beaten(brief, entries, count, design)
    }
  }
}

// No design that's made of this final drive and the stock's pairs scores less than `least`.
spec fn is_never_beaten(brief: Brief, final_drive: Pair, stock: Stock, least: Int) -> Bool {
  opaque
  every chosen: List<Pair> {
    if is_made_from(brief, stock, final_drive, chosen) {
      least <= exact_cost(brief, final_drive, chosen)
    }
  }
}

// The same holds for each final drive in the span.
spec fn is_span_bound(brief: Brief, stock: Stock, span: Span, least: Int) -> Bool {
  opaque
  every drive: Pair {
    if covers(span, drive) { is_never_beaten(brief, drive, stock, least) }
  }
}

spec fn are_span_bounds(brief: Brief, stock: Stock, known: Map<Span, Score>) -> Bool {
  every span, least in known { is_span_bound(brief, stock, span, least) }
}

// All that the earlier list accounted for, the later one does too.
spec fn keeps_up(brief: Brief, earlier: [Scored], later: [Scored], count: Int) -> Bool {
  opaque
  every design: Design {
    if is_shown_or_beaten(brief, earlier, count, design) {
      is_shown_or_beaten(brief, later, count, design)
    }
  }
}

proof fn offer_keeps_up(brief: Brief, earlier: [Scored], later: [Scored], count: Int) {
  require has_true_scores(brief, earlier), count >= 1
  require every entry in earlier { later.has(entry) or is_full(later, count, entry.score) }
  require if earlier.size == count { is_full(later, count, earlier[count - 1].score) }
  claim keeps_up(brief, earlier, later, count)

  prove every design: Design {
    if is_shown_or_beaten(brief, earlier, count, design) {
      is_shown_or_beaten(brief, later, count, design)
    }
  } by {
    if earlier.first_where(entry => are_same_ratios(entry.design, design)) is some(entry) {
      same_ratios_score_the_same(brief, entry.design, design)
    }
  }
}

// A list that isn't full has a cutoff that no design reaches, since every score fits below it.
proof fn bound_rules_out(
  brief: Brief,
  final_drive: Pair,
  stock: Stock,
  left_out: Design?,
  entries: [Scored],
  count: Int,
  cutoff: Int,
  least: Int,
) {
  require cutoff == no_cutoff or is_full(entries, count, cutoff)
  require is_never_beaten(brief, final_drive, stock, least), least >= cutoff
  claim is_searched(brief, final_drive, stock, left_out, entries, count)
}

// A final drive is searched once its best designs have been offered.
proof fn offers_are_enough(
  brief: Brief,
  final_drive: Pair,
  stock: Stock,
  left_out: Design?,
  pools: [[Pair]],
  found: [Design],
  wanted: Int,
  earlier: [Scored],
  later: [Scored],
  count: Int,
  cutoff: Int,
) {
  require are_in_order(pools), count >= 1, later.size <= count, has_true_scores(brief, later)
  require cutoff == no_cutoff or is_full(earlier, count, cutoff)
  require every chosen: List<Pair> {
    is_chosen_from(pools, chosen, brief.speeds_kmh.size)
      == is_made_from(brief, stock, final_drive, chosen)
  }

  require are_best_designs(brief, final_drive, pools, wanted, cutoff, found)
  require found.size < wanted or wanted > count
  require keeps_up(brief, earlier, later, count)
  require every design in found {
    is_left_out(left_out, design) or is_shown_or_beaten(brief, later, count, design)
  }

  claim is_searched(brief, final_drive, stock, left_out, later, count)

  prove every j in 0..found.size {
    every i in 0..j { not are_same_ratios(found[i], found[j]) }
  } by {
    one_design_for_each(pools, found[i], found[j])
  }

  prove every design: Design {
    if design.final_drive == final_drive and is_made_from(brief, stock, final_drive, design.pairs) {
      is_left_out(left_out, design) or is_shown_or_beaten(brief, later, count, design)
    }
  } by {
    if exact_score(brief, design) < cutoff and not found.has(design) {
      spare_is_enough(brief, left_out, found, later, count, exact_score(brief, design))
    }
  }
}

// A gear's pairs have different ratios, so two designs that are made of them do too.
proof fn one_design_for_each(pools: [[Pair]], a: Design, b: Design) {
  require are_in_order(pools)
  require every gear, pair in a.pairs { pool_for(pools, gear).has(pair) }
  require every gear, pair in b.pairs { pool_for(pools, gear).has(pair) }
  claim if are_same_ratios(a, b) { a.pairs == b.pairs }

  if are_same_ratios(a, b) {
    prove every gear in 0..a.pairs.size { a.pairs[gear] == b.pairs[gear] }
  }
}

// No more than one of the designs is left out, so `count` others have been offered.
proof fn spare_is_enough(
  brief: Brief,
  left_out: Design?,
  found: [Design],
  entries: [Scored],
  count: Int,
  score: Int,
) {
  require found.size > count >= 1, entries.size <= count, has_true_scores(brief, entries)
  require every design in found {
    exact_score(brief, design) <= score
      and (is_left_out(left_out, design) or is_shown_or_beaten(brief, entries, count, design))
  }

  require every j in 0..found.size {
    every i in 0..j { not are_same_ratios(found[i], found[j]) }
  }

  claim is_full(entries, count, score)

  spare = found.find_where(design => is_left_out(left_out, design)) else count
  prove every at in spare + 1..found.size { not is_left_out(left_out, found[at]) } by {
    if left_out is some(other) { same_ratios_chain(found[spare], other, found[at]) }
  }

  offered = range_list(0, count).map(at => found[if at < spare { at } else { at + 1 }])
  offers_fill_the_list(brief, offered, entries, count, score)
}

// Once `count` different designs have been offered, the list is full of ones that are as good.
proof fn offers_fill_the_list(
  brief: Brief,
  offered: [Design],
  entries: [Scored],
  count: Int,
  score: Int,
) {
  require offered.size == count, entries.size <= count, has_true_scores(brief, entries)
  require every design in offered {
    exact_score(brief, design) <= score and is_shown_or_beaten(brief, entries, count, design)
  }

  require every j in 0..offered.size {
    every i in 0..j { not are_same_ratios(offered[i], offered[j]) }
  }

  claim is_full(entries, count, score)

  if not is_full(entries, count, score) {
    prove every j in 0..offered.size {
      every i in 0..j {
        place_in(entries, offered[i]) != place_in(entries, offered[j])
      }
    } by {
      same_ratios_chain(offered[i], entries[place_in(entries, offered[i])].design, offered[j])
    }

    pigeonhole_in_range(offered, design => place_in(entries, design), 0, entries.size)
    prove every design in offered { entries[place_in(entries, design)].score <= score } by {
      same_ratios_score_the_same(brief, entries[place_in(entries, design)].design, design)
    }
  }
}

spec fn place_in(entries: [Scored], design: Design) -> Int {
  entries.find_where(entry => are_same_ratios(entry.design, design)) else entries.size
}

proof fn same_ratios_chain(a: Design, shared: Design, b: Design) {
  claim if are_same_ratios(shared, a) and are_same_ratios(shared, b) {
    are_same_ratios(a, b) and are_same_ratios(b, a)
  }
}

// A valid design has a twin with the same ratios, which is made of the parts that were searched.
proof fn twin_stands_in(
  brief: Brief,
  passed: [Pair],
  stock: Stock,
  left_out: Design?,
  entries: [Scored],
  count: Int,
  design: Design,
) {
  require is_stock_for(brief, passed, stock), is_valid(brief, passed, design)
  require not is_left_out(left_out, design)
  require every drive in stock.final_drives {
    is_searched(brief, drive, stock, left_out, entries, count)
  }

  claim is_shown_or_beaten(brief, entries, count, design)

  twin = twin_of(stock, design)
  twin_is_in_stock(brief, passed, stock, design)
  same_ratios_score_the_same(brief, twin, design)
  if left_out is some(other) { same_ratios_chain(other, twin, design) }
  if entries.first_where(entry => are_same_ratios(entry.design, twin)) is some(entry) {
    same_ratios_chain(entry.design, twin, design)
  }
}

pub proof fn leader_is_best(brief: Brief, entries: [Scored], count: Int, design: Design) {
  require count >= 1,
    has_true_scores(brief, entries),
    is_shown_or_beaten(brief, entries, count, design)
  require every place in 1..entries.size { entries[place - 1].score <= entries[place].score }
  claim entries.size > 0 and entries[0].score <= exact_score(brief, design)

  shortlist.scores_rise(entries)
  if entries.first_where(entry => are_same_ratios(entry.design, design)) is some(entry) {
    same_ratios_score_the_same(brief, entry.design, design)
  }
}
