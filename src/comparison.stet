// The new designs, and the old module's design to set beside them.
part proofs/comparison

import ./brief { Brief }
import ./demands { Demands }
import ./design { Design, Fault }
import ./formula { exact_score, same_ratios_score_the_same }
import ./obstacle { is_obstacle }
import ./old_module
import ./rules { are_same_ratios, has_preferred_pairs, has_true_figures, is_buildable, is_valid }
import ./score { Score, score_of }
import ./search { NoDesign, is_left_out, is_shown_or_beaten, leader_is_best }
import ./shortlist { Count, Scored, are_distinct }
import ./teeth { Pair }

pub data Comparison {
  old_design: Scored?,  // none if the old module found no pair
  old_fault: Fault?,
  designs: List<Scored>,  // the new ones, best first
  is_old_leading: Bool,  // The old design is Design 1, and the new ones are numbered from 2.
  score_without_demands: Score?,  // none unless that's better than every valid design's
}

// `best` is the best score of all the designs that there would be without demands.
pub spec fn is_best_without_demands(brief: Brief, passed: [Pair], best: Int) -> Bool {
  (any design: Design {
    is_buildable(brief, passed, design) and exact_score(brief, design) == best
  })
    and every design: Design {
      if is_buildable(brief, passed, design) { best <= exact_score(brief, design) }
    }
}

// The design has the ratios of a valid old one, whatever its teeth.
pub spec fn is_repeat(compared: Comparison, design: Design) -> Bool {
  compared.old_fault is none
    and compared.old_design is some(entry)
    and are_same_ratios(entry.design, design)
}

// Design 1, or else the old design if it stands alone.
pub spec fn leader_of(compared: Comparison) -> Scored? {
  if compared.is_old_leading { return compared.old_design }
  compared.designs.first() else compared.old_design
}

pub fn compare(brief: Brief, count: Count) -> Comparison {
  // The old design is the old module's own, for this brief.
  claim if succeeds {
    last old_module.old_design(brief) returned given and given == result.old_design?.design
  }

  // Every new design is valid, and the old one has a fault exactly when it isn't.
  claim if succeeds {
    last old_module.passed_pairs(brief.shafts) returned passed
      and every entry in result.designs { is_valid(brief, passed, entry.design) }
      and if result.old_design is some(entry) {
        is_valid(brief, passed, entry.design) == (result.old_fault is none)
      }
  }

  // The speed that's given for a limit that it misses is visibly on the wrong side of that limit.
  claim if succeeds and result.old_design is some(entry) {
    has_true_figures(brief, entry.design, result.old_fault)
  }

  // The leading design never scores worse than a valid old one.
  claim if succeeds and result.old_design is some(entry) and result.old_fault is none {
    leader_of(result) is some(leader)
      and exact_score(brief, leader.design) <= exact_score(brief, entry.design)
  }

  // No two columns show the same design.
  claim if succeeds {
    are_distinct(result.designs)
      and every entry in result.designs { not is_repeat(result, entry.design) }
  }

  // The old design is Design 1 exactly when it's valid, and there are others and it beats them all.
  claim if succeeds {
    result.is_old_leading
      == (result.old_fault is none
        and result.old_design is some(old_entry)
        and result.designs.size > 0
        and every entry in result.designs { old_entry.score < entry.score })
  }

  // The new designs are the best there are. There are `count` of them, unless that's more than
  // there are.
  claim if succeeds { result.designs.size <= count }

  claim if succeeds {
    last old_module.passed_pairs(brief.shafts) returned passed and every design: Design {
      if is_valid(brief, passed, design) and not is_repeat(result, design) {
        is_shown_or_beaten(brief, result.designs, count, design)
      }
    }
  }

  // Of the valid pairs with one ratio, a new design has the closest fit, and then the smaller.
  claim if succeeds {
    last old_module.passed_pairs(brief.shafts) returned passed
      and every entry in result.designs { has_preferred_pairs(brief, passed, entry.design) }
  }

  // It only says that there's no design if there's none.
  claim if fails {
    last old_module.passed_pairs(brief.shafts) returned passed
      and every design: Design { not is_valid(brief, passed, design) }
  }

  // If the demands are to blame, one is listed exactly when dropping it alone would allow a design.
  claim if fails NoDesign.demands_unmet(found) {
    last old_module.passed_pairs(brief.shafts) returned passed and is_obstacle(brief, passed, found)
  }

  // The table has a valid design. If none is numbered, that's the old one.
  claim if succeeds and result.designs.is_empty() {
    result.old_design is not none and result.old_fault is none
  }

  // The score without demands is given exactly when it's better than the leading design's, or than
  // that of an old design that stands alone.
  claim if succeeds {
    last old_module.passed_pairs(brief.shafts) returned passed
      and leader_of(result) is some(best)
      and result.score_without_demands != best.score
      and is_best_without_demands(brief, passed, result.score_without_demands else best.score)
  }

  // Each design has its own score beside it.
  claim if succeeds {
    every entry in result.designs { entry.score == exact_score(brief, entry.design) }
      and if result.old_design is some(entry) { entry.score == exact_score(brief, entry.design) }
  }

  claim if succeeds {
    every place in 1..result.designs.size {
      result.designs[place - 1].score <= result.designs[place].score
    }
  }

  passed = old_module.passed_pairs(brief.shafts)
  old_design = old_module.old_design(brief)
  old_entry = old_design.map(design => Scored { design, score: score_of(brief, design) })
  old_fault = if old_design is some(design) { design.fault(brief, passed) } else { none }
  valid_old = if old_fault is none { old_entry } else { none }
  designs = search.best_designs(brief, passed, valid_old?.design, count)
  is_old_leading =
    valid_old is some(entry) and designs.first() is some(best) and entry.score < best.score
  leader = if valid_old is some(entry) and (is_old_leading or designs.is_empty()) {
    entry
  } else {
    designs[0]
  }

  proof none_beats_the_leader(brief, passed, valid_old, designs, count, leader)
  Comparison {
    old_design: old_entry,
    old_fault,
    designs,
    is_old_leading,
    score_without_demands: better_without_demands(brief, passed, leader),
  }
}

// Returns the best score that there would be with no demands, if that's better than the leader's.
fn better_without_demands(brief: Brief, passed: [Pair], leader: Scored) -> Score? {
  proved require is_valid(brief, passed, leader.design),
    leader.score == exact_score(brief, leader.design)
  proved require every design: Design {
    if is_valid(brief, passed, design) { leader.score <= exact_score(brief, design) }
  }

  claim succeeds
    and result != leader.score
    and is_best_without_demands(brief, passed, result else leader.score)

  if brief.demands == Demands {} { return none }

  plain = Brief { ..brief, demands: Demands {} }
  prove every design: Design {
    is_valid(plain, passed, design) == is_buildable(brief, passed, design)
      and exact_score(plain, design) == exact_score(brief, design)
  }

  found = search.best_designs(plain, passed, none, 1)
  prove every design: Design {
    if is_buildable(brief, passed, design) { found[0].score <= exact_score(brief, design) }
  } by {
    leader_is_best(plain, found, 1, design)
  }

  if found[0].score < leader.score { found[0].score } else { none }
}
