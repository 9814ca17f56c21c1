// The new designs, and the old module's design to set beside them.
part proofs/comparison

import ./brief { Brief }
import ./demands { Demands }
import ./design { Design, Fault }
import ./formula { exact_score, same_ratios_score_the_same }
import ./obstacle { is_obstacle }
import ./old_module
import ./rules { are_same_ratios, has_preferred_pairs, has_true_figures, is_buildable, is_valid }
import ./score { Score, score_of }
import ./search { NoDesign, is_left_out, is_shown_or_beaten, leader_is_best }
import ./shortlist { Count, Scored, are_distinct }
import ./teeth { Pair }

// The old module's design, and where it stands.
pub type OldDesign =
  | missing  // The old module found no pair.
  | not_valid(Scored, Fault)
  | valid(Scored)    // A new design is at least as good, or there are none.
  | leading(Scored)  // It's valid and beats every new design, so it's Design 1.

pub data Comparison {
  old_design: OldDesign,
  designs: List<Scored>,          // the new ones, best first
  score_without_demands: Score?,  // none unless that's better than every valid design's
}

pub spec fn old_entry(compared: Comparison) -> Scored? {
  match compared.old_design {
    :missing => none
    :not_valid(entry, _) | :valid(entry) | :leading(entry) => entry
  }
}

pub spec fn valid_old_entry(compared: Comparison) -> Scored? {
  if compared.old_design is :valid(entry) | :leading(entry) { entry } else { none }
}

// The design has the ratios of a valid old one, whatever its teeth.
pub spec fn is_repeat(compared: Comparison, design: Design) -> Bool {
  valid_old_entry(compared) is some(entry) and are_same_ratios(entry.design, design)
}

// Design 1, or else a valid old design that stands alone.
pub spec fn leader_of(compared: Comparison) -> Scored? {
  if compared.old_design is :leading(entry) { return entry }
  compared.designs.first() else valid_old_entry(compared)
}

// `best` is the best score of all the designs that there would be without demands.
pub spec fn is_best_without_demands(brief: Brief, passed: [Pair], best: Int) -> Bool {
  (any design: Design {
    is_buildable(brief, passed, design) and exact_score(brief, design) == best
  })
    and every design: Design {
      if is_buildable(brief, passed, design) { best <= exact_score(brief, design) }
    }
}

// The claims are on the old design, then the new ones, then the two together, and then on failing.
pub fn compare(brief: Brief, count: Count) -> Comparison {
  // The old design is the old module's own for this brief, and has its own score beside it.
  claim if succeeds {
    last old_module.old_design(brief) returned given
      and given == old_entry(result)?.design
      and if old_entry(result) is some(entry) { entry.score == exact_score(brief, entry.design) }
  }

  // It has a fault exactly when it isn't valid.
  claim if succeeds and old_entry(result) is some(entry) {
    last old_module.passed_pairs(brief.shafts) returned passed
      and is_valid(brief, passed, entry.design) == (result.old_design is not :not_valid(_, _))
  }

  // The speed that's given for a limit that it misses is visibly on the wrong side of that limit.
  claim if succeeds and result.old_design is :not_valid(entry, fault) {
    has_true_figures(brief, entry.design, fault)
  }

  // Every new design is valid, and has its own score beside it. Of the valid pairs with one ratio,
  // it has the closest fit, and then the smaller.
  claim if succeeds {
    last old_module.passed_pairs(brief.shafts) returned passed and every entry in result.designs {
      is_valid(brief, passed, entry.design)
        and entry.score == exact_score(brief, entry.design)
        and has_preferred_pairs(brief, passed, entry.design)
    }
  }

  // They come best first.
  claim if succeeds {
    every place in 1..result.designs.size {
      result.designs[place - 1].score <= result.designs[place].score
    }
  }

  // They're the best there are. There are `count` of them, unless that's more than there are.
  claim if succeeds { result.designs.size <= count }
  claim if succeeds {
    last old_module.passed_pairs(brief.shafts) returned passed and every design: Design {
      if is_valid(brief, passed, design) and not is_repeat(result, design) {
        is_shown_or_beaten(brief, result.designs, count, design)
      }
    }
  }

  // No two columns show the same design.
  claim if succeeds {
    are_distinct(result.designs)
      and every entry in result.designs { not is_repeat(result, entry.design) }
  }

  // The old design is Design 1 exactly when it's valid, and there are others and it beats them all.
  claim if succeeds {
    (result.old_design is :leading(_))
      == (valid_old_entry(result) is some(valid_old)
        and result.designs.size > 0
        and every entry in result.designs { valid_old.score < entry.score })
  }

  // The table has a valid design, and the leading one never scores worse than a valid old one.
  claim if succeeds {
    leader_of(result) is some(leader)
      and if valid_old_entry(result) is some(entry) {
        exact_score(brief, leader.design) <= exact_score(brief, entry.design)
      }
  }

  // The score without demands is given exactly when it's better than that leader's.
  claim if succeeds {
    last old_module.passed_pairs(brief.shafts) returned passed
      and leader_of(result) is some(best)
      and result.score_without_demands != best.score
      and is_best_without_demands(brief, passed, result.score_without_demands else best.score)
  }

  // It only says that there's no design if there's none.
  claim if fails {
    last old_module.passed_pairs(brief.shafts) returned passed
      and every design: Design { not is_valid(brief, passed, design) }
  }

  // If the demands are to blame, one is listed exactly when dropping it alone would allow a design.
  claim if fails NoDesign.demands_unmet(found) {
    last old_module.passed_pairs(brief.shafts) returned passed and is_obstacle(brief, passed, found)
  }

  passed = old_module.passed_pairs(brief.shafts)
  judged = judge(brief, passed, old_module.old_design(brief))
  left_out = if judged is :valid(entry) { entry.design } else { none }
  designs = search.best_designs(brief, passed, left_out, count)

  (old_design, leader) = rank(judged, designs)
  proof none_beats_the_leader(brief, passed, left_out, designs, count, leader)
  score_without_demands = better_without_demands(brief, passed, leader)
  Comparison { old_design, designs, score_without_demands }
}

fn judge(brief: Brief, passed: [Pair], old_design: Design?) -> OldDesign {
  design = old_design else return :missing
  entry = Scored { design, score: score_of(brief, design) }
  if design.fault(brief, passed) is some(fault) { :not_valid(entry, fault) } else { :valid(entry) }
}

// Returns where the old design stands among the new ones, and the best valid design of them all.
// In a tie, the new design leads.
fn rank(judged: OldDesign, designs: [Scored]) -> (OldDesign, Scored) {
  proved require judged is :valid(_) or designs.size > 0

  :valid(entry) = judged else return (judged, designs[0])
  best = designs.first() else return (judged, entry)
  if entry.score < best.score { (:leading(entry), entry) } else { (judged, best) }
}

// Returns the best score that there would be with no demands, if that's better than the leader's.
fn better_without_demands(brief: Brief, passed: [Pair], leader: Scored) -> Score? {
  proved require is_valid(brief, passed, leader.design),
    leader.score == exact_score(brief, leader.design)
  proved require every design: Design {
    if is_valid(brief, passed, design) { leader.score <= exact_score(brief, design) }
  }

  claim succeeds
    and result != leader.score
    and is_best_without_demands(brief, passed, result else leader.score)

  if brief.demands == Demands {} { return none }

  plain = Brief { ..brief, demands: Demands {} }
  prove every design: Design {
    is_valid(plain, passed, design) == is_buildable(brief, passed, design)
      and exact_score(plain, design) == exact_score(brief, design)
  }

  found = search.best_designs(plain, passed, none, 1)
  prove every design: Design {
    if is_buildable(brief, passed, design) { found[0].score <= exact_score(brief, design) }
  } by {
    leader_is_best(plain, found, 1, design)
  }

  if found[0].score < leader.score { found[0].score } else { none }
}
