// The new designs, and the old module's design to set beside them.
import ./brief { Brief }
import ./design { Fault }
import ./old_module
import ./score { score_of }
import ./search
import ./shortlist { Count, Scored }

pub data Comparison {
  old_design: Scored?,  // none if the old module found no pair
  old_fault: Fault?,
  designs: List<Scored>,  // best first
}

pub fn compare(brief: Brief, count: Count) -> Comparison {
  passed = old_module.passed_pairs(brief.shafts)
  old_design = old_module.old_design(brief)
  Comparison {
    old_design: old_design.map(design => Scored { design, score: score_of(brief, design) }),
    old_fault: if old_design is some(design) { design.fault(brief, passed) } else { none },
    designs: search.best_designs(brief, passed, old_design, count),
  }
}
