// Why a brief's demands leave no design, when there would be one without them.
import ./brief { Brief }
import ./demands { Demand }
import ./stock { Stock, are_final_drives }
import ./teeth { Pair }

// Gears are counted from 0.
pub type Obstacle =
  | small_sprocket
  | sprocket_out_of_range
  | too_few_teeth(gear: Size)
  | does_not_fit(gear: Size)
  | conflict(droppable: List<Demand>)  // No kept part breaks a rule by itself.

// `passed` and `final_drives` are the parts that there would be without demands.
pub fn find(brief: Brief, passed: [Pair], final_drives: [Pair]) -> Obstacle {
  proved require are_final_drives(brief, final_drives)

  bad_kept_part(brief, passed) else :conflict(droppable(brief, passed, final_drives))
}

fn bad_kept_part(brief: Brief, passed: [Pair]) -> Obstacle? {
  if brief.demands.keep_final_drive is some(kept) {
    if not kept.meets(brief.min_teeth) { return :small_sprocket }
    if not brief.final_drive.allows(kept) { return :sprocket_out_of_range }
  }

  for gear in 0..brief.speeds_kmh.size {
    kept = brief.demands.on(gear).keep else continue
    if not kept.meets(brief.min_teeth) { return :too_few_teeth(gear) }
    if not (brief.shafts.fits(kept) and passed.has(kept)) { return :does_not_fit(gear) }
  }

  none
}

// Lists each demand whose removal alone would allow a design. Each try starts from a new stock,
// because a gear that gives up its kept pair loses its exemption from hunting too.
fn droppable(brief: Brief, passed: [Pair], final_drives: [Pair]) -> List<Demand> {
  proved require are_final_drives(brief, final_drives)

  brief.demands.listed(brief.speeds_kmh.size).filter(demand => {
    eased = Brief { ..brief, demands: brief.demands.without(demand) }
    Stock.new(eased, passed, final_drives).has_design(eased)
  })
}
