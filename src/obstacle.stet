// Why a brief's demands leave no design, when there would be one without them.
import ./brief { Brief }
import ./demands { Demand, is_made }
import ./design { Design }
import ./parts { PartFault, drive_fault, pair_fault }
import ./rules { are_kept_parts_valid, entry_for, is_valid, is_valid_without }
import ./stock { Stock, are_final_drives, stock_has_any_design }
import ./teeth { Pair }

pub type Obstacle =
  | bad_kept_part(PartFault)
  | conflict(droppable: List<Demand>)  // No kept part breaks a rule by itself.

// Dropping this demand alone would allow a design.
pub spec fn is_droppable(brief: Brief, passed: [Pair], demand: Demand) -> Bool {
  opaque
  any design: Design { is_valid_without(brief, passed, demand, design) }
}

pub spec fn are_droppable(brief: Brief, passed: [Pair], listed: [Demand]) -> Bool {
  every demand: Demand { listed.has(demand) == is_droppable(brief, passed, demand) }
}

// Demands are listed unless a kept part is at fault.
pub spec fn is_obstacle(brief: Brief, passed: [Pair], found: Obstacle) -> Bool {
  if found is :conflict(listed) {
    are_kept_parts_valid(brief, passed) and are_droppable(brief, passed, listed)
  } else {
    not are_kept_parts_valid(brief, passed)
  }
}

// `passed` and `final_drives` are the parts that there would be without demands.
pub fn find(brief: Brief, passed: [Pair], final_drives: [Pair]) -> Obstacle {
  proved require are_final_drives(brief, final_drives)
  proved require every design: Design { not is_valid(brief, passed, design) }
  claim is_obstacle(brief, passed, result)

  if kept_part_fault(brief, passed) is some(fault) { return :bad_kept_part(fault) }
  :conflict(droppable(brief, passed, final_drives))
}

fn kept_part_fault(brief: Brief, passed: [Pair]) -> PartFault? {
  claim (result is none) == are_kept_parts_valid(brief, passed)

  if brief.demands.keep_final_drive is some(kept) and drive_fault(brief, kept) is some(fault) {
    return :final_drive(fault)
  }

  for gear in 0..brief.speeds_kmh.size {
    kept = brief.demands.on(gear).keep else continue
    if pair_fault(brief, kept, passed.has(kept)) is some(fault) { return :pair(gear, fault) }
  }

  none
}

fn droppable(brief: Brief, passed: [Pair], final_drives: [Pair]) -> List<Demand> {
  proved require are_final_drives(brief, final_drives)
  proved require every design: Design { not is_valid(brief, passed, design) }
  claim are_droppable(brief, passed, result)

  // Dropping a demand that isn't made changes nothing.
  prove every demand: Demand {
    every design: Design {
      if is_valid_without(brief, passed, demand, design) {
        is_made(brief.demands, brief.speeds_kmh.size, demand)
      }
    }
  }

  made = brief.demands.listed(brief.speeds_kmh.size)
  var listed = List<Demand>()
  for at, demand in made {
    invariant every tried: Demand {
      listed.has(tried) == (made[..at].has(tried) and is_droppable(brief, passed, tried))
    }

    if has_design_without(brief, passed, final_drives, demand) { listed.push(demand) }
  }

  listed
}

// This starts from a new stock, because a gear that gives up its kept pair loses its exemption from
// hunting too.
fn has_design_without(brief: Brief, passed: [Pair], final_drives: [Pair], dropped: Demand) -> Bool {
  proved require are_final_drives(brief, final_drives)
  claim result == is_droppable(brief, passed, dropped)

  eased = Brief { ..brief, demands: brief.demands.without(dropped) }
  prove every gear: Int {
    entry_for(eased, gear)?.keep
        == (if dropped is :keep(at) and at == gear { none } else { entry_for(brief, gear)?.keep })
      and entry_for(eased, gear)?.min_kmh
        == (if dropped is :min_kmh(at) and at == gear {
          none
        } else {
          entry_for(brief, gear)?.min_kmh
        })
      and entry_for(eased, gear)?.max_kmh
        == (if dropped is :max_kmh(at) and at == gear {
          none
        } else {
          entry_for(brief, gear)?.max_kmh
        })
  }

  prove every design: Design {
    is_valid(eased, passed, design) == is_valid_without(brief, passed, dropped, design)
  }

  stock = Stock.new(eased, passed, final_drives)
  proof stock_has_any_design(eased, passed, stock)
  stock.has_design(eased)
}
