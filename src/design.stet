// A choice of tooth counts, and what can be wrong with one.
import ./brief { Brief, Speed, Thousandths }
import ./parts { PartFault, drive_fault, pair_fault }
import ./road_speed { RoadSpeed }
import ./rules { are_same_ratios, has_true_figures, is_valid, meets_demands }
import ./teeth { Pair }

pub data Design {
  final_drive: Pair,
  pairs: List<Pair>,  // from first gear to top
}

pub fn Design.has_same_ratios(self, other: Design) -> Bool {
  claim result == are_same_ratios(self, other)

  if @pairs.size != other.pairs.size { return false }
  for gear, pair in @pairs {
    if not pair.has_same_ratio(other.pairs[gear]) { return false }
  }

  @final_drive.has_same_ratio(other.final_drive)
}

// Gears are counted from 0.
pub type Fault =
  | bad_part(PartFault)
  | no_faster_than_last(gear: Size)
  | not_kept_final_drive
  | not_kept_pair(gear: Size)
  | shares_factor(gear: Size)
  | too_slow(gear: Size, kmh: Thousandths, minimum: Speed)
  | too_fast(gear: Size, kmh: Thousandths, maximum: Speed)

// Returns the first fault, or none if the design is valid. `passed` lists the pairs that have
// passed the old module's check.
pub fn Design.fault(self, brief: Brief, passed: [Pair]) -> Fault? {
  require @pairs.size == brief.speeds_kmh.size
  claim (result is none) == is_valid(brief, passed, self)
  claim has_true_figures(brief, self, result)

  if drive_fault(brief, @final_drive) is some(fault) { return :bad_part(:final_drive(fault)) }

  for gear, pair in @pairs {
    if pair_fault(brief, pair, passed.has(pair)) is some(fault) {
      return :bad_part(:pair(gear, fault))
    }

    if gear > 0 and not @pairs[gear - 1].has_higher_ratio(pair) {
      return :no_faster_than_last(gear)
    }
  }

  @missed_demand(brief)
}

fn Design.missed_demand(self, brief: Brief) -> Fault? {
  claim (result is none) == meets_demands(brief, self)
  claim has_true_figures(brief, self, result)

  if brief.demands.keep_final_drive is some(kept) and @final_drive != kept {
    return :not_kept_final_drive
  }

  for gear, pair in @pairs {
    demanded = brief.demands.on(gear)
    if demanded.keep is some(kept) {
      if pair != kept { return :not_kept_pair(gear) }
    } else if brief.demands.hunting and not pair.is_hunting() {
      return :shares_factor(gear)
    }

    // The speed is rounded away from the limit, so that it never seems to meet it.
    speed = RoadSpeed(brief, @final_drive, pair)
    if demanded.min_kmh is some(low) and speed.is_below(low) {
      return :too_slow(gear, speed.kmh(:floor), low)
    }

    if demanded.max_kmh is some(high) and speed.is_above(high) {
      return :too_fast(gear, speed.kmh(:ceiling), high)
    }
  }

  none
}
