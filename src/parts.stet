// The pairs and the final drives that a design may be made of, and what can rule one out. Each list
// has one part for each ratio, from the highest ratio to the lowest.
import ./brief { Brief }
import ./rules {
  fits_between, has_enough_teeth, is_higher_ratio, is_preferred, is_same_ratio,
  is_valid_final_drive, is_valid_pair, ratios_are_ordered, ratios_fall,
}
import ./teeth { Pair }

pub type DriveFault = too_few_teeth | out_of_range
pub type PairFault = too_few_teeth | does_not_fit

// A rule that one part breaks by itself, whatever the demands. Gears are counted from 0.
pub type PartFault = final_drive(DriveFault) | pair(gear: Size, fault: PairFault)

pub fn drive_fault(brief: Brief, sprockets: Pair) -> DriveFault? {
  claim (result is none) == is_valid_final_drive(brief, sprockets)

  if not sprockets.meets(brief.min_teeth) { return :too_few_teeth }
  if not brief.final_drive.allows(sprockets) { return :out_of_range }
  none
}

// `has_passed` says whether the pair has passed the old module's check.
pub fn pair_fault(brief: Brief, pair: Pair, has_passed: Bool) -> PairFault? {
  claim (result is none)
    == (has_passed and fits_between(brief.shafts, pair) and has_enough_teeth(brief, pair))

  if not pair.meets(brief.min_teeth) { return :too_few_teeth }
  if not (has_passed and brief.shafts.fits(pair)) { return :does_not_fit }
  none
}

// Of pairs with the same ratio, this keeps the one that's closest to the spacing, and then the
// smaller.
pub fn gear_pairs(brief: Brief, passed: [Pair]) -> List<Pair> {
  claim every pair in result { is_valid_pair(brief, passed, pair) }
  claim every pair in passed {
    if is_valid_pair(brief, passed, pair) {
      any kept in result { is_same_ratio(pair, kept) }
    }
  }

  claim ratios_fall(result)
  claim every kept in result {
    every pair in passed {
      if is_valid_pair(brief, passed, pair) and is_same_ratio(pair, kept) {
        is_preferred(brief.shafts, kept, pair)
      }
    }
  }

  var pairs = passed.filter(pair => pair_fault(brief, pair, has_passed: true) is none)
  pairs.sort_by(pair => (brief.shafts.misfit(pair), pair.driver))

  prove every a in pairs {
    every b in pairs {
      if a == b or appears_before(pairs, a, b) { is_preferred(brief.shafts, a, b) }
    }
  }

  first_of_each_ratio(pairs)
}

// Of final drives with the same ratio, this keeps the current one, or else the smallest.
pub fn final_drives(brief: Brief) -> List<Pair> {
  claim every sprockets in result { is_valid_final_drive(brief, sprockets) }
  claim every sprockets: Pair {
    if is_valid_final_drive(brief, sprockets) {
      any kept in result { is_same_ratio(sprockets, kept) }
    }
  }

  claim ratios_fall(result)

  ranges = brief.final_drive
  var drives = List<Pair>()
  if drive_fault(brief, ranges.current) is none { drives.push(ranges.current) }
  for driver in max(ranges.driver.from, brief.min_teeth)..=ranges.driver.to {
    for driven in max(ranges.driven.from, brief.min_teeth)..=ranges.driven.to {
      invariant every sprockets: Pair {
        if is_valid_final_drive(brief, sprockets)
            and (sprockets.driver < driver
              or (sprockets.driver == driver and sprockets.driven < driven)) {
          drives.has(sprockets)
        }
      }

      drives.push(Pair { driver, driven })
    }
  }

  first_of_each_ratio(drives)
}

fn first_of_each_ratio(pairs: [Pair]) -> List<Pair> {
  claim every pair in result { pairs.has(pair) }
  claim every pair in pairs {
    any kept in result { is_same_ratio(pair, kept) }
  }

  claim ratios_fall(result)
  claim every kept in result {
    every pair in pairs {
      if is_same_ratio(pair, kept) { pair == kept or appears_before(pairs, kept, pair) }
    }
  }

  var sorted = copy pairs
  sorted.sort_with((a, b) => a.has_higher_ratio(b))  // Equal ratios stay in their order.

  prove every j in 0..sorted.size {
    every i in 0..j { not is_higher_ratio(sorted[j], sorted[i]) }
  }

  var kept = List<Pair>()
  for at, pair in sorted {
    // What's kept has the first pair of each ratio so far, in their order.
    invariant ratios_fall(kept)
    invariant if at == 0 {
      kept.is_empty()
    } else {
      kept.last() is some(last) and is_same_ratio(last, sorted[at - 1])
    }

    invariant every i in 0..at {
      any first in kept { is_same_ratio(sorted[i], first) }
    }

    invariant every first in kept {
      any i in 0..at {
        sorted[i] == first and every j in 0..i { is_higher_ratio(sorted[j], first) }
      }
    }

    prove if kept.last() is some(last) and not is_same_ratio(last, pair) {
      is_higher_ratio(last, pair) and every j in 0..at { is_higher_ratio(sorted[j], pair) }
    } by {
      if kept.last() is some(last) { ratios_are_ordered(pair, sorted[at - 1], last) }
    }

    if not (kept.last() is some(last) and last.has_same_ratio(pair)) { kept.push(pair) }
  }

  kept
}
