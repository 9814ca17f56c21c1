// The pairs and the final drives that a design may be made of. Each list has one part for each
// ratio, from the highest ratio to the lowest.
import ./brief { Brief }
import ./rules { is_same_ratio, is_valid_final_drive, is_valid_pair }
import ./teeth { Pair }

// Of pairs with the same ratio, this keeps the one that's closest to the spacing.
pub fn gear_pairs(brief: Brief, passed: [Pair]) -> List<Pair> {
  claim every pair in result { is_valid_pair(brief, passed, pair) }
  claim every pair in passed {
    if is_valid_pair(brief, passed, pair) {
      any kept in result { is_same_ratio(pair, kept) }
    }
  }

  var pairs = passed.filter(pair => brief.shafts.fits(pair) and pair.meets(brief.min_teeth))
  pairs.sort_by(pair => (brief.shafts.misfit(pair), pair.driver))
  first_of_each_ratio(pairs)
}

// Of final drives with the same ratio, this keeps the current one, or else the smallest.
pub fn final_drives(brief: Brief) -> List<Pair> {
  claim every sprockets in result { is_valid_final_drive(brief, sprockets) }
  claim if result.is_empty() {
    every sprockets: Pair { not is_valid_final_drive(brief, sprockets) }
  }

  ranges = brief.final_drive
  var drives = List<Pair>()
  if ranges.current.meets(brief.min_teeth) { drives.push(ranges.current) }
  for driver in max(ranges.driver.from, brief.min_teeth)..=ranges.driver.to {
    for driven in max(ranges.driven.from, brief.min_teeth)..=ranges.driven.to {
      drives.push(Pair { driver, driven })
    }
  }

  first_of_each_ratio(drives)
}

fn first_of_each_ratio(pairs: [Pair]) -> List<Pair> {
  claim every pair in result { pairs.has(pair) }
  claim every pair in pairs {
    any kept in result { is_same_ratio(pair, kept) }
  }

  var sorted = copy pairs
  sorted.sort_with((a, b) => a.has_higher_ratio(b))  // Equal ratios stay in their order.

  var kept = List<Pair>()
  for pair in sorted {
    if not (kept.last() is some(last) and last.has_same_ratio(pair)) { kept.push(pair) }
  }

  kept
}
