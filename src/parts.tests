import ./brief { FinalDrive, Shafts, TeethRange }
import ./old_module { passed_pairs }
import ./samples { pair, scooter }
import ./teeth { Teeth }

// A pair may have 5, 6 or 7 teeth in all, and 6 is exact.
fn pairs_with(min_teeth: Teeth) -> List<Pair> {
  shafts = Shafts { spacing_mm: 6, module_mm: 2, tolerance_mm: 1 }
  gear_pairs(Brief { ..scooter(), shafts, min_teeth }, passed_pairs(shafts))
}

test "pairs meet the minimum, and go from the highest ratio to the lowest" {
  expect pairs_with(3) == [pair(3, 4), pair(3, 3), pair(4, 3)]
  expect pairs_with(2).size == 9
  expect pairs_with(4).is_empty()
}

test "of two pairs with one ratio, the closer fit is kept" {
  brief = Brief { ..scooter(), shafts: Shafts { spacing_mm: 55.5, module_mm: 2, tolerance_mm: 2 } }
  expect gear_pairs(brief, [pair(27, 27), pair(28, 28)]) == [pair(28, 28)]
}

test "of two that are equally close, the smaller is kept" {
  brief = Brief { ..scooter(), shafts: Shafts { spacing_mm: 55, module_mm: 2, tolerance_mm: 1 } }
  tied = [pair(27, 27), pair(28, 28)]
  expect gear_pairs(brief, tied) == [pair(27, 27)]
  expect gear_pairs(brief, tied.reversed()) == [pair(27, 27)]
  expect gear_pairs(brief, passed_pairs(brief.shafts)).has(pair(27, 27))
}

test "a pair that doesn't fit is left out, even if the old module has passed it" {
  expect gear_pairs(scooter(), [pair(20, 36), pair(20, 35)]) == [pair(20, 35)]
}

fn drives_with(current: Pair, min_teeth: Teeth) -> List<Pair> {
  range = TeethRange { from: 10, to: 11 }
  final_drive = FinalDrive { driver: range, driven: range, current }
  final_drives(Brief { ..scooter(), final_drive, min_teeth })
}

test "of two final drives with one ratio, the current one is kept, or else the smaller" {
  expect drives_with(pair(11, 11), 10) == [pair(10, 11), pair(11, 11), pair(11, 10)]
  expect drives_with(pair(10, 11), 10) == [pair(10, 11), pair(10, 10), pair(11, 10)]
}

test "that holds in wide ranges too" {
  range = TeethRange { from: 10, to: 40 }
  final_drive = FinalDrive { driver: range, driven: range, current: pair(15, 30) }
  for kept in final_drives(Brief { ..scooter(), final_drive, min_teeth: 10 }) {
    if kept.driven == 2 * kept.driver {
      expect kept == pair(15, 30)
    } else {
      // The next smaller sprockets with this ratio would be out of range.
      factor = kept.driver.gcd(kept.driven)
      expect min(kept.driver, kept.driven) / factor * (factor - 1) < 10
    }
  }
}

test "sprockets meet the minimum, even the current ones" {
  expect drives_with(pair(10, 10), 11) == [pair(11, 11)]
  expect drives_with(pair(10, 10), 12).is_empty()
}
