import ./brief { Shafts }
import ./drawn { SmallBrief }
import ./model { all_scores }
import ./old_module { passed_pairs }
import ./parts { gear_pairs }
import ./samples { pair, same_for_all, scooter }
import ./score { no_cutoff }

test "a span's bound holds for each of its final drives, and is exact for a single one" (
  small: SmallBrief,
) {
  brief = small.brief()
  drives = parts.final_drives(brief)
  scores = all_scores(brief, drives)
  if scores.is_empty() { return }

  pairs = gear_pairs(brief, passed_pairs(brief.shafts))
  pools = same_for_all(brief, pairs)
  span = Span { slowest: drives[0], fastest: drives[drives.size - 1] }
  least = least_with_steps(brief, span, pools, no_cutoff)
  expect least_without_steps(brief, span, pools) <= least <= scores[0]
  expect least_with_steps(brief, span, pools, least / 2) == least / 2
  expect least_with_steps(brief, Span.only(drives[0]), pools, no_cutoff)
    == all_scores(brief, [drives[0]])[0]
}

// With these shafts, 27:27 gives 87.8 km/h. The slowest and fastest pairs are 13:41 and 41:13.
test "each gear gets its nearest pair, even if that's shared or far off" {
  shafts = Shafts { spacing_mm: 54, module_mm: 2 }
  brief = Brief { ..scooter(), speeds_kmh: [1, 86, 88, 1000], shafts }
  pairs = gear_pairs(brief, passed_pairs(shafts))
  expect nearest_pairs(brief, pair(15, 36), same_for_all(brief, pairs))
    == [pair(13, 41), pair(27, 27), pair(27, 27), pair(41, 13)]
  expect nearest_pairs(brief, pair(15, 36), same_for_all(brief, [])) is none
}
