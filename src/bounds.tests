import ./drawn { SmallBrief }
import ./model { all_scores }
import ./old_module { passed_pairs }
import ./parts { gear_pairs }
import ./samples { same_for_all }

test "a span's bound holds for each of its final drives, and is exact for a single one" (
  small: SmallBrief,
) {
  brief = small.brief()
  drives = parts.final_drives(brief)
  scores = all_scores(brief, drives)
  if scores.is_empty() { return }

  pairs = gear_pairs(brief, passed_pairs(brief.shafts))
  pools = same_for_all(brief, pairs)
  span = Span { slowest: drives[0], fastest: drives[drives.size - 1] }
  least = least_with_steps(brief, span, pools, i128.max_value())
  expect least_without_steps(brief, span, pools) <= least <= scores[0]
  expect least_with_steps(brief, span, pools, least / 2) == least / 2
  expect least_with_steps(brief, Span.only(drives[0]), pools, i128.max_value())
    == all_scores(brief, [drives[0]])[0]
}
