import ./brief { Shafts }
import ./drawn { Few, SmallBrief }
import ./model { all_scores, model_score }
import ./old_module { passed_pairs }
import ./parts { gear_pairs }
import ./samples { pair, same_for_all, scooter }

test "one final drive's best designs are those that trying them all finds" (
  small: SmallBrief,
  more: Few,
  cutoff_place: Few?,
) {
  brief = small.brief()
  final_drive = brief.final_drive.current
  pairs = gear_pairs(brief, passed_pairs(brief.shafts))
  expected = all_scores(brief, [final_drive])
  if pairs.is_empty() {
    expect expected.is_empty()
    return
  }

  cutoff = expected.get(cutoff_place else expected.size) else no_cutoff
  pools = same_for_all(brief, pairs)
  found = best_with_drive(brief, final_drive, pools, 1 + more, cutoff)
  expect found.map(design => model_score(brief, final_drive, design.pairs))
    == expected.filter(score => score < cutoff).first_items(1 + more)
  expect expected.all(
    score => score >= bounds.least_without_steps(brief, Span.only(final_drive), pools)
  )
}

test "guessing at a cutoff changes nothing, ties and all" (small: SmallBrief, more: Few) {
  brief = small.brief()
  final_drive = brief.final_drive.current
  pairs = gear_pairs(brief, passed_pairs(brief.shafts))
  pools = same_for_all(brief, pairs)
  expect best_with_drive(brief, final_drive, pools, 1 + more, no_cutoff)
    == best_below(brief, final_drive, pools, 1 + more, no_cutoff)
}

fn best_pairs(brief: Brief) -> List<Pair> {
  pairs = gear_pairs(brief, passed_pairs(brief.shafts))
  best_with_drive(brief, pair(15, 36), same_for_all(brief, pairs), 1, no_cutoff)[0].pairs
}

// With these shafts, 26:28 gives 81.5 km/h, 27:27 gives 87.8, and 28:26 gives 94.5.
fn exact_shafts() -> Brief {
  Brief { ..scooter(), shafts: Shafts { spacing_mm: 54, module_mm: 2 } }
}

test "two gears that are nearest to one pair don't share it" {
  expect best_pairs(Brief { ..exact_shafts(), speeds_kmh: [86, 88] })
    == [pair(26, 28), pair(27, 27)]
}

test "a gear gives up its nearest pair to keep a step" {
  brief = Brief { ..exact_shafts(), speeds_kmh: [84, 91.5] }
  expect best_pairs(Brief { ..brief, step_weight: 0 }) == [pair(26, 28), pair(28, 26)]
  expect best_pairs(brief) == [pair(26, 28), pair(27, 27)]
}

test "each gear gets one of its own pairs" {
  brief = Brief { ..exact_shafts(), speeds_kmh: [81.5, 94.5] }
  first = [pair(25, 29), pair(27, 27)]
  second = [pair(26, 28), pair(27, 27)]
  found = best_with_drive(brief, pair(15, 36), [first[..], second[..]], 9, no_cutoff)
  expect found.map(design => design.pairs)
    == [[pair(25, 29), pair(27, 27)], [pair(25, 29), pair(26, 28)]]
}
