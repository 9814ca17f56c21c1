import ./old_module { OldModule }
import ./samples { pair, scooter }

test "the example's leading design beats its old one" {
  comparison = compare(scooter(), 3)
  old_design = comparison.old_design else panic("a pair fits")
  expect comparison.old_fault is none
  expect comparison.designs.size == 3 and comparison.designs[0].score < old_design.score
}

// `answer_next` stands in for one call of the C code.
test "a pair from the old module that doesn't fit is never in a new design" {
  OldModule.nearest_pair.answer_next(pair(40, 117))  // This is the exact ratio for 30 km/h.
  comparison = compare(Brief { ..scooter(), speeds_kmh: [30] }, 3)
  expect comparison.old_design?.score == 0 and comparison.old_fault == :does_not_fit(0)
  expect comparison.designs.all(
    entry => 53 <= entry.design.pairs[0].driver + entry.design.pairs[0].driven <= 55
  )
}

test "there are new designs even if the old module has none" {
  OldModule.nearest_pair.answer_next(none)
  comparison = compare(scooter(), 3)
  expect comparison.old_design is none and comparison.designs.size == 3
}
