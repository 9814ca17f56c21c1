import ./brief { FinalDrive, Shafts, TeethRange }
import ./drawn { DemandingBrief }
import ./model { all_scores, demanded_designs, final_ratios, scores_of }
import ./old_module { OldModule, passed_pairs }
import ./samples { demanding, pair, scooter }
import ./parts

test "the example's leading design beats its old one" {
  comparison = compare(scooter(), 3)
  :valid(old_design) = comparison.old_design else panic("the old design is valid, and beaten")
  expect comparison.designs.size == 3 and comparison.designs[0].score < old_design.score
}

test "an old design that ties with the best new one doesn't lead" {
  range = TeethRange { from: 20, to: 40 }
  final_drive = FinalDrive { driver: range, driven: range, current: pair(36, 36) }
  comparison = compare(Brief { ..scooter(), speeds_kmh: [210.6], final_drive }, 3)
  design = Design { final_drive: pair(36, 36), pairs: [pair(27, 27)] }
  expect comparison.old_design == :valid(Scored { design, score: 0 })
  expect comparison.designs.map(entry => entry.score) == [0, 0, 0]
}

test "a valid old design keeps its own teeth, though the search prefers others with its ratios" {
  shafts = Shafts { spacing_mm: 56, module_mm: 2, tolerance_mm: 2 }
  brief = Brief { ..scooter(), speeds_kmh: [35.1], input_rpm: 1040, shafts }
  expect parts.gear_pairs(brief, passed_pairs(shafts)).has(pair(28, 28))

  comparison = compare(brief, 3)
  design = Design { final_drive: pair(15, 36), pairs: [pair(27, 27)] }
  expect comparison.old_design == :valid(Scored { design, score: 0 })
  expect comparison.designs.all(entry => not entry.design.has_same_ratios(design))
}

// `answer_next` stands in for one call of the C code.
test "a pair from the old module that doesn't fit is never in a new design" {
  OldModule.nearest_pair.answer_next(pair(40, 117))  // This is the exact ratio for 30 km/h.
  comparison = compare(Brief { ..scooter(), speeds_kmh: [30] }, 3)
  :not_valid(old_design, fault) = comparison.old_design else panic("the old design has a fault")
  expect old_design.score == 0 and fault == :bad_part(:pair(0, :does_not_fit))
  expect comparison.designs.all(
    entry => 53 <= entry.design.pairs[0].driver + entry.design.pairs[0].driven <= 55
  )
}

test "there are new designs even if the old module has none" {
  OldModule.nearest_pair.answer_next(none)
  comparison = compare(scooter(), 3)
  expect comparison.old_design is :missing and comparison.designs.size == 3
}

test "demands that the best design meets anyway have no price" {
  comparison = compare(demanding(each(`{"hunting": true}`, `{"gears": [{"gear": 1}]}`)), 1)
  expect comparison.designs == compare(scooter(), 1).designs
  expect comparison.score_without_demands is none
}

test "the price and the old design's validity are those that trying every design gives" (
  drawn: DemandingBrief,
) {
  brief = drawn.brief()
  valid = demanded_designs(brief)
  if valid.is_empty() { return }

  comparison = compare(brief, 1)
  best = all_scores(brief, final_ratios(brief))[0]
  expect comparison.score_without_demands
    == if best < scores_of(brief, valid)[0] { best } else { none }

  match comparison.old_design {
    :missing => panic("a pair fits")
    :not_valid(entry, _) => expect not valid.has(entry.design)
    :valid(entry) | :leading(entry) => expect valid.has(entry.design)
  }
}
