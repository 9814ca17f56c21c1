import ./brief { FinalDrive, Shafts, Speeds, TeethRange }
import ./demands { Demands, GearDemands }
import ./drawn { DemandingBrief, Few, LongBrief, SmallBrief }
import ./model {
  all_scores, demanded_designs, final_ratios, model_score, ratios_of, scores_of, scores_up_to,
}
import ./old_module { passed_pairs }
import ./samples { demanding, pair, scooter }

fn search(brief: Brief, count: Count, left_out: Design? = none) -> List<Scored> {
  best_designs(brief, passed_pairs(brief.shafts), left_out, count)
}

fn expect_the_best(brief: Brief, left_out: Design?, count: Count) {
  var expected = all_scores(brief, final_ratios(brief))
  found = search(brief, count, left_out) catch _ {
    expect expected.is_empty()
    return
  }

  expect not expected.is_empty()
  if left_out is some(design) {
    expect found.all(entry => ratios_of(entry.design) != ratios_of(design))
    own = model_score(brief, design.final_drive, design.pairs)
    _ = expected.remove(expected.find(own) else panic("the design that's left out is valid"))
  }

  expect found.map(entry => entry.score) == expected.first_items(count)
  expect Set.of(found.map(entry => ratios_of(entry.design))).size == found.size
  for entry in found {
    expect entry.score == model_score(brief, entry.design.final_drive, entry.design.pairs)
  }
}

// The command leaves this one out of the search.
fn valid_old_design(brief: Brief) -> Design? {
  design = try old_module.old_design(brief)
  if design.fault(brief, passed_pairs(brief.shafts)) is none { design } else { none }
}

test "the best designs are those that trying them all finds" (small: SmallBrief, more: Few) {
  brief = small.brief()
  expect_the_best(brief, valid_old_design(brief), 1 + 3 * more)
  expect_the_best(brief, none, 1 + 3 * more)
}

test "the same holds for a real scooter" {
  brief = Brief { ..scooter(), shafts: Shafts { spacing_mm: 54, module_mm: 2 } }
  expect_the_best(brief, each(valid_old_design(brief), none), 20)
}

test "the same holds for five to eight gears" (long: LongBrief, more: Few) {
  brief = long.brief()
  expect_the_best(brief, valid_old_design(brief), 1 + 3 * more)
  expect_the_best(brief, none, 1 + 3 * more)
}

test "no design that's left out beats those of a real five- or six-speed scooter" {
  five: Speeds = [30, 47, 66, 88, 105]
  six: Speeds = [28, 41, 55, 70, 84, 97]
  brief = Brief { ..scooter(), speeds_kmh: each(five, six), step_weight: each(1, 10) }
  found = search(brief, 8)
  expect found.size == 8
  expect found.map(entry => entry.score) == scores_up_to(brief, found[7].score).first_items(8)
}

// There's one final drive, and the pairs are 26:28, 27:27 and 28:26.
fn three_ratios() -> Brief {
  only = TeethRange { from: 30, to: 30 }
  Brief {
    ..scooter(),
    shafts: Shafts { spacing_mm: 54, module_mm: 2 },
    min_teeth: 26,
    final_drive: FinalDrive { driver: only, driven: only, current: pair(30, 30) },
  }
}

test "if there are fewer designs than were asked for, they're all given" {
  expect search(Brief { ..three_ratios(), speeds_kmh: [30, 50] }, Int.max_value()).size == 3
  expect search(Brief { ..three_ratios(), speeds_kmh: [30, 50, 70] }, 5).size == 1
}

test "if there's no design, it says why" {
  expect search(three_ratios(), 1) fails NoDesign.too_few_ratios(3, 4)
  expect search(Brief { ..three_ratios(), min_teeth: 99 }, 1) fails NoDesign.no_final_drive
}

test "an old design that isn't valid is never found, even if it scores better" {
  brief = Brief { ..three_ratios(), speeds_kmh: [210, 211] }
  old_design = old_module.old_design(brief) else panic("a pair fits")
  expect old_design.pairs == [pair(27, 27), pair(27, 27)]
  expect search(brief, 5).all(entry => entry.score > score_of(brief, old_design))
}

// Many designs give this speed exactly, so they tie.
test "leaving a design out moves the rest up, in the same order" {
  range = TeethRange { from: 20, to: 40 }
  brief = Brief {
    ..scooter(),
    speeds_kmh: [210.6],
    final_drive: FinalDrive { driver: range, driven: range, current: pair(36, 36) },
  }

  var others = search(brief, 4)
  expect others.map(entry => entry.score) == [0, 0, 0, 0]
  left_out = others.remove(each(0..4)).design
  expect search(brief, 3, left_out) == others
}

test "with demands, the designs are the best of those that meet them" (
  drawn: DemandingBrief,
  more: Few,
) {
  brief = drawn.brief()
  count = 1 + 3 * more
  valid = demanded_designs(brief)
  found = search(brief, count) catch _ {
    expect valid.is_empty()
    return
  }

  expect not found.is_empty() and found.all(entry => valid.has(entry.design))
  expect found.map(entry => entry.score) == scores_of(brief, valid).first_items(count)
}

test "a kept final drive is used, though another with its ratio is preferred" {
  brief = demanding(`{"keep_final_drive": {"driver": 16, "driven": 40}}`)
  expect parts.final_drives(brief).has(pair(14, 35))
  expect search(brief, 5).all(entry => entry.design.final_drive == pair(16, 40))
}

// 2:4 is closer to this spacing than 1:2 is. Both give 43.9 km/h.
test "a hunting pair is used, though another with its ratio is preferred" {
  only = FinalDrive {
    driver: TeethRange { from: 15, to: 15 },
    driven: TeethRange { from: 36, to: 36 },
    current: pair(15, 36),
  }

  shafts = Shafts { spacing_mm: 5, module_mm: 2, tolerance_mm: 2 }
  brief = Brief { ..scooter(), speeds_kmh: [43.9], shafts, min_teeth: 1, final_drive: only }
  passed = passed_pairs(shafts)
  expect best_designs(brief, passed, none, 1)[0].design.pairs == [pair(2, 4)]

  hunting = Brief { ..brief, demands: Demands { hunting: true } }
  expect best_designs(hunting, passed, none, 1)[0].design.pairs == [pair(1, 2)]
}

test "a speed that's exactly at both of its limits is allowed" {
  demands = Demands { gears: [GearDemands { gear: 1, min_kmh: 210.6, max_kmh: 210.6 }] }
  found = search(Brief { ..three_ratios(), speeds_kmh: [30], demands }, 5)
  expect found.map(entry => entry.design.pairs) == [[pair(27, 27)]]
}

test "a kept pair isn't excused from the old module's check" {
  brief = demanding(`{"gears": [{"gear": 1, "keep": {"driver": 14, "driven": 41}}]}`)
  passed = passed_pairs(brief.shafts).filter(other => other != pair(14, 41))
  expect best_designs(brief, passed, none, 1) fails NoDesign.demands_unmet(
    :bad_kept_part(:pair(0, :does_not_fit))
  )
}

// Whether a guess at the cutoff is enough depends on the count, which mustn't show.
test "asking for one more design leaves the others as they were, ties and all" (
  small: SmallBrief,
  more: Few,
) {
  brief = small.brief()
  count = 1 + more
  left_out = each(valid_old_design(brief), none)
  found = search(brief, count, left_out) catch _ { return }
  expect search(brief, count + 1, left_out).first_items(count) == found
}

// Spans are only used where final drives are within 1% of each other, as these are.
test "crowded final drives give the best designs too" (drawn: DemandingBrief, more: Few) {
  crowded = FinalDrive {
    driver: TeethRange { from: 500, to: 503 },
    driven: TeethRange { from: 800, to: 802 },
    current: pair(500, 800),
  }

  given = drawn.brief()
  demands = Demands { ..given.demands, keep_final_drive: none }
  brief = Brief { ..given, final_drive: crowded, demands }
  expected = scores_of(brief, demanded_designs(brief))
  found = search(brief, 1 + more) catch _ { [] }
  expect found.map(entry => entry.score) == expected.first_items(1 + more)
}
