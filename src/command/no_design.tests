// The reasons that the command gives when there's no design, in the order that they apply.
import server/scenarios { CommandResult }
import ../brief { Brief, Shafts }
import ../demands { Demands, GearDemands }
import ../drawn { DemandingBrief }
import ../main { run_on }
import ../model { bad_kept_part, demanded_designs, eased_briefs }
import ../samples { kept, pair, scooter }

fn no_design(reason: Str) -> CommandResult {
  CommandResult { exit_code: 1, stderr: "teeth: there's no design: {reason}\n" }
}

test "a brief that no design meets is refused, with the reason" with scenarios {
  expect run_on(Brief { ..scooter(), min_teeth: 18 })
    == no_design("no final drive in the ranges meets the minimum tooth count")
  expect run_on(Brief { ..scooter(), shafts: Shafts { ..scooter().shafts, spacing_mm: 24 } })
    == no_design("no pair both fits the shafts and meets the minimum tooth count")
  expect run_on(Brief { ..scooter(), shafts: Shafts { ..scooter().shafts, spacing_mm: 26 } })
    == no_design("there are 4 gears, but the pairs that fit give only 3 ratios")
}

test "a brief that has no design even without its demands is refused for that" with scenarios {
  demands = Demands { hunting: true, keep_final_drive: pair(1, 1) }
  expect run_on(Brief { ..scooter(), demands, min_teeth: 18 })
    == no_design("no final drive in the ranges meets the minimum tooth count")

  shafts = Shafts { ..scooter().shafts, spacing_mm: 26 }
  expect run_on(Brief { ..scooter(), demands, shafts })
    == no_design("there are 4 gears, but the pairs that fit give only 3 ratios")
}

test "a kept final drive has to be within the ranges" with scenarios {
  expect run_on(Brief { ..scooter(), demands: Demands { keep_final_drive: pair(18, 36) } })
    == no_design("a sprocket of the kept final drive is outside its range")
}

test "a kept part that breaks a rule by itself is named, the final drive first" with scenarios {
  too_small = kept(3, pair(12, 42))
  bad_pairs = Demands { gears: [too_small, kept(2, pair(19, 38))] }
  expect run_on(Brief {
    ..scooter(),
    demands: Demands { ..bad_pairs, keep_final_drive: pair(12, 36) },
  }) == no_design("a sprocket of the kept final drive has too few teeth")

  expect run_on(Brief {
    ..scooter(),
    demands: Demands { ..bad_pairs, keep_final_drive: pair(18, 36) },
  }) == no_design("a sprocket of the kept final drive is outside its range")

  expect run_on(Brief { ..scooter(), demands: bad_pairs })
    == no_design("gear 2's kept pair doesn't fit the shafts")

  one_bad_pair = Demands { gears: [too_small, kept(2, pair(19, 35))] }
  expect run_on(Brief { ..scooter(), demands: one_bad_pair })
    == no_design("gear 3's kept pair has too few teeth")
}

test "each demand that could be dropped is listed" with scenarios {
  demands = Demands {
    hunting: true,
    keep_final_drive: pair(15, 36),
    gears: [kept(1, pair(14, 41)), GearDemands { gear: 4, min_kmh: 87, max_kmh: 88 }],
  }

  expect run_on(Brief { ..scooter(), demands }) == no_design(
    "drop one of these demands: hunting, keep_final_drive, gear 4 min_kmh, gear 4 max_kmh"
  )
}

test "two kept pairs with one ratio can't both stay" with scenarios {
  demands = Demands { gears: [kept(3, pair(27, 27)), kept(2, pair(27, 27))] }
  expect run_on(Brief { ..scooter(), demands })
    == no_design("drop one of these demands: gear 2 keep, gear 3 keep")
}

test "it says when dropping one demand wouldn't be enough" with scenarios {
  demands = Demands {
    gears: [GearDemands { gear: 1, max_kmh: 1 }, GearDemands { gear: 4, min_kmh: 1000 }],
  }

  expect run_on(Brief { ..scooter(), demands }) == no_design("drop more than one demand")
}

// Only 27:27 is within these limits, and without `keep` its teeth would have to hunt.
test "a kept pair isn't listed if hunting would then rule out its replacement" with scenarios {
  demands = Demands {
    hunting: true,
    keep_final_drive: pair(15, 36),
    gears: [GearDemands { gear: 4, keep: pair(26, 27), min_kmh: 87, max_kmh: 88 }],
  }

  expect run_on(Brief { ..scooter(), demands })
    == no_design("drop one of these demands: keep_final_drive, gear 4 min_kmh")
}

test "the reason for no design is the one that trying every design gives" (drawn: DemandingBrief)
    with scenarios {
  wanted = drawn.brief()
  plain = Brief { ..wanted, demands: Demands {} }
  outcome = run_on(wanted)
  if not demanded_designs(wanted).is_empty() {
    expect outcome.exit_code == 0
  } else if demanded_designs(plain).is_empty() {
    expect outcome.exit_code == 1 and outcome == run_on(plain)
  } else if bad_kept_part(wanted) is some(name) {
    expect outcome.exit_code == 1 and outcome.stdout == "" and outcome.stderr.contains(name)
  } else {
    names = eased_briefs(wanted)
      .filter(((_, eased)) => not demanded_designs(eased).is_empty())
      .map(((name, _)) => name)
    expect outcome == no_design(
      if names.is_empty() {
        "drop more than one demand"
      } else {
        "drop one of these demands: {names.join(", ")}"
      }
    )
  }
}
