// These tests call the real C code, in its sandbox.
import ./brief { Circumference, FinalDrive, Rpm, TeethRange, Tenths, Thousandths }
import ./drawn { LongBrief }
import ./samples { pair, scooter }

test "a pair fits up to the tolerance, on either side" {
  shafts = Shafts { spacing_mm: 54, module_mm: 2, tolerance_mm: 1 }
  expect OldModule.fits(shafts, pair(20, each(33, 34, 35)))
  expect not OldModule.fits(shafts, pair(20, each(32, 36)))
  expect not OldModule.fits(Shafts { ..shafts, tolerance_mm: 0.999 }, pair(20, each(33, 35)))
}

test "every pair that fits is listed, up to the largest gear" {
  expect passed_pairs(Shafts { spacing_mm: 3, module_mm: 2, tolerance_mm: 1 })
    == [pair(1, 1), pair(1, 2), pair(1, 3), pair(2, 1), pair(2, 2), pair(3, 1)]
  expect passed_pairs(Shafts { spacing_mm: 500, module_mm: 1 }).size == 999
  expect passed_pairs(Shafts { spacing_mm: 54.3, module_mm: 2 }).is_empty()
}

test "a pair that the old module refuses is left out" {
  OldModule.fits.answer_next(false)
  expect passed_pairs(Shafts { spacing_mm: 4, module_mm: 2 }) == [pair(2, 2), pair(3, 1)]
}

test "the nearest pair keeps to the minimum tooth count" {
  shafts = Shafts { spacing_mm: 54, module_mm: 2 }
  expect OldModule.nearest_pair(shafts, 13, Ratio { above: 201, below: 100 }) == pair(18, 36)
  expect OldModule.nearest_pair(shafts, 13, Ratio { above: 100, below: 1 }) == pair(13, 41)
  expect OldModule.nearest_pair(shafts, 13, Ratio { above: 1, below: 9_000_000_000_000 })
    == pair(41, 13)
}

// The example's gears want ratios of 2.925, 1.867, 1.330 and 0.997.
test "the old design keeps the final drive, and rounds each gear on its own" {
  expect old_design(scooter()) == Design {
    final_drive: pair(15, 36),
    pairs: [pair(14, 41), pair(19, 35), pair(23, 31), pair(27, 27)],
  }
}

// First gear wants 20/19, which is halfway between 21/19 and 20/20. Second gear wants 1.
test "of two pairs that are equally near, the old design has the smaller driver" {
  brief = Brief {
    ..scooter(),
    speeds_kmh: [114, 120],
    input_rpm: 3200,
    wheel_circumference_mm: 1500,
    shafts: Shafts { spacing_mm: 40, module_mm: 2 },
  }

  expect old_design(brief)?.pairs == [pair(19, 21), pair(20, 20)]
}

// How far a pair's ratio is from the one that gives the gear's speed, as a fraction.
fn distance(brief: Brief, gear: Size, teeth: Pair) -> (i128, i128) {
  drive = brief.final_drive.current
  above: i128 = brief.input_rpm * 60 * brief.wheel_circumference_mm * drive.driver
  below: i128 = brief.speeds_kmh[gear].units * 100_000 * drive.driven
  ((teeth.driven * below - teeth.driver * above).abs(), teeth.driver * below)
}

// Each gear has the nearest pair, and of two that are equally near, the smaller driver.
fn expect_nearest_pairs(brief: Brief) {
  design = old_design(brief) else panic("a pair fits")
  expect design.final_drive == brief.final_drive.current
  expect design.pairs.size == brief.speeds_kmh.size

  allowed =
    passed_pairs(brief.shafts).filter(other => min(other.driver, other.driven) >= brief.min_teeth)
  for gear, chosen in design.pairs {
    expect allowed.has(chosen)
    (chosen_above, chosen_below) = distance(brief, gear, chosen)
    for other in allowed {
      (other_above, other_below) = distance(brief, gear, other)
      expect (chosen_above * other_below, chosen.driver)
        <= (other_above * chosen_below, other.driver)
    }
  }
}

test "in a longer gearbox too, no pair is nearer to a gear's ratio than its old one" (
  long: LongBrief,
) {
  expect_nearest_pairs(long.brief())
}

type SmallGear = Int where 1 <= it <= 30

test "that holds for a ratio that's halfway between two pairs" (
  driver: SmallGear,
  driven: SmallGear,
) {
  a = pair(driver, driven + 1)
  b = pair(driver + 1, driven)

  // With this wheel and the final drive of 15:36, the wanted ratio is rpm / (20 × km/h).
  expect_nearest_pairs(Brief {
    ..scooter(),
    speeds_kmh: [Tenths.units(10 * a.driver * b.driver)],
    input_rpm: 10 * (a.driven * b.driver + b.driven * a.driver),
    wheel_circumference_mm: 2000,
    shafts: Shafts { spacing_mm: Thousandths.units(1000 * (driver + driven + 1)), module_mm: 2 },
    min_teeth: 1,
  })
}

test "and at the ends of the ranges" {
  (input_rpm, wheel_circumference_mm): (Rpm, Circumference) = each((1, 1), (30_000, 5000))
  any_size = TeethRange { from: 1, to: 999 }
  current = each(pair(1, 999), pair(999, 1), pair(999, 999))
  expect_nearest_pairs(Brief {
    speeds_kmh: [1, 1000],
    input_rpm,
    wheel_circumference_mm,
    shafts: Shafts { spacing_mm: 998, module_mm: 2, tolerance_mm: 2 },
    min_teeth: 1,
    final_drive: FinalDrive { driver: any_size, driven: any_size, current },
  })
}

test "there's no old design if no pair fits" {
  expect old_design(Brief { ..scooter(), min_teeth: 28 }) is none
}
