import ./brief { Circumference, Rpm, Speed, Tenths }
import ./samples { pair, scooter }

// With a final drive of 1:1, a pair of 1:1 gives 60 km/h.
fn two_speeds() -> Brief {
  Brief { ..scooter(), speeds_kmh: [30, 60], input_rpm: 1000, wheel_circumference_mm: 1000 }
}

fn direct(take pairs: List<Pair>) -> Design { Design { final_drive: pair(1, 1), pairs } }

test "a design that gives the wanted speeds scores 0" {
  expect score_of(two_speeds(), direct([pair(20, 40), pair(30, 30)])) == 0
}

test "speeds that are both 2% off leave the step alone" {
  expect score_of(two_speeds(), direct([pair(51, 100), pair(51, 50)])) == 8 * one_point
  expect score_of(two_speeds(), direct([pair(49, 100), pair(49, 50)])) == 8 * one_point
}

test "a step's miss counts by its weight" {
  top_is_fast = direct([pair(20, 40), pair(51, 50)])
  expect score_of(Brief { ..two_speeds(), step_weight: 0 }, top_is_fast) == 4 * one_point
  expect score_of(two_speeds(), top_is_fast) == 8 * one_point
  expect score_of(Brief { ..two_speeds(), step_weight: 2.5 }, top_is_fast) == 14 * one_point
}

test "a miss is rounded to the nearest millionth" {
  expect speed_miss(two_speeds(), pair(1, 1), 1, pair(2, 3)) == -333_333
  expect speed_miss(two_speeds(), pair(1, 1), 1, pair(4, 3)) == 333_333
}

fn kmh(brief: Brief, final_drive: Pair, gear_pair: Pair) -> F64 {
  wheel_rpm = F64(brief.input_rpm) / (F64(gear_pair.driven) / F64(gear_pair.driver))
    / (F64(final_drive.driven) / F64(final_drive.driver))
  wheel_rpm * 60.0 * F64(brief.wheel_circumference_mm) / 1e6
}

// It allows for the rounding to a millionth, and for the floats' own error.
fn is_near(found: Miss, actual: F64, wanted: F64) -> Bool {
  millionths = actual / wanted * 1e6
  (F64(found) - (millionths - 1e6)).abs() <= 0.500001 + millionths * 1e-14
}

test "misses agree with road speeds that are worked out in floats" (
  input_rpm: Rpm,
  wheel_circumference_mm: Circumference,
  speed: Speed,
  final_drive: Pair,
  lower: Pair,
  upper: Pair,
) {
  speeds: List<Speed> = if speed < 500 { [speed, 500] } else { [499.9, speed] }
  brief = Brief { ..scooter(), speeds_kmh: speeds, input_rpm, wheel_circumference_mm }
  wanted = brief.speeds_kmh.map(wanted_speed => F64(wanted_speed.units) / 10.0)
  actual = [kmh(brief, final_drive, lower), kmh(brief, final_drive, upper)]
  expect is_near(speed_miss(brief, final_drive, 0, lower), actual[0], wanted[0])
  expect is_near(speed_miss(brief, final_drive, 1, upper), actual[1], wanted[1])
  expect is_near(step_miss(brief, 0, lower, upper), actual[1] / actual[0], wanted[1] / wanted[0])
}

test "the worst design of the longest brief has a score that fits" {
  brief = Brief {
    ..scooter(),
    speeds_kmh: List.filled_by(9991, gear => Tenths.units(10 + gear)),
    input_rpm: 30_000,
    wheel_circumference_mm: 5000,
    step_weight: 100,
  }

  pairs = List.filled(brief.speeds_kmh.size, pair(999, 1))
  expect score_of(brief, Design { final_drive: pair(999, 1), pairs }) > 0
}
