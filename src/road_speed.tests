import ./brief { Tenths, Thousandths }
import ./samples { pair, scooter }

// 175 turns of a 1 m wheel in a minute are 10.5 km/h.
fn speed_with(final_drive: Pair, gear_pair: Pair) -> RoadSpeed {
  brief = Brief { ..scooter(), input_rpm: 175, wheel_circumference_mm: 1000 }
  RoadSpeed(brief, final_drive, gear_pair)
}

test "the final drive and the pair each divide the speed by their ratio" {
  expect speed_with(pair(1, 1), pair(1, 1)).kmh<Tenths>(:floor) == 10.5
  expect speed_with(pair(10, 30), pair(20, 40)).kmh<Thousandths>(:floor) == 1.75
}

test "a speed is compared with a limit exactly" {
  speed = speed_with(pair(1, 1), pair(1, 1))
  expect not speed.is_below(10.5) and not speed.is_above(10.5)
  expect speed_with(pair(1, 1), pair(998, 999)).is_below(10.5)
  expect speed_with(pair(1, 1), pair(999, 998)).is_above(10.5)
}

test "a speed is given as a share of another, or in millionths of it" {
  speed = speed_with(pair(1, 1), pair(1, 1))
  share = speed.divided_by(21)
  millionths = speed.millionths_of(21)
  expect 2 * share.above == share.below and millionths.above == 500_000 * millionths.below
}
