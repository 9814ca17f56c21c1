// How the score depends on the ratios.
part of formula

// A higher ratio is slower, and the sprockets only matter by their ratio.
pub proof fn higher_is_slower(
  brief: Brief,
  gear: Int,
  drive: Pair,
  pair: Pair,
  other_drive: Pair,
  other: Pair,
) {
  require is_same_ratio(drive, other_drive), not is_higher_ratio(other, pair)
  claim exact_speed_miss(brief, drive, gear, pair)
    <= exact_speed_miss(brief, other_drive, gear, other)

  direct = brief.input_rpm * 60 * brief.wheel_circumference_mm
  wanted = 100_000 * wanted_speed(brief, gear)
  scaling_keeps_order(
    pair.driver * other.driven,
    other.driver * pair.driven,
    direct * wanted * drive.driver * other_drive.driven,
  )
  misses_keep_order(
    direct * drive.driver * pair.driver,
    wanted * drive.driven * pair.driven,
    direct * other_drive.driver * other.driver,
    wanted * other_drive.driven * other.driven,
  )
}

// Rounding keeps two fractions in their order, so equal ones have the same miss.
proof fn misses_keep_order(a: Int, a_wanted: Int, b: Int, b_wanted: Int) {
  require a >= 0, b >= 0, a_wanted > 0, b_wanted > 0, a * b_wanted <= b * a_wanted
  claim exact_miss(a, a_wanted) <= exact_miss(b, b_wanted)

  quotients_keep_order(
    2_000_000 * a + a_wanted,
    2 * a_wanted,
    2_000_000 * b + b_wanted,
    2 * b_wanted,
  )
}

proof fn quotients_keep_order(a: Int, b: Int, c: Int, d: Int) {
  require a >= 0, c >= 0, b > 0, d > 0, a * d <= c * b
  claim a / b <= c / d

  prove a / b * b <= a
  prove a / b * b * d <= a * d
  prove a / b * d <= c
}
