// How the score depends on the ratios.
part of formula

// A higher ratio is slower, in a pair or in the final drive.
pub proof fn higher_is_slower(
  brief: Brief,
  gear: Int,
  drive: Pair,
  pair: Pair,
  other_drive: Pair,
  other: Pair,
) {
  require not is_higher_ratio(other_drive, drive), not is_higher_ratio(other, pair)
  claim exact_speed_miss(brief, drive, gear, pair)
    <= exact_speed_miss(brief, other_drive, gear, other)

  direct = brief.input_rpm * 60 * brief.wheel_circumference_mm
  wanted = 100_000 * wanted_speed(brief, gear)
  misses_keep_order(
    direct * drive.driver * pair.driver,
    wanted * drive.driven * pair.driven,
    direct * other_drive.driver * other.driver,
    wanted * other_drive.driven * other.driven,
  )
}

// No final drive in a span comes nearer to the wanted speed than the span does.
pub proof fn span_costs_no_more(brief: Brief, span: Span, drive: Pair, gear: Int, pair: Pair) {
  require covers(span, drive)
  claim exact_span_cost(brief, span, gear, pair) <= exact_speed_cost(brief, drive, gear, pair)

  higher_is_slower(brief, gear, span.slowest, pair, drive, pair)
  higher_is_slower(brief, gear, drive, pair, span.fastest, pair)
}

// Rounding never takes a miss to the other side of the wanted speed.
pub proof fn miss_keeps_its_side(brief: Brief, drive: Pair, gear: Int, pair: Pair) {
  require 0 <= gear < brief.speeds_kmh.size
  claim if is_at_least(brief, drive, pair, brief.speeds_kmh[gear]) {
    exact_speed_miss(brief, drive, gear, pair) >= 0
  } else {
    exact_speed_miss(brief, drive, gear, pair) <= 0
  }

  actual = brief.input_rpm * 60 * brief.wheel_circumference_mm * drive.driver * pair.driver
  wanted = 100_000 * wanted_speed(brief, gear) * drive.driven * pair.driven
  if actual >= wanted {
    misses_keep_order(1, 1, actual, wanted)
  } else {
    misses_keep_order(actual, wanted, 1, 1)
  }
}

// Rounding keeps two fractions in their order, so equal ones have the same miss.
proof fn misses_keep_order(a: Int, a_wanted: Int, b: Int, b_wanted: Int) {
  require a >= 0, b >= 0, a_wanted > 0, b_wanted > 0, a * b_wanted <= b * a_wanted
  claim exact_miss(a, a_wanted) <= exact_miss(b, b_wanted)

  quotients_keep_order(
    2_000_000 * a + a_wanted,
    2 * a_wanted,
    2_000_000 * b + b_wanted,
    2 * b_wanted,
  )
}

proof fn quotients_keep_order(a: Int, b: Int, c: Int, d: Int) {
  require a >= 0, c >= 0, b > 0, d > 0, a * d <= c * b
  claim a / b <= c / d

  prove a / b * b <= a
}

pub proof fn same_ratios_score_the_same(brief: Brief, a: Design, b: Design) {
  require are_same_ratios(a, b)
  claim exact_score(brief, a) == exact_score(brief, b)

  same_ratios_cost_the_same(brief, a.final_drive, a.pairs, b.final_drive, b.pairs)
}

proof fn same_ratios_cost_the_same(
  brief: Brief,
  a_drive: Pair,
  a: [Pair],
  b_drive: Pair,
  b: [Pair],
) {
  require is_same_ratio(a_drive, b_drive), a.size == b.size
  require every gear in 0..a.size { is_same_ratio(a[gear], b[gear]) }
  claim exact_cost(brief, a_drive, a) == exact_cost(brief, b_drive, b)

  if not a.is_empty() {
    top = a.size - 1
    same_ratios_cost_the_same(brief, a_drive, a[..top], b_drive, b[..top])
    higher_is_slower(brief, top, a_drive, a[top], b_drive, b[top])
    higher_is_slower(brief, top, b_drive, b[top], a_drive, a[top])
    if top > 0 {
      same_ratios_step_the_same(brief, top - 1, a[top - 1], a[top], b[top - 1], b[top])
    }
  }
}

proof fn same_ratios_step_the_same(
  brief: Brief,
  gear: Int,
  a_lower: Pair,
  a_upper: Pair,
  b_lower: Pair,
  b_upper: Pair,
) {
  require is_same_ratio(a_lower, b_lower), is_same_ratio(a_upper, b_upper)
  claim exact_step_cost(brief, gear, a_lower, a_upper)
    == exact_step_cost(brief, gear, b_lower, b_upper)

  a = a_lower.driven * a_upper.driver * wanted_speed(brief, gear)
  a_wanted = a_lower.driver * a_upper.driven * wanted_speed(brief, gear + 1)
  b = b_lower.driven * b_upper.driver * wanted_speed(brief, gear)
  b_wanted = b_lower.driver * b_upper.driven * wanted_speed(brief, gear + 1)
  misses_keep_order(a, a_wanted, b, b_wanted)
  misses_keep_order(b, b_wanted, a, a_wanted)
}
