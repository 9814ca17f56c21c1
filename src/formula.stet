// The score, in README.md's words and in exact arithmetic. Only claims use this, and it calls none
// of the code that they judge.
part proofs/formula

import ./brief { Brief }
import ./design { Design }
import ./rules { are_same_ratios, is_at_least, is_higher_ratio, is_same_ratio }
import ./span { Span, covers }
import ./teeth { Pair }

// No speed or step costs more than this, however far off it is.
pub const most_cost: i128 = 100 * i128(9_000_000_000_000_000) * 9_000_000_000_000_000

// The millionths by which `actual` is above `wanted`, to the nearest.
pub spec fn exact_miss(actual: Int, wanted: Int) -> Int {
  if wanted <= 0 { return 0 }
  (2_000_000 * actual + wanted) / (2 * wanted) - 1_000_000
}

// In tenths of a km/h. The clamp only gives this a value for gears that no design has.
pub spec fn wanted_speed(brief: Brief, gear: Int) -> Int {
  claim 10 <= result <= 10_000

  brief.speeds_kmh[gear.clamp(0, brief.speeds_kmh.size - 1)].units
}

// Both speeds are in millimeters an hour, times the teeth of the two driven wheels.
pub spec fn exact_speed_miss(brief: Brief, final_drive: Pair, gear: Int, pair: Pair) -> Int {
  opaque

  claim -1_000_000 <= result <= 9_000_000_000_000_000

  exact_miss(
    brief.input_rpm * 60 * brief.wheel_circumference_mm * final_drive.driver * pair.driver,
    100_000 * wanted_speed(brief, gear) * final_drive.driven * pair.driven,
  )
}

// The step from `gear` to the next is the lower pair's ratio over the upper one's.
pub spec fn exact_step_miss(brief: Brief, gear: Int, lower: Pair, upper: Pair) -> Int {
  opaque

  claim -1_000_000 <= result <= 1_000_000_000_000

  prove wanted_speed(brief, gear) <= wanted_speed(brief, gear + 1)
  prove lower.driven * upper.driver * wanted_speed(brief, gear)
    <= 1_000_000 * wanted_speed(brief, gear + 1)
  prove wanted_speed(brief, gear + 1) <= lower.driver * upper.driven * wanted_speed(brief, gear + 1)

  exact_miss(
    lower.driven * upper.driver * wanted_speed(brief, gear),
    lower.driver * upper.driven * wanted_speed(brief, gear + 1),
  )
}

// Weights are in hundredths, and a speed's is 1.
pub spec fn exact_speed_cost(brief: Brief, final_drive: Pair, gear: Int, pair: Pair) -> Int {
  opaque

  claim 0 <= result <= most_cost

  miss = exact_speed_miss(brief, final_drive, gear, pair)
  100 * (miss * miss)
}

pub spec fn exact_step_cost(brief: Brief, gear: Int, lower: Pair, upper: Pair) -> Int {
  opaque

  claim 0 <= result <= most_cost

  miss = exact_step_miss(brief, gear, lower, upper)
  brief.step_weight.units * (miss * miss)
}

// What the lowest gears cost if they have these pairs: their speeds, and the steps between them.
pub spec fn exact_cost(brief: Brief, final_drive: Pair, pairs: [Pair]) -> Int {
  claim 0 <= result <= 2 * most_cost * pairs.size

  if pairs.is_empty() { return 0 }
  top = pairs.size - 1
  step = if top == 0 { 0 } else { exact_step_cost(brief, top - 1, pairs[top - 1], pairs[top]) }
  exact_cost(brief, final_drive, pairs[..top])
    + step
    + exact_speed_cost(brief, final_drive, top, pairs[top])
}

pub spec fn exact_score(brief: Brief, design: Design) -> Int {
  exact_cost(brief, design.final_drive, design.pairs)
}

// The miss nearest to 0 that's between those of the span's two ends.
pub spec fn exact_span_miss(brief: Brief, span: Span, gear: Int, pair: Pair) -> Int {
  most = exact_speed_miss(brief, span.fastest, gear, pair)
  if most <= 0 { most } else { max(exact_speed_miss(brief, span.slowest, gear, pair), 0) }
}

pub spec fn exact_span_cost(brief: Brief, span: Span, gear: Int, pair: Pair) -> Int {
  opaque

  claim 0 <= result <= most_cost
  claim if span.slowest == span.fastest {
    result == exact_speed_cost(brief, span.slowest, gear, pair)
  }

  miss = exact_span_miss(brief, span, gear, pair)
  100 * (miss * miss)
}
