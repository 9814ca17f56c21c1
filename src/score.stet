// How far a design is from what the designer wants. Lower is better, and 0 is exact.
//
// Everything here is a whole number, so a score doesn't depend on the order of its additions, and
// the search's bounds are exact.
import ./brief { Brief }
import ./design { Design }
import ./formula {
  exact_cost, exact_score, exact_span_cost, exact_speed_cost, exact_speed_miss, exact_step_cost,
  exact_step_miss,
}
import ./road_speed { RoadSpeed }
import ./span { Span }
import ./teeth { Pair }

// The share by which a value is above the wanted one, in millionths. It's negative if it's below.
// The range spares the search a test for overflow when it squares one.
pub type Miss = Int where -million <= it <= 9_000_000_000_000_000

// A sum of squared misses, each times its weight in hundredths.
pub type Score = i128

// The score of one speed that's 1% off, which is shown as 1.
pub const one_point = 10_000 * 10_000 * 100

// Every design scores less than this.
pub const no_cutoff: Score = i128.max_value()

const million = 1_000_000

// Rounds to the nearest millionth.
fn miss(actual_millionths: Int, wanted: Int) -> Miss {
  (2 * actual_millionths + wanted) / (2 * wanted) - million
}

fn speed_miss(brief: Brief, final_drive: Pair, gear: Size, pair: Pair) -> Miss {
  claim result == exact_speed_miss(brief, final_drive, gear, pair)

  millionths = RoadSpeed(brief, final_drive, pair).millionths_of(brief.speeds_kmh[gear])
  miss(millionths.above, millionths.below)
}

// The step is the factor by which the speed grows from `gear`, which has the pair `lower`, to the
// next gear, which has `upper`. The final drive makes no difference to it.
fn step_miss(brief: Brief, gear: Size, lower: Pair, upper: Pair) -> Miss {
  claim result == exact_step_miss(brief, gear, lower, upper)

  miss(
    million * lower.driven * upper.driver * brief.speeds_kmh[gear].units,
    lower.driver * upper.driven * brief.speeds_kmh[gear + 1].units,
  )
}

fn speed_cost(brief: Brief, final_drive: Pair, gear: Size, pair: Pair) -> Score {
  require gear < brief.speeds_kmh.size
  claim result == exact_speed_cost(brief, final_drive, gear, pair)
  claim never panics

  100 * squared(speed_miss(brief, final_drive, gear, pair))
}

// No final drive in the span gives the pair a speed that costs less.
pub fn span_cost(brief: Brief, span: Span, gear: Size, pair: Pair) -> Score {
  require gear < brief.speeds_kmh.size
  claim result == exact_span_cost(brief, span, gear, pair)
  claim never panics

  // Most calls are for a single final drive, which needs only one division.
  if span.slowest == span.fastest { return speed_cost(brief, span.slowest, gear, pair) }

  most = speed_miss(brief, span.fastest, gear, pair)
  100 * squared(if most <= 0 { most } else { max(speed_miss(brief, span.slowest, gear, pair), 0) })
}

pub fn step_cost(brief: Brief, gear: Size, lower: Pair, upper: Pair) -> Score {
  require gear + 1 < brief.speeds_kmh.size
  claim result == exact_step_cost(brief, gear, lower, upper)
  claim never panics

  brief.step_weight.units * squared(step_miss(brief, gear, lower, upper))
}

fn squared(share: Miss) -> i128 { i128(share) * share }

pub fn score_of(brief: Brief, design: Design) -> Score {
  require design.pairs.size == brief.speeds_kmh.size
  claim result == exact_score(brief, design)
  claim never panics

  var total: Score = 0
  for gear, pair in design.pairs {
    invariant total == exact_cost(brief, design.final_drive, design.pairs[..gear])

    total += speed_cost(brief, design.final_drive, gear, pair)
    if gear > 0 {
      total += step_cost(brief, gear - 1, design.pairs[gear - 1], pair)
    }
  }

  total
}
