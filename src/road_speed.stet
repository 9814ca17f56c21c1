// How fast the scooter goes on given teeth. `divided_by` has the one formula, and its units.
import ./brief { Brief, Circumference, Rpm, Speed }
import ./teeth { Pair }

const minutes_per_hour = 60
const mm_per_tenth_km = 100_000  // A Speed counts tenths of a km/h.
const one_kmh: Speed = 1

// The speed is kept as what it's made of, so that it's exact.
pub type RoadSpeed { rpm: Rpm, wheel_mm: Circumference, final_drive: Pair, pair: Pair }

// The value `above / below`.
pub data Fraction { above: Int, below: Int }

pub fn RoadSpeed.new(brief: Brief, final_drive: Pair, pair: Pair) -> RoadSpeed {
  RoadSpeed { rpm: brief.input_rpm, wheel_mm: brief.wheel_circumference_mm, final_drive, pair }
}

// Both terms are in millimeters an hour, times the teeth of the two driven wheels.
pub fn RoadSpeed.divided_by(self, other: Speed) -> Fraction {
  Fraction {
    above: @rpm * minutes_per_hour * @wheel_mm * @final_drive.driver * @pair.driver,
    below: other.units * mm_per_tenth_km * @final_drive.driven * @pair.driven,
  }
}

// This is a million times `divided_by`. Its terms lose a common factor, to fit in an Int.
pub fn RoadSpeed.millionths_of(self, other: Speed) -> Fraction {
  share = @divided_by(other)
  Fraction {
    above: 1_000_000 / mm_per_tenth_km * share.above,
    below: share.below / mm_per_tenth_km,
  }
}

pub fn RoadSpeed.kmh<D: Decimal>(self, rounding: Round) -> D {
  exact = @divided_by(one_kmh)
  D.from_ratio(exact.above, exact.below, rounding) else panic("a speed is under ten billion km/h")
}

pub fn RoadSpeed.is_below(self, limit: Speed) -> Bool {
  share = @divided_by(limit)
  share.above < share.below
}

pub fn RoadSpeed.is_above(self, limit: Speed) -> Bool {
  share = @divided_by(limit)
  share.above > share.below
}
