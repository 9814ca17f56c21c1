// What the designer asks for. Every number's range is checked here, as the brief is read. The
// ranges are far wider than any scooter needs, and keep a score within an i128.
import json { Json }
import ./demands { Demands }
import ./rules { entry_for }
import ./teeth { Pair, Teeth, max_teeth }

pub type Tenths = Decimal(1)
pub type Hundredths = Decimal(2)
pub type Thousandths = Decimal(3)

pub type Speed = Tenths where 1 <= it <= 1000
pub type Speeds = List<Speed> where is_rising(it), "must rise strictly, and have at least one speed"
pub type Rpm = Int where 1 <= it <= 30_000
pub type Circumference = Int where 1 <= it <= 5000
pub type Weight = Hundredths where 0 <= it <= 100
pub type Length = Thousandths where 0.001 <= it <= 10_000
pub type Tolerance = Thousandths where 0 <= it <= 10_000

fn is_rising(speeds: [Speed]) -> Bool {
  // There are only so many tenths from 1 to 1,000.
  claim if result { 1 <= speeds.size <= 9991 }
  claim result
    == (speeds.size > 0 and every gear in 1..speeds.size { speeds[gear - 1] < speeds[gear] })

  for gear in 1..speeds.size {
    if speeds[gear - 1] >= speeds[gear] { return false }
  }

  not speeds.is_empty()
}

// The two shafts that all the pairs share. A tooth stands one module above its pitch circle, so
// no tolerance can be wider than that.
pub data Shafts { spacing_mm: Length, module_mm: Length, tolerance_mm: Tolerance = 0 }
  where tolerance_mm.units <= module_mm.units, "the tolerance can't be more than the module",
    2 * (spacing_mm.units + tolerance_mm.units) < (max_teeth + 2) * module_mm.units,
    "there's room for a gear of over 999 teeth"

// Two gears' centers are half a module apart for each tooth that they have between them. This is
// twice the distance by which that misses the spacing, in micrometers.
pub fn Shafts.misfit(self, pair: Pair) -> Int {
  (@module_mm.units * (pair.driver + pair.driven) - 2 * @spacing_mm.units).abs()
}

pub fn Shafts.fits(self, pair: Pair) -> Bool { @misfit(pair) <= 2 * @tolerance_mm.units }

// No pair that fits has more teeth than this on its two gears together.
pub fn Shafts.most_teeth(self) -> Int {
  2 * (@spacing_mm.units + @tolerance_mm.units) / @module_mm.units
}

pub data TeethRange { from: Teeth, to: Teeth } where from <= to, "from can't be above to"

pub fn TeethRange.has(self, teeth: Teeth) -> Bool { @from <= teeth <= @to }

// The sprockets to choose from. The old module can't choose, so it's given `current`.
pub data FinalDrive { driver: TeethRange, driven: TeethRange, current: Pair }
  where driver.has(current.driver) and driven.has(current.driven),
    "the current final drive must be within the ranges"

pub fn FinalDrive.allows(self, sprockets: Pair) -> Bool {
  @driver.has(sprockets.driver) and @driven.has(sprockets.driven)
}

pub data Brief {
  speeds_kmh: Speeds,  // from first gear to top
  input_rpm: Rpm,
  wheel_circumference_mm: Circumference,
  shafts: Shafts,
  min_teeth: Teeth,
  final_drive: FinalDrive,
  step_weight: Weight = 1,
  demands: Demands = Demands {},
}

Brief is Json

// A misspelled name is refused, since it would otherwise leave a default in force.
pub fn parse(source: [u8]) -> Brief {
  // No entry is overlooked, by being for a gear that doesn't exist or behind another for its gear.
  claim if succeeds {
    every entry in result.demands.gears {
      1 <= entry.gear <= result.speeds_kmh.size and entry_for(result, entry.gear - 1) == entry
    }
  }

  brief = json.decode_strict<Brief>(source)
  brief.demands.check(brief.speeds_kmh.size)
  brief
}
