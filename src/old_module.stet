// The designers' old C module, in legacy/. old_module.c answers the port.
import ./brief { Brief, Shafts }
import ./design { Design }
import ./formula { wanted_speed }
import ./road_speed { RoadSpeed }
import ./rules { fits_between }
import ./teeth { Pair, Teeth, max_teeth }

// This covers any brief, and is the old module's limit too.
pub type Term = Int where 1 <= it <= 9_000_000_000_000

// The fraction `above / below`.
pub data Ratio { above: Term, below: Term }

pub port OldModule {
  fits(shafts: Shafts, pair: Pair) readonly -> Bool

  // Returns none if no pair fits.
  nearest_pair(shafts: Shafts, min_teeth: Teeth, ratio: Ratio) readonly -> Pair?
}

// Lists the pairs that pass the old module's check. A call leaves the process, so the module is
// only asked about those that the shafts' own measurements allow.
pub fn passed_pairs(shafts: Shafts) -> List<Pair> {
  claim every pair in result { OldModule.fits(shafts, pair) returned true }

  // No pair that fits is left out, unless the old module has refused it.
  claim every pair: Pair {
    if fits_between(shafts, pair) {
      result.has(pair) or OldModule.fits(shafts, pair) returned false
    }
  }

  var passed = List<Pair>()
  for driver in 1..=max_teeth {
    for driven in 1..=min(shafts.most_teeth() - driver, max_teeth) {
      invariant every pair: Pair {
        if fits_between(shafts, pair)
            and (pair.driver < driver or (pair.driver == driver and pair.driven < driven)) {
          passed.has(pair) or OldModule.fits(shafts, pair) returned false
        }
      }

      pair = Pair { driver, driven }
      if shafts.fits(pair) and OldModule.fits(shafts, pair) { passed.push(pair) }
    }
  }

  passed
}

// With the current final drive, a pair of this ratio would give exactly the gear's wanted speed.
spec fn gives_speed(brief: Brief, gear: Int, ratio: Ratio) -> Bool {
  drive = brief.final_drive.current
  brief.input_rpm * 60 * brief.wheel_circumference_mm * drive.driver * ratio.below
    == 100_000 * wanted_speed(brief, gear) * drive.driven * ratio.above
}

// Designs the gearbox in the old way: the final drive stays as it is, and each gear gets the pair
// that's nearest to its own ratio. Nothing checks the answer here.
pub fn old_design(brief: Brief) -> Design? {
  claim if result is some(design) {
    design.final_drive == brief.final_drive.current
      and design.pairs.size == brief.speeds_kmh.size
      and every gear, pair in design.pairs {
        any OldModule.nearest_pair(shafts, min_teeth, ratio) returned answer {
          shafts == brief.shafts
            and min_teeth == brief.min_teeth
            and gives_speed(brief, gear, ratio)
            and answer == pair
        }
      }
  }

  claim if result is none { OldModule.nearest_pair returned none }

  final_drive = brief.final_drive.current

  // The ratio that a gear needs is the speed with a pair of 1:1, divided by the wanted speed.
  direct = RoadSpeed(brief, final_drive, Pair { driver: 1, driven: 1 })
  var pairs = List<Pair>()
  for speed in brief.speeds_kmh {
    exact = direct.divided_by(speed)
    ratio = Ratio { above: exact.above, below: exact.below }
    pairs.push(try OldModule.nearest_pair(brief.shafts, brief.min_teeth, ratio))
  }

  Design { final_drive, pairs }
}
