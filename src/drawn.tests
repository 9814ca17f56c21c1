// Briefs for tests to draw at random. Each is small enough for the model to try all of its designs.
import ./brief { Brief, FinalDrive, Hundredths, Shafts, Speed, TeethRange, Tenths, Thousandths }
import ./demands { Demands, GearDemands }
import ./teeth { Pair }

pub type Few = Int where 0 <= it <= 3
pub type Gap = Int where 1 <= it <= 600

// A brief that's small enough to try every design of. Its speeds may be crowded or out of reach.
pub data SmallBrief {
  first_speed: Gap,
  gaps: (Gap?, Gap?, Gap?),
  spacing: Few,
  tolerance: Few,
  min_teeth: Few,
  drivers: (Few, Few),
  drivens: (Few, Few),
  weight: Few,
}

pub fn SmallBrief.brief(self) -> Brief {
  var speeds: List<Speed> = [Tenths.units(100 + @first_speed)]
  for gap in [@gaps.0, @gaps.1, @gaps.2] {
    if gap is some(tenths) { speeds.push(speeds[speeds.size - 1] + Tenths.units(tenths)) }
  }

  driver = TeethRange { from: 3 + @drivers.0, to: 3 + @drivers.0 + @drivers.1 }
  driven = TeethRange { from: 5 + @drivens.0, to: 5 + @drivens.0 + @drivens.1 }
  Brief {
    speeds_kmh: speeds,
    input_rpm: 1500,
    wheel_circumference_mm: 1000,
    shafts: Shafts {
      spacing_mm: Thousandths.units(9000 + 500 * @spacing),
      module_mm: 2,
      tolerance_mm: Thousandths.units(500 * @tolerance),
    },
    min_teeth: 2 + @min_teeth,
    final_drive: FinalDrive {
      driver,
      driven,
      current: Pair { driver: driver.to, driven: driven.to },
    },
    step_weight: Hundredths.units([0, 25, 100, 10_000][@weight]),
  }
}

pub type LongGaps = List<Gap> where 4 <= it.size <= 7

// A brief with five to eight gears. It has 7 to 12 ratios, so that every design can be tried.
pub data LongBrief {
  first_speed: Gap,
  gaps: LongGaps,
  spacing: Few,
  spare_teeth: Bool,
  weight: Few,
}

pub fn LongBrief.brief(self) -> Brief {
  var speeds: List<Speed> = [Tenths.units(100 + @first_speed)]
  for tenths in @gaps { speeds.push(speeds[speeds.size - 1] + Tenths.units(tenths)) }

  Brief {
    speeds_kmh: speeds,
    input_rpm: 1500,
    wheel_circumference_mm: 1000,
    shafts: Shafts { spacing_mm: Thousandths.units(14_000 + 1000 * @spacing), module_mm: 2 },
    min_teeth: if @spare_teeth { 3 } else { 4 },
    final_drive: FinalDrive {
      driver: TeethRange { from: 4, to: 5 },
      driven: TeethRange { from: 6, to: 7 },
      current: Pair { driver: 5, driven: 7 },
    },
    step_weight: Hundredths.units([0, 25, 100, 10_000][@weight]),
  }
}

// A limit is so many tenths of the wanted speed, so the wanted one may be outside it.
pub type Share = Int where 5 <= it <= 20

pub type GearDraw =
  | nothing
  | keep(Few, Few)
  | at_least(Share)
  | at_most(Share)
  | within(Share, Few)
  | all_three(Few, Share)

// A small brief with demands. Its kept parts are usually valid, but not always.
pub data DemandingBrief {
  small: SmallBrief,
  hunting: Bool,
  keep_final_drive: (Few, Few)?,
  gears: (GearDraw, GearDraw, GearDraw, GearDraw),
}

pub fn DemandingBrief.brief(self) -> Brief {
  plain = @small.brief()
  draws = [@gears.0, @gears.1, @gears.2, @gears.3]
  ranges = plain.final_drive
  Brief {
    ..plain,
    demands: Demands {
      hunting: @hunting,
      keep_final_drive: @keep_final_drive.map(((driver, driven)) => Pair {
        driver: ranges.driver.to - driver / 2,
        driven: ranges.driven.to - driven / 2,
      }),
      gears: List
        .filled_by(plain.speeds_kmh.size, gear => draws[gear].entry(plain, gear))
        .reversed(),
    },
  }
}

fn GearDraw.entry(self, brief: Brief, gear: Size) -> GearDemands {
  wanted = brief.speeds_kmh[gear]
  entry = GearDemands { gear: gear + 1 }
  match self {
    :nothing => entry
    :keep(driver, spare) => GearDemands {
      ..entry,
      keep: kept_pair(brief, gear + driver, spare / 3),
    }
    :at_least(share) => GearDemands { ..entry, min_kmh: share_of(wanted, share) }
    :at_most(share) => GearDemands { ..entry, max_kmh: share_of(wanted, share) }
    :within(share, more) => GearDemands {
      ..entry,
      min_kmh: share_of(wanted, share),
      max_kmh: share_of(wanted, share + more),
    }
    :all_three(driver, share) => GearDemands {
      ..entry,
      keep: kept_pair(brief, gear + driver, 0),
      min_kmh: share_of(wanted, share),
      max_kmh: share_of(wanted, 2 * share),
    }
  }
}

fn kept_pair(brief: Brief, place: Int, spare_teeth: Int) -> Pair {
  Pair { driver: 2 + place, driven: brief.shafts.spacing_mm.units / 1000 + spare_teeth - 2 - place }
}

fn share_of(wanted: Speed, tenths: Int) -> Speed { Tenths.units(wanted.units * tenths / 10) }
