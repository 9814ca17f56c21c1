// A slow, plain model that tries every design. It shares only its types with the real code.
import ./brief { Brief }
import ./demands { Demands, GearDemands }
import ./design { Design }
import ./teeth { Pair }

fn lowest_terms(pair: Pair) -> Pair {
  factor = pair.driver.gcd(pair.driven)
  Pair { driver: pair.driver / factor, driven: pair.driven / factor }
}

pub fn ratios_of(design: Design) -> Design {
  Design { final_drive: lowest_terms(design.final_drive), pairs: design.pairs.map(lowest_terms) }
}

pub fn ratio(pair: Pair) -> F64 { F64(pair.driven) / F64(pair.driver) }

fn fitting_pairs(brief: Brief) -> List<Pair> {
  shafts = brief.shafts
  var pairs = List<Pair>()
  for driver in brief.min_teeth..=99 {
    for driven in brief.min_teeth..=99 {
      centers = F64(shafts.module_mm.units * (driver + driven)) / 2.0
      if (centers - F64(shafts.spacing_mm.units)).abs() <= F64(shafts.tolerance_mm.units) {
        pairs.push(Pair { driver, driven })
      }
    }
  }

  pairs
}

// From the highest ratio to the lowest.
fn gear_ratios(brief: Brief) -> List<Pair> {
  Set.of(fitting_pairs(brief).map(lowest_terms)).keys().sorted_by(pair => -ratio(pair))
}

fn all_sprockets(brief: Brief) -> List<Pair> {
  var drives = List<Pair>()
  for driver in brief.final_drive.driver.from..=brief.final_drive.driver.to {
    for driven in brief.final_drive.driven.from..=brief.final_drive.driven.to {
      if min(driver, driven) >= brief.min_teeth { drives.push(Pair { driver, driven }) }
    }
  }

  drives
}

pub fn final_ratios(brief: Brief) -> List<Pair> {
  Set.of(all_sprockets(brief).map(lowest_terms)).keys()
}

// Every way to pick `count` of the items, in their order.
fn picks(items: [Pair], count: Int) -> List<List<Pair>> {
  if count == 0 { return [[]] }

  var all = List<List<Pair>>()
  for at, item in items {
    for rest in picks(items[..at], count - 1) { all.push(rest + [item]) }
  }

  all
}

// Squares the millionths by which `actual / wanted` misses 1.
fn squared_miss(actual: i128, wanted: i128) -> i128 {
  millionths = (actual * 1_000_000).div_round(wanted, :half_up) else panic("wanted isn't 0")
  (millionths - 1_000_000) * (millionths - 1_000_000)
}

pub fn model_score(brief: Brief, final_drive: Pair, pairs: [Pair]) -> i128 {
  var speeds: i128 = 0, steps: i128 = 0
  for gear, pair in pairs {
    wanted = brief.speeds_kmh[gear].units
    turns_an_hour = brief.input_rpm * 60 * pair.driver * final_drive.driver
    speeds += squared_miss(
      turns_an_hour * brief.wheel_circumference_mm,
      wanted * 100_000 * pair.driven * final_drive.driven,
    )

    if pairs.get(gear + 1) is some(next) {
      steps += squared_miss(
        next.driver * pair.driven * wanted,
        next.driven * pair.driver * brief.speeds_kmh[gear + 1].units,
      )
    }
  }

  100 * speeds + brief.step_weight.units * steps
}

// The score of every valid set of ratios that has one of the final drives, best first.
pub fn all_scores(brief: Brief, final_drives: [Pair]) -> List<i128> {
  var scores = List<i128>()
  for pairs in picks(gear_ratios(brief), brief.speeds_kmh.size) {
    for final_drive in final_drives { scores.push(model_score(brief, final_drive, pairs)) }
  }

  scores.sorted()
}

// The scores up to `limit`, best first. More gears only add to a score, so this can give up on a
// design part of the way through, which lets it cover a real gearbox.
pub fn scores_up_to(brief: Brief, limit: i128) -> List<i128> {
  ratios = gear_ratios(brief)
  var scores = List<i128>()
  for final_drive in final_ratios(brief) {
    var designs: List<List<Pair>> = [[]]
    for _ in brief.speeds_kmh {
      designs = designs
        .flat_map(
          lower => ratios.filter(next => can_follow(lower, next)).map(next => lower + [next])
        )
        .filter(pairs => model_score(brief, final_drive, pairs) <= limit)
    }

    scores.append(designs.map(pairs => model_score(brief, final_drive, pairs)))
  }

  scores.sorted()
}

fn can_follow(lower: [Pair], next: Pair) -> Bool { lower.all(pair => ratio(pair) > ratio(next)) }

// Here `gear` is counted from 1.
fn meets_gear_demands(brief: Brief, final_drive: Pair, gear: Int, pair: Pair) -> Bool {
  turns = brief.input_rpm * 60 * pair.driver * final_drive.driver
  tenths =
    F64(turns * brief.wheel_circumference_mm) / F64(100_000 * pair.driven * final_drive.driven)

  var is_exempt = not brief.demands.hunting
  for entry in brief.demands.gears.filter(entry => entry.gear == gear) {
    if entry.min_kmh is some(low) and tenths < F64(low.units) { return false }
    if entry.max_kmh is some(high) and tenths > F64(high.units) { return false }
    if entry.keep is some(kept) {
      if pair != kept { return false }
      is_exempt = true
    }
  }

  is_exempt or lowest_terms(pair) == pair
}

// Every design that meets the demands, with every choice of teeth.
pub fn demanded_designs(brief: Brief) -> List<Design> {
  fitting = fitting_pairs(brief)
  var designs = List<Design>()
  for final_drive in all_sprockets(brief) {
    if brief.demands.keep_final_drive is some(kept) and kept != final_drive { continue }

    var starts: List<List<Pair>> = [[]]
    for gear in 1..=brief.speeds_kmh.size {
      allowed = fitting.filter(pair => meets_gear_demands(brief, final_drive, gear, pair))
      starts = starts.flat_map(
        lower => allowed.filter(next => can_follow(lower, next)).map(next => lower + [next])
      )
    }

    designs.append(starts.map(pairs => Design { final_drive, pairs }))
  }

  designs
}

// One score for each set of ratios among the designs, best first.
pub fn scores_of(brief: Brief, designs: [Design]) -> List<i128> {
  Set.of(designs.map(ratios_of))
    .map(design => model_score(brief, design.final_drive, design.pairs))
    .sorted()
}

// The scores of the numbered designs: `count` that don't have a valid old design's ratios. If it
// beats them all, it has to lead them.
pub fn numbered_scores(brief: Brief, old_design: Design, count: Int) -> List<i128> {
  valid = demanded_designs(brief)
  if not valid.has(old_design) { return copy scores_of(brief, valid).first_items(count) }

  others = scores_of(brief, valid.filter(design => ratios_of(design) != ratios_of(old_design)))
  own = model_score(brief, old_design.final_drive, old_design.pairs)
  leader: List<i128> = if others.min() is some(best) and own < best { [own] } else { [] }
  leader + others.first_items(count)
}

// The brief without each of its demands in turn, under the name that the command gives that demand.
pub fn eased_briefs(brief: Brief) -> List<(Text, Brief)> {
  made = brief.demands
  var eased: List<(Text, Demands)> = [
    ("hunting", Demands { ..made, hunting: false }),
    ("keep_final_drive", Demands { ..made, keep_final_drive: none }),
  ]

  for entry in made.gears.sorted_by(entry => entry.gear) {
    others = made.gears.filter(other => other != entry)
    for (name, rest) in [
      ("keep", GearDemands { ..entry, keep: none }),
      ("min_kmh", GearDemands { ..entry, min_kmh: none }),
      ("max_kmh", GearDemands { ..entry, max_kmh: none }),
    ] {
      eased.push(("gear {entry.gear} {name}", Demands { ..made, gears: others + [rest] }))
    }
  }

  eased.map(((name, demands)) => (name, Brief { ..brief, demands }))
}

// Names the first kept part that no design could have, if there's one.
pub fn bad_kept_part(brief: Brief) -> Text? {
  if brief.demands.keep_final_drive is some(kept) and not all_sprockets(brief).has(kept) {
    return "the kept final drive"
  }

  for entry in brief.demands.gears.sorted_by(entry => entry.gear) {
    if entry.keep is some(kept) and not fitting_pairs(brief).has(kept) {
      return "gear {entry.gear}'s kept pair"
    }
  }

  none
}
