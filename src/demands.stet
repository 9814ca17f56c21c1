// What a designer may insist on. The score is only a preference, but a design that misses one of
// these isn't valid.
import ./brief { Speed }
import ./teeth { Pair }

pub data GearDemands {
  gear: Int,  // counted from 1, as the designer does
  keep: Pair? = none,
  min_kmh: Speed? = none,
  max_kmh: Speed? = none,
}

pub data Demands {
  hunting: Bool = false,  // a pair's two counts share no factor, unless it's kept
  keep_final_drive: Pair? = none,
  gears: List<GearDemands> = [],  // in any order
}

// Here `gear` is counted from 0, as it is in the rest of the program.
pub fn Demands.on(self, gear: Size) -> GearDemands {
  @gears.first_where(entry => entry.gear == gear + 1) else GearDemands { gear: gear + 1 }
}

// One thing that a designer could give up. Gears are counted from 0.
pub type Demand =
  | hunting
  | keep_final_drive
  | keep(gear: Size)
  | min_kmh(gear: Size)
  | max_kmh(gear: Size)

pub spec fn is_made(demands: Demands, gears: Int, demand: Demand) -> Bool {
  match demand {
    :hunting => demands.hunting
    :keep_final_drive => demands.keep_final_drive is not none
    :keep(gear) => gear < gears and demands.on(gear).keep is not none
    :min_kmh(gear) => gear < gears and demands.on(gear).min_kmh is not none
    :max_kmh(gear) => gear < gears and demands.on(gear).max_kmh is not none
  }
}

// Lists the demands that are made, from the lowest gear up.
pub fn Demands.listed(self, gears: Size) -> List<Demand> {
  claim every demand: Demand { result.has(demand) == is_made(self, gears, demand) }

  var listed = List<Demand>()
  if @hunting { listed.push(:hunting) }
  if @keep_final_drive is not none { listed.push(:keep_final_drive) }
  for gear in 0..gears {
    invariant every demand: Demand { listed.has(demand) == is_made(self, gear, demand) }

    entry = @on(gear)
    if entry.keep is not none { listed.push(:keep(gear)) }
    if entry.min_kmh is not none { listed.push(:min_kmh(gear)) }
    if entry.max_kmh is not none { listed.push(:max_kmh(gear)) }
  }

  listed
}

pub fn Demands.without(self, dropped: Demand) -> Demands {
  Demands {
    hunting: @hunting and dropped is not :hunting,
    keep_final_drive: if dropped is :keep_final_drive { none } else { @keep_final_drive },
    gears: @gears.map(entry => entry.without(dropped)),
  }
}

fn GearDemands.without(self, dropped: Demand) -> GearDemands {
  match dropped {
    :keep(gear) if @gear == gear + 1 => GearDemands { ..self, keep: none }
    :min_kmh(gear) if @gear == gear + 1 => GearDemands { ..self, min_kmh: none }
    :max_kmh(gear) if @gear == gear + 1 => GearDemands { ..self, max_kmh: none }
    else => self
  }
}

// Each holds the gear as the designer wrote it.
pub type Mistake = no_such_gear(Int) | listed_twice(Int) | min_above_max(Int)

pub Mistake is Shown {
  fn text(self) -> LogLine {
    match self {
      :no_such_gear(gear) => "\"demands.gears\": there's no gear {gear}"
      :listed_twice(gear) => "\"demands.gears\": gear {gear} is listed twice"
      :min_above_max(gear) => "\"demands.gears\": gear {gear}'s min_kmh is above its max_kmh"
    }
  }
}

// Fails with the first mistake, in the order of the entries.
pub fn Demands.check(self, gears: Size) {
  claim succeeds == every at, entry in @gears {
    1 <= entry.gear <= gears
      and (every earlier in 0..at { @gears[earlier].gear != entry.gear })
      and if entry.min_kmh is some(low) and entry.max_kmh is some(high) { low <= high }
  }

  for at, entry in @gears {
    gear = entry.gear
    if not (1 <= gear <= gears) { fail Mistake.no_such_gear(gear) }
    if @gears[..at].any(earlier => earlier.gear == gear) { fail Mistake.listed_twice(gear) }
    if entry.min_kmh is some(low) and entry.max_kmh is some(high) and low > high {
      fail Mistake.min_above_max(gear)
    }
  }
}
