import ./demands { Demands, GearDemands }
import ./samples { pair, scooter }

// Judges a two-speed design whose pairs have all passed the old module's check.
fn fault_in(final_drive: Pair, first: Pair, second: Pair) -> Fault? {
  brief = Brief { ..scooter(), speeds_kmh: [30, 50], min_teeth: 14 }
  Design { final_drive, pairs: [first, second] }.fault(brief, [first, second])
}

test "a design that's at each limit is valid" {
  expect fault_in(pair(14, 42), pair(14, 39), pair(41, 14)) is none
}

test "the final drive must meet the minimum, and be within its ranges" {
  expect fault_in(pair(13, 36), pair(14, 40), pair(20, 34))
    == :bad_part(:final_drive(:too_few_teeth))
  expect fault_in(each(pair(18, 36), pair(15, 29)), pair(14, 40), pair(20, 34))
    == :bad_part(:final_drive(:out_of_range))
}

test "each pair must meet the minimum, and fit the shafts" {
  expect fault_in(pair(15, 36), pair(13, 41), pair(20, 34)) == :bad_part(:pair(0, :too_few_teeth))
  expect fault_in(pair(15, 36), pair(14, 40), pair(20, each(32, 36)))
    == :bad_part(:pair(1, :does_not_fit))
}

test "ratios must fall strictly" {
  expect fault_in(pair(15, 36), pair(20, 34), pair(20, each(34, 35))) == :no_faster_than_last(1)
}

test "of several faults, the one that's highest in the table is given" {
  expect fault_in(pair(13, 36), pair(13, 41), pair(20, 36))
    == :bad_part(:final_drive(:too_few_teeth))
  expect fault_in(pair(15, 36), pair(13, 41), pair(20, 36)) == :bad_part(:pair(0, :too_few_teeth))
}

test "a pair that the old module refuses doesn't fit" {
  design = Design { final_drive: pair(15, 36), pairs: [pair(20, 34)] }
  expect design.fault(Brief { ..scooter(), speeds_kmh: [30] }, [])
    == :bad_part(:pair(0, :does_not_fit))
}

// First gear gives exactly 35.1 km/h, and second gives 70.2. Neither pair is a hunting one.
fn fault_under(take demands: Demands, second: Pair = pair(27, 27)) -> Fault? {
  brief = Brief { ..scooter(), speeds_kmh: [30, 50], input_rpm: 2080, demands }
  design = Design { final_drive: pair(15, 36), pairs: [pair(18, 36), second] }
  design.fault(brief, design.pairs)
}

fn fault_in_second(entry: GearDemands) -> Fault? { fault_under(Demands { gears: [entry] }) }

test "a kept part has to have just those teeth, and not only their ratio" {
  expect fault_under(Demands { keep_final_drive: pair(15, 36) }) is none
  expect fault_under(Demands { keep_final_drive: pair(10, 24) }) == :not_kept_final_drive
  expect fault_in_second(GearDemands { gear: 2, keep: pair(27, 27) }) is none
  expect fault_in_second(GearDemands { gear: 2, keep: pair(26, 26) }) == :not_kept_pair(1)
}

test "the final drive and kept pairs are exempt from hunting" {
  demands = Demands { hunting: true, gears: [GearDemands { gear: 1, keep: pair(18, 36) }] }
  expect fault_under(demands, pair(27, 28)) is none
  expect fault_under(demands) == :shares_factor(1)
}

test "a speed limit includes its end" {
  expect fault_in_second(GearDemands { gear: 2, min_kmh: 70.2, max_kmh: 70.2 }) is none
  expect fault_in_second(GearDemands { gear: 2, min_kmh: 70.3 }) == :too_slow(1, 70.2, 70.3)
  expect fault_in_second(GearDemands { gear: 2, max_kmh: 70.1 }) == :too_fast(1, 70.2, 70.1)
}

test "a limit is on the exact speed, and not the printed one" {
  demands = Demands { gears: [GearDemands { gear: 2, min_kmh: 67.7 }] }
  expect fault_under(demands, pair(27, 28)) == :too_slow(1, 67.692, 67.7)
}

test "missed demands come after other faults: the kept final drive, and then each gear's in turn" {
  second = GearDemands { gear: 2, keep: pair(26, 27), min_kmh: 99 }
  demands = Demands {
    hunting: true,
    keep_final_drive: pair(14, 35),
    gears: [second, GearDemands { gear: 1, max_kmh: 30 }],
  }

  expect fault_under(demands, pair(27, 29)) == :bad_part(:pair(1, :does_not_fit))
  expect fault_under(demands) == :not_kept_final_drive
  expect fault_under(Demands { ..demands, keep_final_drive: none }) == :shares_factor(0)
  expect fault_under(Demands { gears: demands.gears }) == :too_fast(0, 35.1, 30)
  expect fault_in_second(second) == :not_kept_pair(1)
}
