import ./samples { pair, scooter }

// Judges a two-speed design whose pairs have all passed the old module's check.
fn fault_in(final_drive: Pair, first: Pair, second: Pair) -> Fault? {
  brief = Brief { ..scooter(), speeds_kmh: [30, 50], min_teeth: 14 }
  Design { final_drive, pairs: [first, second] }.fault(brief, [first, second])
}

test "a design that's at each limit is valid" {
  expect fault_in(pair(14, 42), pair(14, 39), pair(41, 14)) is none
}

test "the final drive must meet the minimum, and be within its ranges" {
  expect fault_in(pair(13, 36), pair(14, 40), pair(20, 34)) == :small_sprocket
  expect fault_in(each(pair(18, 36), pair(15, 29)), pair(14, 40), pair(20, 34))
    == :sprocket_out_of_range
}

test "each pair must meet the minimum, and fit the shafts" {
  expect fault_in(pair(15, 36), pair(13, 41), pair(20, 34)) == :too_few_teeth(0)
  expect fault_in(pair(15, 36), pair(14, 40), pair(20, each(32, 36))) == :does_not_fit(1)
}

test "ratios must fall strictly" {
  expect fault_in(pair(15, 36), pair(20, 34), pair(20, each(34, 35))) == :no_faster_than_last(1)
}

test "of several faults, the one that's highest in the table is given" {
  expect fault_in(pair(13, 36), pair(13, 41), pair(20, 36)) == :small_sprocket
  expect fault_in(pair(15, 36), pair(13, 41), pair(20, 36)) == :too_few_teeth(0)
}

test "a pair that the old module refuses doesn't fit" {
  design = Design { final_drive: pair(15, 36), pairs: [pair(20, 34)] }
  expect design.fault(Brief { ..scooter(), speeds_kmh: [30] }, []) == :does_not_fit(0)
}
