test "equal fractions are the same ratio" {
  small = Pair { driver: 14, driven: 42 }
  large = Pair { driver: 15, driven: 45 }
  expect small.has_same_ratio(large)
  expect not small.has_higher_ratio(large) and not large.has_higher_ratio(small)
}

test "ratios that differ by a millionth are told apart" {
  higher = Pair { driver: 997, driven: 998 }
  lower = Pair { driver: 998, driven: 999 }
  expect higher.has_higher_ratio(lower) and not lower.has_higher_ratio(higher)
  expect not higher.has_same_ratio(lower)
}

test "the minimum applies to both gears, and may be met exactly" {
  expect Pair { driver: 12, driven: 12 }.meets(12)
  expect not Pair { driver: 11, driven: 40 }.meets(12)
  expect not Pair { driver: 40, driven: 11 }.meets(12)
}
