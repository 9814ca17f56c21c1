import ./comparison { compare }
import ./samples { scooter }

fn lines_for(brief: Brief) -> List<Text> {
  text(brief, compare(brief, 1)).lines().map(line => line.words().list().join(" "))
}

test "an old design that isn't valid is marked, with the reason" {
  lines = lines_for(Brief { ..scooter(), speeds_kmh: [30, 87.5, 88] })
  expect lines[0] == "Wanted Old (not valid) Design 1"
  expect lines.last() == "The old design isn't valid: gear 3 is no faster than gear 2."
}

test "it says when the old design is among the best" {
  expect lines_for(Brief { ..scooter(), speeds_kmh: [35.1], input_rpm: 1040 }) == [
    "Wanted Old Design 1",
    "Teeth (ratio)",
    "Final drive 15:36 (2.400) 15:36 (2.400)",
    "Gear 1 27:27 (1.000) 27:27 (1.000)",
    "Speed in km/h",
    "Gear 1 35.1 35.1 (+0.00%) 35.1 (+0.00%)",
    "Score 0.0000 0.0000",
    "",
    "Design 1 is the old design.",
  ]
}

test "without an old design, there's no column for it" {
  report = text(scooter(), Comparison { ..compare(scooter(), 1), old_design: none })
  expect not report.lines()[0].contains("Old")
  expect report.ends_with("\nThe old module found no design.\n")
}

test "misses and scores are rounded to the nearest" {
  expect percent(-1249) == "-0.12%" and percent(1250) == "+0.13%" and percent(-1) == "-0.00%"
  expect points(499_999) == "0.0000" and points(500_000) == "0.0001"
  expect points(i128(one_point) * Int.max_value()) == "{Int.max_value()}.0000"
}
