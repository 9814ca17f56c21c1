import ./comparison { compare }
import ./drawn { LongBrief }
import ./model { ratio }
import ./samples { pair, scooter }
import ./shortlist { Count }

fn lines_for(brief: Brief, count: Count = 1) -> List<Text> {
  text(brief, compare(brief, count)).lines().map(line => line.words().list().join(" "))
}

test "an old design that isn't valid is marked, with the reason" {
  lines = lines_for(Brief { ..scooter(), speeds_kmh: [30, 87.5, 88] })
  expect lines[0] == "Wanted Old (not valid) Design 1"
  expect lines.last() == "The old design isn't valid: gear 3 is no faster than gear 2."
}

test "an old design that ties for the lead isn't repeated" {
  expect lines_for(Brief { ..scooter(), speeds_kmh: [35.1], input_rpm: 1040 }) == [
    "Wanted Old Design 1",
    "Teeth (ratio)",
    "Final drive 15:36 (2.400) 13:39 (3.000)",
    "Gear 1 27:27 (1.000) 30:24 (0.800)",
    "Speed in km/h",
    "Gear 1 35.1 35.1 (+0.00%) 35.1 (+0.00%)",
    "Score 0.0000 0.0000",
  ]
}

test "an old design that beats every other still leads, ahead of as many as were asked for" {
  lines = lines_for(Brief { ..scooter(), speeds_kmh: [30, 49, 65, 88] }, 2)
  expect lines[0] == "Wanted Old = Design 1 Design 2 Design 3"
  expect lines.last_items(3) == ["Score 0.3713 1.4866 1.8175", "", "Design 1 is the old design."]
}

test "a line says that the old design leads, and is left out if it doesn't" {
  compared = compare(scooter(), 4)
  :valid(entry) = compared.old_design else panic("the old design is valid, and beaten")
  expect text(scooter(), Comparison { ..compared, old_design: :leading(entry) })
    .ends_with("\n\nDesign 1 is the old design.\n")
  expect not text(scooter(), compared).contains("is the old design")
}

// The old design is the third best here.
test "an old design that others beat gives its place to the next, and has no line" {
  brief = Brief { ..scooter(), speeds_kmh: [30, 88] }
  expect lines_for(brief, 2).last() == "Score 0.1219 0.0533 0.0987"
  expect lines_for(brief, 3).last() == "Score 0.1219 0.0533 0.0987 0.4283"
  expect lines_for(brief, 8).last()?.starts_with("Score 0.1219 0.0533 0.0987 0.4283 ") == true
}

test "without an old design, there's no column for it" {
  report = text(scooter(), Comparison { ..compare(scooter(), 1), old_design: :missing })
  expect not report.lines()[0].contains("Old")
  expect report.ends_with("\nThe old module found no design.\n")
}

test "the best score without the demands follows the old design's line, or else a blank one" {
  compared = Comparison { ..compare(scooter(), 1), score_without_demands: 15_000_000_000 }
  price = "Without the demands, the best score is 1.5000.\n"
  expect text(scooter(), compared).ends_with("1.7435\n\n{price}")
  expect text(scooter(), Comparison { ..compared, old_design: :missing })
    .ends_with("\n\nThe old module found no design.\n{price}")
}

test "speeds and ratios are rounded to the nearest, and a half goes up" {
  expect factor(17, 16) == "1.063" and factor(1, 3) == "0.333" and factor(2, 3) == "0.667"

  // 175 turns of a 1 m wheel in a minute are 10.5 km/h, and half of that is 5.25.
  brief = Brief { ..scooter(), speeds_kmh: [5], input_rpm: 175, wheel_circumference_mm: 1000 }
  design = Design { final_drive: pair(1, 1), pairs: [pair(1, 2)] }
  expect speed_cell(brief, design, 0) == "5.3 (+5.00%)"
}

test "misses and scores are rounded to the nearest" {
  expect miss(998_751, 1_000_000) == "-0.12%" and miss(1_001_250, 1_000_000) == "+0.13%"
  expect miss(999_999, 1_000_000) == "-0.00%" and miss(7, 7) == "+0.00%"
  expect points(499_999) == "0.0000" and points(500_000) == "0.0001"
  expect points(i128(one_point) * Int.max_value()) == "{Int.max_value()}.0000"
}

test "a miss just under a half of its last place isn't rounded up" {
  brief = Brief { ..scooter(), speeds_kmh: [105], input_rpm: 1500, wheel_circumference_mm: 1000 }
  slow = Design { final_drive: pair(16, 28), pairs: [pair(36, 21)] }
  expect speed_cell(brief, slow, 0) == "88.2 (-16.03%)"  // It's 16.03498% under.

  wide = Design { final_drive: pair(15, 36), pairs: [pair(24, 33), pair(30, 27)] }
  expect step_cell(Brief { ..brief, speeds_kmh: [80, 95] }, wide, 0)
    == "1.528 (+28.65%)"  // It's 28.65497% over.
}

// The numbers in the row that has this label, where a cell such as `15:36 (2.400)` has three.
fn numbers_in(lines: [Text], heading: Str, label: Str) -> List<F64> {
  start = lines.find(heading) else panic("the table has this heading")
  line =
    lines[start..].first_where(line => line.starts_with("{label} ")) else panic("it has this row")
  line.trim_prefix(label).replace(":", " ").words().map(word => {
    word.trim_chars(ascii_set("(+%)")).to_float() else panic("a cell only has numbers")
  })
}

// `unit` is the last place that's printed. The rest of the room is for the floats' own error.
fn expect_rounded(printed: F64, exact: F64, unit: F64) {
  expect (printed - exact).abs() <= 0.5 * unit + 1e-13 * (100.0 + exact.abs())
}

test "every cell agrees with its column's teeth, worked out in floats" (long: LongBrief) {
  brief = long.brief()
  compared = compare(brief, 4) catch _ { return }
  (_, old_design) = old_part(compared.old_design).column else panic("a pair fits")
  lines = lines_for(brief, 4)
  wanted = brief.speeds_kmh.map(speed => F64(speed.units) / 10.0)
  direct = F64(brief.input_rpm * 60 * brief.wheel_circumference_mm) / 1e6

  for column, entry in [old_design] + compared.designs {
    pairs = entry.design.pairs
    speeds = pairs.map(teeth => direct / ratio(teeth) / ratio(entry.design.final_drive))
    for gear, teeth in pairs {
      shown = numbers_in(lines, "Teeth (ratio)", "Gear {gear + 1}")
      expect shown[3 * column] == F64(teeth.driver) and shown[3 * column + 1] == F64(teeth.driven)
      expect_rounded(shown[3 * column + 2], ratio(teeth), 0.001)
      speed_row = numbers_in(lines, "Speed in km/h", "Gear {gear + 1}")
      expect_row(speed_row, column, wanted[gear], speeds[gear], 0.1)
      if gear > 0 {
        step_row = numbers_in(lines, "Step", "{gear} to {gear + 1}")
        expect_row(
          step_row,
          column,
          wanted[gear] / wanted[gear - 1],
          speeds[gear] / speeds[gear - 1],
          0.001,
        )
      }
    }

    expect_rounded(numbers_in(lines, "Step", "Score")[column], F64(entry.score) / 1e10, 0.0001)
  }
}

// A row has what's wanted, and then each column's value and its miss.
fn expect_row(numbers: [F64], column: Int, wanted: F64, actual: F64, unit: F64) {
  expect_rounded(numbers[0], wanted, unit)
  expect_rounded(numbers[1 + 2 * column], actual, unit)
  expect_rounded(numbers[2 + 2 * column], 100.0 * (actual / wanted - 1.0), 0.01)
}
