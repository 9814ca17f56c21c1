import ./demands { GearDemands }
import ./samples { demanding, demanding_json, pair, scooter, scooter_json }

fn refusal_in(source: Str) -> Text {
  _ = parse(source) catch e { return "{e}" }
  "accepted"
}

// Returns the message for the example, once `from` is replaced by `to`.
fn refusal(from: Str, to: Str) -> Text { refusal_in(scooter_json.replace(from, to)) }

test "the example is read" {
  brief = scooter()
  expect brief.speeds_kmh == [30, 47, 66, 88]
  expect brief.shafts == Shafts { spacing_mm: 54, module_mm: 2, tolerance_mm: 1 }
  expect brief.final_drive.current == Pair { driver: 15, driven: 36 }
  expect brief.step_weight == 1
}

test "speeds must rise strictly" {
  expect refusal("30, 47, 66, 88", each("", "30, 30", "30, 66, 47"))
    == `"speeds_kmh": must rise strictly, and have at least one speed`
  expect refusal("30, 47, 66, 88", each("30", "30, 30.1")) == "accepted"
}

test "a number that's out of range or too precise is refused by name" {
  expect refusal("[30,", each("[0,", "[-30,", "[30.01,")).starts_with(`"speeds_kmh[0]"`)
  expect refusal("2600", each("0", "30001", "1e99")).starts_with(`"input_rpm"`)
  expect refusal(`"module_mm": 2`, `"module_mm": 0`).starts_with(`"shafts.module_mm"`)
  expect refusal(`"min_teeth": 13`, `"min_teeth": 0`).starts_with(`"min_teeth"`)
}

test "each number may reach the ends of its range, and no further" {
  expect refusal("30, 47, 66, 88", "1, 1000") == "accepted"
  expect refusal("30, 47, 66, 88", each("0.9", "1000.1")).starts_with(`"speeds_kmh[0]"`)
  expect refusal("2600", each("1", "30000")) == "accepted"
  expect refusal("1350", each("1", "5000")) == "accepted"
  expect refusal("1350", each("0", "5001")).starts_with(`"wheel_circumference_mm"`)
}

fn refusal_of_weight(weight: Str) -> Text {
  refusal(`"min_teeth"`, "\"step_weight\": {weight}, \"min_teeth\"")
}

test "a step's weight is from 0 to 100" {
  expect refusal_of_weight(each("0", "100")) == "accepted"
  expect refusal_of_weight(each("-0.01", "100.01")).starts_with(`"step_weight"`)
}

test "without a tolerance, a pair has to fit exactly" {
  expect parse(scooter_json.replace(`, "tolerance_mm": 1`, "")).shafts.tolerance_mm == 0
}

test "shafts that make no sense are refused" {
  expect refusal(`"tolerance_mm": 1`, `"tolerance_mm": 2`) == "accepted"
  expect refusal(`"tolerance_mm": 1`, `"tolerance_mm": 2.001`).contains("more than the module")
  expect refusal("54", "999") == "accepted"
  expect refusal("54", "1000").contains("over 999 teeth")
}

// With the tolerance of 1, a pair has up to 1,000 teeth, so its larger gear has up to 999.
test "shafts with room for a gear of just 999 teeth are accepted" {
  expect refusal("54", each("999.001", "999.5", "999.999")) == "accepted"
}

type ModuleUnits = Int where 1 <= it <= 15_000
type Eighths = Int where 0 <= it <= 8
type Nudge = Int where -1 <= it <= 1

// The shafts reach from where 1:999 meshes to where 1:1001 does, give or take a micrometer.
test "shafts are refused exactly when a gear of 1,000 teeth has room" (
  module: ModuleUnits,
  tolerance_eighths: Eighths,
  reach_eighths: Eighths,
  nudge: Nudge,
) {
  tolerance = module * tolerance_eighths / 8
  reach = 500 * module + module * reach_eighths / 8 + nudge
  source = scooter_json
    .replace(`"module_mm": 2`, "\"module_mm\": {Thousandths.units(module)}")
    .replace(`"tolerance_mm": 1`, "\"tolerance_mm\": {Thousandths.units(tolerance)}")
    .replace(`"spacing_mm": 54`, "\"spacing_mm\": {Thousandths.units(reach - tolerance)}")
  outcome = refusal_in(source)

  // The pitch diameters of 1:1000 add up to twice the distance between its centers.
  if module + 1000 * module <= 2 * reach {
    expect outcome == `"shafts": there's room for a gear of over 999 teeth`
  } else {
    expect outcome == "accepted"
  }
}

test "the final drive's ranges must be in order, and hold the current one" {
  expect refusal(`"to": 17`, `"to": 12`).contains("from can't be above to")
  expect refusal(`"driver": 15`, each(`"driver": 12`, `"driver": 18`)).contains("within the ranges")
  expect refusal(`"driven": 36`, each(`"driven": 29`, `"driven": 43`)).contains("within the ranges")
}

test "a misspelled name doesn't leave a default in force" {
  expect refusal("tolerance_mm", "tolerence_mm").contains("tolerence_mm")
}

test "demands are read, and each of them is optional" {
  expect demanding(each(`{}`, `{"hunting": false, "gears": []}`, `{"keep_final_drive": null}`))
    == scooter()

  source = `{"hunting": true, "keep_final_drive": {"driver": 14, "driven": 35}, "gears": [`
    + `{"gear": 4, "min_kmh": 85, "max_kmh": 88.5}, {"gear": 2},`
    + `{"gear": 1, "keep": {"driver": 14, "driven": 41}}]}`
  expect demanding(source).demands == Demands {
    hunting: true,
    keep_final_drive: pair(14, 35),
    gears: [
      GearDemands { gear: 4, min_kmh: 85, max_kmh: 88.5 },
      GearDemands { gear: 2 },
      GearDemands { gear: 1, keep: pair(14, 41) },
    ],
  }
}

fn refusal_of_gears(entries: Str) -> Text {
  refusal_in(demanding_json("\{\"gears\": [{entries}]}"))
}

test "a demand on a gear that doesn't exist is refused, with its number" {
  gear = each(-1, 0, 5, Int.max_value(), Int.min_value())
  expect refusal_of_gears("\{\"gear\": {gear}}") == "\"demands.gears\": there's no gear {gear}"
}

test "a gear can't be listed twice" {
  expect refusal_of_gears(`{"gear": 4, "min_kmh": 85}, {"gear": 1}, {"gear": 4}`)
    == `"demands.gears": gear 4 is listed twice`
}

test "a gear's minimum can't be above its maximum" {
  expect refusal_of_gears(`{"gear": 3, "min_kmh": 60, "max_kmh": 60}`) == "accepted"
  expect refusal_of_gears(`{"gear": 3, "min_kmh": 60.1, "max_kmh": 60}`)
    == `"demands.gears": gear 3's min_kmh is above its max_kmh`
}

test "a speed limit has the range and the precision of a wanted speed" {
  expect refusal_of_gears(`{"gear": 1, "min_kmh": 1, "max_kmh": 1000}`) == "accepted"
  name = each("min_kmh", "max_kmh")
  expect refusal_of_gears("\{\"gear\": 1, \"{name}\": {each("0.9", "1000.1", "30.01")}}")
    .starts_with("\"demands.gears[0].{name}\"")
}

test "a misspelled demand is refused, and so is an entry with no gear" {
  expect refusal_in(demanding_json(`{"huntng": true}`)).contains("huntng")
  expect refusal_of_gears(`{"gear": 1, "max_kph": 30}`).contains("max_kph")
  expect refusal_of_gears(`{"gear": 1, "keep": {"driver": 14, "driven": 41, "idler": 9}}`)
    .starts_with(`"demands.gears[0].keep"`)
  expect refusal_of_gears(`{"max_kmh": 30}`).starts_with(`"demands.gears[0]`)
}
