// Runs the real main on a simulated machine. The example, the options and mistakes in the brief are
// tested here, and the rest of what the command prints is tested in src/command/.
import json
import server/scenarios { CommandResult, run_command }
import ./demands { Demands, GearDemands }
import ./samples { scooter, scooter_json }

// Runs the command on a machine where brief.json holds `source`.
fn run_on_text(source: Str, arguments: Str = "brief.json") -> CommandResult {
  var outcome = CommandResult {}
  scenarios.run(main, autostart: false, files: [("brief.json", source)], () => {
    outcome = run_command(arguments)
  })

  outcome
}

pub fn run_on(wanted: Brief, options: Str = "") -> CommandResult {
  run_on_text(json.encode(wanted), "{options} brief.json")
}

// What's printed by a run that has to succeed.
pub fn table_for(wanted: Brief, count: Int) -> Text {
  outcome = run_on(wanted, "-n {count}")
  expect outcome.exit_code == 0 and outcome.stderr == ""
  outcome.stdout
}

test "the new designs are printed beside the old one" with scenarios {
  table_text = """
                   Wanted             Old        Design 1        Design 2
    Teeth (ratio)
      Final drive           15:36 (2.400)   13:36 (2.769)   17:39 (2.294)
      Gear 1                14:41 (2.929)   15:38 (2.533)   13:40 (3.077)
      Gear 2                19:35 (1.842)   21:34 (1.619)   18:35 (1.944)
      Gear 3                23:31 (1.348)   25:29 (1.160)   23:32 (1.391)
      Gear 4                27:27 (1.000)   29:25 (0.862)   26:27 (1.038)
    Speed in km/h
      Gear 1         30.0   30.0 (-0.12%)   30.0 (+0.07%)   29.8 (-0.55%)
      Gear 2         47.0   47.6 (+1.35%)   47.0 (-0.06%)   47.2 (+0.45%)
      Gear 3         66.0   65.1 (-1.36%)   65.6 (-0.67%)   66.0 (-0.03%)
      Gear 4         88.0   87.8 (-0.28%)   88.2 (+0.25%)   88.4 (+0.45%)
    Step
      1 to 2        1.567  1.590 (+1.48%)  1.565 (-0.13%)  1.582 (+1.01%)
      2 to 3        1.404  1.367 (-2.67%)  1.396 (-0.61%)  1.398 (-0.48%)
      3 to 4        1.333  1.348 (+1.09%)  1.346 (+0.92%)  1.340 (+0.48%)
    Score                         14.2690          1.7435          2.1831
    """

  expect run_on_text(scooter_json, "-n 2 brief.json") == CommandResult { stdout: "{table_text}\n" }
}

test "a large step_weight favors designs with the wanted steps" with scenarios {
  wanted = Brief { ..scooter(), speeds_kmh: [28, 41, 55, 70, 84], step_weight: 10 }
  expected = """
                   Wanted             Old        Design 1        Design 2
    Teeth (ratio)
      Final drive           15:36 (2.400)   14:38 (2.714)   13:35 (2.692)
      Gear 1                13:41 (3.154)   14:39 (2.786)   14:39 (2.786)
      Gear 2                17:36 (2.118)   19:36 (1.895)   19:36 (1.895)
      Gear 3                21:34 (1.619)   22:31 (1.409)   22:31 (1.409)
      Gear 4                24:30 (1.250)   26:29 (1.115)   26:29 (1.115)
      Gear 5                26:27 (1.038)   28:26 (0.929)   28:26 (0.929)
    Speed in km/h
      Gear 1         28.0   27.8 (-0.63%)   27.9 (-0.53%)   28.1 (+0.29%)
      Gear 2         41.0   41.4 (+1.07%)   41.0 (-0.12%)   41.3 (+0.69%)
      Gear 3         55.0   54.2 (-1.46%)   55.1 (+0.12%)   55.5 (+0.93%)
      Gear 4         70.0   70.2 (+0.29%)   69.6 (-0.62%)   70.1 (+0.19%)
      Gear 5         84.0   84.5 (+0.60%)   83.6 (-0.53%)   84.2 (+0.29%)
    Step
      1 to 2        1.464  1.489 (+1.71%)  1.470 (+0.41%)  1.470 (+0.41%)
      2 to 3        1.341  1.308 (-2.50%)  1.345 (+0.24%)  1.345 (+0.24%)
      3 to 4        1.273  1.295 (+1.77%)  1.263 (-0.74%)  1.263 (-0.74%)
      4 to 5        1.200  1.204 (+0.31%)  1.201 (+0.10%)  1.201 (+0.10%)
    Score                        127.9327          8.7463          9.3233
    """

  expect table_for(wanted, 2) == "{expected}\n"
}

test "three designs are printed unless more or fewer are asked for" with scenarios {
  expect run_on(scooter()).stdout.lines()[0].ends_with("Design 3")
  expect run_on(scooter(), "-n 0").exit_code == 2
}

test "a missing brief is reported" with scenarios {
  expect run_on_text("", "other.json")
    == CommandResult { exit_code: 2, stderr: "teeth: \"other.json\": no such file or folder\n" }
}

test "a mistake in the brief is reported with its place" with scenarios {
  source = scooter_json.replace(`"input_rpm": 2600`, `"input_rpm": 0`)
  expect run_on_text(source) == CommandResult {
    exit_code: 2,
    stderr: "teeth: brief.json: \"input_rpm\": must be 1 to 30000\n",
  }
}

test "a mistake in the demands is reported with its gear" with scenarios {
  gears: List<GearDemands> = [
    GearDemands { gear: 4, min_kmh: 85 },
    GearDemands { gear: 4, max_kmh: 88 },
  ]
  expect run_on(Brief { ..scooter(), demands: Demands { gears } }) == CommandResult {
    exit_code: 2,
    stderr: "teeth: brief.json: \"demands.gears\": gear 4 is listed twice\n",
  }
}
