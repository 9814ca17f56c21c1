// Where the old design stands in the table: not valid, beaten, tied, leading or alone.
import server/scenarios
import ../brief { Brief, FinalDrive, Shafts, Speed, TeethRange, Tenths }
import ../demands { Demands, GearDemands }
import ../drawn { Few }
import ../main { run_on, table_for }
import ../model { model_score, ratios_of }
import ../samples { kept, pair, scooter }
import ./printed { printed_designs, printed_scores }

// The example, with its old design kept but for third gear, whose speed has these limits.
fn only_third_gear_free(min_kmh: Speed, max_kmh: Speed) -> Brief {
  demands = Demands {
    keep_final_drive: pair(15, 36),
    gears: [
      kept(1, pair(14, 41)),
      kept(2, pair(19, 35)),
      GearDemands { gear: 3, min_kmh, max_kmh },
      kept(4, pair(27, 27)),
    ],
  }

  Brief { ..scooter(), demands }
}

test "an old design that isn't valid may score lower than the leading one" with scenarios {
  wanted = Brief { ..scooter(), speeds_kmh: [30, 87.5, 88] }
  expected = """
                   Wanted  Old (not valid)        Design 1
    Teeth (ratio)
      Final drive            15:36 (2.400)   13:35 (2.692)
      Gear 1                 14:41 (2.929)   15:39 (2.600)
      Gear 2                 27:27 (1.000)   29:26 (0.897)
      Gear 3                 27:27 (1.000)   28:25 (0.893)
    Speed in km/h
      Gear 1         30.0    30.0 (-0.12%)   30.1 (+0.29%)
      Gear 2         87.5    87.8 (+0.29%)   87.2 (-0.29%)
      Gear 3         88.0    87.8 (-0.28%)   87.6 (-0.44%)
    Step
      1 to 2        2.917   2.929 (+0.41%)  2.900 (-0.57%)
      2 to 3        1.006   1.000 (-0.57%)  1.004 (-0.16%)
    Score                           0.6667          0.7120

    The old design isn't valid: gear 3 is no faster than gear 2.
    """

  expect table_for(wanted, 1) == "{expected}\n"
}

test "the old design keeps a final drive that's under the minimum" with scenarios {
  wanted = Brief { ..scooter(), min_teeth: 16 }
  expected = """
                   Wanted  Old (not valid)        Design 1
    Teeth (ratio)
      Final drive            15:36 (2.400)   16:42 (2.625)
      Gear 1                 16:39 (2.438)   16:39 (2.438)
      Gear 2                 19:35 (1.842)   20:33 (1.650)
      Gear 3                 23:31 (1.348)   25:30 (1.200)
      Gear 4                 27:27 (1.000)   29:26 (0.897)
    Speed in km/h
      Gear 1         30.0   36.0 (+20.00%)   32.9 (+9.71%)
      Gear 2         47.0    47.6 (+1.35%)   48.6 (+3.45%)
      Gear 3         66.0    65.1 (-1.36%)   66.9 (+1.30%)
      Gear 4         88.0    87.8 (-0.28%)   89.5 (+1.69%)
    Step
      1 to 2        1.567  1.323 (-15.54%)  1.477 (-5.71%)
      2 to 3        1.404   1.367 (-2.67%)  1.375 (-2.08%)
      3 to 4        1.333   1.348 (+1.09%)  1.338 (+0.38%)
    Score                         653.5507        147.8812

    The old design isn't valid: a sprocket of its final drive has too few teeth.
    """

  expect table_for(wanted, 1) == "{expected}\n"
}

test "there are designs even if the current final drive is under the minimum" with scenarios {
  outcome = run_on(Brief { ..scooter(), min_teeth: 16 })
  expect outcome.exit_code == 0
  expect outcome.stdout.lines()[0].ends_with("Design 3")
  expect outcome.stdout.lines().last()
    == "The old design isn't valid: a sprocket of its final drive has too few teeth."
}

test "an old design that isn't valid has no repeats" with scenarios {
  wanted = Brief {
    ..scooter(),
    final_drive: FinalDrive { ..scooter().final_drive, current: pair(16, 40) },
    demands: Demands { keep_final_drive: pair(14, 35) },
  }

  expected = """
                   Wanted  Old (not valid)        Design 1        Design 2        Design 3
    Teeth (ratio)
      Final drive            16:40 (2.500)   14:35 (2.500)   14:35 (2.500)   14:35 (2.500)
      Gear 1                 14:39 (2.786)   14:39 (2.786)   14:39 (2.786)   14:40 (2.857)
      Gear 2                 19:34 (1.789)   19:34 (1.789)   19:34 (1.789)   19:34 (1.789)
      Gear 3                 24:31 (1.292)   24:31 (1.292)   24:31 (1.292)   24:31 (1.292)
      Gear 4                 27:26 (0.963)   27:26 (0.963)   28:27 (0.964)   27:26 (0.963)
    Speed in km/h
      Gear 1         30.0    30.2 (+0.80%)   30.2 (+0.80%)   30.2 (+0.80%)   29.5 (-1.72%)
      Gear 2         47.0    47.1 (+0.16%)   47.1 (+0.16%)   47.1 (+0.16%)   47.1 (+0.16%)
      Gear 3         66.0    65.2 (-1.18%)   65.2 (-1.18%)   65.2 (-1.18%)   65.2 (-1.18%)
      Gear 4         88.0    87.5 (-0.59%)   87.5 (-0.59%)   87.4 (-0.73%)   87.5 (-0.59%)
    Step
      1 to 2        1.567   1.557 (-0.63%)  1.557 (-0.63%)  1.557 (-0.63%)  1.597 (+1.91%)
      2 to 3        1.404   1.385 (-1.34%)  1.385 (-1.34%)  1.385 (-1.34%)  1.385 (-1.34%)
      3 to 4        1.333   1.341 (+0.60%)  1.341 (+0.60%)  1.340 (+0.46%)  1.341 (+0.60%)
    Score                           4.9857          4.9857          5.0187         10.5612

    The old design isn't valid: its final drive isn't the kept one.
    Without the demands, the best score is 1.7435.
    """

  expect table_for(wanted, 3) == "{expected}\n"
}

test "an old design that meets the demands is printed once" with scenarios {
  demands = Demands {
    keep_final_drive: pair(15, 36),
    gears: [
      kept(4, pair(27, 27)),
      kept(1, pair(14, 41)),
      GearDemands { gear: 3 },
      kept(2, pair(19, 35)),
    ],
  }

  wanted = Brief { ..scooter(), demands }
  expected = """
                   Wanted             Old        Design 1        Design 2        Design 3
    Teeth (ratio)
      Final drive           15:36 (2.400)   15:36 (2.400)   15:36 (2.400)   15:36 (2.400)
      Gear 1                14:41 (2.929)   14:41 (2.929)   14:41 (2.929)   14:41 (2.929)
      Gear 2                19:35 (1.842)   19:35 (1.842)   19:35 (1.842)   19:35 (1.842)
      Gear 3                23:31 (1.348)   23:30 (1.304)   24:31 (1.292)   23:32 (1.391)
      Gear 4                27:27 (1.000)   27:27 (1.000)   27:27 (1.000)   27:27 (1.000)
    Speed in km/h
      Gear 1         30.0   30.0 (-0.12%)   30.0 (-0.12%)   30.0 (-0.12%)   30.0 (-0.12%)
      Gear 2         47.0   47.6 (+1.35%)   47.6 (+1.35%)   47.6 (+1.35%)   47.6 (+1.35%)
      Gear 3         66.0   65.1 (-1.36%)   67.3 (+1.93%)   67.9 (+2.93%)   63.1 (-4.44%)
      Gear 4         88.0   87.8 (-0.28%)   87.8 (-0.28%)   87.8 (-0.28%)   87.8 (-0.28%)
    Step
      1 to 2        1.567  1.590 (+1.48%)  1.590 (+1.48%)  1.590 (+1.48%)  1.590 (+1.48%)
      2 to 3        1.404  1.367 (-2.67%)  1.412 (+0.57%)  1.426 (+1.56%)  1.324 (-5.71%)
      3 to 4        1.333  1.348 (+1.09%)  1.304 (-2.17%)  1.292 (-3.13%)  1.391 (+4.35%)
    Score                         14.2690         12.8889         24.9005         75.3639

    Without the demands, the best score is 1.7435.
    """

  expect table_for(wanted, 3) == "{expected}\n"
}

test "the old design's column goes to the next best design" with scenarios {
  wanted = Brief { ..scooter(), speeds_kmh: [30, 49, 65, 91] }
  expected = """
                   Wanted             Old        Design 1        Design 2        Design 3
    Teeth (ratio)
      Final drive           15:36 (2.400)   15:36 (2.400)   17:41 (2.412)   17:41 (2.412)
      Gear 1                14:41 (2.929)   14:41 (2.929)   14:41 (2.929)   14:41 (2.929)
      Gear 2                19:34 (1.789)   19:34 (1.789)   19:34 (1.789)   19:34 (1.789)
      Gear 3                23:31 (1.348)   23:31 (1.348)   23:31 (1.348)   23:31 (1.348)
      Gear 4                28:27 (0.964)   27:26 (0.963)   27:26 (0.963)   28:27 (0.964)
    Speed in km/h
      Gear 1         30.0   30.0 (-0.12%)   30.0 (-0.12%)   29.8 (-0.61%)   29.8 (-0.61%)
      Gear 2         49.0   49.0 (+0.08%)   49.0 (+0.08%)   48.8 (-0.41%)   48.8 (-0.41%)
      Gear 3         65.0   65.1 (+0.16%)   65.1 (+0.16%)   64.8 (-0.33%)   64.8 (-0.33%)
      Gear 4         91.0   91.0 (+0.00%)   91.1 (+0.14%)   90.7 (-0.35%)   90.6 (-0.49%)
    Step
      1 to 2        1.633  1.637 (+0.20%)  1.637 (+0.20%)  1.637 (+0.20%)  1.637 (+0.20%)
      2 to 3        1.327  1.328 (+0.09%)  1.328 (+0.09%)  1.328 (+0.09%)  1.328 (+0.09%)
      3 to 4        1.400  1.398 (-0.16%)  1.400 (-0.02%)  1.400 (-0.02%)  1.398 (-0.16%)
    Score                          0.1188          0.1123          0.8191          0.9591
    """

  expect table_for(wanted, 3) == "{expected}\n"
}

test "an old design in the last place gives it up too" with scenarios {
  wanted = Brief { ..scooter(), speeds_kmh: [33, 50, 63, 88] }
  expected = """
                   Wanted             Old        Design 1        Design 2        Design 3
    Teeth (ratio)
      Final drive           15:36 (2.400)   13:36 (2.769)   17:39 (2.294)   17:39 (2.294)
      Gear 1                15:40 (2.667)   16:37 (2.313)   14:39 (2.786)   14:39 (2.786)
      Gear 2                20:35 (1.750)   21:32 (1.524)   19:35 (1.842)   19:35 (1.842)
      Gear 3                23:32 (1.391)   24:29 (1.208)   22:32 (1.455)   22:32 (1.455)
      Gear 4                27:27 (1.000)   29:25 (0.862)   26:27 (1.038)   27:28 (1.037)
    Speed in km/h
      Gear 1         33.0   32.9 (-0.28%)   32.9 (-0.34%)   33.0 (-0.14%)   33.0 (-0.14%)
      Gear 2         50.0   50.1 (+0.29%)   49.9 (-0.18%)   49.8 (-0.33%)   49.8 (-0.33%)
      Gear 3         63.0   63.1 (+0.11%)   62.9 (-0.10%)   63.1 (+0.18%)   63.1 (+0.18%)
      Gear 4         88.0   87.8 (-0.28%)   88.2 (+0.25%)   88.4 (+0.45%)   88.5 (+0.59%)
    Step
      1 to 2        1.515  1.524 (+0.57%)  1.518 (+0.16%)  1.512 (-0.19%)  1.512 (-0.19%)
      2 to 3        1.260  1.258 (-0.17%)  1.261 (+0.09%)  1.266 (+0.51%)  1.266 (+0.51%)
      3 to 4        1.397  1.391 (-0.40%)  1.402 (+0.35%)  1.401 (+0.28%)  1.403 (+0.41%)
    Score                          0.7684          0.3766          0.7424          0.9817
    """

  expect table_for(wanted, 3) == "{expected}\n"
}

test "a table with no room for a repeat is as long as was asked for" with scenarios {
  wanted = Brief { ..scooter(), speeds_kmh: [30, 49, 65, 91] }
  expected = """
                   Wanted             Old        Design 1
    Teeth (ratio)
      Final drive           15:36 (2.400)   15:36 (2.400)
      Gear 1                14:41 (2.929)   14:41 (2.929)
      Gear 2                19:34 (1.789)   19:34 (1.789)
      Gear 3                23:31 (1.348)   23:31 (1.348)
      Gear 4                28:27 (0.964)   27:26 (0.963)
    Speed in km/h
      Gear 1         30.0   30.0 (-0.12%)   30.0 (-0.12%)
      Gear 2         49.0   49.0 (+0.08%)   49.0 (+0.08%)
      Gear 3         65.0   65.1 (+0.16%)   65.1 (+0.16%)
      Gear 4         91.0   91.0 (+0.00%)   91.1 (+0.14%)
    Step
      1 to 2        1.633  1.637 (+0.20%)  1.637 (+0.20%)
      2 to 3        1.327  1.328 (+0.09%)  1.328 (+0.09%)
      3 to 4        1.400  1.398 (-0.16%)  1.400 (-0.02%)
    Score                          0.1188          0.1123
    """

  expect table_for(wanted, 1) == "{expected}\n"
}

test "the old design's ratios on other teeth don't get its column" with scenarios {
  shafts = Shafts { ..scooter().shafts, tolerance_mm: 2 }
  wanted = Brief { ..scooter(), speeds_kmh: [33, 44, 68, 88], shafts }
  expected = """
                   Wanted             Old        Design 1        Design 2
    Teeth (ratio)
      Final drive           15:36 (2.400)   15:31 (2.067)   15:32 (2.133)
      Gear 1                15:40 (2.667)   13:40 (3.077)   13:39 (3.000)
      Gear 2                18:36 (2.000)   16:37 (2.313)   16:36 (2.250)
      Gear 3                24:31 (1.292)   22:33 (1.500)   22:32 (1.455)
      Gear 4                26:26 (1.000)   25:29 (1.160)   25:28 (1.120)
    Speed in km/h
      Gear 1         33.0   32.9 (-0.28%)   33.1 (+0.36%)   32.9 (-0.28%)
      Gear 2         44.0   43.9 (-0.28%)   44.1 (+0.15%)   43.9 (-0.28%)
      Gear 3         68.0   67.9 (-0.09%)   67.9 (-0.09%)   67.9 (-0.19%)
      Gear 4         88.0   87.8 (-0.28%)   87.8 (-0.17%)   88.1 (+0.16%)
    Step
      1 to 2        1.333  1.333 (+0.00%)  1.331 (-0.21%)  1.333 (+0.00%)
      2 to 3        1.545  1.548 (+0.19%)  1.542 (-0.25%)  1.547 (+0.09%)
      3 to 4        1.294  1.292 (-0.19%)  1.293 (-0.08%)  1.299 (+0.35%)
    Score                          0.3230          0.3002          0.3583
    """

  expect table_for(wanted, 2) == "{expected}\n"
}

test "if there are too few designs besides the old one, they're all printed" with scenarios {
  expected = """
                   Wanted             Old        Design 1        Design 2        Design 3        Design 4
    Teeth (ratio)
      Final drive           15:36 (2.400)   15:36 (2.400)   15:36 (2.400)   15:36 (2.400)   15:36 (2.400)
      Gear 1                14:41 (2.929)   14:41 (2.929)   14:41 (2.929)   14:41 (2.929)   14:41 (2.929)
      Gear 2                19:35 (1.842)   19:35 (1.842)   19:35 (1.842)   19:35 (1.842)   19:35 (1.842)
      Gear 3                23:31 (1.348)   23:30 (1.304)   24:31 (1.292)   23:32 (1.391)   22:31 (1.409)
      Gear 4                27:27 (1.000)   27:27 (1.000)   27:27 (1.000)   27:27 (1.000)   27:27 (1.000)
    Speed in km/h
      Gear 1         30.0   30.0 (-0.12%)   30.0 (-0.12%)   30.0 (-0.12%)   30.0 (-0.12%)   30.0 (-0.12%)
      Gear 2         47.0   47.6 (+1.35%)   47.6 (+1.35%)   47.6 (+1.35%)   47.6 (+1.35%)   47.6 (+1.35%)
      Gear 3         66.0   65.1 (-1.36%)   67.3 (+1.93%)   67.9 (+2.93%)   63.1 (-4.44%)   62.3 (-5.65%)
      Gear 4         88.0   87.8 (-0.28%)   87.8 (-0.28%)   87.8 (-0.28%)   87.8 (-0.28%)   87.8 (-0.28%)
    Step
      1 to 2        1.567  1.590 (+1.48%)  1.590 (+1.48%)  1.590 (+1.48%)  1.590 (+1.48%)  1.590 (+1.48%)
      2 to 3        1.404  1.367 (-2.67%)  1.412 (+0.57%)  1.426 (+1.56%)  1.324 (-5.71%)  1.307 (-6.90%)
      3 to 4        1.333  1.348 (+1.09%)  1.304 (-2.17%)  1.292 (-3.13%)  1.391 (+4.35%)  1.409 (+5.68%)
    Score                         14.2690         12.8889         24.9005         75.3639        115.9265

    Without the demands, the best score is 1.7435.
    """

  expect table_for(only_third_gear_free(62, 68), each(4, 5, 10, Int.max_value())) == "{expected}\n"
}

test "a new design that ties with the old one is Design 1" with scenarios {
  wanted = Brief {
    ..scooter(),
    speeds_kmh: [35.1],
    input_rpm: 1040,
    shafts: Shafts { ..scooter().shafts, tolerance_mm: 0 },
    final_drive: FinalDrive {
      ..scooter().final_drive,
      driver: TeethRange { from: 13, to: 15 },
      driven: TeethRange { from: 36, to: 39 },
    },
  }

  expected = """
                   Wanted            Old       Design 1       Design 2
    Teeth (ratio)
      Final drive          15:36 (2.400)  13:39 (3.000)  14:39 (2.786)
      Gear 1               27:27 (1.000)  30:24 (0.800)  29:25 (0.862)
    Speed in km/h
      Gear 1         35.1  35.1 (+0.00%)  35.1 (+0.00%)  35.1 (-0.06%)
    Score                         0.0000         0.0000         0.0038
    """

  expect table_for(wanted, 2) == "{expected}\n"
}

test "an old design that beats every other has one column, headed as both" with scenarios {
  demands = Demands { keep_final_drive: pair(15, 36) }
  wanted = Brief { ..scooter(), demands, speeds_kmh: [30, 48, 65, 88] }
  expected = """
                   Wanted  Old = Design 1        Design 2
    Teeth (ratio)
      Final drive           15:36 (2.400)   15:36 (2.400)
      Gear 1                14:41 (2.929)   14:41 (2.929)
      Gear 2                19:35 (1.842)   19:34 (1.789)
      Gear 3                23:31 (1.348)   23:31 (1.348)
      Gear 4                27:27 (1.000)   27:27 (1.000)
    Speed in km/h
      Gear 1         30.0   30.0 (-0.12%)   30.0 (-0.12%)
      Gear 2         48.0   47.6 (-0.76%)   49.0 (+2.16%)
      Gear 3         65.0   65.1 (+0.16%)   65.1 (+0.16%)
      Gear 4         88.0   87.8 (-0.28%)   87.8 (-0.28%)
    Step
      1 to 2        1.600  1.590 (-0.64%)  1.637 (+2.28%)
      2 to 3        1.354  1.367 (+0.93%)  1.328 (-1.96%)
      3 to 4        1.354  1.348 (-0.44%)  1.348 (-0.44%)
    Score                          2.1620         14.0319

    Design 1 is the old design.
    Without the demands, the best score is 1.4648.
    """

  expect table_for(wanted, 1) == "{expected}\n"
}

test "as many designs as were asked for follow an old design that leads" with scenarios {
  wanted = Brief { ..scooter(), speeds_kmh: [30, 45, 63, 91] }
  expected = """
                   Wanted  Old = Design 1        Design 2        Design 3        Design 4
    Teeth (ratio)
      Final drive           15:36 (2.400)   15:36 (2.400)   13:42 (3.231)   13:42 (3.231)
      Gear 1                14:41 (2.929)   14:41 (2.929)   17:37 (2.176)   17:37 (2.176)
      Gear 2                18:35 (1.944)   18:35 (1.944)   22:32 (1.455)   22:32 (1.455)
      Gear 3                23:32 (1.391)   23:32 (1.391)   27:28 (1.037)   26:27 (1.038)
      Gear 4                28:27 (0.964)   27:26 (0.963)   32:23 (0.719)   32:23 (0.719)
    Speed in km/h
      Gear 1         30.0   30.0 (-0.12%)   30.0 (-0.12%)   30.0 (-0.17%)   30.0 (-0.17%)
      Gear 2         45.0   45.1 (+0.29%)   45.1 (+0.29%)   44.8 (-0.41%)   44.8 (-0.41%)
      Gear 3         63.0   63.1 (+0.11%)   63.1 (+0.11%)   62.9 (-0.23%)   62.8 (-0.36%)
      Gear 4         91.0   91.0 (+0.00%)   91.1 (+0.14%)   90.7 (-0.34%)   90.7 (-0.34%)
    Step
      1 to 2        1.500  1.506 (+0.41%)  1.506 (+0.41%)  1.496 (-0.25%)  1.496 (-0.25%)
      2 to 3        1.400  1.398 (-0.17%)  1.398 (-0.17%)  1.403 (+0.19%)  1.401 (+0.05%)
      3 to 4        1.444  1.443 (-0.11%)  1.445 (+0.03%)  1.443 (-0.11%)  1.445 (+0.03%)
    Score                          0.3182          0.3253          0.4679          0.5046

    Design 1 is the old design.
    """

  expect table_for(wanted, 3) == "{expected}\n"
}

test "the best score without the demands comes after the line on a leading old design"
    with scenarios {
  expect table_for(only_third_gear_free(62, 66), 1)
    .ends_with("\n\nDesign 1 is the old design.\nWithout the demands, the best score is 1.7435.\n")
}

test "demands have no price if the old design is the best without them too" with scenarios {
  demands = Demands { keep_final_drive: pair(15, 36) }
  expect table_for(Brief { ..scooter(), demands, speeds_kmh: [30, 49, 65, 88] }, 1)
    .ends_with("11.0054\n\nDesign 1 is the old design.\n")
}

test "an old design that's the only one is printed alone" with scenarios {
  lines = table_for(only_third_gear_free(65, 66), each(1, 3)).lines()
  expect lines[0].words().list() == ["Wanted", "Old"]
  expect lines[lines.size - 3].words().list() == ["Score", "14.2690"]
  expect lines.last_items(2) == ["", "Without the demands, the best score is 1.7435."]
}

test "an old design with all of its parts kept stands alone, and isn't Design 1" with scenarios {
  demands = Demands {
    keep_final_drive: pair(15, 36),
    gears: [
      kept(1, pair(14, 41)),
      kept(2, pair(19, 35)),
      kept(3, pair(23, 31)),
      kept(4, pair(27, 27)),
    ],
  }

  wanted = Brief { ..scooter(), demands }
  expected = """
                   Wanted             Old
    Teeth (ratio)
      Final drive           15:36 (2.400)
      Gear 1                14:41 (2.929)
      Gear 2                19:35 (1.842)
      Gear 3                23:31 (1.348)
      Gear 4                27:27 (1.000)
    Speed in km/h
      Gear 1         30.0   30.0 (-0.12%)
      Gear 2         47.0   47.6 (+1.35%)
      Gear 3         66.0   65.1 (-1.36%)
      Gear 4         88.0   87.8 (-0.28%)
    Step
      1 to 2        1.567  1.590 (+1.48%)
      2 to 3        1.404  1.367 (-2.67%)
      3 to 4        1.333  1.348 (+1.09%)
    Score                         14.2690

    Without the demands, the best score is 1.7435.
    """

  expect table_for(wanted, 3) == "{expected}\n"
}

// The old design leads in many of these, and is beaten in the rest.
test "no two columns show the same design, and none that's ahead scores worse" (
  nudges: (Few, Few, Few, Few),
  keeps_final_drive: Bool,
  more: Few,
) with scenarios {
  whole_kmh = [29 + nudges.0, 46 + nudges.1, 63 + nudges.2, 88 + nudges.3]
  speeds_kmh: List<Speed> = whole_kmh.map(kmh => Tenths.units(10 * kmh))
  demands = Demands { keep_final_drive: if keeps_final_drive { pair(15, 36) } else { none } }
  wanted = Brief { ..scooter(), speeds_kmh, demands }
  table_text = table_for(wanted, 1 + more)
  columns = printed_designs(table_text)
  expect Set.of(columns.map(ratios_of)).size == columns.size

  numbered = printed_scores(wanted, table_text)
  expect numbered.is_sorted()
  expect numbered[0] <= model_score(wanted, columns[0].final_drive, columns[0].pairs)
}
