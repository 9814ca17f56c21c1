// How each kind of demand changes the table, and the lines below it.
import server/scenarios
import ../brief { Brief, FinalDrive, Shafts, Tenths }
import ../demands { Demands, GearDemands }
import ../drawn { Few }
import ../main { run_on, table_for }
import ../samples { kept, pair, scooter }
import ./printed { printed_designs }

test "hunting can cost nothing, and still rule out the old design" with scenarios {
  wanted = Brief { ..scooter(), demands: Demands { hunting: true } }
  expected = """
                   Wanted  Old (not valid)        Design 1        Design 2        Design 3
    Teeth (ratio)
      Final drive            15:36 (2.400)   13:36 (2.769)   17:39 (2.294)   17:39 (2.294)
      Gear 1                 14:41 (2.929)   15:38 (2.533)   13:40 (3.077)   13:40 (3.077)
      Gear 2                 19:35 (1.842)   21:34 (1.619)   18:35 (1.944)   18:35 (1.944)
      Gear 3                 23:31 (1.348)   25:29 (1.160)   23:32 (1.391)   23:32 (1.391)
      Gear 4                 27:27 (1.000)   29:25 (0.862)   26:27 (1.038)   27:28 (1.037)
    Speed in km/h
      Gear 1         30.0    30.0 (-0.12%)   30.0 (+0.07%)   29.8 (-0.55%)   29.8 (-0.55%)
      Gear 2         47.0    47.6 (+1.35%)   47.0 (-0.06%)   47.2 (+0.45%)   47.2 (+0.45%)
      Gear 3         66.0    65.1 (-1.36%)   65.6 (-0.67%)   66.0 (-0.03%)   66.0 (-0.03%)
      Gear 4         88.0    87.8 (-0.28%)   88.2 (+0.25%)   88.4 (+0.45%)   88.5 (+0.59%)
    Step
      1 to 2        1.567   1.590 (+1.48%)  1.565 (-0.13%)  1.582 (+1.01%)  1.582 (+1.01%)
      2 to 3        1.404   1.367 (-2.67%)  1.396 (-0.61%)  1.398 (-0.48%)  1.398 (-0.48%)
      3 to 4        1.333   1.348 (+1.09%)  1.346 (+0.92%)  1.340 (+0.48%)  1.342 (+0.62%)
    Score                          14.2690          1.7435          2.1831          2.4799

    The old design isn't valid: gear 4's teeth share a factor.
    """

  expect table_for(wanted, 3) == "{expected}\n"
}

test "a kept final drive has its own teeth, and a limit includes its end" with scenarios {
  wanted = Brief {
    ..scooter(),
    speeds_kmh: [25, 40, 60],
    input_rpm: 2500,
    wheel_circumference_mm: 1200,
    final_drive: FinalDrive { ..scooter().final_drive, current: pair(16, 40) },
    demands: Demands {
      keep_final_drive: pair(14, 35),
      gears: [GearDemands { gear: 3, min_kmh: 57.6, max_kmh: 57.6 }],
    },
  }

  expected = """
                   Wanted  Old (not valid)        Design 1        Design 2
    Teeth (ratio)
      Final drive            16:40 (2.500)   14:35 (2.500)   14:35 (2.500)
      Gear 1                 14:40 (2.857)   14:41 (2.929)   14:40 (2.857)
      Gear 2                 19:34 (1.789)   19:35 (1.842)   19:35 (1.842)
      Gear 3                 25:30 (1.200)   24:30 (1.250)   24:30 (1.250)
    Speed in km/h
      Gear 1         25.0    25.2 (+0.80%)   24.6 (-1.66%)   25.2 (+0.80%)
      Gear 2         40.0    40.2 (+0.59%)   39.1 (-2.29%)   39.1 (-2.29%)
      Gear 3         60.0    60.0 (+0.00%)   57.6 (-4.00%)   57.6 (-4.00%)
    Step
      1 to 2        1.600   1.597 (-0.21%)  1.590 (-0.64%)  1.551 (-3.06%)
      2 to 3        1.500   1.491 (-0.58%)  1.474 (-1.75%)  1.474 (-1.75%)
    Score                           1.3721         27.4598         34.3133

    The old design isn't valid: its final drive isn't the kept one.
    Without the demands, the best score is 0.2864.
    """

  expect table_for(wanted, 2) == "{expected}\n"
}

test "a kept pair rules out an old design that has another" with scenarios {
  wanted = Brief { ..scooter(), demands: Demands { gears: [kept(2, pair(18, 35))] } }
  expected = """
                   Wanted  Old (not valid)        Design 1
    Teeth (ratio)
      Final drive            15:36 (2.400)   17:39 (2.294)
      Gear 1                 14:41 (2.929)   13:40 (3.077)
      Gear 2                 19:35 (1.842)   18:35 (1.944)
      Gear 3                 23:31 (1.348)   23:32 (1.391)
      Gear 4                 27:27 (1.000)   26:27 (1.038)
    Speed in km/h
      Gear 1         30.0    30.0 (-0.12%)   29.8 (-0.55%)
      Gear 2         47.0    47.6 (+1.35%)   47.2 (+0.45%)
      Gear 3         66.0    65.1 (-1.36%)   66.0 (-0.03%)
      Gear 4         88.0    87.8 (-0.28%)   88.4 (+0.45%)
    Step
      1 to 2        1.567   1.590 (+1.48%)  1.582 (+1.01%)
      2 to 3        1.404   1.367 (-2.67%)  1.398 (-0.48%)
      3 to 4        1.333   1.348 (+1.09%)  1.340 (+0.48%)
    Score                          14.2690          2.1831

    The old design isn't valid: gear 2 isn't the kept pair.
    Without the demands, the best score is 1.7435.
    """

  expect table_for(wanted, 1) == "{expected}\n"
}

test "a kept pair has its own teeth, and needn't hunt" with scenarios {
  wanted = Brief {
    ..scooter(),
    shafts: Shafts { ..scooter().shafts, tolerance_mm: 2 },
    demands: Demands { hunting: true, gears: [kept(4, pair(26, 26))] },
  }

  expected = """
                   Wanted  Old (not valid)        Design 1        Design 2
    Teeth (ratio)
      Final drive            15:36 (2.400)   13:31 (2.385)   16:38 (2.375)
      Gear 1                 14:41 (2.929)   14:41 (2.929)   14:41 (2.929)
      Gear 2                 18:34 (1.889)   19:36 (1.895)   19:36 (1.895)
      Gear 3                 24:32 (1.333)   23:31 (1.348)   23:31 (1.348)
      Gear 4                 26:26 (1.000)   26:26 (1.000)   26:26 (1.000)
    Speed in km/h
      Gear 1         30.0    30.0 (-0.12%)   30.2 (+0.52%)   30.3 (+0.93%)
      Gear 2         47.0    46.5 (-1.16%)   46.6 (-0.83%)   46.8 (-0.43%)
      Gear 3         66.0    65.8 (-0.28%)   65.5 (-0.72%)   65.8 (-0.32%)
      Gear 4         88.0    87.8 (-0.28%)   88.3 (+0.36%)   88.7 (+0.77%)
    Step
      1 to 2        1.567   1.550 (-1.04%)  1.546 (-1.34%)  1.546 (-1.34%)
      2 to 3        1.404   1.417 (+0.88%)  1.406 (+0.11%)  1.406 (+0.11%)
      3 to 4        1.333   1.333 (+0.00%)  1.348 (+1.09%)  1.348 (+1.09%)
    Score                           3.3731          4.5997          4.7276

    The old design isn't valid: gear 2's teeth share a factor.
    Without the demands, the best score is 0.1507.
    """

  expect table_for(wanted, 2) == "{expected}\n"
}

test "a minimum speed rules out a design whose printed speed reaches it" with scenarios {
  demands = Demands { gears: [GearDemands { gear: 2, min_kmh: 47 }] }
  wanted = Brief { ..scooter(), demands }
  expected = """
                   Wanted             Old        Design 1        Design 2
    Teeth (ratio)
      Final drive           15:36 (2.400)   17:39 (2.294)   17:39 (2.294)
      Gear 1                14:41 (2.929)   13:40 (3.077)   13:40 (3.077)
      Gear 2                19:35 (1.842)   18:35 (1.944)   18:35 (1.944)
      Gear 3                23:31 (1.348)   23:32 (1.391)   23:32 (1.391)
      Gear 4                27:27 (1.000)   26:27 (1.038)   27:28 (1.037)
    Speed in km/h
      Gear 1         30.0   30.0 (-0.12%)   29.8 (-0.55%)   29.8 (-0.55%)
      Gear 2         47.0   47.6 (+1.35%)   47.2 (+0.45%)   47.2 (+0.45%)
      Gear 3         66.0   65.1 (-1.36%)   66.0 (-0.03%)   66.0 (-0.03%)
      Gear 4         88.0   87.8 (-0.28%)   88.4 (+0.45%)   88.5 (+0.59%)
    Step
      1 to 2        1.567  1.590 (+1.48%)  1.582 (+1.01%)  1.582 (+1.01%)
      2 to 3        1.404  1.367 (-2.67%)  1.398 (-0.48%)  1.398 (-0.48%)
      3 to 4        1.333  1.348 (+1.09%)  1.340 (+0.48%)  1.342 (+0.62%)
    Score                         14.2690          2.1831          2.4799

    Without the demands, the best score is 1.7435.
    """

  expect table_for(wanted, 2) == "{expected}\n"
}

test "a missed minimum is given beside the speed, which the table rounds up to it" with scenarios {
  demands = Demands { gears: [GearDemands { gear: 1, min_kmh: 30 }] }
  wanted = Brief { ..scooter(), demands }
  expected = """
                   Wanted  Old (not valid)        Design 1
    Teeth (ratio)
      Final drive            15:36 (2.400)   13:36 (2.769)
      Gear 1                 14:41 (2.929)   15:38 (2.533)
      Gear 2                 19:35 (1.842)   21:34 (1.619)
      Gear 3                 23:31 (1.348)   25:29 (1.160)
      Gear 4                 27:27 (1.000)   29:25 (0.862)
    Speed in km/h
      Gear 1         30.0    30.0 (-0.12%)   30.0 (+0.07%)
      Gear 2         47.0    47.6 (+1.35%)   47.0 (-0.06%)
      Gear 3         66.0    65.1 (-1.36%)   65.6 (-0.67%)
      Gear 4         88.0    87.8 (-0.28%)   88.2 (+0.25%)
    Step
      1 to 2        1.567   1.590 (+1.48%)  1.565 (-0.13%)
      2 to 3        1.404   1.367 (-2.67%)  1.396 (-0.61%)
      3 to 4        1.333   1.348 (+1.09%)  1.346 (+0.92%)
    Score                          14.2690          1.7435

    The old design isn't valid: gear 1 is too slow, at 29.963 km/h against a minimum of 30.0.
    """

  expect table_for(wanted, 1) == "{expected}\n"
}

test "a speed that's too slow is rounded down" with scenarios {
  demands = Demands { gears: [GearDemands { gear: 2, min_kmh: 46.5 }] }
  wanted = Brief { ..scooter(), demands, input_rpm: 2538 }
  expected = """
                   Wanted  Old (not valid)        Design 1
    Teeth (ratio)
      Final drive            15:36 (2.400)   13:42 (3.231)
      Gear 1                 14:40 (2.857)   17:36 (2.118)
      Gear 2                 19:35 (1.842)   23:31 (1.348)
      Gear 3                 24:31 (1.292)   27:26 (0.963)
      Gear 4                 28:27 (0.964)   32:23 (0.719)
    Speed in km/h
      Gear 1         30.0    30.0 (-0.07%)   30.0 (+0.16%)
      Gear 2         47.0    46.5 (-1.06%)   47.2 (+0.45%)
      Gear 3         66.0    66.3 (+0.48%)   66.1 (+0.12%)
      Gear 4         88.0    88.8 (+0.94%)   88.5 (+0.60%)
    Step
      1 to 2        1.567   1.551 (-1.00%)  1.571 (+0.29%)
      2 to 3        1.404   1.426 (+1.56%)  1.400 (-0.33%)
      3 to 4        1.333   1.340 (+0.46%)  1.340 (+0.48%)
    Score                           5.8972          1.0259

    The old design isn't valid: gear 2 is too slow, at 46.499 km/h against a minimum of 46.5.
    """

  expect table_for(wanted, 1) == "{expected}\n"
}

test "a speed that's too fast is rounded up" with scenarios {
  demands = Demands { gears: [GearDemands { gear: 3, max_kmh: 65.8 }] }
  wanted = Brief { ..scooter(), demands, input_rpm: 2543 }
  expected = """
                   Wanted  Old (not valid)        Design 1
    Teeth (ratio)
      Final drive            15:36 (2.400)   14:38 (2.714)
      Gear 1                 14:40 (2.857)   15:38 (2.533)
      Gear 2                 19:35 (1.842)   21:34 (1.619)
      Gear 3                 23:30 (1.304)   25:29 (1.160)
      Gear 4                 28:27 (0.964)   29:25 (0.862)
    Speed in km/h
      Gear 1         30.0    30.0 (+0.13%)   30.0 (-0.15%)
      Gear 2         47.0    46.6 (-0.87%)   46.9 (-0.27%)
      Gear 3         66.0    65.8 (-0.30%)   65.4 (-0.88%)
      Gear 4         88.0    89.0 (+1.14%)   88.0 (+0.03%)
    Step
      1 to 2        1.567   1.551 (-1.00%)  1.565 (-0.13%)
      2 to 3        1.404   1.412 (+0.57%)  1.396 (-0.61%)
      3 to 4        1.333   1.353 (+1.45%)  1.346 (+0.92%)
    Score                           5.5932          2.0965

    The old design isn't valid: gear 3 is too fast, at 65.801 km/h against a maximum of 65.8.
    Without the demands, the best score is 1.7085.
    """

  expect table_for(wanted, 1) == "{expected}\n"
}

type Revs = Int where 2000 <= it <= 3000

// The limit is the nearest that the old design misses, so rounding could well hide the difference.
test "the speed that's given for a missed limit is visibly on the wrong side of it" (
  input_rpm: Revs,
  gear: Few,
  is_minimum: Bool,
) with scenarios {
  plain = Brief { ..scooter(), input_rpm }
  teeth = printed_designs(run_on(plain).stdout)[0].pairs[gear]

  // The exact speed is `above / below` meters an hour, and a limit's unit is 100 of those.
  above = input_rpm * 60 * 1350 * 15 * teeth.driver
  below = 1000 * 36 * teeth.driven
  limit = if is_minimum { above / (100 * below) + 1 } else { above.ceil_div(100 * below) - 1 }
  entry = if is_minimum {
    GearDemands { gear: gear + 1, min_kmh: Tenths.units(limit) }
  } else {
    GearDemands { gear: gear + 1, max_kmh: Tenths.units(limit) }
  }

  outcome = run_on(Brief { ..plain, demands: Demands { gears: [entry] } })
  line = outcome.stdout.lines().first_where(line => line.starts_with("The old design")) else ""
  figures = line.words().filter(word => word.contains(".")).map(word => word.trim_suffix("."))
  expect figures.size == 2 and figures[1] == "{limit / 10}.{limit % 10}"

  shown = figures[0].replace(".", "").to_int() else panic("the speed is a number")
  expect if is_minimum { shown < 100 * limit } else { shown > 100 * limit }
  expect shown == if is_minimum { above / below } else { above.ceil_div(below) }
}
