// The designs that are printed are the ones that the model finds by trying them all.
import server/scenarios
import ../brief { Brief, Circumference, FinalDrive, Rpm, Shafts, Speeds, TeethRange }
import ../drawn { DemandingBrief, Few, SmallBrief }
import ../main { run_on, table_for }
import ../model { all_scores, demanded_designs, final_ratios, numbered_scores, scores_up_to }
import ../samples { pair, scooter }
import ./printed { printed_designs, printed_scores }

fn expect_numbered_as_in_model(wanted: Brief, table_text: Str, count: Int) {
  old_design = printed_designs(table_text)[0]
  expect printed_scores(wanted, table_text) == numbered_scores(wanted, old_design, count)
}

test "as many of the example's best designs are printed as were asked for" with scenarios {
  count = each(1, 4, 6, 100)
  scores = printed_scores(scooter(), table_for(scooter(), count))
  expect scores.size == count
  expect scores == scores_up_to(scooter(), scores[count - 1]).first_items(count)
}

test "the teeth that are printed are those of the best designs" (small: SmallBrief, more: Few)
    with scenarios {
  wanted = small.brief()
  count = 1 + 3 * more
  outcome = run_on(wanted, "--designs {count}")
  if all_scores(wanted, final_ratios(wanted)).is_empty() {
    expect outcome.exit_code == 1 and outcome.stdout == ""
  } else {
    expect outcome.exit_code == 0
    expect_numbered_as_in_model(wanted, outcome.stdout, count)
  }
}

test "with demands too, the numbered designs are the best besides the old one" (
  drawn: DemandingBrief,
  more: Few,
) with scenarios {
  wanted = drawn.brief()
  if demanded_designs(wanted).is_empty() { return }

  count = 1 + more
  expect_numbered_as_in_model(wanted, table_for(wanted, count), count)
}

// The proofs don't rule out an overflow in the search or in the table.
test "a brief at the ends of its ranges gets its best designs too" with scenarios {
  slowest: Speeds = [1, 1.1]
  widest: Speeds = [1, 1000]
  drive = each(pair(1, 999), pair(999, 1))
  (input_rpm, wheel_circumference_mm): (Rpm, Circumference) = each((1, 1), (30_000, 5000))
  wanted = Brief {
    speeds_kmh: each(slowest, widest),
    input_rpm,
    wheel_circumference_mm,
    shafts: Shafts { spacing_mm: 50, module_mm: 1 },
    min_teeth: 1,
    final_drive: FinalDrive {
      driver: TeethRange { from: drive.driver, to: drive.driver },
      driven: TeethRange { from: drive.driven, to: drive.driven },
      current: drive,
    },
    step_weight: each(0, 100),
  }

  outcome = run_on(wanted)
  expect outcome.exit_code == 0
  expect_numbered_as_in_model(wanted, outcome.stdout, 3)
}
