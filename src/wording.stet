// Says why the old design isn't valid, or why there's no design. Messages count gears from 1.
import ./demands { Demand }
import ./design { Fault }
import ./obstacle { Obstacle }
import ./parts { DriveFault, PairFault }
import ./search { NoDesign }

pub fn why_not_valid(fault: Fault) -> Text {
  match fault {
    :bad_part(:final_drive(why)) => "a sprocket of its final drive {drive_problem(why)}"
    :bad_part(:pair(gear, why)) => "gear {gear + 1} {pair_problem(why)}"
    :no_faster_than_last(gear) => "gear {gear + 1} is no faster than gear {gear}"
    :not_kept_final_drive => "its final drive isn't the kept one"
    :not_kept_pair(gear) => "gear {gear + 1} isn't the kept pair"
    :shares_factor(gear) => "gear {gear + 1}'s teeth share a factor"
    :too_slow(gear, kmh, minimum) =>
      "gear {gear + 1} is too slow, at {kmh} km/h against a minimum of {minimum}"
    :too_fast(gear, kmh, maximum) =>
      "gear {gear + 1} is too fast, at {kmh} km/h against a maximum of {maximum}"
  }
}

pub fn why_no_design(reason: NoDesign) -> Text {
  match reason {
    :no_final_drive => "no final drive in the ranges meets the minimum tooth count"
    :too_few_ratios(0, _) => "no pair both fits the shafts and meets the minimum tooth count"
    :too_few_ratios(ratios, gears) => "there are {gears} gears, but the pairs that fit give only {ratios.with_noun("ratio", "ratios")}"
    :demands_unmet(found) => why_demands_are_unmet(found)
  }
}

fn why_demands_are_unmet(found: Obstacle) -> Text {
  match found {
    :bad_kept_part(:final_drive(why)) => "a sprocket of the kept final drive {drive_problem(why)}"
    :bad_kept_part(:pair(gear, why)) => "gear {gear + 1}'s kept pair {pair_problem(why)}"
    :conflict([]) => "drop more than one demand"
    :conflict(droppable) => "drop one of these demands: {droppable.map(name_of).join(", ")}"
  }
}

fn name_of(demand: Demand) -> Text {
  match demand {
    :hunting => "hunting"
    :keep_final_drive => "keep_final_drive"
    :keep(gear) => "gear {gear + 1} keep"
    :min_kmh(gear) => "gear {gear + 1} min_kmh"
    :max_kmh(gear) => "gear {gear + 1} max_kmh"
  }
}

table drive_problem(fault: DriveFault) -> Str {
  :too_few_teeth => "has too few teeth"
  :out_of_range  => "is outside its range"
}

table pair_problem(fault: PairFault) -> Str {
  :too_few_teeth => "has too few teeth"
  :does_not_fit  => "doesn't fit the shafts"
}
