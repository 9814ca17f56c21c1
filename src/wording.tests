test why_not_valid {
  :bad_part(:final_drive(:too_few_teeth)) => "a sprocket of its final drive has too few teeth"
  :bad_part(:final_drive(:out_of_range))  => "a sprocket of its final drive is outside its range"
  :bad_part(:pair(0, :too_few_teeth))     => "gear 1 has too few teeth"
  :bad_part(:pair(4, :does_not_fit))      => "gear 5 doesn't fit the shafts"
  :no_faster_than_last(1)                 => "gear 2 is no faster than gear 1"
  :not_kept_final_drive                   => "its final drive isn't the kept one"
  :not_kept_pair(1)                       => "gear 2 isn't the kept pair"
  :shares_factor(1)                       => "gear 2's teeth share a factor"
  :too_slow(1, 0.5, 47)                   => "gear 2 is too slow, at 0.500 km/h against a minimum of 47.0"
  :too_fast(1, 1200, 1000)                => "gear 2 is too fast, at 1200.000 km/h against a maximum of 1000.0"
}
