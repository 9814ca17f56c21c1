#!/bin/sh
# Runs the built program, $PROGRAM, with its C module, on a real scooter and on the largest briefs.
set -eu
. "$(dirname "$0")/brief.sh"

# check_teeth gears=N least_sum=N most_sum=N min_teeth=N: checks the printed pairs of all three new
# designs. The sums are of a pair's two tooth counts.
check_teeth() {
  awk '
    $1 == "Gear" && $3 ~ /:/ {
      for (column = 5; column <= 9; column += 2) {
        split($column, teeth, ":")
        driver = teeth[1] + 0; driven = teeth[2] + 0
        if (driver < min_teeth || driven < min_teeth) bad++
        if (driver + driven < least_sum || driver + driven > most_sum) bad++
        if ($2 > 1 && driven * last_driver[column] >= last_driven[column] * driver) bad++
        last_driver[column] = driver; last_driven[column] = driven
      }
      seen++
    }
    END { exit bad > 0 || seen != gears }' "$@" table.txt
}

# The example scooter.
brief
"$PROGRAM" brief.json > table.txt
check_teeth gears=4 least_sum=53 most_sum=55 min_teeth=13
test "$(grep Score table.txt | tr -s ' ')" = "Score 14.2690 1.7435 2.1831 2.1984"

# A table that couldn't be written isn't a success.
code=0
"$PROGRAM" brief.json > /dev/full 2> error.txt || code=$?
test $code = 3

# The most pairs and the most final drives that a brief can have.
widest
"$PROGRAM" brief.json > table.txt
check_teeth gears=6 least_sum=996 most_sum=1000 min_teeth=1

# With the final drive kept, the old design beats every other. It leads, and one more follows.
widest demands='{"keep_final_drive": {"driver": 15, "driven": 36}}'
"$PROGRAM" -n 1 brief.json > table.txt
test "$(grep Score table.txt | tr -s ' ')" = "Score 0.0259 0.0261"

# A limit just under the wanted speed rules out the old design.
widest demands='{"gears": [{"gear": 6, "max_kmh": 119.5}]}'
"$PROGRAM" -n 1 brief.json > table.txt
diff - table.txt <<END
               Wanted  Old (not valid)         Design 1
Teeth (ratio)
  Final drive            15:36 (2.400)  697:878 (1.260)
  Gear 1               254:743 (2.925)  152:847 (5.572)
  Gear 2               348:650 (1.868)  219:779 (3.557)
  Gear 3               428:569 (1.329)  283:717 (2.534)
  Gear 4               499:498 (0.998)  344:654 (1.901)
  Gear 5               543:454 (0.836)  385:614 (1.595)
  Gear 6               577:422 (0.731)  416:582 (1.399)
Speed in km/h
  Gear 1         30.0    30.0 (-0.01%)    30.0 (+0.01%)
  Gear 2         47.0    47.0 (-0.04%)    47.0 (+0.00%)
  Gear 3         66.0    66.0 (+0.01%)    66.0 (-0.02%)
  Gear 4         88.0    87.9 (-0.08%)    87.9 (-0.07%)
  Gear 5        105.0   105.0 (-0.05%)   104.8 (-0.16%)
  Gear 6        120.0   120.0 (-0.02%)   119.5 (-0.42%)
Step
  1 to 2        1.567   1.566 (-0.04%)   1.567 (-0.01%)
  2 to 3        1.404   1.405 (+0.05%)   1.404 (-0.02%)
  3 to 4        1.333   1.332 (-0.09%)   1.333 (-0.05%)
  4 to 5        1.193   1.194 (+0.04%)   1.192 (-0.09%)
  5 to 6        1.143   1.143 (+0.03%)   1.140 (-0.26%)
Score                           0.0259           0.2821

The old design isn't valid: gear 6 is too fast, at 119.981 km/h against a maximum of 119.5.
Without the demands, the best score is 0.0001.
END

# Hunting pairs are found that give a gear exactly one speed.
widest demands='{"hunting": true, "gears": [{"gear": 2, "min_kmh": 47, "max_kmh": 47}]}'
"$PROGRAM" brief.json > table.txt
check_teeth gears=6 least_sum=996 most_sum=1000 min_teeth=1
test "$(grep -o ' 47.0 (+0.00%)' table.txt | wc -l)" = 3

# These demands conflict, so every final drive is tried again without each of them.
widest demands='{"hunting": true,
  "gears": [{"gear": 5, "max_kmh": 90}, {"gear": 2, "min_kmh": 90}]}'
code=0
"$PROGRAM" brief.json 2> error.txt || code=$?
test $code = 1
grep -q "drop one of these demands: gear 2 min_kmh, gear 5 max_kmh$" error.txt

# Far more gears than any gearbox has.
brief speeds="$(seq -s, 10 209)" spacing=998 tolerance=0 min_teeth=1 drivers=15..15 drivens=36..36
"$PROGRAM" brief.json > table.txt
check_teeth gears=200 least_sum=998 most_sum=998 min_teeth=1

# The most speeds that a brief can have are more than there are ratios.
brief speeds="$(LC_ALL=C seq -s, 1 0.1 1000)"
code=0
"$PROGRAM" brief.json 2> error.txt || code=$?
test $code = 1
grep -q "there are 9991 gears, but the pairs that fit give only 87 ratios" error.txt
