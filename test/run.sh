#!/bin/sh
# Runs the built program, $PROGRAM, with its C module, on a real scooter and on the largest briefs.
set -eu
. "$(dirname "$0")/brief.sh"

# Checks the printed teeth of all three new designs: GEARS LEAST_SUM MOST_SUM MIN_TEETH
check_teeth() {
  awk -v gears="$1" -v least="$2" -v most="$3" -v min="$4" '
    $1 == "Gear" && $3 ~ /:/ {
      for (column = 5; column <= 9; column += 2) {
        split($column, teeth, ":")
        driver = teeth[1] + 0; driven = teeth[2] + 0
        if (driver < min || driven < min || driver + driven < least || driver + driven > most) bad++
        if ($2 > 1 && driven * last_driver[column] >= last_driven[column] * driver) bad++
        last_driver[column] = driver; last_driven[column] = driven
      }
      seen++
    }
    END { exit bad > 0 || seen != gears }' table.txt
}

brief "30, 47, 66, 88" 54 1 13 13 17 30 42
"$PROGRAM" brief.json > table.txt
check_teeth 4 53 55 13
test "$(grep Score table.txt | tr -s ' ')" = "Score 14.2690 1.7435 2.1831 2.1984"

# A table that couldn't be written isn't a success.
code=0
"$PROGRAM" brief.json > /dev/full 2> error.txt || code=$?
test $code = 3

# The most pairs and the most final drives that a brief can have.
brief "30, 47, 66, 88, 105, 120" 998 2 1 1 999 1 999
"$PROGRAM" brief.json > table.txt
check_teeth 6 996 1000 1

# With the final drive kept, the old design beats every other. It leads, and one more follows.
brief "30, 47, 66, 88, 105, 120" 998 2 1 1 999 1 999 \
  '{"keep_final_drive": {"driver": 15, "driven": 36}}'
"$PROGRAM" -n 1 brief.json > table.txt
test "$(grep Score table.txt | tr -s ' ')" = "Score 0.0259 0.0261"

# The same with other demands, and then with ones that have every final drive tried for each of them.
brief "30, 47, 66, 88, 105, 120" 998 2 1 1 999 1 999 \
  '{"hunting": true, "gears": [{"gear": 2, "min_kmh": 47, "max_kmh": 47}]}'
"$PROGRAM" brief.json > table.txt
check_teeth 6 996 1000 1
test "$(grep -o ' 47.0 (+0.00%)' table.txt | wc -l)" = 3

brief "30, 47, 66, 88, 105, 120" 998 2 1 1 999 1 999 \
  '{"hunting": true, "gears": [{"gear": 5, "max_kmh": 90}, {"gear": 2, "min_kmh": 90}]}'
code=0
"$PROGRAM" brief.json 2> error.txt || code=$?
test $code = 1
grep -q "drop one of these demands: gear 2 min_kmh, gear 5 max_kmh$" error.txt

# Far more gears than any gearbox has.
brief "$(seq -s, 10 209)" 998 0 1 15 15 36 36
"$PROGRAM" brief.json > table.txt
check_teeth 200 998 998 1

# The most speeds that a brief can have are more than there are ratios.
brief "$(LC_ALL=C seq -s, 1 0.1 1000)" 54 1 13 13 17 30 42
code=0
"$PROGRAM" brief.json 2> error.txt || code=$?
test $code = 1
grep -q "there are 9991 gears, but the pairs that fit give only 87 ratios" error.txt
