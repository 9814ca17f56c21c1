#!/bin/sh
# Checks that a speed limit doesn't make the built program, $PROGRAM, very much slower. Each run is
# held to a multiple of the CPU time that its brief takes with no limit, so any machine will do.
set -eu
. "$(dirname "$0")/brief.sh"

# small_shafts [NAME=VALUE]...: the widest brief's gears and final drives, with a few hundred pairs.
small_shafts() { widest spacing=54 module=1 tolerance=1 min_teeth=13 "$@"; }

# seconds_allowed BRIEF FACTOR: prints so many times the seconds that the brief takes with no limit.
seconds_allowed() {
  $1
  ("$PROGRAM" brief.json > table.txt && times > times.txt) || exit
  awk -F '[ms ]+' -v factor="$2" '
    NR == 2 { print int(factor * (60 * ($1 + $3) + $2 + $4)) + 1 }' times.txt
}

# run_within SECONDS BRIEF GEAR FIELD SPEED: runs the brief with that one limit.
run_within() (
  seconds=$1 write_brief=$2 gear=$3 field=$4 speed=$5
  $write_brief demands="{\"gears\": [{\"gear\": $gear, \"$field\": $speed}]}"
  (ulimit -t "$seconds"; "$PROGRAM" brief.json > table.txt) || {
    echo "$write_brief with a $field of $speed in gear $gear failed, or took over $seconds s" >&2
    exit 1
  }
)

expect_scores() { test "$(grep Score table.txt | tr -s ' ')" = "Score $1"; }

# That's 3 s where the brief alone takes 0.4 s.
allowed=$(seconds_allowed widest 7.5)
run_within "$allowed" widest 6 max_kmh 119.5
expect_scores "0.0259 0.2821 0.2823 0.2824"
run_within "$allowed" widest 6 min_kmh 121
expect_scores "0.0259 1.1225 1.1227 1.1231"

# Each gear is kept just below its wanted speed, and then just above it.
gear=0
for limits in 29.8/30.2 46.7/47.3 65.6/66.4 87.5/88.5 104.3/105.7 119.2/120.8; do
  gear=$((gear + 1))
  run_within "$allowed" widest $gear max_kmh "${limits%/*}"
  run_within "$allowed" widest $gear min_kmh "${limits#*/}"
done

# That's 10 s where the brief alone takes 0.3 s.
allowed=$(seconds_allowed small_shafts 33)
run_within "$allowed" small_shafts 6 max_kmh 45
expect_scores "1.0144 12433.0875 12433.0945 12433.1712"

# Each gear is kept to about half of its wanted speed, and then to twice it.
gear=0
for wanted in 30 47 66 88 105 120; do
  gear=$((gear + 1))
  run_within "$allowed" small_shafts $gear max_kmh $((wanted / 2))
  run_within "$allowed" small_shafts $gear min_kmh $((wanted * 2))
done
