#!/bin/sh
# Checks the memory that many designs take. Run it by hand, with GNU time installed:
#
#     stet build && slow/memory.sh tmp/main
set -eu
. "$(dirname "$0")/../test/brief.sh"

program=$(realpath "$1")
folder=$(mktemp -d)
trap 'rm -r "$folder"' EXIT
cd "$folder"
code=0

# check COUNT [NAME=VALUE]...: asks for so many designs for the widest brief, with those settings.
check() {
  count=$1
  shift
  widest "$@"
  /usr/bin/time -f %M -o kilobytes.txt "$program" -n "$count" brief.json > table.txt
  test "$(head -1 table.txt | grep -o Design | wc -l)" -ge "$count"

  megabytes=$(($(cat kilobytes.txt) / 1000))
  echo "$megabytes MB for $count designs $*"
  if [ $megabytes -ge 250 ]; then echo "That isn't under 250 MB."; code=1; fi
}

check 1000
check 1000 demands='{"keep_final_drive": {"driver": 15, "driven": 36}}'
check 1000 speeds="30, 36, 42, 49, 56, 64, 72, 81, 90, 100, 110, 120"
check 3000 speeds="30, 47"
exit $code
