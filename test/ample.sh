#!/bin/sh
# Plans 100,000 covers with ample stock. A setup that spoils no sheets leaves far more groupings to
# choose among, but shouldn't take much longer than one that spoils 250.
set -eu

. "$(dirname "$0")/support/timing.sh"

measure_plain kind=one_day_each spoiled=250 finishes=4 days=365

expect_all_printed_quickly() {
  expect_quick times=3 kind=one_day_each spoiled=0 "$@"
  if grep -q Postponed plan.txt; then echo "a cover is postponed"; exit 1; fi
}

expect_all_printed_quickly finishes=4 days=365
tr -d , < plan.txt | awk '$1 == "Total" { total = $2 } END { exit !(0 < total && total <= 17701865.91) }'

# The covers may be spread over few finishes and days, or over thousands.
expect_all_printed_quickly finishes=1 days=1
expect_all_printed_quickly finishes=1 days=365
expect_all_printed_quickly finishes=2000 days=1
expect_all_printed_quickly finishes=19 days=365
