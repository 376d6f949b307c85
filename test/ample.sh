#!/bin/sh
# Plans 100,000 covers with ample stock. A setup that spoils no sheets leaves far more groupings to
# choose among, but shouldn't take much longer than one that spoils 250. The times are processor
# times, and are compared with each other, so that a slow or busy machine doesn't matter.
set -eu

# Prints the seconds that it takes. The arguments are the sheets that a setup spoils, the finishes,
# and the days over which the covers are due. Each cover has just one day.
seconds_for() {
  awk -v spoiled="$1" -v finishes="$2" -v days="$3" 'BEGIN {
    split("31 30 31 30 31 31 30 31 30 31 31 29", lengths)
    for (month = 0; month < 12; month++) {
      for (day = 1; day <= lengths[month + 1]; day++) {
        dates[n++] = sprintf("%d-%02d-%02d", 2027 + (month > 9), 1 + (month + 2) % 12, day)
      }
    }

    print "{\"setup\": {\"cost\": 180, \"sheets\": " spoiled "}, \"papers\": ["
    print "{\"name\": \"Silk\", \"positions\": 8, \"stock\": 10000000000, \"price_per_1000\": 215}],"
    print "\"jobs\": ["
    for (i = 0; i < 100000; i++) {
      printf "%s{\"title\": \"t%d\", \"paper\": \"Silk\", ", (i ? "," : ""), i
      printf "\"finish\": \"f%d\", \"quantity\": %d, ", i % finishes, 500 + 37 * i % 9500
      printf "\"ready\": \"%s\", \"deadline\": \"%s\"}\n", dates[i % days], dates[i % days]
    }
    print "]}"
  }' > order.json

  # The second line from `times` has the program's time, as in "0m1.25s 0m0.02s".
  ("$PROGRAM" order.json > plan.txt && times > spent) || return 1
  awk -F '[ms ]+' 'NR == 2 { print 60 * ($1 + $3) + $2 + $4 }' spent
}

plain=$(seconds_for 250 4 365)

expect_quick() {
  seconds=$(seconds_for "$@")
  echo "$*: $seconds s, against $plain s"
  awk "BEGIN { exit $seconds > 3 * $plain }"
  if grep -q Postponed plan.txt; then echo "a cover is postponed"; exit 1; fi
}

expect_quick 0 4 365
tr -d , < plan.txt | awk '$1 == "Total" { total = $2 } END { exit !(0 < total && total <= 17701865.91) }'

# The covers may be spread over few finishes and days, or over thousands.
expect_quick 0 1 1
expect_quick 0 1 365
expect_quick 0 2000 1
expect_quick 0 19 365
