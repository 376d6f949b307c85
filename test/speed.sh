#!/bin/sh
# Times long orders at 8 to a sheet. Each is measured in processor time against a plain one, so that
# a slow or busy machine doesn't matter.
set -eu

seconds_to_plan() {
  # The second line from `times` has the program's time, as in "0m1.25s 0m0.02s".
  ("$PROGRAM" order.json > plan.txt && times > spent) || return 1
  awk -F '[ms ]+' 'NR == 2 { print 60 * ($1 + $3) + $2 + $4 }' spent
}

# Prints the seconds that 10,000 covers take. The arguments are the covers to a finish, the number
# of papers, and their stock in all. Printing everything takes 7 to 8 million sheets.
seconds_for() {
  awk -v alike="$1" -v papers="$2" -v stock="$3" '
    function below(n) { seed = seed * 16807 % 2147483647; return seed % n }

    BEGIN {
      seed = 1
      print "{\"setup\": {\"cost\": 180, \"sheets\": 250}, \"papers\": ["
      for (i = 0; i < papers; i++) {
        printf "%s{\"name\": \"p%d\", \"positions\": 8, ", (i ? "," : ""), i
        printf "\"stock\": %d, \"price_per_1000\": 215}\n", stock / papers
      }
      print "], \"jobs\": ["
      for (i = 0; i < 10000; i++) {
        finish = int(i / alike)
        printf "%s{\"title\": \"t%d\", \"paper\": \"p%d\", ", (i ? "," : ""), i, finish % papers
        printf "\"finish\": \"f%d\", \"quantity\": %d, ", finish, 500 + below(9501)
        printf "\"deadline\": \"2027-03-%02d\"}\n", 1 + below(28)
      }
      print "]}"
    }' > order.json

  seconds_to_plan
}

# With ample stock, this order is too quick to measure against.
plain=$(seconds_for 6 1 7000000)

# The slowest of these takes about 8 times as long as the plain order.
expect_quick() {
  seconds=$(seconds_for "$@")
  echo "$*: $seconds s, against $plain s"
  awk "BEGIN { exit $seconds > 25 * $plain }"
}

# These lie on both sides of the exact search's limit, and of a batch's.
for alike in 6 12 13 256 10000; do
  for stock in 100000000 7000000 4000000; do expect_quick "$alike" 1 "$stock"; done
done

expect_quick 12 100 7000000

# This is the slowest kind of order of 500 covers. The stock would hold them all if none of it were
# wasted, but it runs out among the first, which are large. So each of the small ones that follow
# takes a search. The arguments are the covers to a finish, the large ones, and their most copies.
expect_quick_steps() {
  awk -v alike="$1" -v large="$2" -v most="$3" '
    function below(n) { seed = seed * 16807 % 2147483647; return seed % n }

    BEGIN {
      seed = 1
      print "{\"setup\": {\"cost\": 180, \"sheets\": 250}, \"jobs\": ["
      for (i = 0; i < 500; i++) {
        quantity = i < large ? 500 + below(most - 499) : 10 + below(190)
        copies += quantity
        printf "%s{\"title\": \"t%d\", \"paper\": \"p\", ", (i ? "," : ""), i
        printf "\"finish\": \"f%d\", \"quantity\": %d, ", i / alike, quantity
        printf "\"deadline\": \"2027-03-0%d\"}\n", (i < large ? 1 : 2)
      }
      printf "], \"papers\": [{\"name\": \"p\", \"positions\": 8, \"price_per_1000\": 215, "
      printf "\"stock\": %d}]}\n", copies / 8 + 1 + 63 * 250
    }' > order.json

  # The slowest of these takes about 3 times as long as the plain order.
  seconds=$(seconds_to_plan)
  echo "500 covers, $*: $seconds s, against $plain s"
  awk "BEGIN { exit $seconds > 8 * $plain }"
}

for alike in 1 12 13 40 500; do
  expect_quick_steps "$alike" 250 10000
  expect_quick_steps "$alike" 150 1000000
done

# Covers that are due over a year, with artwork ready up to some days before. The arguments are the
# limit, as a multiple of the plain order's time, the covers, the papers, the finishes on each, the
# fewest and the most days before, and the stock as a percentage of what they'd take with no waste.
# If an eighth is given, that many large covers come first and all the others are small.
expect_quick_dates() {
  limit=$1
  shift
  awk -v count="$1" -v papers="$2" -v finishes="$3" -v least="$4" -v most="$5" -v percent="$6" \
    -v large="${7:-0}" '
    function below(n) { seed = seed * 16807 % 2147483647; return seed % n }

    # Every month is taken to have 28 days.
    function date(n) {
      return sprintf("%d-%02d-%02d", 2026 + n / 336, 1 + n % 336 / 28, 1 + n % 28)
    }

    BEGIN {
      seed = 1
      print "{\"setup\": {\"cost\": 180, \"sheets\": 250}, \"jobs\": ["
      for (i = 0; i < count; i++) {
        quantity = !large ? 500 + below(9501) : i < large ? 500 + below(1000000) : 10 + below(190)
        sheets += (quantity + 250) / 8
        due = 336 + int(i * 365 / count)
        printf "%s{\"title\": \"t%d\", \"paper\": \"p%d\", ", (i ? "," : ""), i, i % papers
        printf "\"finish\": \"f%d\", \"quantity\": %d, ", below(finishes), quantity
        printf "\"ready\": \"%s\", ", date(due - least - below(most - least + 1))
        printf "\"deadline\": \"%s\"}\n", date(due)
      }
      print "], \"papers\": ["
      for (i = 0; i < papers; i++) {
        printf "%s{\"name\": \"p%d\", \"positions\": 8, ", (i ? "," : ""), i
        printf "\"stock\": %d, \"price_per_1000\": 215}\n", sheets * percent / 100 / papers + 250
      }
      print "]}"
    }' > order.json

  seconds=$(seconds_to_plan)
  echo "with dates, $*: $seconds s, against $plain s"
  awk "BEGIN { exit $seconds > $limit * $plain }"
}

for percent in 1000 100; do
  for finishes in 1 5 100; do
    expect_quick_dates 8 500 1 "$finishes" 21 56 "$percent"
    expect_quick_dates 25 10000 1 "$finishes" 21 56 "$percent"
    expect_quick_dates 25 10000 1 "$finishes" 0 3 "$percent"
  done

  # Each paper's queue is short enough to be stepped through.
  expect_quick_dates 40 10000 20 1 21 56 "$percent"
done

# These are the slowest kind of order of 500 covers again, with dates.
expect_quick_dates 25 500 1 1 21 56 100 150
expect_quick_dates 25 500 1 1 0 300 100 150

# One cover in eight is a new title with a day of its own, and the rest are reprints that can wait
# for any of those days. The arguments are the limit, the covers, and the stock as a percentage of
# what they'd take with no waste.
expect_quick_reprints() {
  awk -v count="$2" -v percent="$3" '
    function below(n) { seed = seed * 16807 % 2147483647; return seed % n }

    function date(n) {
      return sprintf("%d-%02d-%02d", 2027 + n / 336, 1 + n % 336 / 28, 1 + n % 28)
    }

    BEGIN {
      seed = 1
      print "{\"setup\": {\"cost\": 180, \"sheets\": 250}, \"jobs\": ["
      for (i = 0; i < count; i++) {
        quantity = 200 + below(1301)
        sheets += (quantity + 250) / 8
        printf "%s{\"title\": \"t%d\", \"paper\": \"p\", ", (i ? "," : ""), i
        printf "\"finish\": \"gloss\", \"quantity\": %d, ", quantity
        if (i < count / 8) printf "\"ready\": \"%s\", ", date(i)
        printf "\"deadline\": \"%s\"}\n", date(i < count / 8 ? i : int(count / 8))
      }
      printf "], \"papers\": [{\"name\": \"p\", \"positions\": 8, \"price_per_1000\": 215, "
      printf "\"stock\": %d}]}\n", sheets * percent / 100
    }' > order.json

  seconds=$(seconds_to_plan)
  echo "with reprints, $2 $3: $seconds s, against $plain s"
  awk "BEGIN { exit $seconds > $1 * $plain }"
}

for percent in 1000 100; do
  expect_quick_reprints 8 500 "$percent"
  expect_quick_reprints 8 10000 "$percent"
done
