#!/bin/sh
# Plans 10,000 covers with ample stock, and again with just the sheets that the first plan used.
set -eu

# One finish has half the covers, which is many batches. The others have 20 each.
plan_with_stock() {
  awk -v stock="$1" 'BEGIN {
    print "{\"setup\": {\"cost\": 180, \"sheets\": 250}, \"papers\": ["
    print "{\"name\": \"Silk\", \"positions\": 8, \"stock\": " stock ", \"price_per_1000\": 215}],"
    print "\"jobs\": ["
    for (i = 0; i < 10000; i++) {
      printf "%s{\"title\": \"t%d\", \"paper\": \"Silk\", ", (i ? "," : ""), i
      printf "\"finish\": \"f%d\", \"quantity\": %d, ", (i < 5000 ? 0 : i / 20), 500 + i * i % 7919
      printf "\"deadline\": \"2027-03-%02d\"}\n", 1 + i * 31 % 28
    }
    print "]}"
  }' | "$PROGRAM" --json
}

# Prints the sheets, the cost in cents and the number of titles, over all the runs.
totals() {
  tr -d '",:.' < "$1" | awk '
    $1 == "postponed" { exit }
    $1 == "sheets" { sheets += $2 }
    $1 == "cost" { cents += $2 }
    $1 == "title" { titles++ }
    END { printf "%.0f %.0f %d\n", sheets, cents, titles }'
}

plan_with_stock 1000000000 > first.json
set -- $(totals first.json)
stock=$1 first_cents=$2

plan_with_stock "$stock" > second.json
set -- $(totals second.json)
[ "$3" -eq 10000 ] || { echo "only $3 covers are printed from $stock sheets"; exit 1; }
[ "$2" -le "$first_cents" ] || { echo "the cost rose from $first_cents to $2 cents"; exit 1; }
[ "$1" -le "$stock" ] || { echo "$1 sheets are used, of $stock"; exit 1; }
