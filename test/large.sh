#!/bin/sh
# Plans 10,000 covers with too little paper, and checks the rules on the printed JSON.
set -eu

awk 'BEGIN {
  print "{\"setup\": {\"cost\": 180, \"sheets\": 100}, \"papers\": ["
  print "{\"name\": \"p0\", \"positions\": 8, \"stock\": 3000000, \"price_per_1000\": 215.37},"
  print "{\"name\": \"p1\", \"positions\": 5, \"stock\": 9000000, \"price_per_1000\": 84.99}],"
  print "\"jobs\": ["
  for (i = 0; i < 10000; i++) {
    printf "%s{\"title\": \"t%d\", \"paper\": \"p%d\", \"finish\": \"f%d\", ", (i ? "," : ""), i, i % 2, i % 3
    printf "\"quantity\": %d, \"spoilage\": %d, ", 100 + i * 7919 % 12000, i % 90
    printf "\"deadline\": \"2027-03-%02d\"}\n", 1 + i * 31 % 28
  }
  print "]}"
}' > order.json

"$PROGRAM" --json order.json > plan.json

# The plan has one field on each line. With the decimal points removed, amounts are in cents.
check_rules() {
  tr -d '",:.' < "$1" | awk '
    function check(holds, problem) { if (!holds) { print problem ", at line " NR; failed = 1 } }

    $1 == "postponed" || $1 == "papers" { section = $1 }
    $1 == "title" { check(!seen[$2]++, "a title is repeated"); titles++; job = substr($2, 2) }
    $1 == "reason" { postponed++ }
    $1 == "left" { check($2 >= 0, "the stock is exceeded") }
    section { next }

    $1 == "paper" { paper = $2 }
    $1 == "finish" { finish = $2 }
    $1 == "impressions" { impressions = $2 }
    $1 == "cost" { check(unpaid == 0, "the charges differ from the cost"); unpaid = $2 }
    $1 == "title" { check(paper == "p" job % 2 && finish == "f" job % 3, "a job is in the wrong run") }
    $1 == "positions" { check($2 * impressions >= 100 + job * 7919 % 12000 + job % 90, "a job is short") }
    $1 == "charge" { charge = $2 + 0; unpaid -= charge }
    $1 == "cost_alone" { check(charge <= $2 + 0, "a title pays more than alone") }

    END {
      check(unpaid == 0, "the charges differ from the cost")
      check(titles == 10000, "a title is missing")
      check(postponed > 0 && postponed < 2000, "expected a part of one paper to be postponed")
      exit failed
    }'
}

check_rules plan.json

# With every seventh cover riding along, only those marks and who pays are different.
awk '/"title"/ && n++ % 7 == 0 { sub(/}$/, ", \"rides_along\": true}") } 1' order.json > riders.json
"$PROGRAM" --json riders.json > ridden.json
[ "$(grep -c '"rides_along": true' ridden.json)" = 1429 ]

without_charges() { grep -Ev '"(rides_along|setup_and_waste|charge)"' "$1"; }
without_charges plan.json > before
without_charges ridden.json > after
cmp before after
check_rules ridden.json
