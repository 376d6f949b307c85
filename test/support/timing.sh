# Times the built program, $PROGRAM, for the scripts in test/. Each order is measured in processor
# time against a plain one, so that a slow or busy machine doesn't matter. An order is described by
# the settings that orders.awk takes, and its plan is left in plan.txt.

seconds_for() {
  awk -f "$(dirname "$0")/support/orders.awk" "$@" > order.json || return 1

  # The second line from `times` has the program's time, as in "0m1.25s 0m0.02s".
  ("$PROGRAM" order.json > plan.txt && times > spent) || return 1
  awk -F '[ms ]+' 'NR == 2 { print 60 * ($1 + $3) + $2 + $4 }' spent
}

# Times the order that the others are compared with.
measure_plain() {
  plain=$(seconds_for "$@")
}

# `expect_quick times=8 ...` fails if the order takes more than 8 times as long as the plain one.
expect_quick() {
  multiple=${1#times=}
  shift
  seconds=$(seconds_for "$@")
  echo "$*: $seconds s, against $plain s"
  awk "BEGIN { exit $seconds > $multiple * $plain }"
}
