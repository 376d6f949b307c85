#!/bin/sh
# Times long orders at 8 to a sheet. support/orders.awk describes each kind, and its settings.
set -eu

. "$(dirname "$0")/support/timing.sh"

# With ample stock, this order is too quick to measure against.
measure_plain kind=undated per_finish=6 papers=1 stock=7000000

# These lie on both sides of the exact search's limit, and of a batch's. The slowest takes about 8
# times as long as the plain order.
for per_finish in 6 12 13 256 10000; do
  for stock in 100000000 7000000 4000000; do
    expect_quick times=25 kind=undated per_finish=$per_finish papers=1 stock=$stock
  done
done

expect_quick times=25 kind=undated per_finish=12 papers=100 stock=7000000

# This is the slowest kind of order of 500 covers. The slowest of these takes about 3 times as long
# as the plain order.
for per_finish in 1 12 13 40 500; do
  expect_quick times=8 kind=large_first per_finish=$per_finish large=250 most_copies=10000
  expect_quick times=8 kind=large_first per_finish=$per_finish large=150 most_copies=1000000
done

weeks_early="least_days=21 most_days=56"
days_early="least_days=0 most_days=3"
for percent in 1000 100; do
  for finishes in 1 5 100; do
    season="kind=dated papers=1 finishes=$finishes stock_percent=$percent"
    expect_quick times=8 $season covers=500 $weeks_early
    expect_quick times=25 $season covers=10000 $weeks_early
    expect_quick times=25 $season covers=10000 $days_early
  done

  # Each paper's queue is short enough to be stepped through.
  expect_quick times=40 kind=dated papers=20 finishes=1 stock_percent=$percent covers=10000 \
    $weeks_early
done

# These are the slowest kind of order of 500 covers again, with dates.
slowest="kind=dated papers=1 finishes=1 stock_percent=100 covers=500 large=150"
expect_quick times=25 $slowest $weeks_early
expect_quick times=25 $slowest least_days=0 most_days=300

for percent in 1000 100; do
  expect_quick times=8 kind=reprints covers=500 stock_percent=$percent
  expect_quick times=8 kind=reprints covers=10000 stock_percent=$percent
done
