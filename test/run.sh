#!/bin/sh
# Tests the output and exit codes of the built program, $PROGRAM. It runs in an empty folder.
set -eu

# Runs a command, saves what it prints in the files out and err, and checks its exit code.
expect_exit() {
  expected_code=$1
  shift
  code=0
  "$@" > out 2> err || code=$?
  if [ "$code" != "$expected_code" ]; then
    echo "$*: expected exit code $expected_code, but got $code: $(cat err)"
    exit 1
  fi
}

expect_text() {
  grep -qF -- "$2" "$1" || { echo "expected '$2' in $1, but got: $(cat "$1")"; exit 1; }
}

cat > order.json <<'END'
{"setup": {"cost": 100, "sheets": 50},
 "papers": [{"name": "board", "positions": 4, "stock": 2000, "price_per_1000": 200}],
 "jobs": [
  {"title": "A", "paper": "board", "finish": "gloss", "quantity": 3000, "deadline": "2027-03-01"},
  {"title": "B", "paper": "board", "finish": "gloss", "quantity": 1000, "deadline": "2027-03-02"}]}
END
expect_exit 0 "$PROGRAM" order.json
expect_text out 'Total 310.00, against 420.00 alone: 110.00 saved'

sed 's/"B"/"A"/' order.json > repeated.json
expect_exit 1 "$PROGRAM" < repeated.json
expect_text err 'the title "A" is listed twice'

expect_exit 2 "$PROGRAM" missing
expect_text err 'no such file or folder'

expect_exit 0 "$PROGRAM" --help
expect_text out usage

# Output that's lost exits with 3. Not every system has a device that's always full.
cat > empty.json <<'END'
{"setup": {"cost": 180, "sheets": 250}, "jobs": [],
 "papers": [{"name": "Silk", "positions": 8, "stock": 1000000, "price_per_1000": 215}]}
END
to_full_device() { "$@" > /dev/full; }
if [ -c /dev/full ]; then
  expect_exit 3 to_full_device "$PROGRAM" empty.json
  expect_text err 'the output is incomplete'
fi
