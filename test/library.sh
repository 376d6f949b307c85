#!/bin/sh
# Uses the library from a project of its own, as a publisher's program would.
set -eu

library=$(dirname "$0")/..

stet new caller tool empty
cd caller
stet add "$library" press/press_sheet

# The program is the example in README.md, whose comments say what it prints.
awk '/^```/ { inside = /stet/; next } inside' "$library/README.md" > src/main.stet
sed -n 's|^  // ||p' src/main.stet > expected
stet run src/main.stet > printed
diff expected printed
