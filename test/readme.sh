#!/bin/sh
# Runs the first example in README.md, and compares what it prints with the plan that's shown there.
set -eu

# Prints the README's block of code in this language.
block() { awk -v fence="\`\`\`$1" '/^```/ { inside = $0 == fence; next } inside' "$readme"; }

readme=$(dirname "$0")/../README.md

# The program is built already.
mkdir tmp
ln -s "$PROGRAM" tmp/main
block sh | grep -vx 'stet build' | sh > printed

block text > expected
[ -s expected ]
diff expected printed
