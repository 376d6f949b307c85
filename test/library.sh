#!/bin/sh
# Uses the library from a project of its own, as a publisher's program would.
set -eu

library=$(dirname "$0")/..

stet new caller tool empty
cd caller
stet add "$library" press/press_sheet
