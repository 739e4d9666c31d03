#!/bin/sh
# Times fleets in which a few rare jobs or long lists could set the cost of all the others. Like
# plans.sh, this builds the program as a caller would.
set -e
folder=$(mktemp -d)
trap 'rm -rf "$folder"' EXIT
stet build test/costs/main.stet -o "$folder/costs"
"$folder/costs"
