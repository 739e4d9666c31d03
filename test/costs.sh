#!/bin/sh
# Times the calls at full size. A .stet script would get a development build, which is several times
# slower and has no vector code, so this builds the program as a caller would.
set -e
folder=$(mktemp -d)
trap 'rm -rf "$folder"' EXIT
stet build test/costs/main.stet -o "$folder/costs"
"$folder/costs"
