#!/bin/sh
# Runs the unusual loads in an optimized build. unusual.txt has the checksums that the package gave
# before it was tuned for speed.
set -e
folder=$(mktemp -d)
trap 'rm -r "$folder"' EXIT

stet build bench/unusual.stet -o "$folder/unusual"
"$folder/unusual" > "$folder/printed.txt"
diff test/unusual.txt "$folder/printed.txt"
