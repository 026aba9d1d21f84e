#!/bin/sh
# Runs dictionaries of a real size in an optimized build. The benchmark fails if one of the lookups
# that it checks differs from measuring every entry.
set -e
folder=$(mktemp -d)
trap 'rm -r "$folder"' EXIT

stet build bench/main.stet -o "$folder/bench"
"$folder/bench" words 100000 2
"$folder/bench" barcodes 100000 2

# The two jobs in full, on one core and on several. Their checksums are those that the package
# gave before it was tuned for speed.
stet build bench/jobs.stet -o "$folder/jobs"
for cores in 1 4; do
  export STET_CORES=$cores
  [ "$("$folder/jobs" speller)" = "500000 entries, 23390546 matches, checksum d2a27b7830f547ec" ]
  [ "$("$folder/jobs" lab)" = "999866 entries, 2295825 matches, checksum c7921836bdfbb9df" ]
done

# Long entries among the speller's words change none of its matches.
[ "$("$folder/jobs" pasted)" = "500300 entries, 23390546 matches, checksum d2a27b7830f547ec" ]
