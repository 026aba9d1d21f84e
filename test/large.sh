#!/bin/sh
# Runs dictionaries of a real size in an optimized build. The benchmark fails if one of the lookups
# that it checks differs from measuring every entry.
set -e
folder=$(mktemp -d)
trap 'rm -r "$folder"' EXIT

stet build bench/main.stet -o "$folder/bench"
"$folder/bench" words 100000 2
"$folder/bench" barcodes 100000 2
