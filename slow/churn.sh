#!/bin/sh
# Runs every load in which entries come and go, and prints its times and its memory, which are for a
# person to compare. It takes over a minute, so the gate doesn't run it. Run it from the project's
# top.
set -e
folder=$(mktemp -d)
trap 'rm -r "$folder"' EXIT

stet build bench/churn.stet -o "$folder/churn"
for load in twins queue long same similar costly mixed family crowd emptied restart whole; do
  echo "$load:"
  env time -f '%e s and %M KB in all' "$folder/churn" $load
done
