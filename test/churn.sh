#!/bin/sh
# Runs loads in which entries come and go, at their real sizes, in an optimized build. Each fails if
# it gets a wrong answer.
set -e
folder=$(mktemp -d)
trap 'rm -r "$folder"' EXIT

stet build bench/churn.stet -o "$folder/churn"
for load in twins queue same crowd restart; do "$folder/churn" $load; done
