#!/bin/sh
# Times pairs of dictionaries side by side, at their real sizes, in an optimized build. Each load
# fails if it gets a wrong answer, or if its history has made a dictionary three times slower.
set -e
folder=$(mktemp -d)
trap 'rm -r "$folder"' EXIT

stet build bench/history.stet -o "$folder/history"
for load in reads_first long_reads_first reads_before_few reads_before_words same_word_gone \
  many_words_gone replaced_read padded crowd_among_costly any_crowd misreadings_gone copies_gone \
  some_misreadings_gone; do
  echo "$load:"
  "$folder/history" $load
done
