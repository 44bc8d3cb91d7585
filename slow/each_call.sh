#!/usr/bin/env bash
# The games that test/every_call.sh has no time for. Run this from the package's folder, after a
# change to a claim or to what's inline. It takes some minutes.

source test/game.bash
source "$package/test/calls.bash"

for lines in "$both_lines" "must not panic" "must terminate" "must only panic explicitly"; do
  release_every_call "$lines" 8 16 "$any_capacity"
  release_each_call "$lines" 8 16 "$any_capacity"
done

# A game's release knows more about a table whose capacity is a constant.
for capacity in 0 1 samebytes.max_capacity; do
  release_each_call "$both_lines" 8 16 "$capacity"
done

# Most of these aren't sizes that the package has proved.
release_each_call "$both_lines" 16 64 "$any_capacity"
for sizes in "0 0" "0 3" "1 1" "3 0" "4 2" "16 64" "19 5" "35 2" "100 1000" "256 4096"; do
  release_every_call "$both_lines" $sizes "$any_capacity"
done

finish
