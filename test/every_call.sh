#!/usr/bin/env bash
# A game that adds this package, and mustn't panic or hang, can use every call.
# slow/each_call.sh tries each call alone, and other sizes.

source test/game.bash
source "$package/test/calls.bash"

release_every_call "$both_lines" 8 16 "$any_capacity"

finish
