#!/bin/sh
# Runs the built program, $PROGRAM, in an empty folder.
set -eu

# The same seed tells the same history, printed or saved.
"$PROGRAM" --seed 7 > printed
"$PROGRAM" --seed 7 --out saved
cmp printed saved

# A long history has a packet for every season, and stays within 72 columns of plain ASCII.
"$PROGRAM" --seed 7 --seasons 2000 > long
test "$(grep -c 'MASTIGIAS SEED CO' long)" = 2000
if LC_ALL=C grep -n '.\{73\}\|[^ -~]' long; then exit 1; fi
