#!/bin/sh
# Runs the built program, $PROGRAM, in an empty folder.
set -eu

# The same seed tells the same history, printed or saved.
"$PROGRAM" --seed 7 > printed
"$PROGRAM" --seed 7 --out saved
cmp printed saved

# A long history has a packet for every season, and stays within 72 columns of plain ASCII.
"$PROGRAM" --seed 7 --seasons 2000 > long
test "$(grep -c 'MASTIGIAS SEED CO' long)" = 2000
if LC_ALL=C grep -n '.\{73\}\|[^ -~]' long; then exit 1; fi

# A late order changes none of the history before it, however many orders lie beyond the end.
champion=$(sed -n 's/.*as grown by \(.*[a-z0-9]\)  .*/\1/p' long | tail -n 1)
{
  seq 2001 202000 | sed 's/$/ Nobody Yet: Rise at eight./'
  echo "2000 $champion: Lie in until ten."
} > orders
"$PROGRAM" --seed 7 --seasons 2000 --orders orders > ordered
sed -n '/^SEASON 2000:/q; 4,$p' long > before
sed -n '/^SEASON 2000:/q; 4,$p' ordered | cmp - before
test "$(grep -c "^Under orders: $champion\." ordered)" = 1
if LC_ALL=C grep -n '.\{73\}\|[^ -~]' ordered; then exit 1; fi

# The founders can be kept for as long as they get orders. Then all go at once, but for the champion.
"$PROGRAM" --seed 7 --seasons 1 --log | cut -f 5 | uniq | tail -n +2 |
  awk '{ for (season = 1; season <= 2000; season++) print season, $0 ": Ride the surface." }' > orders
"$PROGRAM" --seed 7 --seasons 2001 --orders orders > kept
test "$(grep -c '^Under orders: ' kept)" = $((36 * 2000 + 1))
test "$(grep -c '^Past all orders: ' kept)" = 35
test "$(sed -n '/^SEASON 2001:/,$p' kept | grep -c '^Past all orders: ')" = 35
if LC_ALL=C grep -n '.\{73\}\|[^ -~]' kept; then exit 1; fi
