#!/bin/sh
# The same seed and orders tell the same history from one build to the next, to the byte.
#
# If only a chronicle's checksum differs, the words have changed. If a log's does, what happens in
# the lake has changed, and seeds that people have kept no longer tell their histories.
set -eu

status=0

# Takes a checksum and size, the options, and what orders.txt holds.
pin() {
  printf '%b' "$3" > orders.txt
  found=$("$PROGRAM" $2 | cksum | tr ' ' /)
  if [ "$found" != "$1" ]; then
    echo "$2 $3: the checksum and size are $found, but were $1"
    status=1
  fi
}

while read -r pinned options; do pin "$pinned" "$options" ''; done <<'PINS'
1806372641/27686     --seed 0
3754576618/4306990   --seed 0 --log
2457035977/30228     --seed 11
3710367896/4762057   --seed 11 --log
76215863/48097       --seed -1
2496175095/8247016   --seed -1 --log
2827888560/36830     --seed 9223372036854775807
1902757176/6167975   --seed 9223372036854775807 --log
3553987145/50741     --seed -9223372036854775808
1329838857/8191304   --seed -9223372036854775808 --log
926275538/989007     --seed 7 --seasons 300
4188445480/151719328 --seed 7 --seasons 300 --log
4076940772/8599      --seed 11 --seasons 3
442739138/8204       --seed 158 --seasons 3
1943247938/7623      --seed 122 --seasons 3
4285683110/5431      --seed 103 --seasons 2
882135463/3043       --seed 124 --seasons 1
143421741/2961       --seed 129 --seasons 1
3743043104/8418      --seed 100 --seasons 3
2056008733/25026     --seed 122 --seasons 9
1181060373/20048     --seed 228 --seasons 7
PINS

pin 466937906/8877 '--seed 11 --seasons 3 --orders orders.txt' \
  '3 Mabel Parasol: Hug the eastern shadow. Lie in until ten.\n'
pin 2972271181/9001 '--seed 11 --seasons 3 --orders orders.txt' \
  '2 Enid Custard: Ignore the anemones.\n'
pin 2732779246/6243 '--seed 11 --seasons 2 --orders orders.txt' \
  '# Two of us are playing.\n2 Ruby Ruffle: Plant one fathom deep.\n\n  1  Ruby Ruffle:  Hug the western shore.  \n1 Agnes Brackish: Ride the surface. Ignore the anemones. Hold the middle of the lake. Rise before dawn.'
pin 2670342486/6003 '--seed 11 --seasons 2 --orders orders.txt' \
  '2 Queenie Noonan: Rise at eight. Chase the sun east, then west. Shun the anemones. Ride the surface.\n9 Nobody Yet: Rise at eight.\n'
pin 3858728307/12355 '--seed 11 --seasons 4 --orders orders.txt' \
  '3 Jemima Eddy: Rise before dawn.\n'
pin 3195521390/8998 '--seed 11 --seasons 3 --orders orders.txt' \
  '3 Mabel Parasol: Lie in until ten.\n'
pin 259428884/9154 '--seed 11 --seasons 3 --orders orders.txt' \
  '# Mine\r3 Mabel Parasol: Lie in until ten.\r3 Josephine Fringe: Rise before dawn.\r'

# In these, no founder keeps to tradition, or only one does.
rise_early() { sed 's/.*/1 &: Rise before dawn./'; }
founders=$("$PROGRAM" --seed 6 --seasons 1 --log | cut -f 5 | uniq | tail -n +2)
pin 2949060391/26819 '--seed 6 --seasons 3 --orders orders.txt' "$(echo "$founders" | rise_early)"
pin 1753857284/5263 '--seed 6 --seasons 1 --orders orders.txt' "$(printf '%s\n' \
  'Wilhelmina Lappet' 'Dorcas Sunderland' 'Sybil Dimple' 'Beulah Lull' 'Una Driftwood' 'Hazel Goldsworthy' \
  'Philippa Lagoon' 'Effie Lappet' 'Yvonne Undertow' 'Petunia Eddy' 'Maud Osmose' 'Muriel Eddy' | rise_early)"

# In these, an order keeps a grower alive.
pin 2602081597/12278 '--seed 11 --seasons 4 --orders orders.txt' \
  '3 Jemima Eddy: Rise before dawn.\n4 Jemima Eddy: Rise at eight.\n'
pin 1552482544/14594 '--seed 11 --seasons 5 --orders orders.txt' \
  '3 Mabel Parasol: Lie in until ten. Hug the eastern shore.\n5 Mabel Parasol: Rise before dawn.\n'
pin 3681861237/18733 '--seed 11 --seasons 6 --orders orders.txt' \
  '5 Jemima Eddy: Plant one fathom deep.\n3 Jemima Eddy: Rise before dawn.\n4 Jemima Eddy: Rise at eight.\n'
pin 2121617094/11910 '--seed 6 --seasons 4 --orders orders.txt' \
  '4 Ursula Dimple: Rise before dawn.\n'
pin 3472419680/14435 '--seed 13 --seasons 5 --orders orders.txt' \
  '3 Verna Sunderland: Rise at eight. Hold the middle of the lake. Shun the anemones. Ride the surface.\n4 Verna Sunderland: Lie in until ten.\n'
pin 3125909426/11054 '--seed 12 --seasons 4 --orders orders.txt' \
  '3 Maud Glimmer: Rise before dawn.\n4 Queenie Frill: Hug the western shadow.\n'
exit $status
