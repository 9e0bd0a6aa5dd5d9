#!/bin/sh
# The same seed and orders tell the same history from one build to the next, to the byte.
#
# If only a chronicle's checksum differs, the words have changed. If a log's does, what happens in
# the lake has changed, and seeds that people have kept no longer tell their histories.
set -eu

status=0

# Takes what the pin shows, the output's checksum and size, the options, and the text of any orders.
pin() {
  shows=$1 pinned=$2 options=$3
  if [ $# -gt 3 ]; then
    printf '%b' "$4" > orders.txt
    options="$options --orders orders.txt"
  fi

  found=$("$PROGRAM" $options | cksum | tr ' ' /)
  if [ "$found" != "$pinned" ]; then
    echo "$shows ($options): the checksum and size are $found, but were $pinned"
    status=1
  fi
}

# Whole histories
pin "The chronicle of seed 0" 1806372641/27686 '--seed 0'
pin "The log of seed 0" 3754576618/4306990 '--seed 0 --log'
pin "The chronicle in README.md" 2457035977/30228 '--seed 11'
pin "The log in README.md" 3710367896/4762057 '--seed 11 --log'
pin "A negative seed's chronicle" 76215863/48097 '--seed -1'
pin "A negative seed's log" 2496175095/8247016 '--seed -1 --log'
pin "The greatest seed's chronicle" 2827888560/36830 '--seed 9223372036854775807'
pin "The greatest seed's log" 1902757176/6167975 '--seed 9223372036854775807 --log'
pin "The least seed's chronicle" 3553987145/50741 '--seed -9223372036854775808'
pin "The least seed's log" 1329838857/8191304 '--seed -9223372036854775808 --log'
pin "A chronicle so long that names are numbered" 926275538/989007 '--seed 7 --seasons 300'
pin "A log so long that names are numbered" 4188445480/151719328 '--seed 7 --seasons 300 --log'

# Wordings
pin "A late riser hugs the eastern shore" 4076940772/8599 '--seed 11 --seasons 3'
pin "An early riser hugs the western shore" 1943247938/7623 '--seed 122 --seasons 3'
pin "A changed habit is quoted in the packet's words" 442739138/8204 '--seed 158 --seasons 3'
pin "An upset cites a mishap that the leader has mended from" 4285683110/5431 '--seed 103 --seasons 2'
pin "An upset cites the latest mishap before the passing" 882135463/3043 '--seed 124 --seasons 1'
pin "An upset cites no mishap from before the lead" 143421741/2961 '--seed 129 --seasons 1'
pin "A chart's key names the fad alone" 3743043104/8418 '--seed 100 --seasons 3'
pin "A small fad sags in the shade" 1034458519/5453 '--seed 329 --seasons 2'
pin "A fad is crowded out by other methods" 3151841405/18333 '--seed 1802 --seasons 6'
pin "The season and the crowd share the blame" 2331957868/11273 '--seed 28187 --seasons 4'
pin "Injury is blamed, and not a better season" 2056008733/25026 '--seed 122 --seasons 9'
pin "A champion has won with her method before" 1181060373/20048 '--seed 228 --seasons 7'

# Orders
pin "A grower drops her grudge on orders" 3195521390/8998 '--seed 11 --seasons 3' \
  '3 Mabel Parasol: Lie in until ten.\n'
pin "A grower wins by doing as she was told" 466937906/8877 '--seed 11 --seasons 3' \
  '3 Mabel Parasol: Hug the eastern shadow. Lie in until ten.\n'
pin "A champion's order waits while she defends" 2972271181/9001 '--seed 11 --seasons 3' \
  '2 Enid Custard: Ignore the anemones.\n'
pin "A grower dies under orders" 3858728307/12355 '--seed 11 --seasons 4' \
  '3 Jemima Eddy: Rise before dawn.\n'
pin "One order keeps a method as it was, and one is beyond the end" 2670342486/6003 '--seed 11 --seasons 2' \
  '2 Queenie Noonan: Rise at eight. Chase the sun east, then west. Shun the anemones. Ride the surface.
9 Nobody Yet: Rise at eight.\n'
pin "A file has a comment, spare spaces and lines out of order" 2732779246/6243 '--seed 11 --seasons 2' \
  '# Two of us are playing.\n2 Ruby Ruffle: Plant one fathom deep.\n
  1  Ruby Ruffle:  Hug the western shore.\040\040
1 Agnes Brackish: Ride the surface. Ignore the anemones. Hold the middle of the lake. Rise before dawn.'
pin "A file has bare CR line ends" 259428884/9154 '--seed 11 --seasons 3' \
  '# Mine\r3 Mabel Parasol: Lie in until ten.\r3 Josephine Fringe: Rise before dawn.\r'
pin "A file has a byte-order mark and no orders" 3231171858/2716 '--seed 11 --seasons 1' \
  '\0357\0273\0277# Not yet.\r\n\t\r\n'

# Orders for the founders
rise_early() { sed 's/.*/1 &: Rise before dawn./'; }
pin "No founder keeps to tradition, and a method is no secret" 2949060391/26819 '--seed 6 --seasons 3' \
  "$("$PROGRAM" --seed 6 --seasons 1 --log | cut -f 5 | uniq | tail -n +2 | rise_early)"
pin "Only one founder keeps to tradition" 1753857284/5263 '--seed 6 --seasons 1' \
  "$(printf '%s\n' 'Wilhelmina Lappet' 'Dorcas Sunderland' 'Sybil Dimple' 'Beulah Lull' 'Una Driftwood' \
    'Hazel Goldsworthy' 'Philippa Lagoon' 'Effie Lappet' 'Yvonne Undertow' 'Petunia Eddy' 'Maud Osmose' \
    'Muriel Eddy' | rise_early)"

# Orders that keep a grower alive
pin "She is kept for a season" 2602081597/12278 '--seed 11 --seasons 4' \
  '3 Jemima Eddy: Rise before dawn.\n4 Jemima Eddy: Rise at eight.\n'
pin "She is kept for two seasons, and then dies" 3681861237/18733 '--seed 11 --seasons 6' \
  '5 Jemima Eddy: Plant one fathom deep.\n3 Jemima Eddy: Rise before dawn.\n4 Jemima Eddy: Rise at eight.\n'
pin "She is kept after a title defense" 1552482544/14594 '--seed 11 --seasons 5' \
  '3 Mabel Parasol: Lie in until ten. Hug the eastern shore.\n5 Mabel Parasol: Rise before dawn.\n'
pin "She is kept by her first order, drops her grudge and wins" 2121617094/11910 '--seed 6 --seasons 4' \
  '4 Ursula Dimple: Rise before dawn.\n'
pin "An order that has waited doesn't keep her" 3472419680/14435 '--seed 13 --seasons 5' \
  '3 Verna Sunderland: Rise at eight. Hold the middle of the lake. Shun the anemones. Ride the surface.
4 Verna Sunderland: Lie in until ten.\n'
pin "Her death is told before an order for a hatchling" 3125909426/11054 '--seed 12 --seasons 4' \
  '3 Maud Glimmer: Rise before dawn.\n4 Queenie Frill: Hug the western shadow.\n'
exit $status
