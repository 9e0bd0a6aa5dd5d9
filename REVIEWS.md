# Reviews

## 2027-01-06, at 9fb5295
One small bug, in the wording. No wrong figure, lost file or panic turned up.

### Bug: a method that the whole lake swims by is "a connoisseur's choice"

    tmp/main --seed 6 --seasons 1 --log | cut -f 5 | uniq | tail -n +2 |
      sed 's/.*/1 &: Rise at eight./' > tmp/orders.txt
    tmp/main --seed 6 --seasons 2 --orders tmp/orders.txt

- **It did:** season 2 says "Mammoth Express remained a connoisseur's choice, with 36 growers." That's
  every grower in the lake.
- **It should** use words that don't say that few swim by it. README.md says that a report's words don't
  contradict its figures, and the owner has settled that sales talk goes by how many swim by a method,
  even on orders.
- **Likewise,** with "Rise before dawn." in those orders, season 1 says "Of 36 growers, 0 chased the sun
  just as their mothers had, and in much the same spot." If nobody did, there's no spot.

It takes orders for much of the lake. In 20,000 chronicles without orders, a connoisseur's choice had
10 growers at most.

### For the owner to decide
The orders here are for `--seed 11`.
1. **An order doesn't keep a grower across a gap** (the open question in NOTES.md).
   `6 Mabel Parasol: Rise at eight.` is refused with "her last season was 4", though the ticket has her
   die only with "no order to come". If there is an order for season 5, but it misspells her name, the
   refusal still names the good line for season 6, and not the misspelled one.
2. **An order for the hatchling who would have replaced a kept grower isn't always refused,** as the
   ticket says it is. Winifred Osmose would replace Jemima Eddy in season 4. With an order for each in
   that season, both are carried out: the name has passed to the hatchling in Tabitha Quiver's place, and
   the reader isn't told. It's an order for Kitty Lappet, who would have replaced Clementine Glimmer,
   that is refused instead. NOTES.md has this as a rule.
3. **"A bumper season for anemones, with 1 sting."** is in season 2 of `--seed 300`, without orders. It
   may pass for a joke.
4. **A misspelled name in a far season is slow to be refused.** `10000 Mabel Parasl: Rise at eight.`
   takes 6 s. With season 1000000, it was still silent when stopped after 20 s.
5. **A file with bare CR line ends that opens with a comment loses its orders without a word.** It's
   read as one comment, and gives the plain chronicle. Only LF and CR LF are promised.

### What was tried
- 20,000 seeds, for panics, long lines and the most extreme figure in 13 wordings.
- test/audit.py's checks on some 200 new seeds, with tied contests and a chronicle of 32 seasons among
  them, and on 8 lakes where everyone has the same order.
- test/audit_orders.py's checks on 30 new lakes, played for 18 seasons and keeping more growers alive.
- README.md's round of play; a last order that waits for a title defense; keeping a "No. 2" for nine
  seasons past her time; and, in 40 lakes, telling half of the growers to swim as they would have anyway.
- Orders cut short, repeated, piped in, or with a byte-order mark, CR LF, tabs, Latin-1, control
  characters or the largest season. A chronicle piped in as orders. The least and greatest seeds.
- `--out` naming the orders through a soft or hard link, and naming a link, a folder or a missing
  folder. A full standard output. Ctrl-C during a save keeps the old file, but leaves a hidden
  `.saving~` file beside it.

## 2027-01-06, a second review, at 1b4221e
This one looked where the first didn't. It found one more small bug in the wording, and no wrong figure or
panic. The code hasn't changed, so the first review's bug and five points still stand.

### Bug: a champion hasn't heard of her own packet

    tmp/main --seed 228 --seasons 7

- **It did:** season 7 says "Nobody had told Fern Thimble that there had been packets since Punctual
  Sovereign." That was packet 1. But packet 4, Imperial Stalwart, is "as grown by Fern Thimble", and in
  season 5 she "blames the printer" for it.
- **It should** say that she kept her old method without denying what the chronicle has already told.
  SPEC.md has the chronicle trace back to the lake, and the masthead calls it "A true record".

It takes no orders. In seeds 0 to 19,999, it's said 162 times of a grower who has had a packet of her own
since, as in season 14 of seed 425 and season 8 of seed 527.

### For the owner to decide
1. **With `--orders` given twice, the first file is ignored without a word, and `--out` may replace it.**
   The last one wins, as in many commands, but here it can lose a reader's orders:

       echo '3 Mabel Parasol: Lie in until ten.' > tmp/a.txt
       echo '3 Josephine Fringe: Rise before dawn.' > tmp/b.txt
       tmp/main --seed 11 --seasons 3 --orders tmp/a.txt --orders tmp/b.txt

   Only Josephine is under orders. With `--out tmp/a.txt` too, it exits with 0, and the chronicle replaces
   Mabel's order, though the ticket says that "`--out` may not replace the orders".
2. **"It was the season's fault" may be said of a better season than the packet's.** In `--seed 122`, wet
   season 8 has 38 mishaps, and fair season 9 has 25. Yet season 9 is blamed for Opal Noonan's shortfall,
   which comes of her own bad luck: four mishaps, against none before. It meets the rule, since "the
   season" stands for everything but shade. Season 7 of `--seed 185` blames the season in the paragraph
   that opens "Clear skies on 17 days, and no excuses."
3. **"For once, the advice was sound." can be said four seasons running,** as in seasons 9 to 12 of
   `--seed 3949`. It may pass for a joke.
4. **A no-break space in a pasted name gets a puzzling refusal.** With one between Mabel's names, `--seed 11`
   says "Mabel Parasol isn't in the lake in season 3", which looks false. It does name the line.

### What was tried
- Seeds 0 to 19,999, and 200 others for 500 seasons each, reading each report against the seasons around
  it: champions' stories, grudges, revivals, and whether the dead come first or second again. No two seeds
  had the same yields. Advice was never called sound with more than 11 growers.
- The program against a build of 7426eaf, from before the ticket. 300 chronicles and their logs, and 84
  chronicles with orders, were the same to the byte. The given cases have the right output and exit code,
  but for the one that turns.jsonl replaces.
- Those 84 lakes, one for each way to word a full order, given to half of the founders, with random orders
  for the rest. All passed the checks of test/audit.py and test/audit_orders.py.
- 100,001 seasons, in 67 s and under 30 MB. Only the catalog's layout gave way, by one column at packet
  100,000. In all 60 methods' pictures, the champion's side, depth and heading fit the directions.
- 100 runs without `--seed`, each told again from its masthead.
- Odd and repeated options. Six saves to one file at once, a save cut short by a size limit, a named pipe,
  /dev/stdout and a name of 255 characters. `--out` naming orders that come through /dev/stdin.
- Orders replaced during a run, wrapped over two lines, run together on one, followed by a comment, in
  UTF-16, or with a byte-order mark partway through.
