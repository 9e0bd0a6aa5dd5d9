# Reviews

## 2027-01-06, at 9fb5295
One small bug, in the wording. No wrong figure, lost file or panic turned up.

### Bug: a method that the whole lake swims by is "a connoisseur's choice"

    tmp/main --seed 6 --seasons 1 --log | cut -f 5 | uniq | tail -n +2 |
      sed 's/.*/1 &: Rise at eight./' > tmp/orders.txt
    tmp/main --seed 6 --seasons 2 --orders tmp/orders.txt

- **It did:** season 2 says "Mammoth Express remained a connoisseur's choice, with 36 growers." That's
  every grower in the lake.
- **It should** use words that don't say that few swim by it. README.md says that a report's words don't
  contradict its figures, and the owner has settled that sales talk goes by how many swim by a method,
  even on orders.
- **Likewise,** with "Rise before dawn." in those orders, season 1 says "Of 36 growers, 0 chased the sun
  just as their mothers had, and in much the same spot." If nobody did, there's no spot.

It takes orders for much of the lake. In 20,000 chronicles without orders, a connoisseur's choice had
10 growers at most.

### For the owner to decide
The orders here are for `--seed 11`.
1. **An order doesn't keep a grower across a gap** (the open question in NOTES.md).
   `6 Mabel Parasol: Rise at eight.` is refused with "her last season was 4", though the ticket has her
   die only with "no order to come". If there is an order for season 5, but it misspells her name, the
   refusal still names the good line for season 6, and not the misspelled one.
2. **An order for the hatchling who would have replaced a kept grower isn't always refused,** as the
   ticket says it is. Winifred Osmose would replace Jemima Eddy in season 4. With an order for each in
   that season, both are carried out: the name has passed to the hatchling in Tabitha Quiver's place, and
   the reader isn't told. It's an order for Kitty Lappet, who would have replaced Clementine Glimmer,
   that is refused instead. NOTES.md has this as a rule.
3. **"A bumper season for anemones, with 1 sting."** is in season 2 of `--seed 300`, without orders. It
   may pass for a joke.
4. **A misspelled name in a far season is slow to be refused.** `10000 Mabel Parasl: Rise at eight.`
   takes 6 s. With season 1000000, it was still silent when stopped after 20 s.
5. **A file with bare CR line ends that opens with a comment loses its orders without a word.** It's
   read as one comment, and gives the plain chronicle. Only LF and CR LF are promised.

### What was tried
- 20,000 seeds, for panics, long lines and the most extreme figure in 13 wordings.
- test/audit.py's checks on some 200 new seeds, with tied contests and a chronicle of 32 seasons among
  them, and on 8 lakes where everyone has the same order.
- test/audit_orders.py's checks on 30 new lakes, played for 18 seasons and keeping more growers alive.
- README.md's round of play; a last order that waits for a title defense; keeping a "No. 2" for nine
  seasons past her time; and, in 40 lakes, telling half of the growers to swim as they would have anyway.
- Orders cut short, repeated, piped in, or with a byte-order mark, CR LF, tabs, Latin-1, control
  characters or the largest season. A chronicle piped in as orders. The least and greatest seeds.
- `--out` naming the orders through a soft or hard link, and naming a link, a folder or a missing
  folder. A full standard output. Ctrl-C during a save keeps the old file, but leaves a hidden
  `.saving~` file beside it.
