# Notes

## Open questions
- Do these two break rule 16? Season 11 of `--seed 919` opens "Clear skies on 16 days, and no excuses.", and
  then blames the season, which did offer less light. Season 2 of `--seed 300` has "A bumper season for
  anemones, with 1 sting." For now both stay as jokes, since people keep their seeds, and the owner has
  named the only sentences that may change.

## Rules that must always hold
1. A packet's directions are the habits that its champion really swam by, and name no shadow that fell
   only while she slept.
2. A packet's yield is the light that its champion really caught, and nobody catches light that
   didn't fall on her patch.
3. The packet goes to the grower with the largest yield.
4. Crowding never helps: a grower below others catches no more than she would alone.
5. Every grudge, upset and revival cites something that happened in the lake, and no upset or revival
   goes untold.
6. An upset cites a mishap if and only if the leader had one between taking that lead and being
   passed, and it cites the latest.
7. A chart's key names every mark on it, and no other.
8. The same seed and orders tell the same history, from one build to the next. People keep their seeds.
9. A grower under orders swims by exactly those orders, except when she defends a title.
10. An order never changes an earlier season's report, packet or log.
11. A refused command prints nothing but its reason, and makes or changes no file.
12. Nobody outlives her time, except for an order or a title.
13. A grower is reported dead only when she's gone from the log for good.
14. No order that's due is dropped without a word, and saving never replaces a file of orders that the
    command names.
15. A season is blamed only if it was hot, had hungry anemones, or offered the method less light than the
    packet's own season did. The light offered is what it would have caught, never shaded and never hurt.
16. A report's words contradict neither its own figures nor an earlier packet.

## Other rules that a user would notice
- There are always 36 growers, and a season is 28 days. A hatchling replaces each grower who dies,
  after 6 to 12 seasons. But a champion always stays to defend her title with the same method, and any
  grower stays for a season in which she's given an order.
- A method has four habits: when to rise, which route to take, whether to brave the anemones, and how
  deep to swim. It's kept for a whole season. Everyone starts from the traditional one, and may change
  it before her first season.
- Directions name a shadow only if it falls in one of the method's waking hours. So a late riser hugs
  the eastern "shore", and an early one the western. It's the same route by either name. A report
  quotes a changed habit in the packet's words, and quotes no habit that she kept.
- A grower catches 12% of the light that reaches her at the surface, or 11% a fathom down. Growers at
  the same depth are stacked in an order that's drawn each day.
- A sting or a scorching costs the rest of that day and all of the next.
- A tie goes to whoever comes first in the register, which is the order of the log.
- A packet sells better after a wide win, and badly after a wet season. It's called a craze only if its
  method gained growers, and has more than 8. "Sold out" and "sold briskly" go by how many swim by the
  method, even if they were ordered to. Trade is called slow only with 8 or fewer. With more, but none
  gained, the method "was no secret to begin with". After a wet season, the report tells of pulped packets
  whatever the count.
- Season 1 counts its traditional growers as "not one", "only one" or a figure.
- Advice is called sound if its followers average 90% of the promised yield.
- A report blames the crowd alone only if shade cost the followers more than all else did. It
  says that a collapse was their own doing only if most of those above them swam by the same method.
- If shade cost them no more than all else did, and the season can't be blamed (rule 15), the report says
  that "too much time was lost to injury".
- An upset is the champion taking the lead for good on day 15 or later, from a rival who had held it
  for at least 5 days. Her stings and scorchings count from the first day of that spell in front
  through the day that she was passed, both included. With none, she is "simply outgrown".
- A grudge takes at least 24 hours in one rival's shade. Its holder follows that rival until she has
  returned as many hours, wins the contest, comes under orders, or one of them dies. At most two are
  open at once. Season 1 starts none. Nor does one start if either party would need an order to see the
  next season, whether or not she gets it (rule 10).
- A champion is said to have taken up her method for a grudge only if it changed how she swam. If the
  grudge kept her from dropping the one that she had, she is said to have stuck to it.
- "Nobody had told" a champion of later packets only if none of them, before this season's, is hers.
  Otherwise she "had won with this method before".
- A revival is a win by the exact method of an earlier packet, which nobody swam by for at least two
  seasons running since that packet.
- Without `--seasons`, the chronicle ends at the first revival in season 6 or later that isn't
  before the last order's season.
- The log has only the swimming. It doesn't show its seed, its orders or who bought a packet.
- A longer history begins with the shorter one of the same seed and orders.
- `--help` is answered at once. Nothing that comes after it is refused, except a second `--log` or `--help`.

### Orders
- A grower under orders still makes up her own mind each season, and is overruled. So a first order to
  swim as she would have anyway leaves that season's swimming as it was.
- She buys no packet, even if she's told to swim by it, but counts among its method's growers. She starts
  no grudge. Rivals may resent her, and then follow the way that she really swims.
- She drops a grudge in her first season under orders, even if she wins or gets even in it. If her rival
  has just died, that's reported instead.
- If she wins, except when defending, she "only did as she was told".
- An order that waits for a title defense is still her previous order, which her next one amends.
- An order keeps its grower alive for its own season alone, even if it's her first. One that only stands, or
  has waited, doesn't. She keeps her place in the register, and a grudge against her goes on.
- No hatchling is born or named for her place until she goes. The name goes to the next one to hatch
  anywhere, who takes any order in that name. Until then, such an order is refused.
- Each report ends with a paragraph for each grower under orders, in the register's order. It says that
  her order waits only if she swam otherwise. It ends "She is living on borrowed time." if she's past her
  time and isn't defending a title. In the first season without her, it says that she has died, and comes
  just before any for the hatchling who took her place.
- A file with no orders gives the plain chronicle, without "with orders" in the masthead.
- Names and directions have to match in case, and a direction needs its period. Tabs count as spaces.
  The file is UTF-8, and may have a byte-order mark. LF, CR LF and a bare CR each end one line, in any mix.
- A refusal names one line: the first that's badly written or repeats a grower and season, or else the
  first that the history shows to be for a grower who won't be there. Orders beyond `--seasons` are
  only spared that last check.
