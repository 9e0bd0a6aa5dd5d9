# Notes

## Rules that must always hold
1. A packet's directions are the habits that its champion really swam by, and name no shadow that fell
   only while she slept. So a late riser hugs the eastern "shore", and an early one the western.
2. A packet's yield is the light that its champion really caught, and nobody catches light that
   didn't fall on her patch.
3. The packet goes to the grower with the largest yield. A tie goes to whoever comes first in the
   register, which is the order of the log.
4. Crowding never helps: a grower below others catches no more than she would alone.
5. Every grudge, upset and revival cites something that happened in the lake, and no upset or revival
   goes untold.
6. An upset cites a mishap if and only if the leader had one from the first day of that lead through the
   day that she was passed, and it cites the latest. With none, she is "simply outgrown".
7. A chart's key names every mark on it, and no other.
8. The same seed and orders tell the same history, from one build to the next. People keep their seeds.
9. A grower under orders swims by exactly those orders, except when she defends a title.
10. An order never changes an earlier season's report, packet or log.
11. A refused command prints nothing but its reason, and makes or changes no file.
12. Nobody outlives her time, except for an order or a title.
13. A grower is reported dead only when she's gone from the log for good.
14. No order that's due is dropped without a word, and saving never replaces a file of orders that the
    command names.
15. Blame goes where it's due. Advice is called sound if its followers average 90% of the promised yield.
    Below that, the crowd alone is blamed only if shade cost them more than all else did. Otherwise the
    season is blamed, in whole or by half, only if it was hot, had hungry anemones, or offered the method
    less light than the packet's own season did. If it can't be, "too much time was lost to injury". The
    light offered is what the method would have caught, never shaded and never hurt.
16. A report's words contradict neither its own figures nor an earlier packet.

## Other rules that a user would notice

### The lake
- There are always 36 growers, and a season is 28 days.
- A method is kept for a whole season. Everyone starts from the traditional one, and may change it
  before her first season.
- A grower catches 12% of the light that reaches her at the surface, or 11% a fathom down. Growers at
  the same depth are stacked in an order that's drawn each day.
- A sting or a scorching costs the rest of that day and all of the next.
- A packet sells better after a wide win, and badly after a wet season.

### The reports
- A packet's sales go by how many swim by its method, even if they were ordered to. Trade is called slow
  only with 8 or fewer. With more, it's called a craze only if the method gained growers, and if it gained
  none, it "was no secret to begin with". After a wet season, the report tells of pulped packets whatever
  the count.
- Season 1 counts its traditional growers as "not one", "only one" or a figure.
- A collapse is said to be the followers' own doing only if most of those above them swam by the same
  method.
- A report quotes a changed habit in the packet's words, and quotes no habit that she kept.
- An upset is the champion taking the lead for good on day 15 or later, from a rival who had held it
  for at least 5 days.
- A grudge takes at least 24 hours in one rival's shade. Its holder follows that rival until she has
  returned as many hours, wins the contest, comes under orders, or one of them dies. At most two are
  open at once. Season 1 starts none. Nor does one start if either party would need an order to see the
  next season, whether or not she gets it (rule 10).
- A champion is said to have taken up her method for a grudge only if it changed how she swam. If the
  grudge kept her from dropping the one that she had, she is said to have stuck to it.
- "Nobody had told" a champion of later packets only if none of them, before this season's, is hers.
  Otherwise she "had won with this method before".
- A revival is a win by the exact method of an earlier packet, which nobody swam by for at least two
  seasons running since that packet.

### Orders
- A grower under orders buys no packet, even if she's told to swim by it. She starts no grudge, though
  rivals may resent her.
- She drops a grudge in her first season under orders, even if she wins or gets even in it. If her rival
  has just died, that's reported instead.
- If she wins, except when defending, she "only did as she was told".
- An order that waits for a title defense is still her previous order, which her next one amends.
- A grower who is kept past her time keeps her place in the register, and a grudge against her goes on.
  The name of the hatchling who would have replaced her goes to the next one to hatch anywhere, who takes
  any order in that name.
- Each report ends with a paragraph for each grower under orders, in the register's order. It says that
  her order waits only if she swam otherwise. In the first season without her, it says that she has died,
  and comes just before any for the hatchling who took her place.
- A file with no orders gives the plain chronicle, without "with orders" in the masthead.
- Names and directions have to match in case, and a direction needs its period. Tabs count as spaces.
  The file is UTF-8, and may have a byte-order mark.

### Refusals
- `--help` is answered at once. Nothing that comes after it is refused, except a second `--log` or `--help`.
- A refusal of orders names one line: the first that's badly written or repeats a grower and season, or
  else the first that the history shows to be for a grower who won't be there.
