# Notes

## Open questions
- Should a file of orders that holds none still put "with orders" in the masthead? For now it doesn't:
  the chronicle is the one without orders, to the byte.
- Should `--out` be allowed to replace the file of orders? The ticket doesn't list that refusal. For now
  it's refused, since the history couldn't be told again without them.
- Should a report say "sold out" or "sold briskly" of a method whose growers were ordered to it, and
  bought nothing? For now it may: those words go by how many swim by the method, as they always have.

## Rules that must always hold
1. A packet's directions are the habits that its champion really swam by, and name no shadow that fell
   only while she slept.
2. A packet's yield is the light that its champion really caught, and nobody catches light that
   didn't fall on her patch.
3. The packet goes to the grower with the largest yield.
4. Crowding never helps: a grower below others catches no more than she would alone.
5. Every grudge, upset and revival cites something that happened in the lake, and no upset or revival
   goes untold.
6. An upset cites a mishap if and only if the leader had one between taking that lead and being
   passed, and it cites the latest.
7. A chart's key names every mark on it, and no other.
8. The same seed and orders tell the same history, from one build to the next. People keep their seeds.
9. A grower under orders swims by exactly those orders, except when she defends a title.
10. An order never changes an earlier season's report, packet or log.
11. A refused command prints nothing but its reason, and makes or changes no file.

## Other rules that a user would notice
- There are always 36 growers, and a season is 28 days. A hatchling replaces each grower who dies,
  after 6 to 12 seasons, but a champion always stays to defend her title with the same method.
- A method has four habits: when to rise, which route to take, whether to brave the anemones, and how
  deep to swim. It's kept for a whole season. Everyone starts from the traditional one, and may change
  it before her first season.
- Directions name a shadow only if it falls in one of the method's waking hours. So a late riser hugs
  the eastern "shore", and an early one the western. It's the same route by either name. A report
  quotes a changed habit in the packet's words, and quotes no habit that she kept.
- A grower catches 12% of the light that reaches her at the surface, or 11% a fathom down. Growers at
  the same depth are stacked in an order that's drawn each day.
- A sting or a scorching costs the rest of that day and all of the next.
- A tie goes to whoever comes first in the register, which is the order of the log.
- A packet sells better after a wide win, and badly after a wet season. It's called a craze only if its
  method gained growers, and has more than 8.
- Advice is called sound if its followers average 90% of the promised yield.
- A report blames the crowd alone only if shade cost the followers more than all else did. It
  says that a collapse was their own doing only if most of those above them swam by the same method.
- An upset is the champion taking the lead for good on day 15 or later, from a rival who had held it
  for at least 5 days. Her stings and scorchings count from the first day of that spell in front
  through the day that she was passed, both included. With none, she is "simply outgrown".
- A grudge takes at least 24 hours in one rival's shade. Its holder follows that rival until she has
  returned as many hours, wins the contest, comes under orders, or one of them dies. At most two are
  open at once. Season 1 starts none.
- A champion is said to have taken up her method for a grudge only if it changed how she swam. If the
  grudge kept her from dropping the one that she had, she is said to have stuck to it.
- A revival is a win by the exact method of an earlier packet, which nobody swam by for at least two
  seasons running since that packet.
- Without `--seasons`, the chronicle ends at the first revival in season 6 or later that isn't
  before the last order's season.
- The log has only the swimming. It doesn't show its seed, its orders or who bought a packet.
- A longer history begins with the shorter one of the same seed and orders.

### Orders
- A grower under orders still makes up her own mind each season, and is overruled. So a first order to
  swim as she would have anyway leaves that season's swimming as it was.
- She buys no packet, even if she's told to swim by it, but counts among its method's growers. She starts
  no grudge. Rivals may resent her, and then follow the way that she really swims.
- She drops a grudge in her first season under orders, even if she wins or gets even in it. If her rival
  has just died, that's reported instead.
- If she wins, except when defending, she "only did as she was told".
- An order that waits for a title defense is still her previous order, which her next one amends.
- Each report ends with a paragraph for each grower under orders, in the register's order. It says that
  her order waits only if she swam otherwise. In the first season without her, it says that she has died,
  and comes just before any for the hatchling who took her place.
- Names and directions have to match in case, and a direction needs its period. Tabs count as spaces.
  The file is UTF-8, and may have CR LF line ends and a byte-order mark.
- A refusal names one line: the first that's badly written or repeats a grower and season, or else the
  first that the history shows to be for a grower who won't be there. Orders beyond `--seasons` are
  only spared that last check.
