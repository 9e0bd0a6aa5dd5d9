# Notes

## Open questions
- The spec follows the contest "until some forgotten method returns", but gives no length. We read
  that as the ending: unless the user asks for a number of seasons, the chronicle closes on a revival.

## Rules that must always hold
1. A packet's directions are the habits that its champion really swam by.
2. A packet's yield is the light that its champion really caught, and nobody catches light that
   didn't fall.
3. The packet goes to the grower with the largest yield.
4. Crowding never helps: a grower below others catches no more than she would alone.
5. Every grudge, upset and revival cites something that happened in the lake.
6. The same seed tells the same history.
