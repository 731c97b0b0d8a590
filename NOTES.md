# Notes

## Open questions about the spec
- **Do discounts stack?** The spec doesn't say. A purchase gets one discount, the best that applies.
  A game that stacks two has to say what they come to, on a line that names both standings.
- **Can a salvage yield be random?** A route has to end with an exact profit, so yields are whole
  numbers. A range is refused. Write the least that a player is sure to get.
- **Does limited stock come back?** It's taken not to. A limit is what one restocking allows.

## Rules that must always hold
1. I can follow a reported route from the top, in whole items, with only the coins that it says to
   start with. I'm never short of an item or a coin.
2. When I finish a route, I have exactly the profit that it states, and that's at least one coin.
3. A route never needs two standings that one character can't hold together, and never uses one
   vendor's discount at another.
4. A route that's called endless uses no limited stock. Any other route is listed apart, and I can
   run it as many times as its limit says, and no more.
5. If a vendor pays more for an item than it costs some one character to buy or craft it, within the
   chain depth and without limited stock, I'm told.
6. A data line that can't be understood stops the check. It's never skipped or guessed at.
