# Notes

## Open questions about the spec
- **Do discounts stack?** The spec doesn't say. A purchase gets one discount, the best that applies.
  A game that stacks two has to say what they come to, on a line that names both standings.
- **Can a salvage yield be random?** A route has to end with an exact profit, so yields are whole
  numbers. A range is refused. Write the least that a player is sure to get.
- **Does limited stock come back?** It's taken not to. A limit is what one restocking allows.
- **What counts as "each profitable route"?** They're endless in number, so there's one for each
  `buys` line that can be beaten.
- **Do discounts raise what a vendor pays?** They're taken to lower only what it charges.
- **Should a cycle that multiplies an item fail the check, if it pays only beyond `--depth`?** The
  spec stops at a set depth, so it gets a note, and the exit code can still be 0.
- **Is a loop endless if it needs limited stock only for a tool or a seed?** It depends on that
  stock, so it's a limited route (exit 3) with a note. It could count as a loop (exit 1) instead.
- **Should a price fail the check if it looks generous, but limits kept its routes from paying?**
  Most such prices are safe, and a few have a route that was missed. It gets a note, and the exit
  code can still be 0. It could be listed as in doubt (exit 2) instead.
- **Must loops that feed a by-product back in always be found?** The spec's method, one cheapest
  cost for each item, can't see them all. Finding them all would take a linear program.
- **May a sound world take any time to clear?** `--effort` doesn't limit the search for a first
  loop, and the time can double with each pair of rival standings in one chain. With a limit, such
  a price would be in doubt instead.
- **Does a margin below one part in a trillion matter?** It counts as breaking even, with no note,
  which is an exception to rule 5. Exact fractions would close that, at some cost in speed.

## Rules that must always hold
1. I can follow a reported route from the top, in whole items, with only the coins that it says to
   start with. I'm never short of an item or a coin.
2. When I finish a route, I have exactly the profit that it states, and that's at least one coin.
3. A route never needs two standings that one character can't hold together, and never uses one
   vendor's discount at another.
4. A route that's called endless uses no limited stock. Any other route is listed apart, and I can
   run it as many times as its limit says, and no more.
5. If a vendor pays more for an item than it costs some one character to buy or craft it, within the
   chain depth and without limited stock, I'm told: by a route, or by a note that the price is in
   doubt.
6. A data line that can't be understood stops the check. It's never skipped or guessed at.

## Other rules
- A price's route is endless if it can be, and uses no discount if it can do without. Within that,
  the cheapest chain is tried first, at about the smallest size that pays.
- Of the limited routes that are found to one price, the one that earns most in all is shown. Its
  total is for repeating that list, so a larger batch may earn more. Routes may share stock.
- A route whose only limited purchases are tools or seeds is still a limited route, but it warns
  that keeping them may make it endless. A note names each price that such a tool or seed may beat
  without end, whether it's bought or made. The note takes no account of rival standings.
- Loops are listed shortest first and then by profit, and limited routes by their totals. Routes
  that use just the same lines are listed once.
- Leftovers are sold if anyone buys them. A by-product that's crafted further gets a chain of its
  own, of up to `--depth` recipes.
- An offer that's already in 10 routes isn't followed further through by-products.
- A route starts with coins alone, so a recipe that needs loot isn't followed. The report names
  the inputs that can't be bought, or made from what's sold. Of those, it leaves out what could be
  made from the others, unless that takes a cycle.
- The notes that follow the routes and the prices in doubt don't affect the exit code.
- The note on depth covers each mix of discounts and stock that the search tried. It names a recipe
  even if nobody buys what it makes.
- Lines end with LF or CR LF. A bare CR, a form feed or another Unicode line end inside a line is
  refused, even in a comment.
- Two vendors can't share a name, and a discount's standings have to be declared in some file.
- A route's amounts have to fit in 64 bits. If they outgrow that before it pays, its price is listed
  as in doubt.
