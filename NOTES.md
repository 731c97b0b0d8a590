# Notes

## Open questions about the spec
None.

## Rules that must always hold
1. I can follow a reported route from the top, in whole items, with only the coins that it says to
   start with. I'm never short of an item or a coin, in any turn of a Repeat either.
2. When I finish a route, I have exactly the profit that it states, and that's at least one coin.
3. A route never needs two standings that one character can't hold together, and never uses one
   vendor's discount at another.
4. A route that's called endless uses no limited stock. Any other route is listed apart, and I can
   run it as many times as its limit says, and no more.
5. If a vendor pays more for an item than it costs some one character to buy or craft it, within the
   chain depth and without limited stock, I'm told: by a route, or by a note that the price is in
   doubt. A margin below one part in a trillion counts as breaking even.
6. A data line that can't be understood stops the check. It's never skipped or guessed at.
7. I can't beat a limited route's total by repeating its chain at another size up to 1,000, or at
   the largest that stock allows, unless I'm warned that it may be endless.
8. If one character can make coins without end, and without limited stock, by a cycle of up to
   `--depth` recipes whose seed and supplies are within the depth, I get an endless loop or a price
   in doubt.
9. A route never trades with a vendor who requires a standing that its "Needs" line leaves out.
10. If a tool or seed from limited stock lets one character earn without end, within the depth, I'm
    told: by an endless loop, a price in doubt, or the note that names a price it may beat without
    end.
11. I'm never told that a price needs amounts too large to count if nothing beats it at any size.

## Other rules
- "Needs" names each standing once, in the order that the steps first call for it. Within one step,
  the vendor's come before the discount's. A standing that's held for a vendor earns its discounts
  too, at any vendor.
- A `requires` line may name rival standings. Nobody can trade with that vendor, so what only it
  sells can't be bought.
- A route through a members-only vendor is tried again with just its vendors' standings, and then
  without each standing in turn. Fewer standings win even if they earn less, but a loop stays
  endless, and a Repeat keeps its cycle. Loops, limited routes and cycles each get `--effort` tries,
  or 500,000 data lines' worth if that's more. After those, a route keeps the standings that it has.
  Any other route that needs a discount takes every discount that helps.
- Discounts don't stack. A purchase gets the best one that applies, so a game that stacks two has to
  say what they come to, on a line that names both standings. None raises what a vendor pays.
- Yields are whole numbers, and a range is refused. Write the least that a player is sure to get.
- Limited stock doesn't come back.
- There's one route for each `buys` line that can be beaten without a Repeat, and an endless one
  keeps its list even if a cycle beats that price too. Such a cycle gets no second route.
- If very many chains that are deeper than `--depth` beat a price that a cycle leads to, rule 8
  wins: the price is listed as in doubt, even if no cycle pays.
- A cycle is two or more recipes that feed one another. Each that pays is found, however many turns
  it needs, and a larger one than `--depth` may be too. One route for it is enough, but that mustn't
  hide a cycle that shares no item with it. One that needs limited stock needn't always be found.
- A list with a Repeat gets the seed for one turn and the supplies for all of them first, and sells
  last. A turn names each recipe once, with counts as small as will work. It takes the fewest turns
  that pay, or about that where lots leave waste. Where the order is free, it follows the data
  lines.
- A turn starts with the recipe whose seed is cheapest. Its counts aren't made smaller by heaping up
  a part that nobody buys. Its gains are sold as they are if that pays and each has a buyer.
  Otherwise they're crafted further, by a chain of any length.
- A list with a Repeat leaves out the recipes that it pays without, if that saves over a third of
  the coins to start with. That isn't tried where the turns trade limited stock.
- Cycles that pay only together are shown in one Repeat.
- A limited cycle competes with other limited routes to its price. If limits keep it from paying,
  its price gets the note that it looks generous. A bulk recipe or a rival's shop that a player
  could ignore doesn't hide it, so long as a fixed amount of searching gets around them. Running out
  of that puts no price in doubt.
- A price that looks generous, but whose limits kept each route from paying, gets just a note. It
  may get that even if those routes would need rival standings.
- A sound world may take as long to clear as it needs.
- A price's route is endless if it can be, and needs no standing if it can do without. Within that,
  the cheapest chain is tried first. An endless loop is shown at about the smallest size that pays:
  the first that's found, unless a smaller one saves over a third of the coins to start with.
- Of the limited routes that are found to one price, the one that earns most in all is shown, each
  being taken at its best size. On a tie it's the smaller size. Routes may share stock.
- Another size needs no standing that the first size to pay didn't. It may go on to a dearer seller,
  and it does without a buyer of leftovers if that earns more in all.
- Where ever larger batches earn ever more, the route is left at about the smallest size that pays,
  and there's always a warning or a note that it may be endless. Another route to that price is shown
  in its place if its total is larger than that small list's, and then the note names the price.
  If the list makes its own sale at a loss, the note names a by-product's price instead.
- A route whose only limited purchases are tools or seeds is still a limited route, but it warns
  that keeping them may make it endless. A note names the prices that such a tool or seed may beat
  without end, whether it's bought or made: each that's in a limited route or looks generous, and at
  least one for each tool or seed. A price needs no route for that.
- That note may take no account of rival standings, and may count a seed as had though its stock is
  needed for two things at once. If its search runs out of effort, and nothing else would tell me,
  it names the price that it had got to.
- Loops are listed shortest first and then by profit, and limited routes by their totals. A Repeat
  counts as one step, besides those inside it. Routes that use just the same lines are listed once.
  Of limited ones that have a best size, that's the one with the largest total.
- Leftovers are sold if anyone buys them, but a route takes on no standing for that if it pays
  without. A by-product that's crafted further gets a chain of its own, of up to `--depth` recipes.
- An offer that's already in 10 routes isn't followed further through by-products.
- A route starts with coins alone, so a recipe that needs loot isn't followed. The report names
  the inputs that can't be bought, or made from what's sold. Of those, it leaves out what could be
  made from the others, unless that takes a cycle.
- The notes that follow the routes and the prices in doubt don't affect the exit code.
- The note on depth covers each mix of standings and stock that the search tried. It names a recipe
  even if nobody buys what it makes, but not one that a route with a Repeat uses.
- Lines end with LF or CR LF. A bare CR, a form feed or another Unicode line end inside a line is
  refused, even in a comment.
- Two vendors can't share a name, and a vendor has at most one `requires` line. The standings on
  that line, or on a discount's, have to be declared in some file, and can't be listed twice.
- A route's amounts have to fit in 64 bits. If they outgrow that before it pays, its price is listed
  as in doubt, so long as stock and one character's standings allow that size.
