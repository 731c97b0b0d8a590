# Notes

## Open questions about the spec
None.

## Rules that must always hold
1. I can follow a reported route from the top, in whole items, with only the coins that it says to
   start with. I'm never short of an item or a coin, in any turn of a Repeat either. I finish with
   exactly the profit that it states, and that's at least one coin.
2. One character can hold all of a route's standings. It never trades with a vendor who requires a
   standing that its "Needs" line leaves out, and never uses one vendor's discount at another.
3. A route that's called endless uses no limited stock. Any other route is listed apart, and I can
   run it as many times as its limit says, and no more.
4. I can't beat a limited route's total by repeating its chain at another size up to 1,000, or at
   the largest that stock allows, unless I'm warned that it may be endless.
5. If a vendor pays more for an item than it costs some one character to buy or craft it, within the
   chain depth and without limited stock, I'm told: by a route, or by a note that the price is in
   doubt. A margin below one part in a trillion counts as breaking even.
6. If one character can make coins without end, and without limited stock, by a cycle of up to
   `--depth` recipes whose seed and supplies are within the depth, I get an endless loop or a price
   in doubt. To keep to this, a price that a cycle leads to is listed as in doubt if very many
   chains that are deeper than `--depth` beat it, even if no cycle pays.
7. If a tool or seed from limited stock lets one character earn without end, within the depth, I'm
   told: by an endless loop, a price in doubt, or the note that names a price it may beat without
   end.
8. I'm never told that a price needs amounts too large to count if nothing beats it at any size, or
   if stock and one character's standings don't allow the size that does.
9. A data line that can't be understood stops the check. It's never skipped or guessed at.

## Other rules
- **World files.** Lines end with LF or CR LF. A bare CR, a form feed or another Unicode line end
  inside a line is refused, even in a comment. So is a range of yields: write the least that a
  player is sure to get. Two vendors can't share a name. The standings on a `requires` or `discount`
  line have to be declared in some file, and can't be listed twice.
- **Vendors.** Limited stock doesn't come back, and no discount raises what a vendor pays. A
  `requires` line may name rival standings. Nobody can trade with that vendor, so what only it sells
  can't be bought.
- **Which route a price gets.** There's one for each `buys` line that can be beaten without a
  Repeat. It's endless if it can be, and then needs no standing if it can do without. Within that,
  the cheapest chain is tried first. An endless one keeps its list even if a cycle beats that price
  too, and such a cycle gets no second route.
- **Standings.** "Needs" names each once, in the order that the steps first call for it, and within
  one step the vendor's come before the discount's. A standing that's held for a vendor earns its
  discounts too, at any vendor. A route through a members-only vendor is tried again with just its
  vendors' standings, and then without each standing in turn. Fewer standings win even if they earn
  less, but a loop stays endless, and a Repeat keeps its cycle. Loops, limited routes and cycles
  each get `--effort` such tries, or 500,000 data lines' worth if that's more, and after those a
  route keeps the standings that it has. Any other route that needs a discount takes every discount
  that helps. No route takes on a standing to sell leftovers that it pays without, or for another
  size than the first that paid.
- **Leftovers** are sold if anyone buys them. A by-product that's crafted further gets a chain of
  its own, of up to `--depth` recipes. An offer that's already in 10 routes isn't followed further
  through by-products.
- **A loop's size** is about the smallest that pays: the first that's found, unless a smaller one
  saves over a third of the coins to start with. By the same measure, a list with a Repeat leaves
  out the recipes that it pays without, unless its turns trade limited stock. It takes the fewest
  turns that pay, or about that where lots leave waste.
- **A limited route's size** is how many lots it sells at the price that it beats. Of the limited
  routes that are found to one price, cycles included, the one with the largest total at its best
  size is shown, or the smaller size on a tie. Routes may share stock. Another size may go on to a
  dearer seller, and it does without a buyer of leftovers if that earns more in all. A size that's
  too large to count is passed over. The sizes that are compared are:
  - each size up to 1,000 that stock allows, the largest that it allows, and the first that was
    found to pay,
  - past 1,000, the last size before another seller runs out, and the last before another buyer has
    had enough of a by-product,
  - with a Repeat, also each number of turns up to 1,000, and those on either side of each point
    where a seller runs out or a buyer has had enough.
- **Cycles.** One cycle's route mustn't hide a cycle that shares no item with it. Cycles that pay
  only together are shown in one Repeat. A cycle that needs limited stock needn't always be found,
  but a bulk recipe or a rival's shop that a player could ignore doesn't hide it, so long as a fixed
  amount of searching gets around them. Running out of that puts no price in doubt.
- **A list with a Repeat** gets the seed for one turn and the supplies for all of them first, and
  sells last. A turn starts with the recipe whose seed is cheapest, and where the order is free, it
  follows the data lines. It names each recipe once, with counts as small as will work without
  heaping up a part that nobody buys. Its gains are sold as they are if that pays and each has a
  buyer. Otherwise they're crafted further, by a chain of any length.
- **The order of the report.** Loops are listed shortest first and then by profit, and limited
  routes by their totals. A Repeat counts as one step, besides those inside it. Routes that use just
  the same lines are listed once. Of limited ones that have a best size, that's the one with the
  largest total.
- **Kept tools and seeds.** A route whose only limited purchases are tools or seeds is still a
  limited route, but it warns that keeping them may make it endless. Where ever larger batches
  earn ever more, the route is left at about the smallest size that pays, unless another route to
  that price has a larger total than that small list. Either way there's the warning or the note on
  kept tools and seeds, which names a by-product's price if the list makes its own sale at a loss.
  The note names the prices that such a tool or seed may beat without end, whether it's bought or
  made: each that's in a limited route or looks generous, and at least one for each tool or seed. It
  may take no account of rival standings, and may count a seed as had though its stock is needed for
  two things at once. If its search runs out of effort, and nothing else would tell me, it names the
  price that it had got to.
- **The note that a price looks generous** is all that a price gets if limits kept each chain or
  cycle from paying. It may get that even if those routes would need rival standings.
- **The note on depth** covers each mix of standings and stock that the search tried. It names a
  recipe even if nobody buys what it makes, but not one that a route with a Repeat uses.
- **The note on items that can't be bought** leaves out what could be made from the others that it
  names, unless that takes a cycle.
