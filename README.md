# goldloop

Reads a game world's shops and crafting recipes, and finds repeatable ways of turning coins into
more coins. It lowers the cheapest known cost of each item, one round of recipes at a time, and
compares that with what vendors pay. Each price that can be beaten gets a shopping and crafting list.

    stet build
    tmp/main example/shops.txt example/crafting.txt

The first of that world's three routes is:

```
Loop 1: start with 49 coins, and make 3 coins each time
  Needs: Miners' Guild
  Buy     15 ore from Deep Quarry, at 15 per 5 (25% off)  -45  example/shops.txt:4
  Craft   2 ore -> 1 ingot, 6 times                            example/crafting.txt:1
  Craft   3 ingot -> 1 sword, 2 times                      -4  example/crafting.txt:2
  Sell    2 sword to Mira's Forge, at 26 each             +52  example/shops.txt:14
  Profit                                                   +3
  Left over: 3 ore
  Data lines:
    example/crafting.txt:1  recipe 2 ore -> 1 ingot
    example/crafting.txt:2  recipe 3 ingot -> 1 sword fee 2
    example/shops.txt:4     sells 5 ore for 20
    example/shops.txt:6     discount 25% for "Miners' Guild"
    example/shops.txt:14    buys 1 sword for 26
```

A cycle is two or more recipes that feed one another, as when salvage gives back more than the
recipe took. One that pays is shown with a Repeat, however many turns it needs.
`example/salvage.txt` has:

```
Loop 1: start with 1,000 coins, and make 10 coins each time
  Buy        10 ingot from Smith, at 100 each  -1,000  example/salvage.txt:2
  Repeat     91 times:
    Craft    10 ingot -> 1 plate                       example/salvage.txt:4
    Salvage  1 plate -> 11 ingot                       example/salvage.txt:5
  Sell       101 ingot to Smith, at 10 each    +1,010  example/salvage.txt:3
  Profit                                          +10
  Each turn gains: 1 ingot
  Data lines:
    example/salvage.txt:2  sells 1 ingot for 100
    example/salvage.txt:3  buys 1 ingot for 10
    example/salvage.txt:4  recipe 10 ingot -> 1 plate
    example/salvage.txt:5  salvage 1 plate -> 11 ingot
```

Inside a Repeat, counts are for one turn, and coins are for all of them. A cycle gets one route,
however many prices it beats. If it pays within `--depth` recipes in all, its turns may be written
out as an ordinary loop instead.

Routes that depend on limited stock follow under their own heading, each with how often it can be
run and which line stops it.

A limited route's total is its profit times how often it can be run, and its size is how many lots it
sells at the price that it beats. It's shown at the size with the largest total, or the smaller on a
tie. The sizes that are compared are:

- each size up to 1,000 that stock allows, and the first size that was found to pay,
- the largest size that stock allows,
- past 1,000, the last size before another seller runs out, and the last before another buyer has
  had enough of a by-product,
- with a Repeat, also each number of turns up to 1,000, and those on either side of each point where
  a seller runs out or a buyer has had enough.

A size whose amounts are too large to count is passed over. Another size, a standing or a mix of
routes may still earn more. Where ever larger batches earn ever more, as when only a tool or a seed
is limited, the route is left small, and the report warns that it may be endless.

If a tool or a seed from limited stock lets one character earn without end, within the depth, the
report says so: by an endless loop, a price in doubt, or a note that names a price that it may beat.
That note doesn't depend on the list that's shown, and may name a price that has no route. Like the
other notes, it doesn't affect the exit code.

Comparing sizes is quick, but takes several times as long for a route that crafts its leftovers
further, or whose amounts reach about 10^15.

- `--depth N` follows chains of up to N recipes (8 by default). That covers a cycle's seed and
  supplies too. A cycle of more than N recipes may still be reported.
- `--effort N` sets how many ways around rival standings and scarce stock each pass tries (200). It
  doesn't limit the search for a world's first ordinary loop, so a sound world takes as long as it
  needs, and the time can double with each pair of rival standings in one chain. It does limit how
  often the search for cycles starts again. Prices left in doubt are listed. In a large world, it
  also limits the search for kept tools and seeds, and the tries at dropping the spare standings of
  routes through members-only vendors.

It exits with 0 if it finds no route, 1 for an endless loop, and 3 if all of the routes are limited.
It exits with 2 for bad input, or if it found no endless loop but left a price in doubt. A price is
also in doubt if it can be beaten, but the list that was found takes amounts that don't fit in 64
bits.

## World files

All of the files make up one world, in any order. A name is one word, or several in double quotes,
and its case doesn't matter. Counts and coins are whole numbers.

```
standing Citizen                    # Any character may hold this.
exclusive Guild, Smugglers          # A character holds at most one of these.

vendor "Mira's Forge"               # Its lines run to the next vendor, or the end of the file.
  sells 5 ore for 20                # Only in whole lots of 5.
  sells 1 hammer for 30 limit 6     # Limited stock, counted in items.
  buys 1 sword for 26               # This may have a limit too.
  discount 10% for Guild            # Comes off what she sells. Only the best discount applies,
  discount 12.5% for Guild + Citizen round down  # so give a stacked one its own line.

vendor Quartermaster
  requires Guild + Citizen          # Trades only with a character who holds both.
  sells 1 ore for 4

recipe 2 ore -> 1 ingot
recipe 3 ingot + 1 hammer -> 1 sword + 1 hammer fee 2  # A tool is on both sides.
salvage 1 sword -> 1 ingot + 2 scrap
```

A lot's discounted price is rounded up, unless the line ends with `round down` or `round nearest`.

A vendor may have one `requires` line, which covers all that it sells and buys, above the line or
below. A route that trades there names those standings under "Needs", and lists the line among its
data lines. It needs no standing if it can do without, though a route with a Repeat may keep a spare
one.

## What's proved, and what's tested

The search only proposes routes, and each is checked on every run, before it's printed. It's proved
that the search reports a route only if:

- each of its offers, discounts and recipes is one of the world's own,
- a player who starts with no items and the stated coins is never short of either, in any turn
  of a Repeat either, and fewer coins wouldn't do for that list,
- the player ends with exactly the stated leftovers and profit, which is at least one coin,
- it names just the standings that its offers require and its discounts call for,
- no `exclusive` line names two of its standings,
- each purchase is at the best price that those standings earn from that vendor, rounded as the
  discount's line says,
- it's called endless if it uses no limited stock, and limited if it uses any,
- a limited route can be run as many times as it says, for the total that it says. The line that it
  blames then has too little left to run the same list again.

It's also proved that:

- a route's data lines are just the offers, discounts and recipes that it uses, and those offers'
  `requires` lines,
- a route that's refused for breaking a rule in the first list really does break it. One may also be
  dropped because its amounts are too large to count, and that's only tested,
- the exit code that's chosen for a search's routes and doubts is the one given above.

The proofs are about each list as it stands, and not about other ways to beat its price. Another list
may earn more, or need fewer standings. A player who keeps a limited route's leftovers, or shops
elsewhere, may get past its limit, even without end.

It isn't proved that a route will be found, so exit code 0 is no proof that a world is sound. Nor is
it proved that the search won't panic or run for long. The proofs begin with the world as it was
read, and stop before anything is printed. They take what a line gives and costs from
src/rules.stet, which is kept apart from the code that it judges.

**Only tested:** reading the files, which includes giving each offer its vendor's `requires` line,
finding the routes and cycles, choosing their standings, sizes and turns, the doubts and notes, and
the printed report. The tests run the real command on thousands of small random worlds, with and
without members-only vendors, at depths up to 9 and at low and default effort, and compare it with a
slow, exact model:

- A player follows each printed route, and checks its steps, amounts, limit and data lines, that no
  vendor turns them away, and the order of "Needs".
- If a loop with no Repeat trades with a members-only vendor, no chain beats its price without one
  of its standings, unless by selling or crafting by-products.
- Every price that some character can beat without limited stock has a loop or is listed as in
  doubt. If that takes a deeper chain, of up to 12 recipes, there's at least a note on depth,
  unless the chain needs a recipe of a route with a Repeat.
- In worlds with salvage, the model lists every smallest mix of lines that pays. Each cycle in those
  has a loop, shares an item with one that has, or sells at a price that has, unless there are
  doubts.
- A Repeat's counts have no common factor. If its list crafts nothing else, no fewer turns pay in a
  loop, and no other number up to 1,000 earns more in a limited route that has no warning.
- If stock is limited but ample, each such price has a limited route. If it's scarce, the model tries
  small routes of at most one recipe, and the search finds each price that those beat, in 2,000
  worlds. Any price that could be beaten if stock came back has a route, a doubt or a note.
- A rival repeats each limited route's list at every size up to 1,000 and at the largest that stock
  allows, and never earns more. That leaves out a list that gets one item in two ways, and one that's
  warned of as maybe endless.
- A price that needs limited stock only for a tool or a seed gets a note that it may be endless.
  Each price in that note can be beaten without end by a player who has the tools and every
  standing.
- If some character can start a mix that pays only with a tool or a seed from limited stock, and the
  stock is plainly enough, there's a loop, a doubt or that note.
- Each recipe that coins alone can't get to has its missing inputs named.
- A world whose loops all need several outputs of one recipe has one reported, if two recipes are
  enough for it and nothing is fed back in.
- A slip on any data line, such as a stray or missing word, stops the check and names the line.

Other drawn worlds test that:

- a world where no line gains value is clean, with counts of up to a trillion or at depth 22,
- a limited cycle keeps its route when bulk recipes and a rival's shop are added,
- a list that buys one supply in large lots is at most half as large again as the smallest that
  pays, and so is a Repeat whose by-product has uses that it can do without,
- a game of 3,300 lines with salvage and limited stock takes under 30 seconds, and has at least as
  many routes as it has without its salvage. It usually takes under one, and one of 14,000 lines
  about 20.

Very large amounts, a world of 20,000 items, one of 20,000 limited routes and a game of 14,000 lines
with salvage have tests of their own. So do the first two large worlds with members-only vendors.

## What it can miss

- A chain that's deeper than `--depth`. That includes a cycle whose seed or supplies are. The report
  names the first ten recipes that were still lowering a cost, by as little as one part in a
  trillion, and counts the rest. A depth in the thousands is slow if a cycle multiplies an item.
- A route with no cycle that pays only by using several outputs of one recipe. It finds the usual
  kinds, where they're sold, crafted further or combined again.
- A cycle that shares a recipe with one that's reported, or that pays only with its gains, or only
  at prices that have an ordinary loop.
- A route for a cycle that needs limited stock, if a bargain or a better mix of vendors gets in its
  way, or very many bulk recipes and rival shops do. If it earns without end, it still gets the
  note.
- The smallest size of a loop, if it buys several supplies in large lots and needs over 100,000
  sales to pay.
- A cycle whose price is also beaten by very many chains that are too deep to report. If the world
  has no other loop, that price is listed as in doubt.
- A limited route that pays only with a certain mix of vendors, recipes or batch sizes. Its price
  gets a note that it looks generous, and so does one that its limits really do protect.
- That a route through a members-only vendor has a standing to spare, if it has a Repeat, or in a
  large world with very many such routes. The route still works as it's printed.
- A margin below one part in a trillion.
- A second route to the same price. Mend what's reported, and run it again.
