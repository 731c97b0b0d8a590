# goldloop

goldloop is a command for people who build a game's economy. It reads the world's shops and crafting
recipes, and finds repeatable ways of turning coins into more coins before players do. It works out
the cheapest known cost of each item, and compares that with what vendors pay. For each price that
can be beaten, it prints a shopping and crafting list, with the data lines that are responsible.

## A first run

The file example/swords.txt describes a small world:

```
vendor Miner
  sells 5 ore for 10
vendor Smith
  buys 1 sword for 20
recipe 2 ore -> 1 bar
recipe 2 bar -> 1 sword fee 3
```

Build the program, and run it on that file:

```
stet build
tmp/main example/swords.txt
```

It prints this report, and exits with 1:

```
ENDLESS LOOPS

Loop 1: start with 13 coins, and make 7 coins each time
  Buy     5 ore from Miner, at 10 per 5  -10  example/swords.txt:2
  Craft   2 ore -> 1 bar, 2 times             example/swords.txt:5
  Craft   2 bar -> 1 sword                -3  example/swords.txt:6
  Sell    1 sword to Smith, at 20 each   +20  example/swords.txt:4
  Profit                                  +7
  Left over: 1 ore
  Data lines:
    example/swords.txt:2  sells 5 ore for 10
    example/swords.txt:4  buys 1 sword for 20
    example/swords.txt:5  recipe 2 ore -> 1 bar
    example/swords.txt:6  recipe 2 bar -> 1 sword fee 3

Found 1 endless loop and 0 limited routes, at chain depth 8.
```

Any player can follow that list from the top, as often as they like, and gain 7 coins each time.

To mend such a loop, change one of its data lines: pay less, charge more, or make a recipe dearer.
Then run the program again, since it shows only one way to beat each price. Here a player who wastes
no ore makes a sword for 11 coins, so the world is clean once the Smith pays 11 or less.

## Exit codes

| Code | Meaning |
|-|-|
| 0 | No route was found. That doesn't prove the world sound, so read any notes in the report. |
| 1 | There's an endless loop. |
| 2 | The input is bad, or there's no endless loop but a price was left in doubt. |
| 3 | There are routes, but all of them depend on limited stock, and no price is in doubt. |

## World files

All of the files make up one world, in any order. A name is one word, or several in double quotes,
and its case doesn't matter. Counts and coins are whole numbers. A standing is anything that a
character may hold, such as a rank with a faction.

```
standing Citizen                    # Any character may hold this.
exclusive Guild, Smugglers          # A character holds at most one of these.

vendor "Mira's Forge"               # Its lines run to the next vendor, or the end of the file.
  sells 5 ore for 20                # Only in whole lots of 5.
  sells 1 hammer for 30 limit 6     # Limited stock, counted in items.
  buys 1 sword for 26               # This may have a limit too.
  discount 10% for Guild            # Comes off what she sells. Only the best discount applies,
  discount 12.5% for Guild + Citizen round down  # so give a stacked one its own line.

vendor Quartermaster
  requires Guild + Citizen          # Trades only with a character who holds both.
  sells 1 ore for 4

recipe 2 ore -> 1 ingot
recipe 3 ingot + 1 hammer -> 1 sword + 1 hammer fee 2  # A tool is on both sides.
salvage 1 sword -> 1 ingot + 2 scrap
```

A lot's discounted price is rounded up, unless the line ends with `round down` or `round nearest`.

A vendor may have one `requires` line, which covers all that it sells and buys, above the line or
below. A route that trades there names those standings under "Needs", and lists the line among its
data lines. It needs no standing if it can do without, though a route with a Repeat may keep a spare
one.

## Reading a report

Endless loops come first. Routes that depend on limited stock follow under their own heading. Each
of those says how often it can be run, which line stops it, and its total, which is its profit times
its runs. It's shown at the size with the largest total of those that were compared, so you can
judge whether to allow it. These two files have routes of both kinds:

```
tmp/main example/shops.txt example/crafting.txt
```

A cycle is two or more recipes that feed one another, as when salvage gives back more than the
recipe took. One that pays is shown with a Repeat, however many turns it needs. The items that it
takes to start are its seed. The loop in example/salvage.txt is one:

```
Loop 1: start with 1,000 coins, and make 10 coins each time
  Buy        10 ingot from Smith, at 100 each  -1,000  example/salvage.txt:2
  Repeat     91 times:
    Craft    10 ingot -> 1 plate                       example/salvage.txt:4
    Salvage  1 plate -> 11 ingot                       example/salvage.txt:5
  Sell       101 ingot to Smith, at 10 each    +1,010  example/salvage.txt:3
  Profit                                          +10
  Each turn gains: 1 ingot
  Data lines:
    example/salvage.txt:2  sells 1 ingot for 100
    example/salvage.txt:3  buys 1 ingot for 10
    example/salvage.txt:4  recipe 10 ingot -> 1 plate
    example/salvage.txt:5  salvage 1 plate -> 11 ingot
```

Inside a Repeat, counts are for one turn, and coins are for all of them. A cycle gets one route,
however many prices it beats. If it pays within `--depth` recipes in all, its turns may be written
out as an ordinary loop instead.

After the routes come any prices that were left in doubt:

- **A price needs amounts too large to count** if it can be beaten, but the list that was found
  doesn't fit in 64 bits. Look over the counts in the recipes for its item.
- **The search stopped before it had cleared a price** if it ran out of effort. Run it again with a
  larger `--effort`.

Last come the notes, which don't affect the exit code:

- **A price looks generous** if it could be beaten in bulk, but limits kept each route that was
  tried from paying. Check that you mean those limits to protect it.
- **A price may be beaten without end** by a player who buys a tool or a seed from limited stock
  once, and keeps it. Treat that as a loop until you've ruled it out. This note doesn't depend on
  the list that's shown, and may name a price that has no route.
- **Recipes were still lowering costs** when the search reached its depth. Try a larger `--depth`.
- **Items can't be bought, or made from what's sold.** A route starts with coins alone, so recipes
  that need them weren't followed. Check that they're loot, and not misspelled.

## Options

- `--depth N`, or `-d N`, follows chains of up to N recipes (8 by default). That covers a cycle's
  seed and supplies too. A cycle of more than N recipes may still be reported. A depth in the
  thousands is slow if a cycle multiplies an item.
- `--effort N` sets how many ways around rival standings and scarce stock each pass tries (200 by
  default), and how often the search for cycles starts again. In a large world, it also limits the
  search for kept tools and seeds, and the tries at dropping the spare standings of routes through
  members-only vendors.

Effort doesn't limit the search for a world's first ordinary loop. So a sound world takes as long as
it needs, and the time can double with each pair of rival standings in one chain. A game of 3,300
lines with salvage and limited stock usually takes under a second, and one of 14,000 lines about 20.
Comparing a limited route's sizes is quick, but takes several times as long if it crafts its
leftovers further, or if its amounts reach about 10^15.

## What's proved, and what's tested

The search only proposes routes, and each is checked on every run, before it's printed. It's proved
that the search reports a route only if:

- each of its offers, discounts and recipes is one of the world's own,
- a player who starts with no items and the stated coins is never short of either, in any turn
  of a Repeat either, and fewer coins wouldn't do for that list,
- the player ends with exactly the stated leftovers and profit, which is at least one coin,
- it names just the standings that its offers require and its discounts call for,
- no `exclusive` line names two of its standings,
- each purchase is at the best price that those standings earn from that vendor, rounded as the
  discount's line says,
- it's called endless if it uses no limited stock, and limited if it uses any,
- a limited route can be run as many times as it says, for the total that it says. The line that it
  blames then has too little left to run the same list again.

It's also proved that:

- a route's data lines are just the offers, discounts and recipes that it uses, and those offers'
  `requires` lines,
- a route that's refused for breaking a rule in the first list really does break it. One may also be
  dropped because its amounts are too large to count, and that's only tested,
- the exit code that's chosen for a search's routes and doubts is the one given above.

The proofs are about each list as it stands, and not about other ways to beat its price. Another list
may earn more, or need fewer standings. A player who keeps a limited route's leftovers, or shops
elsewhere, may get past its limit, even without end.

It isn't proved that a route will be found, so exit code 0 is no proof that a world is sound. Nor is
it proved that the search won't panic or run for long. The proofs begin with the world as it was
read, and stop before anything is printed. They take what a line gives and costs from
src/rules.stet, which is kept apart from the code that it judges.

Everything else is **only tested**: reading the files, which includes giving each offer its vendor's
`requires` line, finding the routes and cycles, choosing their standings, sizes and turns, the
doubts and notes, and the printed report. The tests run the real command on thousands of small
random worlds, and compare it with a slow, exact model. They check that:

- a player can follow each route as it's printed,
- each price that a character can beat within the depth, without limited stock, has a loop or is in
  doubt, and each cycle that pays is reported, apart from those listed below,
- limited routes are found if stock is ample, or if a small list with at most one recipe pays,
- no other size of a limited route earns more, up to 1,000 or at the largest that stock allows,
  unless its list gets one item in two ways or may be endless,
- a tool or a seed that plainly earns without end gets a loop, a doubt or the note,
- a slip on any data line, such as a stray or missing word, stops the check and names the line.

Other tests cover very large amounts, and worlds of up to 20,000 items or 20,000 routes.
`stet prove` checks the proofs, and `stet test --scripts` runs the tests.

## What it can miss

- A misspelled output, or an empty file. Either passes with no note.
- Endless gold from limited stock, if you go by the exit code alone. A world can exit with 0 and
  still have the note that a kept seed may pay without end.
- A chain that's deeper than `--depth`. That includes a cycle whose seed or supplies are. The report
  names the first ten recipes that were still lowering a cost, by as little as one part in a
  trillion, and counts the rest.
- A route with no cycle that pays only by using several outputs of one recipe. It finds the usual
  kinds, where they're sold, crafted further or combined again.
- A cycle that shares a recipe with one that's reported, or that pays only with its gains, or only
  at prices that have an ordinary loop.
- That anyone can beat a price. A loop that needs a standing may stand in for a cycle that anyone
  can run.
- A route for a cycle that needs limited stock, if a bargain or a better mix of vendors gets in its
  way, or very many bulk recipes and rival shops do. If it earns without end, it still gets the
  note.
- The smallest size of a loop, if it buys several supplies in large lots and needs over 100,000
  sales to pay.
- A cycle whose price is also beaten by very many chains that are too deep to report. If the world
  has no other loop, that price is listed as in doubt.
- A limited route that pays only with a certain mix of vendors, recipes or batch sizes. Its price
  gets a note that it looks generous, and so does one that its limits really do protect.
- The most that a limited route can earn. Its total may be far below what its own lines can earn,
  and another size, a standing or a mix of routes may earn more too.
- That a route through a members-only vendor has a standing to spare, if it has a Repeat, or in a
  large world with very many such routes. The route still works as it's printed.
- A margin below one part in a trillion.
- A second route to the same price. Mend what's reported, and run it again.
