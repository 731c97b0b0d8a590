# goldloop

Reads a game world's shops and crafting recipes, and finds repeatable ways of turning coins into
more coins. It lowers the cheapest known cost of each item, one round of recipes at a time, and
compares that with what vendors pay. Each price that can be beaten gets a shopping and crafting list.

    stet build
    tmp/main example/shops.txt example/crafting.txt

The first of that world's three routes is:

```
Loop 1: start with 49 coins, and make 3 coins each time
  Needs: Miners' Guild
  Buy     15 ore from Deep Quarry, at 15 per 5 (25% off)  -45  example/shops.txt:4
  Craft   2 ore -> 1 ingot, 6 times                            example/crafting.txt:1
  Craft   3 ingot -> 1 sword, 2 times                      -4  example/crafting.txt:2
  Sell    2 sword to Mira's Forge, at 26 each             +52  example/shops.txt:14
  Profit                                                   +3
  Left over: 3 ore
  Data lines:
    example/crafting.txt:1  recipe 2 ore -> 1 ingot
    example/crafting.txt:2  recipe 3 ingot -> 1 sword fee 2
    example/shops.txt:4     sells 5 ore for 20
    example/shops.txt:6     discount 25% for "Miners' Guild"
    example/shops.txt:14    buys 1 sword for 26
```

Routes that depend on limited stock follow under their own heading, each with how often it can be
run and which line stops it.

- `--depth N` follows chains of up to N recipes (8 by default).
- `--effort N` sets how many ways around rival discounts and scarce stock each pass tries (200). It
  doesn't limit the search for a world's first ordinary loop. Prices left in doubt are listed.

It exits with 0 if it finds no route, 1 for an endless loop, and 3 if all of the routes are limited.
It exits with 2 for bad input, or if it found no endless loop but left a price in doubt.

## World files

All of the files make up one world, in any order. A name is one word, or several in double quotes,
and its case doesn't matter. Counts and coins are whole numbers.

```
standing Citizen                    # Any character may hold this.
exclusive Guild, Smugglers          # A character holds at most one of these.

vendor "Mira's Forge"               # Its lines run to the next vendor, or the end of the file.
  sells 5 ore for 20                # Only in whole lots of 5.
  sells 1 hammer for 30 limit 6     # Limited stock, counted in items.
  buys 1 sword for 26               # This may have a limit too.
  discount 10% for Guild            # Comes off what she sells. Only the best discount applies,
  discount 12.5% for Guild + Citizen round down  # so give a stacked one its own line.

recipe 2 ore -> 1 ingot
recipe 3 ingot + 1 hammer -> 1 sword + 1 hammer fee 2  # A tool is on both sides.
salvage 1 sword -> 1 ingot + 2 scrap
```

A lot's discounted price is rounded up, unless the line ends with `round down` or `round nearest`.

## What's proved, and what's tested

Every route is checked on every run, before it's printed. That check is proved to accept a route
only if:

- a player who starts with no items and the stated coins is never short of either,
- the player ends with exactly the stated profit, which is at least one coin,
- no `exclusive` line names two of its standings, and those standings earn each discount, from the
  vendor who gives it,
- it's called endless just if it uses no limited stock, and otherwise can be run exactly as many
  times as it says.

A discounted price is proved to be rounded as its line says.

The proofs take as given what each line takes, gives and costs. That, reading the files, finding the
routes and printing them are only tested. In thousands of random worlds, a test follows each printed
route step by step, and checks that there's a loop for every price that a slow, exact model can beat
with some character.

## What it can miss

- A chain that's deeper than `--depth`. That includes a cycle that multiplies an item, but needs
  many turns to pay for the first ones. The report names recipes that were still lowering costs.
- A route that pays only by using several outputs of one recipe. It finds the usual kinds, where
  they're sold, crafted further or combined again, but often misses one that feeds them back in.
- A limited route that pays only with an unusual mix of vendors or batch sizes.
- A second route to the same price. Mend what's reported, and run it again.
