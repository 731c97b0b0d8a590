# Reviews

## 2027-01-07, at 78b9b6d

I ran about 500,000 random worlds through the built program, with standings, `requires` lines,
limits, tools, salvage, large lots and amounts up to 2^62. A player of my own followed the routes,
and exact costs and a linear program for each character said what should be found. I also tried odd
numbers and names, misplaced `requires` lines, a file given twice, the report as input, a thousand
worlds in one, and games of up to 80,000 lines.

Nothing panicked. Each route that was followed had its stated profit, limit and standings, and no
vendor turned the player away. I saw no breach of rules 5 or 8 in NOTES.md.

### Bugs, worst first

**1. A shop that the player can't enter hides a paying cycle, and the world passes as clean.**

    exclusive Guild, Smugglers
    vendor Smith
      requires Guild
      sells 1 ingot for 100 limit 10
      buys 1 ingot for 10
    vendor Fence
      requires Smugglers
      sells 1 plate for 5
    recipe 10 ingot -> 1 plate
    salvage 1 plate -> 11 ingot

- Right: a Guild member buys 10 ingots once, and then gains an ingot a turn for ever. The Fence
  changes nothing for them. Without his three lines, or with his plate at 50, the program exits with
  3, shows the Repeat, and warns that it may be endless. NOTES.md says that a note names each price
  that a seed from limited stock may beat without end, and "takes no account of rival standings".
- Got: exit 0, "Found 0 endless loops and 0 limited routes", and only the note on depth. It's the
  same at `--effort 1000000`, and it still exits with 0 at `--depth 100`.
- README.md lets a limited cycle be missed "if a bargain or a better mix of vendors gets in its
  way", but here no character can both buy the plate and sell an ingot.
- The cycle is also lost, with exit 0, if the limit is moved to `buys 1 ingot for 10 limit 500`.
  That route is worth 4,000 coins.

**2. Endless gold is reported as a one-off, with no warning.**

    vendor Smith
      sells 1 coal for 2 limit 500
      sells 1 wood for 3
      sells 1 ingot for 100 limit 10
      buys 1 ingot for 10
    recipe 1 wood -> 1 coal
    recipe 10 ingot + 1 coal -> 1 plate
    salvage 1 plate -> 11 ingot

- Right: the note "With a tool or seed kept from limited stock…" names line 5, by the same rule in
  NOTES.md. A player keeps the 10 ingots, makes coal from wood, and earns 7 coins a turn for ever.
  Without line 2, the program gives both that note and "Careful".
- Got: exit 3 and the Repeat, with "Limit: 1 time, for 3,100 coins in all, as Smith sells only 500
  coal". There's no warning or note at all, even at `--effort 100000 --depth 30`.
- The same happens if, in place of the wood and its recipe, a members-only vendor has
  `sells 1 coal for 3`. If that vendor is open to all, the note is given.

**3. A route with a Repeat needs a standing that it can do without.**

    standing Guild
    standing Citizen
    vendor Smith
      requires Guild
      discount 50% for Citizen
      buys 5 plate for 593 limit 100
      sells 4 ingot for 429
    recipe 1 ingot -> 4 rivet fee 20
    salvage 5 ingot + 1 rivet -> 1 plate
    salvage 1 plate -> 6 ingot + 1 rivet

- Right: "Needs: Guild". NOTES.md says that such a route drops each standing that it can do without,
  even if it then earns less. Without the discount's line, the program itself finds a Repeat of the
  same three recipes, worth 2,071 coins.
- Got: "Needs: Guild + Citizen", worth 4,145. README.md allows for that only in a large world.

An endless loop can do it too:

    standing Guild
    vendor Quartermaster
      requires Guild
      sells 5 ingot for 215
    vendor Smith
      sells 3 plate for 240
      buys 1 ingot for 38
    recipe 3 ingot -> 2 plate
    salvage 2 plate -> 4 ingot fee 1
    recipe 2 plate + 1 ingot -> 10 ingot fee 20

- Right: no "Needs" line. Anyone can buy 3 plates, salvage two for the seed, take one turn of lines
  8 and 10, and sell 10 ingots, for a profit of 119.
- Got: Loop 1 repeats lines 8 and 10 with "Needs: Guild", only to buy its seed. Loop 2 beats the
  same price with no standing.

### For the owner to decide

README.md or NOTES.md allows each of these, but they could hurt.

1. **A small bargain can make endless gold exit with 0.** Smith has `sells 1 ore for 50 limit 1000`
   and `buys 1 ingot for 10`. There's `recipe 2 ore -> 1 ingot`, and the last two lines of bug 1.
   That exits with 3, and notes that it may be endless. Add `sells 1 ingot for 90 limit 5`, and it
   exits with 0, and says that "limits kept each route that was tried from paying". Should a price
   that looks generous affect the exit code?
2. **"Needs: Guild" doesn't mean that outsiders can't beat the price.** Add a Guild-only vendor with
   `sells 1 ingot for 5` to example/salvage.txt. The only loop then needs the Guild, and the Repeat
   that anyone can run is left out, since an ordinary loop keeps its list.
3. **Rival guilds' shops are slow to clear.** I put the guilds on one `exclusive` line, and gave each
   a members-only shop that sells every item at 80 to 120, and buys it back for 5 less. With 1,000
   items, 20 guilds took 21 s and 40 took 136 s, though there are only that many characters to try.
   With 6 guilds and 200 items, one unrelated `sells 1 cake for 5 limit 3` turns exit 0 into exit 2,
   with 141 prices in doubt. `--effort 5000` clears them.
4. **A loop that needs two outputs of one recipe can be missed with no note.** A vendor has
   `sells 1 trap for 16`, `sells 2 saddle for 412` and `buys 3 saddle for 18`. With these recipes,
   a player who keeps a trap and a saddle makes more saddles at 5.5 coins each, but it exits with 0:

       recipe 10 strap + 1 buckle -> 1 saddle
       recipe 1 trap -> 1 bone + 2 strap + 1 trap fee 1
       recipe 1 saddle -> 9 strap + 1 buckle + 1 saddle fee 5

## 2027-01-07, at e869cc5

The code is the same as in the review above, so its three bugs are still open, and I looked
elsewhere. I compared the program's answers on about 345,000 small random worlds with its answers on
changed ones: lines shuffled or added, `salvage` written as `recipe`, a larger `--depth`, or just a
route's own lines. I ran games of up to 20,000 items that mix salvage, by-products and limited
stock, some at depths up to 50. I also tried links, pipes, a folder, an empty file, a full disk,
other encodings, control characters and names that look alike.

Nothing panicked, and no such change lost an exit code of 1. Rule 10 held: about 73,000 worlds and
three large games got just the report that 4d39bd3 gives, and the games took about as long.

### Bugs, worst first

**1. A bulk recipe hides endless gold, and the world passes with exit 0.**

    vendor Smith
      sells 1 ingot for 100 limit 10
      buys 1 ingot for 10
    recipe 10 ingot -> 1 plate
    salvage 1 plate -> 11 ingot
    recipe 99 ingot -> 10 plate

- Right: what the first five lines get, which is exit 3, the Repeat, "Careful", and the note "With a
  tool or seed kept from limited stock…". A player buys 10 ingots once, and gains one a turn for
  ever. Nobody has to use line 6. NOTES.md says that a note names each price that such a seed may
  beat without end.
- Got: exit 0, no route, and no word that it may be endless. It says that "limits kept each route
  that was tried from paying". It's the same at `--depth 100 --effort 1000000`.
- NOTES.md says that a limited cycle needn't always be found, but README.md gives the reason as "a
  bargain or a better mix of vendors". This world has one vendor, and one `sells` line.

**2. A sound world fails with exit 2, for a price that nothing can beat.**

    vendor Smith
      sells 1 ore for 10
      buys 1 ore for 6
    recipe 250 ore -> 1 ingot + 1 slag
    recipe 250 slag -> 1 brick + 1 ore

- Right: exit 0. Only ore has a buyer, who pays less than it costs, and the recipes give back one
  ore for 62,500. No route pays at any size.
- Got: exit 2, and line 3 under "These prices look too generous, but their routes need amounts too
  large to count". At `--depth 6` it exits with 0.
- It hides real routes too. Add `sells 1 ore for 1 limit 100`, and the report has no route, though
  buying that ore and selling it back earns 500 coins. At `--depth 6` that route is shown.
- The counts needn't be large. With 10 in place of each 250, it exits with 0 and says that the
  recipes "were still lowering costs. A larger --depth may find more". Following that advice gives
  exit 2 from `--depth 18` on. Two sound games of about 280 lines, with by-products and no recipe
  count above 30, did the same at `--depth 22`.

**3. A game of 3,266 lines takes seven minutes, whatever the `--effort` and `--depth`.**

This writes a game of 1,000 items, where salvage never returns more than three quarters of an item's
worth, and every third item is also on sale, five at most. Run it as `python3 game.py 2 > game.txt`.

    import random, sys
    random.seed(int(sys.argv[1])); r = random.randint
    side = lambda stacks: " + ".join(f"{n} i{p}" for p, n in stacks.items() if n)
    print("vendor Shop"); value = []
    for i in range(1000):
        if i < 60: v = r(5, 60); print(f"sells 1 i{i} for {v}")
        else:
            parts = {r(0, i // 2): r(1, 5) for _ in range(3)}; made = r(1, 2)
            v = sum(value[p] * n for p, n in parts.items()) / made
            scrap = {p: min(6, int(v / 4 / value[p])) for p in [[*parts][0], r(0, 59), r(0, 59)]}
            print(f"recipe {side(parts)} -> {made} i{i}")
            if side(scrap): print(f"salvage 1 i{i} -> {side(scrap)}")
        value.append(v); print(f"buys 1 i{i} for {int(v * r(30, 80) / 100)}")
        if i % 3 == 0: print(f"sells 1 i{i} for {int(v * r(50, 120) / 100) + 1} limit 5")

- Right: seconds. It takes 0.02 s without its `limit` lines, and 0.05 s without its `salvage` lines,
  when it finds as many limited routes. README.md says that `--effort` "does limit the search for
  cycles". NOTES.md lets a sound world take its time, but this one has routes.
- Got: 415 s with nothing printed, and then 70 limited routes and exit 2. It takes just as long with
  `--effort 0 --depth 1`, or with `--effort 0` and a second file that has an obvious endless loop.
- It isn't rare. Seed 7 takes 74 s, though the other seeds up to 8 take under 4 s. Of games from a
  like generator, one of 1,721 lines took 83 s, and one of 14,337 lines took 450 s.

### For the owner to decide

README.md or NOTES.md allows each of these, but they could hurt.

1. **A slip in a name can hide a loop, with no note.** A vendor has `sells 1 ore for 1` and
   `buys 1 ingot for 20`, and there's `recipe 1 ore -> 1 ingott`. That exits with 0, with no note.
   So do names that differ only by a doubled space, a no-break space or a zero-width space. A
   recipe's input that can't be had gets a note. Should an item that's only ever bought get one too?
2. **A limited route's total can be far below what its own lines earn.** This is shown as "1 time,
   for 199 coins in all". Without line 4, which that route doesn't use, the same lines are shown as
   a Repeat worth 15,345. Limited routes are ranked by their totals, so it may look harmless.

       vendor Smith
         buys 5 gem for 156 limit 500
         sells 1 ingot for 85 limit 5
         sells 1 rivet for 3 limit 1
       recipe 3 ingot -> 5 rivet + 1 ingot
       salvage 5 rivet + 1 ingot -> 4 ingot + 11 gem

3. **An empty file passes as a clean world.** So a failed export exits with 0, and the report
   doesn't say how many vendors or recipes it read.
