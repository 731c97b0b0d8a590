# Reviews

## 2027-01-07, at 78b9b6d

I ran about 500,000 random worlds through the built program, with standings, `requires` lines,
limits, tools, salvage, large lots and amounts up to 2^62. A player of my own followed the routes,
and exact costs and a linear program for each character said what should be found. I also tried odd
numbers and names, misplaced `requires` lines, a file given twice, the report as input, a thousand
worlds in one, and games of up to 80,000 lines.

Nothing panicked. Each route that was followed had its stated profit, limit and standings, and no
vendor turned the player away. I saw no breach of rules 5 or 8 in NOTES.md.

### Bugs, worst first

**1. A shop that the player can't enter hides a paying cycle, and the world passes as clean.**

    exclusive Guild, Smugglers
    vendor Smith
      requires Guild
      sells 1 ingot for 100 limit 10
      buys 1 ingot for 10
    vendor Fence
      requires Smugglers
      sells 1 plate for 5
    recipe 10 ingot -> 1 plate
    salvage 1 plate -> 11 ingot

- Right: a Guild member buys 10 ingots once, and then gains an ingot a turn for ever. The Fence
  changes nothing for them. Without his three lines, or with his plate at 50, the program exits with
  3, shows the Repeat, and warns that it may be endless. NOTES.md says that a note names each price
  that a seed from limited stock may beat without end, and "takes no account of rival standings".
- Got: exit 0, "Found 0 endless loops and 0 limited routes", and only the note on depth. It's the
  same at `--effort 1000000`, and it still exits with 0 at `--depth 100`.
- README.md lets a limited cycle be missed "if a bargain or a better mix of vendors gets in its
  way", but here no character can both buy the plate and sell an ingot.
- The cycle is also lost, with exit 0, if the limit is moved to `buys 1 ingot for 10 limit 500`.
  That route is worth 4,000 coins.

**2. Endless gold is reported as a one-off, with no warning.**

    vendor Smith
      sells 1 coal for 2 limit 500
      sells 1 wood for 3
      sells 1 ingot for 100 limit 10
      buys 1 ingot for 10
    recipe 1 wood -> 1 coal
    recipe 10 ingot + 1 coal -> 1 plate
    salvage 1 plate -> 11 ingot

- Right: the note "With a tool or seed kept from limited stock…" names line 5, by the same rule in
  NOTES.md. A player keeps the 10 ingots, makes coal from wood, and earns 7 coins a turn for ever.
  Without line 2, the program gives both that note and "Careful".
- Got: exit 3 and the Repeat, with "Limit: 1 time, for 3,100 coins in all, as Smith sells only 500
  coal". There's no warning or note at all, even at `--effort 100000 --depth 30`.
- The same happens if, in place of the wood and its recipe, a members-only vendor has
  `sells 1 coal for 3`. If that vendor is open to all, the note is given.

**3. A route with a Repeat needs a standing that it can do without.**

    standing Guild
    standing Citizen
    vendor Smith
      requires Guild
      discount 50% for Citizen
      buys 5 plate for 593 limit 100
      sells 4 ingot for 429
    recipe 1 ingot -> 4 rivet fee 20
    salvage 5 ingot + 1 rivet -> 1 plate
    salvage 1 plate -> 6 ingot + 1 rivet

- Right: "Needs: Guild". NOTES.md says that such a route drops each standing that it can do without,
  even if it then earns less. Without the discount's line, the program itself finds a Repeat of the
  same three recipes, worth 2,071 coins.
- Got: "Needs: Guild + Citizen", worth 4,145. README.md allows for that only in a large world.

An endless loop can do it too:

    standing Guild
    vendor Quartermaster
      requires Guild
      sells 5 ingot for 215
    vendor Smith
      sells 3 plate for 240
      buys 1 ingot for 38
    recipe 3 ingot -> 2 plate
    salvage 2 plate -> 4 ingot fee 1
    recipe 2 plate + 1 ingot -> 10 ingot fee 20

- Right: no "Needs" line. Anyone can buy 3 plates, salvage two for the seed, take one turn of lines
  8 and 10, and sell 10 ingots, for a profit of 119.
- Got: Loop 1 repeats lines 8 and 10 with "Needs: Guild", only to buy its seed. Loop 2 beats the
  same price with no standing.

### For the owner to decide

README.md or NOTES.md allows each of these, but they could hurt.

1. **A small bargain can make endless gold exit with 0.** Smith has `sells 1 ore for 50 limit 1000`
   and `buys 1 ingot for 10`. There's `recipe 2 ore -> 1 ingot`, and the last two lines of bug 1.
   That exits with 3, and notes that it may be endless. Add `sells 1 ingot for 90 limit 5`, and it
   exits with 0, and says that "limits kept each route that was tried from paying". Should a price
   that looks generous affect the exit code?
2. **"Needs: Guild" doesn't mean that outsiders can't beat the price.** Add a Guild-only vendor with
   `sells 1 ingot for 5` to example/salvage.txt. The only loop then needs the Guild, and the Repeat
   that anyone can run is left out, since an ordinary loop keeps its list.
3. **Rival guilds' shops are slow to clear.** I put the guilds on one `exclusive` line, and gave each
   a members-only shop that sells every item at 80 to 120, and buys it back for 5 less. With 1,000
   items, 20 guilds took 21 s and 40 took 136 s, though there are only that many characters to try.
   With 6 guilds and 200 items, one unrelated `sells 1 cake for 5 limit 3` turns exit 0 into exit 2,
   with 141 prices in doubt. `--effort 5000` clears them.
4. **A loop that needs two outputs of one recipe can be missed with no note.** A vendor has
   `sells 1 trap for 16`, `sells 2 saddle for 412` and `buys 3 saddle for 18`. With these recipes,
   a player who keeps a trap and a saddle makes more saddles at 5.5 coins each, but it exits with 0:

       recipe 10 strap + 1 buckle -> 1 saddle
       recipe 1 trap -> 1 bone + 2 strap + 1 trap fee 1
       recipe 1 saddle -> 9 strap + 1 buckle + 1 saddle fee 5
