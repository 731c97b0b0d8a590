// These tests run the real main on small worlds, and check all that it prints.
import server/scenarios { CommandResult, run_command, write_file }
import ./commands { run_on, with_tool }

test "a world in two files is read whatever its case and line ends, and gets its stacked discount"
    with scenarios {
  shops = """
    # The capital
    standing Guild
    standing "Free Citizen"
    vendor "Mira's Forge"
      sells 2 "Iron Ore" for 15
      discount 10% for Guild
      discount 12.5% for Guild + "Free Citizen" round down
      buys 1 ingot for 15
    """
  expected = """
    ENDLESS LOOPS

    Loop 1: start with 14 coins, and make 1 coin each time
      Needs: Guild + Free Citizen
      Buy     2 Iron Ore from Mira's Forge, at 13 per 2 (12.5% off)  -13  shops.txt:5
      Craft   2 Iron Ore -> 1 ingot                                   -1  smelt.txt:1
      Sell    1 ingot to Mira's Forge, at 15 each                    +15  shops.txt:8
      Profit                                                          +1
      Data lines:
        shops.txt:5  sells 2 "Iron Ore" for 15
        shops.txt:7  discount 12.5% for Guild + "Free Citizen" round down
        shops.txt:8  buys 1 ingot for 15
        smelt.txt:1  recipe 2 "iron ore" -> 1 INGOT fee 1

    Found 1 endless loop and 0 limited routes, at chain depth 8.

    """
  with_tool(() => {
    write_file("shops.txt", shops)
    write_file("smelt.txt", "recipe 2 \"iron ore\" -> 1 INGOT fee 1\r\n")
    expect run_command("shops.txt smelt.txt") == CommandResult { exit_code: 1, stdout: expected }
  })
}

test "a discount that a buyer's standing rules out is passed over for a lesser one" with scenarios {
  world = """
    exclusive Guild, Smugglers
    vendor Quarry
      requires Guild
      sells 1 gem for 4
    vendor Fence
      requires Smugglers
      buys 1 gem for 9
    vendor Pedlar
      sells 1 gem for 9
      discount 15% for Smugglers round nearest
      discount 50% for Guild
    """
  expected = """
    ENDLESS LOOPS

    Loop 1: start with 8 coins, and make 1 coin each time
      Needs: Smugglers
      Buy     1 gem from Pedlar, at 8 each (15% off)  -8  world.txt:9
      Sell    1 gem to Fence, at 9 each               +9  world.txt:7
      Profit                                          +1
      Data lines:
        world.txt:6   requires Smugglers
        world.txt:7   buys 1 gem for 9
        world.txt:9   sells 1 gem for 9
        world.txt:10  discount 15% for Smugglers round nearest

    Found 1 endless loop and 0 limited routes, at chain depth 8.

    """
  with_tool(() => {
    expect run_on(world) == CommandResult { exit_code: 1, stdout: expected }
  })
}

test "a price that the search had no effort left to clear is listed as in doubt" with scenarios {
  world = """
    vendor Mill
      sells 50 flour for 40
      sells 1 flour for 2
      buys 1 flour for 3 limit 4
    """
  expected = """
    The search stopped before it had cleared these prices. Try a larger --effort.
      world.txt:4  buys 1 flour for 3 limit 4

    Found 0 endless loops and 0 limited routes, at chain depth 8.

    """
  with_tool(() => {
    expect run_on(world, "--effort 0") == CommandResult { exit_code: 2, stdout: expected }
  })
}

test "a price that a limit keeps from paying for one lot gets the note that it looks generous"
    with scenarios {
  world = """
    vendor Mill
      sells 50 flour for 40
      buys 1 flour for 3 limit 4
    """
  expected = """
    These prices look generous, but limits kept each route that was tried from paying:
      world.txt:3  buys 1 flour for 3 limit 4

    Found 0 endless loops and 0 limited routes, at chain depth 8.

    """
  with_tool(() => {
    expect run_on(world) == CommandResult { exit_code: 0, stdout: expected }
  })
}

test "a price that takes over 64 bits of sand to beat is listed as too large to count"
    with scenarios {
  world = """
    vendor Pit
      sells 1 sand for 0
      buys 1 lens for 5
    recipe 5000000000 sand -> 1 glass
    recipe 5000000000 glass -> 1 lens
    """
  expected = """
    These prices look too generous, but their routes need amounts too large to count:
      world.txt:3  buys 1 lens for 5

    Found 0 endless loops and 0 limited routes, at chain depth 8.

    """
  with_tool(() => {
    expect run_on(world) == CommandResult { exit_code: 2, stdout: expected }
  })
}

test "a shallow search notes the recipe that it stopped at, and the item that nobody sells"
    with scenarios {
  world = """
    vendor Smith
      sells 1 ore for 2
      buys 1 sword for 50
      buys 1 cloak for 50
    recipe 2 ore -> 1 ingot
    recipe 3 ingot -> 1 sword
    recipe 1 pelt -> 1 leather
    recipe 2 leather -> 1 cloak
    """
  expected = """
    These recipes were still lowering costs. A larger --depth may find more.
      world.txt:6  recipe 3 ingot -> 1 sword

    These items can't be bought, or made from what's sold, so recipes that need them weren't followed:
      pelt

    Found 0 endless loops and 0 limited routes, at chain depth 1.

    """
  with_tool(() => {
    expect run_on(world, "-d 1") == CommandResult { exit_code: 0, stdout: expected }
  })
}

test "a tool that's made from limited stock gets a limited route, and the note on kept tools"
    with scenarios {
  world = """
    vendor Smith
      sells 1 ore for 1
      sells 1 steel for 20 limit 1
      buys 1 nail for 8
    recipe 1 steel -> 1 hammer
    recipe 1 ore + 1 hammer -> 1 nail + 1 hammer
    """
  expected = """
    ROUTES THAT DEPEND ON LIMITED STOCK

    Limited route 1: start with 23 coins, and make 1 coin each time
      Limit: 1 time, for 1 coin in all, as Smith sells only 1 steel (world.txt:3)
      Buy     1 steel from Smith, at 20 each                  -20  world.txt:3
      Buy     3 ore from Smith, at 1 each                      -3  world.txt:2
      Craft   1 steel -> 1 hammer                                  world.txt:5
      Craft   1 ore + 1 hammer -> 1 nail + 1 hammer, 3 times       world.txt:6
      Sell    3 nail to Smith, at 8 each                      +24  world.txt:4
      Profit                                                   +1
      Left over: 1 hammer
      Data lines:
        world.txt:2  sells 1 ore for 1
        world.txt:3  sells 1 steel for 20 limit 1
        world.txt:4  buys 1 nail for 8
        world.txt:5  recipe 1 steel -> 1 hammer
        world.txt:6  recipe 1 ore + 1 hammer -> 1 nail + 1 hammer

    With a tool or seed kept from limited stock, these prices may be beaten without end:
      world.txt:4  buys 1 nail for 8

    Found 0 endless loops and 1 limited route, at chain depth 8.

    """
  with_tool(() => {
    expect run_on(world) == CommandResult { exit_code: 3, stdout: expected }
  })
}

test "a range of yields stops the check, and its line is named" with scenarios {
  world = """
    vendor Smith
      sells 1 shield for 5
      buys 1 shield for 9
    salvage 1 shield -> 1-3 ingot
    """
  mistake = `world.txt:4: expected a whole number of items, 1 or more, but found "1-3"`
  with_tool(() => {
    expect run_on(world) == CommandResult { exit_code: 2, stderr: "{mistake}\n" }
  })
}
