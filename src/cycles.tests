// These tests run the real main on worlds whose recipes feed one another.
import server/scenarios { CommandResult }
import ./commands { run_on, with_tool }
import ./samples { smith }

test "salvage that gives back more than the recipe took is a loop with a Repeat" with scenarios {
  world = """
    vendor Smith
    sells 1 ingot for 100
    buys 1 ingot for 10
    recipe 10 ingot -> 1 plate
    salvage 1 plate -> 11 ingot
    """
  expected = """
    ENDLESS LOOPS

    Loop 1: start with 1,000 coins, and make 10 coins each time
      Buy        10 ingot from Smith, at 100 each  -1,000  world.txt:2
      Repeat     91 times:
        Craft    10 ingot -> 1 plate                       world.txt:4
        Salvage  1 plate -> 11 ingot                       world.txt:5
      Sell       101 ingot to Smith, at 10 each    +1,010  world.txt:3
      Profit                                          +10
      Each turn gains: 1 ingot
      Data lines:
        world.txt:2  sells 1 ingot for 100
        world.txt:3  buys 1 ingot for 10
        world.txt:4  recipe 10 ingot -> 1 plate
        world.txt:5  salvage 1 plate -> 11 ingot

    Found 1 endless loop and 0 limited routes, at chain depth 8.

    """
  with_tool(() => {
    expect run_on(world) == CommandResult { exit_code: 1, stdout: expected }
  })
}

test "a billion turns are counted, with the smallest whole runs for each" with scenarios {
  world = """
    vendor Smith
    sells 1 ingot for 1000000000
    buys 1 ingot for 10
    recipe 3 ingot -> 2 plate fee 1
    salvage 3 plate -> 5 ingot
    """
  expected = """
    ENDLESS LOOPS

    Loop 1: start with 12,857,142,819 coins, and make 1 coin each time
      Buy        9 ingot from Smith, at 1,000,000,000 each   -9,000,000,000  world.txt:2
      Repeat     1,285,714,273 times:
        Craft    3 ingot -> 2 plate, 3 times                 -3,857,142,819  world.txt:4
        Salvage  3 plate -> 5 ingot, 2 times                                 world.txt:5
      Sell       1,285,714,282 ingot to Smith, at 10 each   +12,857,142,820  world.txt:3
      Profit                                                             +1
      Each turn gains: 1 ingot
      Data lines:
        world.txt:2  sells 1 ingot for 1000000000
        world.txt:3  buys 1 ingot for 10
        world.txt:4  recipe 3 ingot -> 2 plate fee 1
        world.txt:5  salvage 3 plate -> 5 ingot

    Found 1 endless loop and 0 limited routes, at chain depth 8.

    """
  with_tool(() => {
    expect run_on(world) == CommandResult { exit_code: 1, stdout: expected }
  })
}

test "a cycle that hands back its parts pays by what else it gives" with scenarios {
  world = """
    vendor Smith
    sells 1 ingot for 20
    sells 1 hide for 15
    buys 1 dust for 7
    recipe 5 ingot -> 1 plate
    recipe 2 hide -> 1 strap
    recipe 2 plate + 1 strap -> 1 armor fee 2
    salvage 1 armor -> 10 ingot + 2 hide + 1 dust
    """
  expected = """
    ENDLESS LOOPS

    Loop 1: start with 324 coins, and make 5 coins each time
      Buy        10 ingot from Smith, at 20 each        -200  world.txt:2
      Buy        2 hide from Smith, at 15 each           -30  world.txt:3
      Repeat     47 times:
        Craft    5 ingot -> 1 plate, 2 times                  world.txt:5
        Craft    2 hide -> 1 strap                            world.txt:6
        Craft    2 plate + 1 strap -> 1 armor            -94  world.txt:7
        Salvage  1 armor -> 10 ingot + 2 hide + 1 dust        world.txt:8
      Sell       47 dust to Smith, at 7 each            +329  world.txt:4
      Profit                                              +5
      Each turn gains: 1 dust
      Left over: 10 ingot + 2 hide
      Data lines:
        world.txt:2  sells 1 ingot for 20
        world.txt:3  sells 1 hide for 15
        world.txt:4  buys 1 dust for 7
        world.txt:5  recipe 5 ingot -> 1 plate
        world.txt:6  recipe 2 hide -> 1 strap
        world.txt:7  recipe 2 plate + 1 strap -> 1 armor fee 2
        world.txt:8  salvage 1 armor -> 10 ingot + 2 hide + 1 dust

    Found 1 endless loop and 0 limited routes, at chain depth 8.

    """
  with_tool(() => {
    expect run_on(world) == CommandResult { exit_code: 1, stdout: expected }
  })
}

test "a cycle's supplies may need a discount, and its gain may be crafted further" with scenarios {
  world = """
    vendor Smith
    sells 1 ingot for 100
    buys 1 ring for 10
    vendor Pit
    sells 1 coal for 10
    discount 50% for Guild
    standing Guild
    recipe 10 ingot + 1 coal -> 1 plate
    salvage 1 plate -> 11 ingot
    recipe 1 ingot -> 1 ring
    """
  expected = """
    ENDLESS LOOPS

    Loop 1: start with 1,905 coins, and make 5 coins each time
      Needs: Guild
      Buy        10 ingot from Smith, at 100 each        -1,000  world.txt:2
      Buy        181 coal from Pit, at 5 each (50% off)    -905  world.txt:5
      Repeat     181 times:
        Craft    10 ingot + 1 coal -> 1 plate                    world.txt:8
        Salvage  1 plate -> 11 ingot                             world.txt:9
      Craft      1 ingot -> 1 ring, 191 times                    world.txt:10
      Sell       191 ring to Smith, at 10 each           +1,910  world.txt:3
      Profit                                                 +5
      Each turn gains: 1 ingot
      Data lines:
        world.txt:2   sells 1 ingot for 100
        world.txt:3   buys 1 ring for 10
        world.txt:5   sells 1 coal for 10
        world.txt:6   discount 50% for Guild
        world.txt:8   recipe 10 ingot + 1 coal -> 1 plate
        world.txt:9   salvage 1 plate -> 11 ingot
        world.txt:10  recipe 1 ingot -> 1 ring

    Found 1 endless loop and 0 limited routes, at chain depth 8.

    """
  with_tool(() => {
    expect run_on(world) == CommandResult { exit_code: 1, stdout: expected }
  })
}

test "a cycle that needs rival discounts isn't a loop" with scenarios {
  world = """
    vendor Smith
    sells 1 ingot for 100
    buys 1 ingot for 15
    vendor Pit
    sells 1 coal for 10
    discount 50% for Guild
    vendor Dock
    sells 1 flux for 10
    discount 50% for Smugglers
    exclusive Guild, Smugglers
    recipe 10 ingot + 1 coal + 1 flux -> 1 plate
    salvage 1 plate -> 11 ingot
    """
  expected = """
    These recipes were still lowering costs. A larger --depth may find more.
      world.txt:11  recipe 10 ingot + 1 coal + 1 flux -> 1 plate

    Found 0 endless loops and 0 limited routes, at chain depth 8.

    """
  with_tool(() => {
    expect run_on(world) == CommandResult { exit_code: 0, stdout: expected }
  })
}

test "a cycle that only breaks even isn't a loop" with scenarios {
  world = """
    vendor Smith
    sells 1 ingot for 100
    buys 1 ingot for 10
    recipe 10 ingot -> 1 plate fee 10
    salvage 1 plate -> 11 ingot
    """
  expected = """
    These recipes were still lowering costs. A larger --depth may find more.
      world.txt:4  recipe 10 ingot -> 1 plate fee 10

    Found 0 endless loops and 0 limited routes, at chain depth 8.

    """
  with_tool(() => {
    expect run_on(world) == CommandResult { exit_code: 0, stdout: expected }
  })
}

test "a cycle whose buyer has a limit is shown at the size with the largest total" with scenarios {
  world = """
    vendor Smith
    sells 1 ingot for 100
    buys 1 ingot for 10 limit 5000
    recipe 10 ingot -> 1 plate
    salvage 1 plate -> 11 ingot
    """
  expected = """
    ROUTES THAT DEPEND ON LIMITED STOCK

    Limited route 1: start with 1,000 coins, and make 49,000 coins each time
      Limit: 1 time, for 49,000 coins in all, as Smith buys only 5,000 ingot (world.txt:3)
      Buy        10 ingot from Smith, at 100 each   -1,000  world.txt:2
      Repeat     4,990 times:
        Craft    10 ingot -> 1 plate                        world.txt:4
        Salvage  1 plate -> 11 ingot                        world.txt:5
      Sell       5,000 ingot to Smith, at 10 each  +50,000  world.txt:3
      Profit                                       +49,000
      Each turn gains: 1 ingot
      Data lines:
        world.txt:2  sells 1 ingot for 100
        world.txt:3  buys 1 ingot for 10 limit 5000
        world.txt:4  recipe 10 ingot -> 1 plate
        world.txt:5  salvage 1 plate -> 11 ingot

    Found 0 endless loops and 1 limited route, at chain depth 8.

    """
  with_tool(() => {
    expect run_on(world) == CommandResult { exit_code: 3, stdout: expected }
  })
}

test "a cycle whose seed has a limit is left small, with a warning and a note" with scenarios {
  world = """
    vendor Smith
    sells 1 ingot for 100 limit 10
    buys 1 ingot for 10
    recipe 10 ingot -> 1 plate
    salvage 1 plate -> 11 ingot
    """
  expected = """
    ROUTES THAT DEPEND ON LIMITED STOCK

    Limited route 1: start with 1,000 coins, and make 10 coins each time
      Limit: 1 time, for 10 coins in all, as Smith sells only 10 ingot (world.txt:2)
      Careful: the limited items aren't used up, so keeping them may make this endless.
      Buy        10 ingot from Smith, at 100 each  -1,000  world.txt:2
      Repeat     91 times:
        Craft    10 ingot -> 1 plate                       world.txt:4
        Salvage  1 plate -> 11 ingot                       world.txt:5
      Sell       101 ingot to Smith, at 10 each    +1,010  world.txt:3
      Profit                                          +10
      Each turn gains: 1 ingot
      Data lines:
        world.txt:2  sells 1 ingot for 100 limit 10
        world.txt:3  buys 1 ingot for 10
        world.txt:4  recipe 10 ingot -> 1 plate
        world.txt:5  salvage 1 plate -> 11 ingot

    With a tool or seed kept from limited stock, these prices may be beaten without end:
      world.txt:3  buys 1 ingot for 10

    Found 0 endless loops and 1 limited route, at chain depth 8.

    """
  with_tool(() => {
    expect run_on(world) == CommandResult { exit_code: 3, stdout: expected }
  })
}

fn count_in(result: CommandResult, words: Str) -> Int { result.stdout.count(words) }

test "a price that has a loop keeps its list, and the cycle in that needs no other" with scenarios {
  with_tool(() => {
    result = run_on(smith + "buys 1 ingot for 95")
    expect result.stdout.contains("Found 1 endless loop ") and count_in(result, "Repeat") == 0
  })
}

test "neither a loop nor another cycle hides a cycle, and a Repeat counts as a step"
    with scenarios {
  with_tool(() => {
    hides = smith.replace("Smith", "Tanner").replace("ingot", "hide").replace("plate", "boot")
    chain = "sells 1 a for 1\nbuys 1 c for 2\nrecipe 1 a -> 1 b\nrecipe 1 b -> 1 c\n"
    result = run_on(smith + hides + chain)
    expect result.stdout.contains("Found 3 endless loops") and count_in(result, "91 times:") == 2
    expect result.stdout.contains("Loop 1: start with 1 coin,")
  })
}

test "two cycles that share no item each get a route to the same price" with scenarios {
  with_tool(() => {
    ingots = smith.replace("buys 1 ingot for 10", "recipe 1 ingot -> 1 ring")
    hides = ingots.replace("Smith", "Tanner").replace("ingot", "hide").replace("plate", "boot")
    result = run_on(ingots + hides + "buys 1 ring for 10")
    expect result.stdout.contains("Found 2 endless loops") and count_in(result, "91 times:") == 2
  })
}

test "a seed isn't got by going round another cycle" with scenarios {
  with_tool(() => {
    result = run_on(smith + "recipe 10 ingot -> 1 helm\nsalvage 1 helm -> 11 ingot")
    expect count_in(result, "91 times:") == 2 and count_in(result, "Salvage") == 2
  })
}

test "a rival discount doesn't hide a cycle that needs just one, and effort may leave it in doubt"
    with scenarios {
  world = smith.replace("10 ingot ->", "10 ingot + 1 coal + 1 flux ->") + """
    vendor Pit
    sells 1 coal for 6
    discount 50% for Guild
    vendor Dock
    sells 1 flux for 6
    discount 20% for Smugglers
    exclusive Guild, Smugglers
    """
  with_tool(() => {
    expect run_on(world).stdout.contains("  Needs: Guild\n")
    result = run_on(world, "--effort 0")
    expect result.exit_code == 2 and result.stdout.contains("--effort.\n  world.txt:3  buys")
  })
}

test "a cycle whose turns can't be counted leaves its price in doubt" with scenarios {
  with_tool(() => {
    result = run_on(smith.replace("for 100", "for 1000000000000000000"))
    expect result.exit_code == 2 and result.stdout.contains("to count:\n  world.txt:3  buys")
  })
}

// The dust costs 1 by a chain of three recipes, and 2 or more by a cycle of two.
fn dust(fee: Int) -> Text {
  """
    vendor A
    sells 1 ore for 1
    sells 1 ingot for 100
    buys 1 dust for 7
    recipe 1 ore -> 1 sand
    recipe 1 sand -> 1 grit
    recipe 1 grit -> 1 dust
    recipe 1 ingot -> 1 plate fee {fee}
    salvage 1 plate -> 1 ingot + 1 dust
    """
}

test "a chain that's too deep to report doesn't hide a cycle, or put its price in doubt"
    with scenarios {
  options = "--depth 2 --effort {each(0, 200)}"
  with_tool(() => {
    expect run_on(dust(2), options).stdout.contains("Repeat     21 times:")
    expect run_on(dust(7), options).exit_code == 0
  })
}

test "a cycle's price is in doubt if too many chains beat it that are too deep to report"
    with scenarios {
  set_time_limit(120s)
  with_tool(() => {
    chains = List.filled_by(400, i => "recipe 1 sand -> 1 grit{i}\nrecipe 1 grit{i} -> 1 dust")
    result = run_on(dust(7) + "\n" + chains.join("\n"), "--depth 2")
    expect result.exit_code == 2 and result.stdout.contains("--effort.\n  world.txt:4  buys")
  })
}

test "chains that are too deep put no price in doubt if no cycle gains what goes into its item"
    with scenarios {
  with_tool(() => {
    chains = List.filled_by(400, i => "recipe 1 sand -> 1 grit{i}\nrecipe 1 grit{i} -> 1 ring")
    rings = "\nrecipe 1 ingot -> 1 ring\nbuys 1 ring for 7\n" + chains.join("\n")
    world = dust(7).replace("1 grit -> 1 dust", "1 grit -> 1 ash") + rings
    expect run_on(world, "--depth 2").exit_code == 0
  })
}

test "a cycle whose seed is deeper than --depth gets just the note on depth" with scenarios {
  world = smith.replace("sells 1 ingot", "sells 1 a")
    + "recipe 1 a -> 1 b\nrecipe 1 b -> 1 c\nrecipe 1 c -> 1 ingot"
  with_tool(() => {
    result = run_on(world, "--depth 2")
    expect result.exit_code == 0 and result.stdout.contains("A larger --depth")
    expect run_on(world, "--depth 3").stdout.contains("91 times:")
  })
}

test "a gain isn't sold cheap just because its best price has a loop already" with scenarios {
  world = """
    vendor A
    sells 5 ore for 55
    buys 1 gem for 1
    buys 1 bar for 1
    buys 1 bar for 6
    recipe 3 ore -> 1 rod
    salvage 2 ore -> 4 bar + 1 hilt
    salvage 2 hilt + 2 rod -> 6 bar + 5 ore + 1 gem fee 3
    """
  with_tool(() => {
    result = run_on(world, "--depth 1")
    expect result.stdout.contains("Repeat") and not result.stdout.contains("too large")
  })
}

test "a loop that only a pass with limited stock finds isn't replaced by a Repeat" with scenarios {
  world = """
    vendor A
    sells 2 ingot for 46
    buys 1 dust for 16
    buys 1 plate for 3 limit 20
    recipe 1 ingot -> 1 rod fee 1
    recipe 1 rod -> 1 ingot
    recipe 6 ingot -> 1 plate
    recipe 1 plate -> 6 ingot + 1 dust fee 3
    """
  with_tool(() => {
    result = run_on(world)
    expect result.stdout.contains("Loop 1: start with 174 coins")
      and count_in(result, "Repeat") == 0
  })
}

test "a limited route doesn't stand in for a cycle that's in doubt" with scenarios {
  with_tool(() => {
    result =
      run_on(smith.replace("for 100", "for 1000000000000000000\nsells 1 ingot for 1 limit 3"))
    expect result.exit_code == 2 and result.stdout.contains("to count:\n  world.txt:4  buys")
  })
}

test "a cycle isn't hidden by the one whose salvage its supplies are made from" with scenarios {
  world = """
    vendor A
    sells 1 ingot for 1
    sells 1 hide for 1000
    buys 1 dust for 1
    buys 1 coat for 20
    recipe 10 ingot -> 1 plate
    salvage 1 plate -> 10 ingot + 1 dust
    recipe 1 dust -> 1 flux
    recipe 10 hide + 1 flux -> 1 boot
    salvage 1 boot -> 11 hide
    recipe 1 hide -> 1 pelt
    recipe 1 pelt -> 1 leather
    recipe 1 leather -> 1 coat
    """
  with_tool(() => {
    result = run_on(world, "--depth 3")
    expect result.stdout.contains("Each turn gains: 1 dust")
      and result.stdout.contains("gains: 1 hide")
  })
}
