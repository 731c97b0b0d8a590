// These tests run the real main on worlds whose vendors trade only with members.
import server/scenarios { CommandResult }
import ./commands { run_on, with_tool }

test "a route names its seller's standing, and lists the requires line" with scenarios {
  world = """
    standing Guild
    vendor Quartermaster
      requires Guild
      sells 1 ore for 4
    vendor Smith
      buys 1 ingot for 10
    recipe 2 ore -> 1 ingot
    """
  expected = """
    ENDLESS LOOPS

    Loop 1: start with 8 coins, and make 2 coins each time
      Needs: Guild
      Buy     2 ore from Quartermaster, at 4 each   -8  world.txt:4
      Craft   2 ore -> 1 ingot                          world.txt:7
      Sell    1 ingot to Smith, at 10 each         +10  world.txt:6
      Profit                                        +2
      Data lines:
        world.txt:3  requires Guild
        world.txt:4  sells 1 ore for 4
        world.txt:6  buys 1 ingot for 10
        world.txt:7  recipe 2 ore -> 1 ingot

    Found 1 endless loop and 0 limited routes, at chain depth 8.

    """
  with_tool(() => {
    expect run_on(world) == CommandResult { exit_code: 1, stdout: expected }
  })
}

test "a requires line covers what the vendor buys, and the offers above it" with scenarios {
  world = """
    standing Citizen
    standing Guild
    vendor Miner
      sells 1 ore for 4
    vendor Treasury
      buys 1 ore for 7
      requires Guild + Citizen
    """
  expected = """
    ENDLESS LOOPS

    Loop 1: start with 4 coins, and make 3 coins each time
      Needs: Guild + Citizen
      Buy     1 ore from Miner, at 4 each   -4  world.txt:4
      Sell    1 ore to Treasury, at 7 each  +7  world.txt:6
      Profit                                +3
      Data lines:
        world.txt:4  sells 1 ore for 4
        world.txt:6  buys 1 ore for 7
        world.txt:7  requires Guild + Citizen

    Found 1 endless loop and 0 limited routes, at chain depth 8.

    """
  with_tool(() => {
    expect run_on(world) == CommandResult { exit_code: 1, stdout: expected }
  })
}

test "a loop that anyone can run is shown without a members' bargain" with scenarios {
  world = """
    standing Guild
    vendor Quartermaster
      requires Guild
      sells 1 ore for 1
    vendor Miner
      sells 1 ore for 4
      buys 1 ingot for 10
    recipe 2 ore -> 1 ingot
    """
  expected = """
    ENDLESS LOOPS

    Loop 1: start with 8 coins, and make 2 coins each time
      Buy     2 ore from Miner, at 4 each    -8  world.txt:6
      Craft   2 ore -> 1 ingot                   world.txt:8
      Sell    1 ingot to Miner, at 10 each  +10  world.txt:7
      Profit                                 +2
      Data lines:
        world.txt:6  sells 1 ore for 4
        world.txt:7  buys 1 ingot for 10
        world.txt:8  recipe 2 ore -> 1 ingot

    Found 1 endless loop and 0 limited routes, at chain depth 8.

    """
  with_tool(() => {
    expect run_on(world) == CommandResult { exit_code: 1, stdout: expected }
  })
}

test "a vendor's standings come before its discount's, and each is named once" with scenarios {
  world = """
    standing Citizen
    standing Guild
    vendor Quartermaster
      discount 50% for Citizen + Guild
      requires Guild
      sells 1 ore for 10
      buys 1 ore for 6
    """
  expected = """
    ENDLESS LOOPS

    Loop 1: start with 5 coins, and make 1 coin each time
      Needs: Guild + Citizen
      Buy     1 ore from Quartermaster, at 5 each (50% off)  -5  world.txt:6
      Sell    1 ore to Quartermaster, at 6 each              +6  world.txt:7
      Profit                                                 +1
      Data lines:
        world.txt:4  discount 50% for Citizen + Guild
        world.txt:5  requires Guild
        world.txt:6  sells 1 ore for 10
        world.txt:7  buys 1 ore for 6

    Found 1 endless loop and 0 limited routes, at chain depth 8.

    """
  with_tool(() => {
    expect run_on(world) == CommandResult { exit_code: 1, stdout: expected }
  })
}

test "a limited route names its vendor's standing" with scenarios {
  world = """
    standing Guild
    vendor Quartermaster
      requires Guild
      sells 1 gem for 30 limit 6
    vendor Jeweller
      buys 1 gem for 45
    """
  expected = """
    ROUTES THAT DEPEND ON LIMITED STOCK

    Limited route 1: start with 30 coins, and make 15 coins each time
      Limit: 6 times, for 90 coins in all, as Quartermaster sells only 6 gem (world.txt:4)
      Needs: Guild
      Buy     1 gem from Quartermaster, at 30 each  -30  world.txt:4
      Sell    1 gem to Jeweller, at 45 each         +45  world.txt:6
      Profit                                        +15
      Data lines:
        world.txt:3  requires Guild
        world.txt:4  sells 1 gem for 30 limit 6
        world.txt:6  buys 1 gem for 45

    Found 0 endless loops and 1 limited route, at chain depth 8.

    """
  with_tool(() => {
    expect run_on(world) == CommandResult { exit_code: 3, stdout: expected }
  })
}

test "a loop with a Repeat names its vendor's standing" with scenarios {
  world = """
    standing Guild
    vendor Smith
      requires Guild
      sells 1 ingot for 100
      buys 1 ingot for 10
    recipe 10 ingot -> 1 plate
    salvage 1 plate -> 11 ingot
    """
  expected = """
    ENDLESS LOOPS

    Loop 1: start with 1,000 coins, and make 10 coins each time
      Needs: Guild
      Buy        10 ingot from Smith, at 100 each  -1,000  world.txt:4
      Repeat     91 times:
        Craft    10 ingot -> 1 plate                       world.txt:6
        Salvage  1 plate -> 11 ingot                       world.txt:7
      Sell       101 ingot to Smith, at 10 each    +1,010  world.txt:5
      Profit                                          +10
      Each turn gains: 1 ingot
      Data lines:
        world.txt:3  requires Guild
        world.txt:4  sells 1 ingot for 100
        world.txt:5  buys 1 ingot for 10
        world.txt:6  recipe 10 ingot -> 1 plate
        world.txt:7  salvage 1 plate -> 11 ingot

    Found 1 endless loop and 0 limited routes, at chain depth 8.

    """
  with_tool(() => {
    expect run_on(world) == CommandResult { exit_code: 1, stdout: expected }
  })
}

test "a misspelled standing or a second requires line stops the check" with scenarios {
  (world, mistake) = each(
    (
      "standing Guild\nvendor Quartermaster\n  requires Gild\n  sells 1 ore for 4\n",
      `world.txt:3: no standing or exclusive line names "Gild"`,
    ),
    (
      "standing Guild\nstanding Citizen\nvendor Quartermaster\n  requires Guild\n"
        + "  sells 1 ore for 4\n  requires Citizen\n",
      `world.txt:6: "Quartermaster" already has a requires line, at world.txt:4`,
    ),
  )
  with_tool(() => {
    expect run_on(world) == CommandResult { exit_code: 2, stderr: "{mistake}\n" }
  })
}

test "an item that's sold only to rivals, both at once, can't be bought" with scenarios {
  world = "exclusive X, Y\nvendor A\nrequires X + Y\nsells 1 ore for 1\nrecipe 1 ore -> 1 bar"
  with_tool(() => {
    expect run_on(world).stdout.contains("weren't followed:\n  ore\n")
    expect not run_on(world.replace("X + Y", "X")).stdout.contains("ore")
  })
}

// The Fence pays a Thief for ingots, and only the Guild can buy them without limit.
const rival_seed = """
  exclusive Guild, Thief
  recipe 10 ingot -> 1 plate
  salvage 1 plate -> 11 ingot
  vendor Quartermaster
  requires Guild
  sells 1 ingot for 50
  vendor Fence
  requires Thief
  buys 1 ingot for 10

  """

test "a cycle doesn't take its seed from a rival vendor, and isn't hidden by one" with scenarios {
  with_tool(() => {
    expect run_on(rival_seed).exit_code == 0
    text = run_on(rival_seed + "vendor Smith\nsells 1 ingot for 100").stdout
    expect text.contains("  Needs: Thief\n") and text.contains("Repeat     91 times:")
  })
}

test "a seed that only a rival sells without limit still gets the note on tools" with scenarios {
  world = rival_seed + "buys 1 ingot for 11 limit 500\nsells 1 ingot for 100 limit 10"
  with_tool(() => {
    expect run_on(world).stdout.contains("may be beaten without end:\n  world.txt:9  buys")
  })
}

test "a tool that only a rival sells without limit still gets the note on tools" with scenarios {
  world = """
    exclusive Guild, Thief
    recipe 1 ore + 1 hammer -> 1 bar + 1 hammer
    vendor Quartermaster
    requires Guild
    sells 1 hammer for 5
    vendor Fence
    requires Thief
    buys 1 bar for 9
    sells 1 ore for 1
    sells 1 hammer for 5 limit 1
    """
  with_tool(() => {
    expect run_on(world).stdout.contains("may be beaten without end:\n  world.txt:8  buys")
  })
}

test "a cycle drops a standing that it can do without, and takes more turns" with scenarios {
  world = rival_seed + "standing Elf\nvendor Smith\nsells 1 ingot for 100\ndiscount 50% for Elf"
  with_tool(() => {
    text = run_on(world).stdout
    expect text.contains("  Needs: Thief\n") and text.contains("Repeat     91 times:")
    expect run_on(world.replace("exclusive Guild, Thief", "standing Guild\nstanding Thief")).stdout
      .contains("  Needs: Thief\n")
    expect run_on(
      world.replace("for 10\n", "for 10 limit 100\n").replace("for 50", "for 900")
    ).stdout.contains("  Needs: Elf + Thief\n")
  })
}

test "a vendor whom nobody can trade with gets no note, and puts no price in doubt" with scenarios {
  world = "exclusive X, Y\nvendor A\nsells 100 gem for 50\nvendor B\nrequires X + Y\n"
  clean = "Found 0 endless loops and 0 limited routes, at chain depth 8.\n"
  with_tool(() => {
    expect run_on(world + "buys 1 gem for 3 limit 5", "--effort {each(0, 200)}")
      == CommandResult { stdout: clean }
  })
}

test "a limited route that earns ever more may turn out to be a loop with fewer standings"
    with scenarios {
  world = """
    vendor v1
    buys 3 i1 for 3
    sells 1 i1 for 7
    sells 1 i4 for 17
    standing s3
    sells 1 i0 for 10 limit 17
    requires s2
    buys 4 i2 for 12
    sells 4 i3 for 33
    discount 33% for s0 round nearest
    vendor v2
    sells 2 i2 for 22 limit 4
    buys 1 i4 for 4
    requires s3
    salvage 2 i2 + 1 i3 + 1 i4 -> 2 i0 + 2 i2 + 1 i3 fee 0
    salvage 1 i0 + 2 i1 + 2 i3 -> 5 i1 + 1 i4 fee 1
    standing s0
    salvage 2 i0 + 2 i2 + 1 i3 -> 2 i2 + 1 i3 + 2 i4 fee 2
    vendor v4
    buys 4 i1 for 6 limit 7
    sells 2 i0 for 19
    recipe 2 i0 + 1 i1 + 2 i4 -> 3 i2 + 5 i3 fee 1
    recipe 2 i0 + 1 i3 + 2 i4 -> 5 i2 + 1 i4 fee 0
    standing s2
    """
  with_tool(() => {
    result = run_on(world)
    expect result.exit_code == 1 and result.stderr == ""
  })
}
