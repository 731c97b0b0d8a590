// These tests run the real main on worlds where a tool or a seed comes only from limited stock.
import server/scenarios { CommandResult }
import ./commands { run_on, with_tool }
import ./samples { smith }

test "a cycle that burns limited coal gets the note on seeds, if more coal can be made"
    with scenarios {
  world = """
    vendor Smith
      sells 1 coal for 2 limit 500
      sells 1 wood for 3
      sells 1 ingot for 100 limit 10
      buys 1 ingot for 10
    recipe 1 wood -> 1 coal
    recipe 10 ingot + 1 coal -> 1 plate
    salvage 1 plate -> 11 ingot
    """
  expected = """
    ROUTES THAT DEPEND ON LIMITED STOCK

    Limited route 1: start with 2,000 coins, and make 3,100 coins each time
      Limit: 1 time, for 3,100 coins in all, as Smith sells only 500 coal (world.txt:2)
      Buy        500 coal from Smith, at 2 each    -1,000  world.txt:2
      Buy        10 ingot from Smith, at 100 each  -1,000  world.txt:4
      Repeat     500 times:
        Craft    10 ingot + 1 coal -> 1 plate              world.txt:7
        Salvage  1 plate -> 11 ingot                       world.txt:8
      Sell       510 ingot to Smith, at 10 each    +5,100  world.txt:5
      Profit                                       +3,100
      Each turn gains: 1 ingot
      Data lines:
        world.txt:2  sells 1 coal for 2 limit 500
        world.txt:4  sells 1 ingot for 100 limit 10
        world.txt:5  buys 1 ingot for 10
        world.txt:7  recipe 10 ingot + 1 coal -> 1 plate
        world.txt:8  salvage 1 plate -> 11 ingot

    With a tool or seed kept from limited stock, these prices may be beaten without end:
      world.txt:5  buys 1 ingot for 10

    Found 0 endless loops and 1 limited route, at chain depth 8.

    """
  with_tool(() => {
    expect run_on(world) == CommandResult { exit_code: 3, stdout: expected }
    members = "standing Guild\nvendor Pit\nrequires Guild\nsells 1 coal for 3"
    from_members = world.replace("recipe 1 wood -> 1 coal", "") + "\n" + members
    expect run_on(from_members) == CommandResult { exit_code: 3, stdout: expected }
  })
}

fn noted_lines(world: Str, options: Str = "") -> List<Text> {
  (_, some(rest)) = run_on(world, options).stdout.cut_text("without end:\n") else return []
  rest.cut_text("\n\n").0.lines().map(line => "{line.cut_text("  buys ").1 else ""}")
}

const scarce_smith: Text = smith.replace("for 100", "for 100 limit 10")

test "the note on seeds needs no route, and doesn't change the exit code" with scenarios {
  world = scarce_smith.replace("100 limit 10", "90 limit 5")
    + "sells 1 ore for 50 limit 1000\nrecipe 2 ore -> 1 ingot"
  with_tool(() => {
    expect run_on(world).exit_code == 0 and noted_lines(world) == ["1 ingot for 10"]
  })
}

test "there's no note on seeds if the stock is too little for one" with scenarios {
  world = each(
    scarce_smith.replace("limit 10", "limit 9"),
    scarce_smith.replace("11 ingot", "10 ingot") + "recipe 29 ingot -> 3 plate",
  )
  with_tool(() => { expect noted_lines(world).is_empty() })
}

test "there's no note on seeds if it takes rival standings to buy one and sell the gain"
    with scenarios {
  fence = "exclusive Guild, Thief\nrequires Guild\nvendor Fence\nrequires Thief\nbuys 1 ingot for 9"
  with_tool(() => {
    expect noted_lines(scarce_smith.replace("buys 1 ingot for 10", "") + fence).is_empty()
  })
}

test "a tool that pays only by two yields gets the note on tools, and not just a warning"
    with scenarios {
  world = """
    salvage 1 axe + 1 saw -> 1 iron + 1 wood + 1 saw
    vendor A
    sells 1 axe for 9
    sells 1 saw for 30 limit 1
    buys 1 iron for 5
    buys 1 wood for 6
    """
  with_tool(() => {
    expect noted_lines(world) == ["1 iron for 5", "1 wood for 6"]
  })
}

test "neither a loop nor another seed hides a seed, though they share an item" with scenarios {
  boots = """
    sells 1 hide for 9 limit 5
    sells 1 pelt for 50 limit 1000
    buys 1 hide for 2
    recipe 2 pelt -> 1 hide
    recipe 10 hide + 1 wood -> 1 boot
    salvage 1 boot -> 11 hide
    sells 1 wood for 1
    buys 1 wood for 2
    """
  with_tool(() => {
    world = scarce_smith.replace("10 ingot ->", "10 ingot + 1 wood ->") + boots
    expect noted_lines(world, "--effort {each(0, 200)}") == ["1 ingot for 10", "1 hide for 2"]
  })
}
