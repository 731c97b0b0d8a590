// These tests run the real main, and check that lines which a player can ignore hide no limited
// cycle.
import random
import server/scenarios { CommandResult }
import ./commands { run_on, with_tool }

test "a bulk recipe that the stock is too little for doesn't hide a cycle" with scenarios {
  world = """
    vendor Smith
      sells 1 ingot for 100 limit 10
      buys 1 ingot for 10
    recipe 10 ingot -> 1 plate
    salvage 1 plate -> 11 ingot
    recipe 99 ingot -> 10 plate
    """
  expected = """
    ROUTES THAT DEPEND ON LIMITED STOCK

    Limited route 1: start with 1,000 coins, and make 10 coins each time
      Limit: 1 time, for 10 coins in all, as Smith sells only 10 ingot (world.txt:2)
      Careful: the limited items aren't used up, so keeping them may make this endless.
      Buy        10 ingot from Smith, at 100 each  -1,000  world.txt:2
      Repeat     91 times:
        Craft    10 ingot -> 1 plate                       world.txt:4
        Salvage  1 plate -> 11 ingot                       world.txt:5
      Sell       101 ingot to Smith, at 10 each    +1,010  world.txt:3
      Profit                                          +10
      Each turn gains: 1 ingot
      Data lines:
        world.txt:2  sells 1 ingot for 100 limit 10
        world.txt:3  buys 1 ingot for 10
        world.txt:4  recipe 10 ingot -> 1 plate
        world.txt:5  salvage 1 plate -> 11 ingot

    With a tool or seed kept from limited stock, these prices may be beaten without end:
      world.txt:3  buys 1 ingot for 10

    These recipes were still lowering costs. A larger --depth may find more.
      world.txt:6  recipe 99 ingot -> 10 plate

    Found 0 endless loops and 1 limited route, at chain depth 8.

    """
  with_tool(() => {
    expect run_on(world) == CommandResult { exit_code: 3, stdout: expected }
  })
}

test "a shop that the player can't enter doesn't hide a cycle whose seed has a limit"
    with scenarios {
  world = """
    exclusive Guild, Smugglers
    vendor Smith
      requires Guild
      sells 1 ingot for 100 limit 10
      buys 1 ingot for 10
    vendor Fence
      requires Smugglers
      sells 1 plate for 5
    recipe 10 ingot -> 1 plate
    salvage 1 plate -> 11 ingot
    """
  expected = """
    ROUTES THAT DEPEND ON LIMITED STOCK

    Limited route 1: start with 1,000 coins, and make 10 coins each time
      Limit: 1 time, for 10 coins in all, as Smith sells only 10 ingot (world.txt:4)
      Careful: the limited items aren't used up, so keeping them may make this endless.
      Needs: Guild
      Buy        10 ingot from Smith, at 100 each  -1,000  world.txt:4
      Repeat     91 times:
        Craft    10 ingot -> 1 plate                       world.txt:9
        Salvage  1 plate -> 11 ingot                       world.txt:10
      Sell       101 ingot to Smith, at 10 each    +1,010  world.txt:5
      Profit                                          +10
      Each turn gains: 1 ingot
      Data lines:
        world.txt:3   requires Guild
        world.txt:4   sells 1 ingot for 100 limit 10
        world.txt:5   buys 1 ingot for 10
        world.txt:9   recipe 10 ingot -> 1 plate
        world.txt:10  salvage 1 plate -> 11 ingot

    With a tool or seed kept from limited stock, these prices may be beaten without end:
      world.txt:5  buys 1 ingot for 10

    Found 0 endless loops and 1 limited route, at chain depth 8.

    """
  with_tool(() => {
    expect run_on(world) == CommandResult { exit_code: 3, stdout: expected }
  })
}

test "a shop that the player can't enter doesn't hide a cycle whose buyer has a limit"
    with scenarios {
  world = """
    exclusive Guild, Smugglers
    vendor Smith
      requires Guild
      sells 1 ingot for 100
      buys 1 ingot for 10 limit 500
    vendor Fence
      requires Smugglers
      sells 1 plate for 5
    recipe 10 ingot -> 1 plate
    salvage 1 plate -> 11 ingot
    """
  expected = """
    ROUTES THAT DEPEND ON LIMITED STOCK

    Limited route 1: start with 1,000 coins, and make 4,000 coins each time
      Limit: 1 time, for 4,000 coins in all, as Smith buys only 500 ingot (world.txt:5)
      Needs: Guild
      Buy        10 ingot from Smith, at 100 each  -1,000  world.txt:4
      Repeat     490 times:
        Craft    10 ingot -> 1 plate                       world.txt:9
        Salvage  1 plate -> 11 ingot                       world.txt:10
      Sell       500 ingot to Smith, at 10 each    +5,000  world.txt:5
      Profit                                       +4,000
      Each turn gains: 1 ingot
      Data lines:
        world.txt:3   requires Guild
        world.txt:4   sells 1 ingot for 100
        world.txt:5   buys 1 ingot for 10 limit 500
        world.txt:9   recipe 10 ingot -> 1 plate
        world.txt:10  salvage 1 plate -> 11 ingot

    Found 0 endless loops and 1 limited route, at chain depth 8.

    """
  with_tool(() => {
    expect run_on(world) == CommandResult { exit_code: 3, stdout: expected }
  })
}

// A recipe, and one that does the same a little more cheaply, but only in bulk.
fn with_bulk(inputs: [(Int, Str)], made: Int, output: Str) -> (Text, Text) {
  small = inputs.map(((count, item)) => "{count} {item}").join(" + ")
  large = inputs.map(((count, item)) => "{10_000 * count - 1} {item}").join(" + ")
  ("recipe {small} -> {made} {output}\n", "recipe {large} -> {10_000 * made} {output}\n")
}

test "a limited cycle keeps its route, whatever bulk recipes and rival shops are added"
    with scenarios {
  set_time_limit(120s)
  with_tool(() => {
    for seed in 0..600 {
      var rng = random.new(seed)
      (parts, limited) = (rng.between(2, 12), rng.below(3))
      limits = [" limit {2 * parts}", " limit 900", " limit 900"]
      limit_on =
        List.filled_by(3, at => if at == limited or rng.chance(0.2) { limits[at] } else { "" })
      var world = """
        exclusive Guild, Thief
        vendor Smith
        requires Guild
        sells 1 ore for {rng.between(20, 40)}{limit_on[0]}
        sells 1 wood for {rng.between(1, 3)}{limit_on[1]}
        buys 1 ring for {rng.between(8, 12)}{limit_on[2]}

        """
      recipes = [
        with_bulk([(2, "ore")], 1, "ingot"),
        with_bulk([(1, "wood")], 1, "coal"),
        with_bulk([(parts, "ingot"), (1, "coal")], 1, "plate"),
        with_bulk([(1, "plate")], parts + 1, "ingot"),
        with_bulk([(1, "ingot")], 1, "ring"),
      ]
      for (small, _) in recipes { world += small }
      expect (seed, run_on(world).exit_code) == (seed, 3)

      for (_, bulk) in recipes {
        if rng.chance(0.3) { world += bulk }
      }

      world += "vendor Fence\nrequires Thief\n"
      for item in ["ore", "coal", "ingot", "plate", "ring"] {
        if rng.chance(0.3) {
          world += "sells 1 {item} for {rng.between(1, 9)}{["", " limit 3"][rng.below(2)]}\n"
        }
      }

      result = run_on(world)
      expect (seed, result.exit_code, result.stdout.contains("Repeat")) == (seed, 3, true)
    }
  })
}
