// These tests run the real main, and check that a loop is shown at about the smallest size that
// pays.
import random
import server/scenarios { CommandResult, run_command, write_file }
import ./main

fn with_tool(scene: fn()) { scenarios.run(main.main, autostart: false, scene) }

fn run_on(world: Str, options: Str = "") -> CommandResult {
  write_file("world.txt", world)
  run_command("world.txt {options}")
}

test "a cycle doesn't take on recipes that only use up its by-product" with scenarios {
  world = """
    vendor Smith
      sells 1 coal for 3
      sells 1 ore for 3
      buys 1 plate for 33
    recipe 4 steel -> 2 plate fee 5
    salvage 2 plate -> 5 steel + 1 ore fee 2
    salvage 1 ingot -> 1 ore + 4 coal fee 2
    recipe 2 ore + 4 coal -> 1 ingot
    recipe 3 ingot + 4 coal -> 1 steel
    """
  expected = """
    ENDLESS LOOPS

    Loop 1: start with 500 coins, and make 28 coins each time
      Buy        64 coal from Smith, at 3 each         -192  world.txt:2
      Buy        24 ore from Smith, at 3 each           -72  world.txt:3
      Craft      2 ore + 4 coal -> 1 ingot, 12 times         world.txt:8
      Craft      3 ingot + 4 coal -> 1 steel, 4 times        world.txt:9
      Repeat     28 times:
        Craft    4 steel -> 2 plate                    -140  world.txt:5
        Salvage  2 plate -> 5 steel + 1 ore             -56  world.txt:6
      Craft      4 steel -> 2 plate, 8 times            -40  world.txt:5
      Sell       16 plate to Smith, at 33 each         +528  world.txt:4
      Profit                                            +28
      Each turn gains: 1 steel + 1 ore
      Left over: 28 ore
      Data lines:
        world.txt:2  sells 1 coal for 3
        world.txt:3  sells 1 ore for 3
        world.txt:4  buys 1 plate for 33
        world.txt:5  recipe 4 steel -> 2 plate fee 5
        world.txt:6  salvage 2 plate -> 5 steel + 1 ore fee 2
        world.txt:8  recipe 2 ore + 4 coal -> 1 ingot
        world.txt:9  recipe 3 ingot + 4 coal -> 1 steel

    Found 1 endless loop and 0 limited routes, at chain depth 8.

    """
  with_tool(() => {
    expect run_on(world) == CommandResult { exit_code: 1, stdout: expected }
    without_salvage = world.replace("salvage 1 ingot -> 1 ore + 4 coal fee 2", "")
    expect run_on(without_salvage) == CommandResult { exit_code: 1, stdout: expected }
  })
}

// The least that any loop tells the player to start with.
fn least_stake(result: CommandResult) -> Int {
  expect result.exit_code == 1
  headings = result.stdout.lines().filter(line => line.starts_with("Loop "))
  stakes = headings.filter_map(line => (try line.words().get(4)).replace(",", "").to_int())
  stakes.min() else panic("a loop has a stake")
}

test "recipes that a cycle can do without never make its list much dearer" with scenarios {
  set_time_limit(120s)
  with_tool(() => {
    var compared = 0
    for seed in 0..400 {
      var rng = random.new(seed)
      (steel, ore, coal) = (rng.between(3, 6), rng.between(1, 3), rng.between(1, 4))
      cycle = """
        vendor Smith
        sells 1 coal for 3
        sells 1 ore for 3
        sells 1 steel for {rng.between(60, 90)}
        buys 1 plate for {rng.between(30, 40)}
        recipe {steel} steel -> 2 plate fee {rng.below(4)}
        salvage 2 plate -> {steel + 1} steel + 1 ore fee 2

        """
      uses_of_ore = """
        recipe {ore} ore + {coal} coal -> 1 ingot
        recipe {rng.between(2, 4)} ingot + {rng.between(1, 4)} coal -> 1 steel
        {if rng.chance(0.5) { "salvage 1 ingot -> 1 ore + {coal} coal fee 2" } else { "" }}
        """
      result = run_on(cycle + uses_of_ore)
      stake = least_stake(result)

      // Where the ore makes an ordinary loop, that keeps its list.
      if not result.stdout.contains("Repeat") { continue }
      expect 2 * stake <= 3 * least_stake(run_on(cycle))
      compared += 1
    }

    expect compared > 300
  })
}

test "a loop whose lots come out even at one size is shown at that size" with scenarios {
  world = """
    vendor Jeweler
      sells 1001 gem for 1002
      buys 1000 gem for 1001
    """
  expected = """
    ENDLESS LOOPS

    Loop 1: start with 1,002,000 coins, and make 1 coin each time
      Buy     1,001,000 gem from Jeweler, at 1,002 per 1,001  -1,002,000  world.txt:2
      Sell    1,001,000 gem to Jeweler, at 1,001 per 1,000    +1,002,001  world.txt:3
      Profit                                                          +1
      Data lines:
        world.txt:2  sells 1001 gem for 1002
        world.txt:3  buys 1000 gem for 1001

    Found 1 endless loop and 0 limited routes, at chain depth 8.

    """
  with_tool(() => {
    expect run_on(world) == CommandResult { exit_code: 1, stdout: expected }
  })
}
