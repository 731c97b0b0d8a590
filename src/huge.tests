// These tests run the real main on worlds whose chains take amounts that don't fit in 64 bits.
import server/scenarios { CommandResult, run_command, write_file }
import ./main

fn with_tool(scene: fn()) { scenarios.run(main.main, autostart: false, scene) }

fn run_on(world: Str, options: Str = "") -> CommandResult {
  write_file("world.txt", world)
  run_command("world.txt {options}")
}

test "recipes that give back one ore for 62,500 don't put its price in doubt" with scenarios {
  world = """
    vendor Smith
      sells 1 ore for 10
      buys 1 ore for 6
    recipe 250 ore -> 1 ingot + 1 slag
    recipe 250 slag -> 1 brick + 1 ore
    """
  expected = """
    These recipes were still lowering costs. A larger --depth may find more.
      world.txt:4  recipe 250 ore -> 1 ingot + 1 slag

    Found 0 endless loops and 0 limited routes, at chain depth 8.

    """
  with_tool(() => {
    expect run_on(world) == CommandResult { exit_code: 0, stdout: expected }
  })
}

test "nor do they hide a plain route to that price" with scenarios {
  world = """
    vendor Smith
      sells 1 ore for 10
      buys 1 ore for 6
      sells 1 ore for 1 limit 100
    recipe 250 ore -> 1 ingot + 1 slag
    recipe 250 slag -> 1 brick + 1 ore
    """
  expected = """
    ROUTES THAT DEPEND ON LIMITED STOCK

    Limited route 1: start with 1 coin, and make 5 coins each time
      Limit: 100 times, for 500 coins in all, as Smith sells only 100 ore (world.txt:4)
      Buy     1 ore from Smith, at 1 each  -1  world.txt:4
      Sell    1 ore to Smith, at 6 each    +6  world.txt:3
      Profit                               +5
      Data lines:
        world.txt:3  buys 1 ore for 6
        world.txt:4  sells 1 ore for 1 limit 100

    These recipes were still lowering costs. A larger --depth may find more.
      world.txt:5  recipe 250 ore -> 1 ingot + 1 slag

    Found 0 endless loops and 1 limited route, at chain depth 8.

    """
  with_tool(() => {
    expect run_on(world) == CommandResult { exit_code: 3, stdout: expected }
  })
}
