// These tests run the real main on worlds where a tool or a seed comes only from limited stock.
import server/scenarios { CommandResult, run_command, write_file }
import ./main

fn with_tool(scene: fn()) { scenarios.run(main.main, autostart: false, scene) }

fn run_on(world: Str, options: Str = "") -> CommandResult {
  write_file("world.txt", world)
  run_command("world.txt {options}")
}

test "a cycle that burns limited coal gets the note, if more coal can be made" with scenarios {
  world = """
    vendor Smith
      sells 1 coal for 2 limit 500
      sells 1 wood for 3
      sells 1 ingot for 100 limit 10
      buys 1 ingot for 10
    recipe 1 wood -> 1 coal
    recipe 10 ingot + 1 coal -> 1 plate
    salvage 1 plate -> 11 ingot
    """
  expected = """
    ROUTES THAT DEPEND ON LIMITED STOCK

    Limited route 1: start with 2,000 coins, and make 3,100 coins each time
      Limit: 1 time, for 3,100 coins in all, as Smith sells only 500 coal (world.txt:2)
      Buy        500 coal from Smith, at 2 each    -1,000  world.txt:2
      Buy        10 ingot from Smith, at 100 each  -1,000  world.txt:4
      Repeat     500 times:
        Craft    10 ingot + 1 coal -> 1 plate              world.txt:7
        Salvage  1 plate -> 11 ingot                       world.txt:8
      Sell       510 ingot to Smith, at 10 each    +5,100  world.txt:5
      Profit                                       +3,100
      Each turn gains: 1 ingot
      Data lines:
        world.txt:2  sells 1 coal for 2 limit 500
        world.txt:4  sells 1 ingot for 100 limit 10
        world.txt:5  buys 1 ingot for 10
        world.txt:7  recipe 10 ingot + 1 coal -> 1 plate
        world.txt:8  salvage 1 plate -> 11 ingot

    With a tool or seed kept from limited stock, these prices may be beaten without end:
      world.txt:5  buys 1 ingot for 10

    Found 0 endless loops and 1 limited route, at chain depth 8.

    """
  with_tool(() => {
    expect run_on(world) == CommandResult { exit_code: 3, stdout: expected }
    members = "standing Guild\nvendor Pit\nrequires Guild\nsells 1 coal for 3"
    from_members = world.replace("recipe 1 wood -> 1 coal", "") + "\n" + members
    expect run_on(from_members) == CommandResult { exit_code: 3, stdout: expected }
  })
}
