// These tests run the real main, and check that a loop is shown at about the smallest size that
// pays.
import random
import server/scenarios { CommandResult }
import ./commands { run_on, with_tool }

test "a cycle doesn't take on recipes that only use up its by-product" with scenarios {
  world = """
    vendor Smith
      sells 1 coal for 3
      sells 1 ore for 3
      buys 1 plate for 33
    recipe 4 steel -> 2 plate fee 5
    salvage 2 plate -> 5 steel + 1 ore fee 2
    salvage 1 ingot -> 1 ore + 4 coal fee 2
    recipe 2 ore + 4 coal -> 1 ingot
    recipe 3 ingot + 4 coal -> 1 steel
    """
  expected = """
    ENDLESS LOOPS

    Loop 1: start with 500 coins, and make 28 coins each time
      Buy        64 coal from Smith, at 3 each         -192  world.txt:2
      Buy        24 ore from Smith, at 3 each           -72  world.txt:3
      Craft      2 ore + 4 coal -> 1 ingot, 12 times         world.txt:8
      Craft      3 ingot + 4 coal -> 1 steel, 4 times        world.txt:9
      Repeat     28 times:
        Craft    4 steel -> 2 plate                    -140  world.txt:5
        Salvage  2 plate -> 5 steel + 1 ore             -56  world.txt:6
      Craft      4 steel -> 2 plate, 8 times            -40  world.txt:5
      Sell       16 plate to Smith, at 33 each         +528  world.txt:4
      Profit                                            +28
      Each turn gains: 1 steel + 1 ore
      Left over: 28 ore
      Data lines:
        world.txt:2  sells 1 coal for 3
        world.txt:3  sells 1 ore for 3
        world.txt:4  buys 1 plate for 33
        world.txt:5  recipe 4 steel -> 2 plate fee 5
        world.txt:6  salvage 2 plate -> 5 steel + 1 ore fee 2
        world.txt:8  recipe 2 ore + 4 coal -> 1 ingot
        world.txt:9  recipe 3 ingot + 4 coal -> 1 steel

    Found 1 endless loop and 0 limited routes, at chain depth 8.

    """
  with_tool(() => {
    expect run_on(world) == CommandResult { exit_code: 1, stdout: expected }
    without_salvage = world.replace("salvage 1 ingot -> 1 ore + 4 coal fee 2", "")
    expect run_on(without_salvage) == CommandResult { exit_code: 1, stdout: expected }
  })
}

// What each route tells the player to start with.
fn stakes_in(report: Str) -> List<Int> {
  report.lines().filter_map(line => {
    rest = try line.cut_text(": start with ").1
    rest.cut(' ').0.replace(",", "").to_int()
  })
}

fn least_stake(result: CommandResult) -> Int {
  expect result.exit_code == 1
  stakes_in(result.stdout).min() else panic("a loop has a stake")
}

test "recipes that a cycle can do without never make its list much dearer" with scenarios {
  set_time_limit(120s)
  with_tool(() => {
    var compared = 0
    for seed in 0..400 {
      var rng = random.new(seed)
      (steel, ore, coal) = (rng.between(3, 6), rng.between(1, 3), rng.between(1, 4))
      cycle = """
        vendor Smith
        sells 1 coal for 3
        sells 1 ore for 3
        sells 1 steel for {rng.between(60, 90)}
        buys 1 plate for {rng.between(30, 40)}
        recipe {steel} steel -> 2 plate fee {rng.below(4)}
        salvage 2 plate -> {steel + 1} steel + 1 ore fee 2

        """
      uses_of_ore = """
        recipe {ore} ore + {coal} coal -> 1 ingot
        recipe {rng.between(2, 4)} ingot + {rng.between(1, 4)} coal -> 1 steel
        {if rng.chance(0.5) { "salvage 1 ingot -> 1 ore + {coal} coal fee 2" } else { "" }}
        """
      result = run_on(cycle + uses_of_ore)
      stake = least_stake(result)

      // Where the ore makes an ordinary loop, that keeps its list.
      if not result.stdout.contains("Repeat") { continue }
      expect 2 * stake <= 3 * least_stake(run_on(cycle))
      compared += 1
    }

    expect compared > 300
  })
}

test "a loop whose lots come out even at one size is shown at that size" with scenarios {
  world = """
    vendor Jeweler
      sells 1001 gem for 1002
      buys 1000 gem for 1001
    """
  expected = """
    ENDLESS LOOPS

    Loop 1: start with 1,002,000 coins, and make 1 coin each time
      Buy     1,001,000 gem from Jeweler, at 1,002 per 1,001  -1,002,000  world.txt:2
      Sell    1,001,000 gem to Jeweler, at 1,001 per 1,000    +1,002,001  world.txt:3
      Profit                                                          +1
      Data lines:
        world.txt:2  sells 1001 gem for 1002
        world.txt:3  buys 1000 gem for 1001

    Found 1 endless loop and 0 limited routes, at chain depth 8.

    """
  with_tool(() => {
    expect run_on(world) == CommandResult { exit_code: 1, stdout: expected }
  })
}

// The seller's lots are for a little less than the buyer would pay for them.
data Shop { lot: Int, price: Int, ore_per_gem: Int, tool_price: Int, sale_lot: Int, paid: Int }

fn Shop.drawn(seed: Int, most_lot: Int) -> Shop {
  var rng = random.new(seed)
  (lot, sale_lot) = (rng.between(2, most_lot), rng.between(1, most_lot))
  (ore_per_gem, paid) = (rng.between(1, 3), rng.between(most_lot, 2 * most_lot))
  price = (lot * paid - 1) / (sale_lot * ore_per_gem)
  Shop { lot, price, ore_per_gem, tool_price: rng.below(2) * rng.below(20), sale_lot, paid }
}

fn Shop.smallest_stake(self) -> Int {
  var sold = 1
  loop {
    stake = @tool_price + @price * (sold * @sale_lot * @ore_per_gem).ceil_div(@lot)
    if stake < sold * @paid { return stake }
    sold += 1
  }
}

test "a list is at most half as large again as the smallest that pays, whatever its lots"
    with scenarios {
  set_time_limit(120s)
  (most_lot, tool_limit) = (each(50, 2000, 50_000), each("", " limit 1"))
  with_tool(() => {
    for seed in 0..100 {
      shop = Shop.drawn(seed, most_lot)
      text = run_on("""
        vendor Jeweler
        sells {shop.lot} ore for {shop.price}
        sells 1 file for {shop.tool_price}{tool_limit}
        buys {shop.sale_lot} gem for {shop.paid}
        recipe {shop.ore_per_gem} ore + 1 file -> 1 gem + 1 file
        """).stdout
      expect (seed, 2 * stakes_in(text)[0]) <= (seed, 3 * shop.smallest_stake())
    }
  })
}

test "a loop isn't too large to count if a smaller size pays" with scenarios {
  with_tool(() => {
    gems = "vendor A\nsells 100001 gem for 100002000000\nbuys 100000 gem for 100001000000"
    expect least_stake(run_on(gems)) == 100_000 * 100_002_000_000
  })
}

test "a Repeat stops where its supplies' lots come out even" with scenarios {
  lot = each(1000, 100_000, 900_000)
  with_tool(() => {
    cycle = """
      vendor A
      sells 1 mold for 0
      sells {lot + 1} ore for {lot + 2}
      buys {lot} gem for {lot + 1}
      recipe {lot} ore + 1 mold -> 1 cast
      salvage 1 cast -> 1 mold + {lot} gem
      """
    expect least_stake(run_on(cycle)) == lot * (lot + 2)
  })
}
