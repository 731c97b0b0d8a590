// These tests run the real main on worlds whose chains take amounts that don't fit in 64 bits.
import random
import server/scenarios { CommandResult }
import ./commands { run_on, with_tool }

test "recipes that give back one ore for 62,500 don't put its price in doubt" with scenarios {
  world = """
    vendor Smith
      sells 1 ore for 10
      buys 1 ore for 6
    recipe 250 ore -> 1 ingot + 1 slag
    recipe 250 slag -> 1 brick + 1 ore
    """
  expected = """
    These recipes were still lowering costs. A larger --depth may find more.
      world.txt:4  recipe 250 ore -> 1 ingot + 1 slag

    Found 0 endless loops and 0 limited routes, at chain depth 8.

    """
  with_tool(() => {
    expect run_on(world) == CommandResult { exit_code: 0, stdout: expected }
  })
}

test "recipes that give back one ore for 62,500 don't hide a plain route to its price"
    with scenarios {
  world = """
    vendor Smith
      sells 1 ore for 10
      buys 1 ore for 6
      sells 1 ore for 1 limit 100
    recipe 250 ore -> 1 ingot + 1 slag
    recipe 250 slag -> 1 brick + 1 ore
    """
  expected = """
    ROUTES THAT DEPEND ON LIMITED STOCK

    Limited route 1: start with 1 coin, and make 5 coins each time
      Limit: 100 times, for 500 coins in all, as Smith sells only 100 ore (world.txt:4)
      Buy     1 ore from Smith, at 1 each  -1  world.txt:4
      Sell    1 ore to Smith, at 6 each    +6  world.txt:3
      Profit                               +5
      Data lines:
        world.txt:3  buys 1 ore for 6
        world.txt:4  sells 1 ore for 1 limit 100

    These recipes were still lowering costs. A larger --depth may find more.
      world.txt:5  recipe 250 ore -> 1 ingot + 1 slag

    Found 0 endless loops and 1 limited route, at chain depth 8.

    """
  with_tool(() => {
    expect run_on(world) == CommandResult { exit_code: 3, stdout: expected }
  })
}

const too_large = "need amounts too large to count"

// Each item has a value, and no line gives more value than it takes, so nothing pays at any size.
fn sound_world(seed: Int, most: Int) -> Text {
  var rng = random.new(seed), text = "vendor A\n"
  values = List.filled_by(5, _ => rng.between(1, 20))
  for item, value in values {
    limit = if rng.chance(0.2) { " limit {rng.between(1, most)}" } else { "" }
    if rng.chance(0.5) {
      text += "sells 1 i{item} for {value + rng.below(3)}{limit}\n"
    }

    if rng.chance(0.5) { text += "buys 1 i{item} for {rng.between(1, value)}\n" }
  }

  for _ in 0..4 {
    (input, outputs) = (rng.below(5), rng.sample([0, 1, 2, 3, 4], 2))
    count = rng.between(1, most) + values[outputs[0]] + values[outputs[1]]
    text += "recipe {count} i{input} -> 1 i{outputs[0]} + 1 i{outputs[1]}\n"
  }

  text
}

test "a world where no line gains value is clean, at any size of count and any depth"
    with scenarios {
  set_time_limit(120s)
  (most, depth) = each((10, 22), (300, 8), (1_000_000_000_000, 3))
  with_tool(() => {
    for seed in 0..300 {
      expect (seed, run_on(sound_world(seed, most), "--depth {depth}").exit_code) == (seed, 0)
    }
  })
}

// In each, a great deal of free sand and a mold make gems that pay.
const gem_recipes: List<Text> = [
  """
    recipe 9000000000000 sand -> 1 grit
    recipe 9000000000000 grit + 1 mold -> 1 gem + 1 mold fee 1
    """,
  """
    recipe 9000000000000 sand -> 1 grit
    recipe 9000000000000 grit + 1 mold -> 1 gem + 1 dust + 1 mold fee 10
    buys 1 dust for 9
    """,
  """
    recipe 9000000000000 sand -> 1 grit
    recipe 9000000000000 grit + 1 mold -> 1 cast fee 1
    salvage 1 cast -> 1 mold + 1 gem
    """,
]

test "a price is too large to count just if stock and standings let someone beat it"
    with scenarios {
  recipes = each(gem_recipes)
  (sand, mold, buyer, is_beaten) = each(
    ("", "", "", true),
    ("", " limit 1", "", true),
    ("", "", " limit 1000", true),
    ("\nrequires Guild", "\nrequires Guild", "", true),
    (" limit 9000000000000000000", "", "", false),
    ("", "", " limit 5", false),
    ("\nrequires Guild", "\nrequires Thief", "", false),
    ("", "\nrequires Thief", "\nrequires Guild", false),
  )
  world = """
    exclusive Guild, Thief
    vendor Pit
    sells 1 sand for 0{sand}
    vendor Potter
    sells 1 mold for 100{mold}
    vendor Jeweler
    buys 1 gem for 9{buyer}
    {recipes}
    """
  with_tool(() => {
    result = run_on(world)
    expect result.stdout.contains(too_large) == is_beaten
    expect result.exit_code == if is_beaten { 2 } else { 0 }
  })
}

test "a cycle's price is in doubt if its gain is multiplied by 10^322 on the way" with scenarios {
  cycle = """
    vendor A
    sells 1 plate for 20
    buys 1 dust17 for 5
    recipe 99 rivet + 299 plate -> 300 plate
    salvage 3 plate -> 1 rivet + 2 plate + 1 scrap fee 2
    recipe 1 scrap -> 1 dust0

    """
  chain = List.filled_by(17, i => "recipe 1 dust{i} -> 9000000000000000000 dust{i + 1}")
  with_tool(() => {
    result = run_on(cycle + chain.join("\n"), "--effort 0")
    expect result.exit_code == 2 and result.stdout.contains("{too_large}:\n  world.txt:3  buys")
  })
}
