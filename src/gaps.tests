import ./samples { world_of }
import ./search { search }

fn gaps_in(world: World, depth: Size) -> Gaps {
  reach = Reach { depth, effort: 200 }
  find_gaps(world, search(world, reach), reach)
}

fn deeper_lines(text: Str, max_depth: Size) -> List<Int> {
  gaps_in(world_of(text), max_depth).deeper_recipes.map(source => source.line)
}

test "the note on depth names the recipe that's just out of reach" {
  text = "recipe 1 ore -> 1 bar\nrecipe 1 bar -> 1 axe\nvendor A\nsells 1 ore for 1"
  expect deeper_lines(text, 0) == [1] and deeper_lines(text, 1) == [2]
  expect deeper_lines(text, 2).is_empty() and deeper_lines(text, Size.largest()).is_empty()
}

test "the note on depth names salvage that returns more than went in, at any depth" {
  shop = "\nrecipe 2 bar + 1 hide -> 1 axe\nvendor A\nsells 1 bar for 10\nsells 1 hide for 10"
  expect deeper_lines("salvage 1 axe -> 3 bar + 1 hide" + shop, 39) == [1]
  expect deeper_lines("salvage 1 axe -> 2 bar + 1 hide" + shop, 7).is_empty()
}

test "the note on depth names a cycle that gains very little, unless it has a route with a Repeat" {
  shop = "vendor A\nsells 1 ingot for 10"
  for count in [200, 1_000_000_000] {
    cycle = "recipe {count} ingot -> 1 plate\nsalvage 1 plate -> {count + 1} ingot\n"
    expect deeper_lines(cycle + shop, 8) == [1] and deeper_lines(cycle + shop, 9) == [2]
    expect deeper_lines(cycle + shop + "\nbuys 1 ingot for 5", 8).is_empty()
  }
}

test "the note on depth names a deeper chain from limited stock" {
  text = "recipe 1 ore -> 1 bar\nrecipe 1 bar -> 1 axe\nvendor A\nsells 1 ore for 1 limit 9"
  expect deeper_lines(text + "\nbuys 1 axe for 9", 1) == [2]
}

test "a discount that nobody can get doesn't hide a deeper chain" {
  text = """
    recipe 1 ore -> 1 bar
    recipe 1 bar -> 1 axe
    exclusive Guild, Thief
    vendor A
    sells 1 ore for 5
    buys 1 axe for 9
    vendor B
    sells 1 axe for 10
    discount 90% for Guild + Thief
    """
  expect deeper_lines(text, 1) == [2]
}

test "an input that nothing sells or makes is named" {
  world = world_of(
    "recipe 1 oer + 1 coal + 1 anvil -> 1 bar + 1 anvil\nrecipe 1 bar -> 1 axe\nvendor A\nsells 1 coal for 1"
  )
  expect gaps_in(world, 8).unsupplied.map(item => world.items[item].name) == ["oer", "anvil"]
}

fn unsupplied_names(text: Str) -> List<Text> {
  world = world_of(text)
  gaps_in(world, 8).unsupplied.map(item => world.items[item].name)
}

test "an input is named if it's made only from itself, or sold only in a lot over the limit" {
  expect unsupplied_names("recipe 2 oer -> 1 bar\nsalvage 1 bar -> 1 oer") == ["oer", "bar"]
  expect unsupplied_names("recipe 1 seed -> 2 seed\nvendor A\nbuys 1 seed for 5") == ["seed"]
  expect unsupplied_names("recipe 1 ore -> 1 bar\nvendor A\nsells 5 ore for 1 limit 3") == ["ore"]
}
