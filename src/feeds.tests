import ./samples { item_named, world_of }

// The lines of each cycle.
fn cycles_in(text: Str) -> List<List<Int>> {
  world = world_of(text)
  all_feeds(world).cycles().map(cycle => cycle.map(id => world.recipes[id].source.line)).sorted()
}

test "crafting and salvage are a cycle only if they gain something" {
  (returned, is_cycle) = each(
    ("5 ingot", false),
    ("10 ingot + 2 hide", false),
    ("11 ingot", true),
    ("1 ingot + 1 dust", true),
  )
  text = "recipe 20 ingot + 4 hide -> 2 plate\nsalvage 1 plate -> {returned}"
  expect cycles_in(text).size == Int(is_cycle)
}

test "salvage for half of the parts adds nothing to a slip's cycle" {
  text = """
    recipe 2 ore -> 1 ingot
    salvage 1 ingot -> 1 ore
    recipe 4 ingot -> 1 plate
    salvage 1 plate -> 5 ingot
    recipe 2 plate + 2 ingot -> 1 armor
    salvage 1 armor -> 1 plate + 1 ingot
    """
  expect cycles_in(text) == [[1, 2, 3, 4]]
  expect cycles_in(text.replace("5 ingot", "2 ingot")).is_empty()
}

test "a tool or a seed doesn't make a cycle" {
  text = "recipe 1 bar -> 1 saw\nrecipe 1 ore + 1 saw -> 1 bar + 1 saw\nrecipe 1 ore -> 2 ore"
  expect cycles_in(text).is_empty()
}

test "cycles are in one region if they lead to the same item, and not if they only share a supply" {
  world = world_of("""
    recipe 1 a + 1 coal -> 1 aa
    recipe 1 aa -> 2 a
    recipe 1 b + 1 coal -> 1 bb
    recipe 1 bb -> 2 b
    recipe 1 c + 1 coal -> 1 cc
    recipe 1 cc -> 2 c
    recipe 1 a + 1 b -> 1 ring
    recipe 1 log -> 1 coal
    """)
  regions = all_feeds(world).regions()
  [a, b, c, ring, coal] = ["a", "b", "c", "ring", "coal"].map(
    name => regions.get(item_named(world, name))
  ) else panic("there are five")
  expect a == b and b == ring and c != a and c is not none and coal is none
}

test "salvage that gains only dust is a cycle just for what dust goes into" {
  world = world_of("""
    recipe 2 ingot -> 1 plate
    salvage 1 plate -> 1 ingot + 1 dust
    recipe 1 plate -> 1 armor
    recipe 1 dust -> 1 charm
    """)
  for (name, has_cycle) in [("armor", false), ("ingot", false), ("dust", true), ("charm", true)] {
    expect has_cycle_for(world, Set.of([item_named(world, name)])) == has_cycle
  }
}
