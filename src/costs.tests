import ./market { RuledOut }
import ./samples { item_named, world_of }

// The depth and cost of each way to get the item.
fn ways_to(name: Str, text: Str, max_depth: Size = 8) -> List<(Int, F64)> {
  world = world_of(text)
  costs = Costs(world, Market(world, RuledOut {}), max_depth)
  costs.ways[item_named(world, name)].map(way => (Int(way.depth), way.cost))
}

const swords = """
  recipe 3 bar -> 1 sword fee 1
  recipe 2 ore -> 1 bar fee 9
  recipe 2 ore -> 1 bar
  vendor A
  sells 1 ore for 2
  sells 4 ore for 6
  sells 1 bar for 5
  sells 1 sword for 50
  """

test "each round lowers a cost by one more recipe, whatever the order of the lines" {
  expect ways_to("ore", swords) == [(0, 1.5)]
  expect ways_to("bar", swords) == [(0, 5.0), (1, 3.0)]
  expect ways_to("sword", swords) == [(0, 50.0), (1, 16.0), (2, 10.0)]
}

test "no chain is deeper than the limit" {
  expect ways_to("sword", swords, 0) == [(0, 50.0)]
  expect ways_to("sword", swords, 1) == [(0, 50.0), (1, 16.0)]
}

test "a tool has to be for sale, but adds nothing to the cost" {
  forge = "recipe 1 ore + 1 hammer -> 1 bar + 1 hammer\nvendor A\nsells 1 ore for 2\n"
  expect ways_to("bar", forge).is_empty()
  expect ways_to("bar", forge + "sells 1 hammer for 900") == [(1, 2.0)]
}

test "a cycle that multiplies an item lowers its cost each time around" {
  cycle = "recipe 1 bar -> 1 axe\nsalvage 1 axe -> 2 bar\nvendor A\nsells 1 bar for 8"
  expect ways_to("bar", cycle, 4) == [(0, 8.0), (2, 4.0), (4, 2.0)]
}

test "a cycle that breaks even lowers nothing" {
  cycle = "recipe 7 bar -> 3 axe\nsalvage 3 axe -> 7 bar\nvendor A\nsells 49 bar for 1"
  expect ways_to("bar", cycle, Size.largest()).size == 1
}
