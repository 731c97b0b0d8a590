import ./market { RuledOut }
import ./samples { item_named, world_of }

const leather = """
  recipe 2 hide + 1 salt -> 1 leather fee 1
  salvage 1 leather -> 2 strap + 1 scrap
  recipe 1 hide + 1 dragon_scale -> 100 strap
  vendor A
  sells 1 salt for 3
  buys 1 hide for 1
  buys 1 leather for 8
  buys 1 strap for 5
  buys 1 scrap for 2
  """

test "an item is worth what can be made from it, less what else that takes" {
  world = world_of(leather)
  market = Market(world, RuledOut {})
  outlets = Outlets(world, market, Costs(world, market, 8), 8)
  hide = item_named(world, "hide")
  expect [0, 1, 2, 8].map(depth => outlets.worth(hide, depth)) == [1.0, 2.0, 4.0, 4.0]
  expect outlets.worth(item_named(world, "salt"), 8) == 0.0
}

test "an outlet that's a loop of its own isn't used" {
  world = world_of(leather + "\nsells 1 hide for 3")
  market = Market(world, RuledOut {})
  expect Outlets(world, market, Costs(world, market, 8), 8).worth(item_named(world, "hide"), 8)
    == 2.0
}
