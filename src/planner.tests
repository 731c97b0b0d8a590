import ./model { Model, Shape }
import ./samples { outline, world_of }

// Plans a route to the world's last offer.
fn planned(text: Str, max_depth: Size = 8) -> Text {
  world = world_of(text)
  match Planner(world, RuledOut {}, max_depth, uses_by_products: true)
      .plan(OfferId.at(world.offers, world.offers.size - 1)) {
    :found(route, _) => outline(route)
    :clash(_) => "clash"
    :capped(_) => "capped"
    :nothing => "nothing"
    :too_large(_) => "too large"
  }
}

test "an item has a route just if it's bought for less than it sells for" {
  expect planned("vendor A\nsells 1 gem for 9\nvendor B\nbuys 1 gem for 10") == "2x1 4x1 = 1"
  expect planned("vendor A\nsells 1 gem for 10\nvendor B\nbuys 1 gem for 10") == "nothing"
}

test "a route grows until whole lots make a profit" {
  expect planned("vendor A\nsells 7 gem for 69\nbuys 5 gem for 50") == "2x5 3x7 = 5"
  expect planned("vendor A\nsells 999 gem for 1000\nbuys 1000 gem for 1002") != "nothing"
}

test "a margin counts down to one part in a trillion" {
  expect planned("vendor A\nsells 1 gem for 900000000000\nbuys 1 gem for 900000000001")
    == "2x1 3x1 = 1"
  expect planned("vendor A\nsells 1 gem for 1100000000000\nbuys 1 gem for 1100000000001")
    == "nothing"
}

const swords = """
  recipe 2 ore -> 1 bar
  recipe 3 bar + 1 ore -> 2 sword fee 1
  vendor A
  sells 4 ore for 4
  buys 1 ore for 1
  buys 1 sword for 5
  """

test "a chain is made in order, and what's left over is sold" {
  expect planned(swords) == "4x2 1x3 2x1 6x2 5x1 = 2"
  expect planned(swords, 1) == "nothing"
}

test "one tool is made, and used until it's paid for" {
  text = """
    recipe 1 ore + 1 hammer -> 1 bar + 1 hammer
    recipe 1 bar + 1 hammer -> 1 axe + 1 hammer
    recipe 1 ore -> 1 hammer fee 19
    vendor A
    sells 1 ore for 1
    buys 1 axe for 3
    """
  expect planned(text) == "5x12 3x1 1x11 2x11 6x11 = 2"
}

test "a cycle that multiplies an item is followed no more often than it has to be" {
  cycle = "recipe 1 bar -> 1 axe\nsalvage 1 axe -> 2 bar\nvendor A\nsells 1 bar for 8\n"
  expect planned(cycle + "buys 1 bar for 5") == "4x1 1x1 2x1 5x2 = 2"
  expect planned(cycle + "buys 1 bar for 3") == "4x1 1x1 2x1 1x1 2x1 5x3 = 1"
}

test "a seed is bought once" {
  text = "recipe 1 seed -> 2 seed fee 1\nvendor A\nsells 1 seed for 10\nbuys 1 seed for 2"
  expect planned(text) == "3x1 1x9 4x10 = 1"
}

test "a gap that's too large to count isn't taken for no gap" {
  text = """
    recipe 9000000000000 a -> 1 b
    recipe 9000000000000 b -> 1 c
    vendor A
    sells 1 a for 0
    buys 1 c for 1
    """
  expect planned(text) == "too large"
}

test "a gap is too large to count if its small routes lose, and its large ones don't fit" {
  expect planned("vendor A\nsells 4000000007 gem for 1000\nbuys 4000000006 gem for 1000")
    == "too large"

  forge = "recipe 1 ore + 1 forge -> 1 bar + 1 forge\nvendor A\nsells 1 forge for 10000000000\n"
  expect planned(forge + "sells 1 ore for 1000000000\nbuys 1 bar for 1000000001") == "too large"
}

const armor = "salvage 1 armor -> 1 iron + 1 hide\nvendor A\nsells 1 armor for 10\n"

test "salvage is found that pays only when all of its yields are sold" {
  expect planned(armor + "buys 1 hide for 6\nbuys 1 iron for 5") == "3x1 1x1 5x1 4x1 = 1"
  expect planned(armor + "buys 1 hide for 5\nbuys 1 iron for 5") == "nothing"
}

test "salvage that pays only by all of its yields is found even if it needs a dear tool" {
  text = """
    salvage 1 axe + 1 forge -> 1 iron + 1 wood + 1 forge
    vendor A
    sells 1 forge for 1000000
    sells 1 axe for 9
    buys 1 iron for 5
    buys 1 wood for 5
    """
  expect planned(text).starts_with("4x")
}

test "no one-off outlay below a trillion margins changes whether salvage pays by two yields" {
  (outlay, margin) = (10.pow(each(0..12)), each(-1, 0, 1))
  for recipe_and_seller in [
    "1 axe + 1 forge -> 1 iron + 1 wood + 1 forge\nsells 1 axe for 9\nsells 1 forge for {outlay}",
    "1 axe -> 1 iron + 1 wood\nsells {outlay} axe for {9 * outlay}",
  ] {
    text = "vendor A\nsalvage {recipe_and_seller}\nbuys 1 iron for 5\nbuys 1 wood for {4 + margin}"
    expect if margin > 0 { planned(text).contains(" = ") } else { planned(text) == "nothing" }
  }
}

test "salvage that pays by two yields isn't passed over if it's too large to try in bulk, or at all" {
  dear = armor.replace("for 10", "for 10000000000000")
  expect planned(dear + "buys 1 hide for 6000000000000\nbuys 1 iron for 5000000000000")
    == "3x1 1x1 5x1 4x1 = 1000000000000"
  expect planned(armor + "buys 1 hide for 6\nbuys 1000000000000000000 iron for 5000000000000000000")
    == "too large"
}

test "salvage is found that pays only when each yield is crafted further" {
  text = armor + """
    recipe 2 hide + 1 thread -> 1 belt
    recipe 1 flax -> 1 thread
    recipe 1 iron -> 1 nail
    sells 1 flax for 1
    buys 1 belt for 12
    buys 1 nail for 5
    """
  expect planned(text) == "3x2 7x1 1x2 6x2 5x1 4x1 9x2 8x1 = 1"
  expect planned(text.replace("belt for 12", "belt for 11")) == "nothing"
}

test "salvage is found whose yields all go into something better" {
  text = """
    salvage 1 axe -> 1 iron + 1 wood + 1 cord
    recipe 1 iron + 1 wood + 1 cord -> 1 pike
    vendor A
    sells 1 iron for 9
    sells 1 wood for 9
    sells 1 cord for 9
    sells 1 axe for 10
    buys 1 pike for 11
    """
  expect planned(text) == "7x1 1x1 2x1 8x1 = 1"
  expect planned(text.replace("pike for 11", "pike for 10")) == "nothing"
}

test "salvage is found that pays only when some yields are combined, and another is crafted further" {
  text = """
    salvage 1 axe -> 1 iron + 1 wood + 1 cord + 1 gem
    recipe 1 iron + 1 wood + 1 cord -> 1 pike
    recipe 1 gem -> 1 ring
    vendor A
    sells 1 axe for 10
    buys 1 ring for 3
    buys 1 pike for 8
    """
  expect planned(text) == "5x1 1x1 2x1 3x1 7x1 6x1 = 1"
  expect planned(text.replace("ring for 3", "ring for 2")) == "nothing"
}

test "a clash on a shorter chain isn't hidden by a deeper one that's too large to count" {
  text = """
    recipe 9000000000000 dust -> 1 sand
    recipe 9000000000000 sand -> 1 gem
    exclusive Guild, Thief
    vendor A
    sells 1 dust for 0
    sells 1 gem for 10
    discount 50% for Guild + Thief
    buys 1 gem for 9
    """
  expect planned(text) == "clash"
}

// One chain is played at each size in turn, so this also shows that a play leaves nothing behind.
fn compare_plays(script: Script) {
  var chain = script.chain(script.world.all_standings())
  for lots in [1, 1000, 2, Int.max_value(), 7, 3] {
    var draft = Draft(script.world, script.market)
    script.play(edit draft, Amount(lots)) catch _ {
      expect chain.play(lots) fails _
      continue
    }

    // A draft has no largest size, but a chain does.
    if lots == Int.max_value() {
      expect chain.play(lots) fails TooLarge {}
      continue
    }

    chain.play(lots)
    expect chain.moves() == draft.moves()
    expect Amount(chain.tally().profit) == draft.takings.minus(draft.outlay)
  }
}

test "a chain that's laid out plays as a draft does" {
  shape = each(Shape.all)
  for seed in 0..300 {
    world = world_of(Model(seed, shape).files.map(lines => lines.join("\n")).join("\n"))
    planner = Planner(world, RuledOut {}, 8, uses_by_products: true)
    for approach in [Approach { costs: planner.costs }] + planner.further_approaches() {
      for id: OfferId, offer in world.offers {
        if offer.side != :buys or offer.max_lots() == 0 { continue }
        for way in approach.costs.ways[offer.item] {
          compare_plays(planner.script(list_price(world, id), :chain(approach, way.depth)))
        }
      }
    }
  }
}
