import ./samples { limited_in, lines_of, outline, world_of }

// Each endless loop, with the standings that it needs.
fn loops_in(text: Str) -> List<Text> {
  world = world_of(text)
  search(world, Reach { depth: 8, effort: 100 }).endless.map(route => {
    outline(route) + route.standings.map(each => ", {world.standings[each].name}").join("")
  })
}

test "each generous price gets a route, with the shortest first" {
  text = "recipe 1 ore -> 1 bar\nvendor A\nsells 1 ore for 2\nbuys 1 bar for 9\nbuys 1 ore for 3"
  expect loops_in(text) == ["3x1 5x1 = 1", "3x1 1x1 4x1 = 7"]
  expect loops_in("").is_empty()
}

// A ring costs 20 coins, 16 as a Thief, 15 in the Guild, and 11 with both discounts.
fn rings(price: Int, standings: Str) -> Text {
  """
    recipe 1 gold + 1 gem -> 1 ring
    vendor Smith
    sells 1 gold for 10
    discount 50% for Guild
    vendor Fence
    sells 1 gem for 10
    discount 40% for Thief
    buys 1 ring for {price}
    {standings}
    """
}

test "discounts are combined if one character can hold both" {
  expect loops_in(rings(12, "standing Guild\nstanding Thief"))
    == ["3x1 6x1 1x1 8x1 = 1, Guild, Thief"]
  expect loops_in(rings(12, "exclusive Guild, Elf\nexclusive Elf, Thief")).size == 1
}

test "rival discounts aren't combined, and don't hide a loop that needs just one" {
  expect loops_in(rings(15, "exclusive Guild, Thief")).is_empty()
  expect loops_in(rings(16, "exclusive Guild, Thief")) == ["3x1 6x1 1x1 8x1 = 1, Guild"]
  expect loops_in(rings(16, "exclusive Guild, Thief").replace("50%", "10%").replace("40%", "50%"))
    == ["3x1 6x1 1x1 8x1 = 1, Thief"]
}

test "a lesser discount is used where the best one would clash" {
  text = rings(13, "exclusive Guild, Thief\nstanding Elf\ndiscount 30% for Elf")
  expect loops_in(text) == ["3x1 6x1 1x1 8x1 = 1, Guild, Elf"]
}

test "discounts at one vendor stack only as a line says" {
  shop = "vendor A\nsells 1 gem for 10\nbuys 1 gem for 8\ndiscount 20% for X\ndiscount 20% for Y\n"
  expect loops_in(shop + "standing X\nstanding Y").is_empty()
  expect loops_in(shop + "discount 40% for X + Y\nstanding X\nstanding Y") == ["2x1 3x1 = 2, X, Y"]
  expect loops_in(shop + "discount 40% for X + Y\nexclusive X, Y").is_empty()
}

test "a bargain with a limit doesn't hide an endless loop" {
  text = "vendor A\nsells 1 gem for 1 limit 5\nsells 1 gem for 8\nbuys 1 gem for 9"
  expect loops_in(text) == ["3x1 4x1 = 1"] and limited_in(text).is_empty()
}

test "a buyer's limit makes a route a limited one" {
  text = "vendor A\nsells 1 gem for 8\nbuys 2 gem for 20 limit 7"
  expect loops_in(text).is_empty() and limited_in(text) == ["2x2 3x1 = 4, 3 times"]
  expect limited_in(text.replace("limit 7", "limit 1")).is_empty()
}

test "the limited route that earns most in all is the one reported" {
  text = "vendor A\nsells 1 gem for 1 limit 2\nsells 1 gem for 8 limit 100\nbuys 1 gem for 9"
  expect limited_in(text) == ["2x2 3x100 4x102 = 116, 1 times"]

  crafted = text.replace("gem for 8", "ore for 8") + "\nrecipe 1 ore -> 1 gem"
  expect limited_in(crafted) == ["3x1 5x1 4x1 = 1, 100 times"]
  expect limited_in(crafted.replace("100", "10")) == ["2x1 4x1 = 8, 2 times"]
}

test "one route may empty several vendors" {
  text = "recipe 3 gem -> 1 crown\nvendor A\nbuys 1 crown for 9\nsells 1 gem for 1 limit 2\n"
  expect limited_in(text).is_empty()
  expect limited_in(text + "sells 1 gem for 6 limit 1") == ["4x2 5x1 1x1 3x1 = 1, 1 times"]
  expect limited_in(text + "sells 1 gem for 7").is_empty()
}

test "a bulk price doesn't hide a route to a buyer who takes only a few" {
  text = "vendor A\nsells 100 gem for 50\nsells 1 gem for 2\nbuys 1 gem for 3 limit 5"
  expect limited_in(text) == ["3x1 4x1 = 1, 5 times"]
}

test "a bulk price doesn't hide a small route if the rest of its lot can be sold off at a loss" {
  text =
    "vendor A\nsells 10 gem for 19\nsells 1 gem for 2\nbuys 1 gem for 3 limit 2\nbuys 1 gem for 1"
  expect limited_in(text) == ["3x1 4x1 = 1, 2 times"]
}

test "a bulk price doesn't hide a route whose other input is scarce" {
  text = """
    recipe 1 gem + 1 gold -> 1 ring
    vendor A
    sells 1 gem for 1 limit 1
    sells 100 gold for 100
    sells 1 gold for 2
    buys 1 ring for 50
    """
  expect limited_in(text) == ["3x1 5x1 1x1 6x1 = 47, 1 times"]
}

test "a recipe whose batch is too large for the stock doesn't hide a smaller one" {
  few_sold = "recipe 1 ore -> 100 bar fee 100\nrecipe 1 ore -> 1 bar fee 1\nvendor A\n"
  expect limited_in(few_sold + "sells 1 ore for 1\nbuys 1 bar for 10 limit 5")
    == ["4x1 2x1 5x1 = 8, 5 times"]

  few_bought = "recipe 2 gem -> 3 ring\nrecipe 1 gem -> 1 ring\nvendor A\n"
  expect limited_in(few_bought + "sells 1 gem for 1 limit 1\nbuys 1 ring for 10")
    == ["4x1 2x1 5x1 = 9, 1 times"]
}

test "a buyer of leftovers doesn't set the limit of a route that can do without it" {
  text = "recipe 2 ore -> 1 bar\nvendor A\nsells 5 ore for 10 limit 5000\nbuys 1 bar for 20"
  expect limited_in(text + "\nbuys 1 ore for 1 limit 1") == ["3x2 1x5 4x5 = 80, 500 times"]
}

test "a total may be larger than an Int" {
  text = "vendor A\nsells 1 gem for 0 limit 9223372036854775807\nbuys 1 gem for 9"
  expect limited_in(text) == ["2x1 3x1 = 9, 9223372036854775807 times"]
}

test "a route is found that pays only if it uses all of the stock" {
  text =
    "recipe 1 wood -> 1 arrow\nvendor A\nsells 1000 wood for 999 limit 1000\nbuys 1 arrow for 1"
  expect limited_in(text) == ["3x1 1x1000 4x1000 = 1, 1 times"]
}

test "a loop that sells two yields is reported once" {
  text = "salvage 1 axe -> 1 iron + 1 wood\nvendor A\nsells 1 axe for 9\nbuys 1 iron for 5\nbuys 1 wood for 5"
  expect loops_in(text) == ["3x1 1x1 4x1 5x1 = 1"]
}

test "a loop that anyone can run is shown without a discount" {
  expect loops_in(rings(21, "exclusive Guild, Thief")) == ["3x1 6x1 1x1 8x1 = 1"]
}

test "effort limits the search for limited routes, but not for loops that need a discount" {
  none_spare = Reach { depth: 8, effort: 0 }
  endless = search(world_of(rings(16, "exclusive Guild, Thief")), none_spare)
  expect endless.endless.size == 1 and endless.unfinished.is_empty()

  text = rings(16, "exclusive Guild, Thief").replace("ring for 16", "ring for 16 limit 4")
  expect lines_of(text, search(world_of(text), none_spare).unfinished) == [8]
  expect limited_in(text) == ["3x1 6x1 1x1 8x1 = 1, 4 times"]
}

test "once a world is known to be broken, a price that's left in doubt is listed" {
  text = rings(16, "exclusive Guild, Thief\nbuys 1 gem for 11\nsells 1 ring for 1 limit 1")
  findings = search(world_of(text), Reach { depth: 8, effort: 0 })
  expect findings.endless.size == 1 and lines_of(text, findings.unfinished) == [8]
  expect findings.limited.is_empty()
  expect loops_in(text).size == 2
}

// Nobody can beat the crown's price, but showing that takes twice as long with each pair of rivals.
fn tangle(pairs: Int) -> Text {
  var text = "vendor King\nbuys 1 crown for {19 * pairs}\n", parts = List<Text>()
  for pair in 0..pairs {
    text += "exclusive a{pair}, b{pair}\n"
    for name in ["a{pair}", "b{pair}"] {
      text += "vendor {name}\nsells 1 {name} for 10\ndiscount 10% for {name}\n"
      parts.push("1 {name}")
    }
  }

  text + "recipe {parts.join(" + ")} -> 1 crown\n"
}

test "effort limits the search once it has found a loop that needs a discount" {
  bargain = "standing S\nvendor Z\nsells 1 z for 10\nbuys 1 z for 9\ndiscount 50% for S\n"
  findings = search(world_of(bargain + tangle(8)), Reach { depth: 8, effort: 10 })
  expect findings.endless.size == 1 and findings.unfinished.size == 1
}

test "a tangle is cleared in a sound world, and left in doubt after any kind of first loop" {
  (price, loops) = each((15, 0), (16, 1), (21, 1))
  standings = each("exclusive Guild, Thief", "standing Guild\nstanding Thief")
  effort = each(0, 5, 20)
  text = rings(price, standings) + "\n" + tangle(8)
  findings = search(world_of(text), Reach { depth: 8, effort })
  expect findings.endless.size == if standings.starts_with("standing") { 1 } else { loops }
  expect findings.unfinished.size == findings.endless.size
}

test "a limited route doesn't stand in for an endless one that's too large to count" {
  text = """
    recipe 9000000000000000000 a -> 1 b
    vendor A
    sells 1 a for 0
    sells 1 b for 0 limit 2
    buys 2 b for 1
    """
  findings = search(world_of(text), Reach { depth: 8, effort: 100 })
  expect lines_of(text, findings.too_large) == [5] and findings.limited.is_empty()
}

test "a well-reported price isn't followed through by-products, but an unrelated one is" {
  // Each of these loops needs both yields of its salvage.
  var text = "vendor A\nsells 1 axe for 9\nsells 1 bow for 9\n"
  for name in ["axe", "bow"] {
    text += "salvage 1 {name} -> 1 {name}_top + 1 {name}_end\n"
    text += "buys 1 {name}_top for 5\nbuys 1 {name}_end for 5\n"
  }

  expect loops_in(text + "buys 1 axe for 10\n".repeat(9)).size == 9 + 2
  expect loops_in(text + "buys 1 axe for 10\n".repeat(10)).size == 10 + 1
}

const amounts = [1, 3, 5_000_000_000, 5_000_000_001, Int.max_value()]

test "at any size of number, a price has a route or is in doubt just if it can be beaten" {
  (forge, bought, paid) = (each(amounts), each(amounts), each(amounts))
  for sold in amounts {
    for earned in amounts {
      text = """
        recipe 1 ore + 1 forge -> 1 bar + 1 forge
        vendor A
        sells 1 forge for {forge}
        sells {bought} ore for {paid - 1}
        buys {sold} bar for {earned}
        """
      findings = search(world_of(text), Reach { depth: 8, effort: 100 })

      // A margin below one part in a trillion counts as breaking even.
      (outlay, takings) = (i128(paid - 1) * i128(sold), i128(earned) * i128(bought))
      is_beatable = takings - outlay > takings / 1_000_000_000_000
      expect findings.endless.size + findings.too_large.size == if is_beatable { 1 } else { 0 }
    }
  }
}

// The Guild's gems cost 4, and the Fence pays a Thief 9.
const rival_shops = """
  exclusive Guild, Thief
  vendor Quartermaster
  requires Guild
  sells 1 gem for 4
  vendor Fence
  requires Thief
  buys 1 gem for 9

  """

test "a route doesn't trade with rival vendors, and they don't hide one that needs just one" {
  expect loops_in(rival_shops).is_empty()
  expect loops_in(rival_shops + "vendor A\nsells 1 gem for 8") == ["9x1 7x1 = 1, Thief"]
  expect loops_in(rival_shops + "vendor A\nbuys 1 gem for 5") == ["4x1 9x1 = 1, Guild"]
}

test "a route doesn't use a discount that its vendor's standing rules out" {
  shop = "vendor A\nsells 1 gem for 10\ndiscount 50% for Guild\n"
  expect loops_in(rival_shops + shop).is_empty()
  expect loops_in(rival_shops + shop + "discount 20% for Thief") == ["9x1 7x1 = 1, Thief"]
}

test "nobody trades with a vendor who requires rival standings" {
  expect loops_in("exclusive X, Y\nvendor A\nrequires X + Y\nsells 1 a for 1\nbuys 1 a for 2") == []
}

test "a standing that's held for one vendor earns its discount at another" {
  expect loops_in(rival_shops + "vendor A\nsells 1 gem for 8\ndiscount 25% for Thief")
    == ["9x1 7x1 = 3, Thief"]
}

test "a larger size doesn't go on to a seller who requires a further standing" {
  text = """
    exclusive Guild, Thief
    vendor Fence
    requires Thief
    sells 1 gem for 1 limit 2
    buys 1 gem for 9 limit 50
    vendor Quartermaster
    requires Guild
    sells 1 gem for 8 limit 10
    """
  expect limited_in(text) == ["4x1 5x1 = 8, 2 times"]
  expect limited_in(text.replace("requires Guild", "requires Thief"))
    == ["4x2 8x10 5x12 = 26, 1 times"]
}

test "a larger size doesn't sell its leftovers to a buyer who requires a further standing" {
  text = """
    exclusive Guild, Thief
    recipe 1 ore -> 1 bar + 1 slag
    vendor Fence
    requires Thief
    sells 1 ore for 1 limit 20
    buys 1 bar for 9
    vendor Quartermaster
    requires Guild
    buys 10 slag for 5
    """
  expect limited_in(text) == ["5x1 2x1 6x1 = 8, 20 times"]
  expect limited_in(text.replace("requires Guild", "requires Thief"))
    == ["5x10 2x10 6x10 9x1 = 85, 2 times"]
}

// The Treasury pays a Citizen 9 for a gem.
const treasury = """
  standing Citizen
  standing Guild
  vendor Treasury
  requires Citizen
  buys 1 gem for 9

  """

test "a route through a members-only vendor takes no discount that it can do without" {
  shop = "vendor A\nsells 1 gem for 8\ndiscount 50% for Guild\n"
  expect loops_in(treasury + shop) == ["7x1 5x1 = 1, Citizen"]
  expect loops_in(treasury + shop + "discount 25% for Citizen") == ["7x1 5x1 = 3, Citizen"]
  expect loops_in(treasury + shop.replace("for 8", "for 10")) == ["7x1 5x1 = 4, Guild, Citizen"]
  expect limited_in(treasury + shop.replace("for 8", "for 8 limit 3")) == ["7x1 5x1 = 1, 3 times"]
}

test "a members-only route does without a second vendor's standing, even by another chain" {
  shops = "vendor A\nrequires Guild\nsells 1 gem for 1\nvendor B\nsells 1 ore for 8\n"
  expect loops_in(treasury + shops) == ["8x1 5x1 = 8, Guild, Citizen"]
  expect loops_in(treasury + shops + "recipe 1 ore -> 1 gem") == ["10x1 11x1 5x1 = 1, Citizen"]
  expect loops_in(treasury + shops + "salvage 1 ore -> 1 gem + 1 dust fee 2\nbuys 1 dust for 2")
    == ["10x1 11x1 5x1 12x1 = 1, Citizen"]
}

test "a members-only route takes no standing just to sell its leftovers" {
  shops = "vendor A\nsells 1 ore for 8\nvendor B\nrequires Guild\nbuys 1 dust for 1\n"
  text = treasury + shops + "recipe 1 ore -> 1 gem + 1 dust"
  expect loops_in(text).has("7x1 11x1 5x1 = 1, Citizen")
}

test "a loop keeps a standing without which it would be limited" {
  text = treasury + "sells 1 gem for 1 limit 5\nvendor A\nrequires Guild\nsells 1 gem for 8"
  expect loops_in(text) == ["9x1 5x1 = 1, Guild, Citizen"] and limited_in(text).is_empty()
}
