import ./samples { outline, world_of }

// Each endless loop, with the standings that it needs.
fn loops_in(text: Str, max_depth: Size = 8) -> List<Text> {
  world = world_of(text)
  search(world, max_depth).endless.map(route => {
    outline(route) + route.standings.map(each => ", {world.standings[each].name}").join("")
  })
}

test "each generous price gets a route, with the shortest first" {
  text = "recipe 1 ore -> 1 bar\nvendor A\nsells 1 ore for 2\nbuys 1 bar for 9\nbuys 1 ore for 3"
  expect loops_in(text) == ["3x1 5x1 = 1", "3x1 1x1 4x1 = 7"]
  expect loops_in("").is_empty()
}

// A ring costs 20 coins, 16 as a Thief, 15 in the Guild, and 11 with both discounts.
fn rings(price: Int, standings: Str) -> Text {
  """
    recipe 1 gold + 1 gem -> 1 ring
    vendor Smith
    sells 1 gold for 10
    discount 50% for Guild
    vendor Fence
    sells 1 gem for 10
    discount 40% for Thief
    buys 1 ring for {price}
    {standings}
    """
}

test "discounts are combined if one character can hold both" {
  expect loops_in(rings(12, "standing Guild\nstanding Thief"))
    == ["3x1 6x1 1x1 8x1 = 1, Guild, Thief"]
  expect loops_in(rings(12, "exclusive Guild, Elf\nexclusive Elf, Thief")).size == 1
}

test "rival discounts aren't combined, and don't hide a loop that needs just one" {
  expect loops_in(rings(15, "exclusive Guild, Thief")).is_empty()
  expect loops_in(rings(16, "exclusive Guild, Thief")) == ["3x1 6x1 1x1 8x1 = 1, Guild"]
  expect loops_in(rings(16, "exclusive Guild, Thief").replace("50%", "10%").replace("40%", "50%"))
    == ["3x1 6x1 1x1 8x1 = 1, Thief"]
}

test "a lesser discount is used where the best one would clash" {
  text = rings(13, "exclusive Guild, Thief\nstanding Elf\ndiscount 30% for Elf")
  expect loops_in(text) == ["3x1 6x1 1x1 8x1 = 1, Guild, Elf"]
}

test "discounts at one vendor stack only as a line says" {
  shop = "vendor A\nsells 1 gem for 10\nbuys 1 gem for 8\ndiscount 20% for X\ndiscount 20% for Y\n"
  expect loops_in(shop + "standing X\nstanding Y").is_empty()
  expect loops_in(shop + "discount 40% for X + Y\nstanding X\nstanding Y") == ["2x1 3x1 = 2, X, Y"]
  expect loops_in(shop + "discount 40% for X + Y\nexclusive X, Y").is_empty()
}
