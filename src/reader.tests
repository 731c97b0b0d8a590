import ./samples { item_named, world_of }

fn mistakes_in(texts: [Str]) -> List<Text> {
  files = List.filled_by(texts.size, i => WorldFile { name: "f{i + 1}", text: texts[i] })
  _ = read_world(files) catch e {
    return e.mistakes.map(mistake => "{mistake.source.place()}: {mistake.message}")
  }

  []
}

const sample = """
  # The smithy
  vendor "Mira's Forge"
    sells 10 Ore for 45 limit 30
    buys 1 "Iron Bar" for 0  # She has enough.

  recipe 2 ore + 1 coal -> 1 "iron bar" fee 3
  salvage 1 "IRON BAR" -> 1 ore
  exclusive Guild, Thief
  discount 12.5% for Guild round down
  """

test "reads offers and recipes, whatever the case of an item's name" {
  world = world_of(sample)
  expect world.items.map(item => item.name) == ["Ore", "Iron Bar", "coal"]
  (ore, bar, coal) =
    (item_named(world, "Ore"), item_named(world, "Iron Bar"), item_named(world, "coal"))

  expect world.offers.map(offer => (offer.side, offer.item, Int(offer.lot_size), Int(offer.price)))
    == [(:sells, ore, 10, 45), (:buys, bar, 1, 0)]
  expect world.offers.all(offer => offer.vendor == "Mira's Forge")
  expect world.offers[0].source
    == Source { file: "w", line: 3, text: "sells 10 Ore for 45 limit 30" }
  expect world.offers[0].limit == 30 and world.offers[1].limit is none

  [smelt, scrap] = world.recipes else panic("there are two recipes")
  expect smelt.kind == :craft and smelt.fee == 3
  expect smelt.inputs == Map.of_pairs([(ore, 2), (coal, 1)])
  expect smelt.outputs == Map.of_pairs([(bar, 1)])
  expect scrap.kind == :salvage and scrap.fee == 0
}

test "a file from Windows is read" {
  expect world_of("\u{feff}vendor A\r\nsells 1 ore for 2\r\n").offers[0].price == 2
}

fn mistake_in(line: Str) -> Text {
  mistakes_in(["vendor A\n{line}"]).join("\n").trim_prefix("f1:2: ")
}

test "a line that can't be understood is refused" {
  count = "expected a whole number of items, 1 or more, but found"
  coins = "expected a whole number of coins, 0 or more, but found"
  expect mistake_in("sells 0 ore for 1") == "{count} \"0\""
  expect mistake_in("sells ore for 1") == "{count} \"ore\""
  expect mistake_in(`sells "1" ore for 1`) == "{count} \"1\""
  expect mistake_in("salvage 1 axe -> 1-3 ore") == "{count} \"1-3\""
  expect mistake_in("sells 1 ore for -1") == "{coins} \"-1\""
  expect mistake_in("sells 1 ore for 1.5") == "{coins} \"1.5\""
  expect mistake_in("buys 1 ore for 9223372036854775808") == "{coins} \"9223372036854775808\""
  expect mistake_in("buys 1 ore for") == "{coins} the end of the line"
  expect mistake_in("buys 1 ore for 1,000") == `expected the end of the line, but found ","`
  expect mistake_in("sells 1 ore for 1 limit -1").starts_with("expected a whole number of items")
  expect mistake_in("sells 1 iron ore for 1") == `expected "for", but found "ore"`
  expect mistake_in(`sells 1 "" for 1`) == `expected an item's name, but found ""`
  expect mistake_in("recipe 1 -> 1 b") == `expected an item's name, but found "->"`
  expect mistake_in("recipe 1 a -> 1 b fe 2") == `expected the end of the line, but found "fe"`
  expect mistake_in("recipe 1 a + 2 A -> 1 b") == `"a" is listed twice on one side`
  expect mistake_in("sell 1 ore for 1").ends_with(`or salvage, but found "sell"`)
}

test "a comment can't hide the lines that follow an unusual line end" {
  end = each("\r", "\u{b}", "\u{c}", "\u{85}", "\u{2028}", "\u{2029}")
  expect mistakes_in(["# Shops{end}vendor A{end}sells 1 gem for 1{end}buys 1 gem for 5"])
    == ["f1:1: a line has to end with LF or CR LF"]
}

test "every mistake is listed, and a vendor ends with its file" {
  expect mistakes_in(["vendor Mira", "buys 1 ore for 1\nvendor mira"]) == [
    "f2:1: this line needs a vendor line above it",
    `f2:2: there's already a vendor named "mira", at f1:1`,
  ]
}

test "a damaged file is read or refused" (position: u16, new_byte: u8?) {
  var bytes = copy sample.bytes
  index = Int(position) % bytes.size
  if new_byte is some(byte) { bytes[index] = byte } else { bytes.truncate(index) }
  _ = mistakes_in([bytes.utf8_lossy()])
}

test "a discount's standings may be declared anywhere" {
  world = world_of("vendor A\ndiscount 12.5% for guild + Elf\nexclusive Guild, Thief\nstanding elf")
  [discount] = world.discounts else panic("there's one discount")
  expect discount.vendor == "A" and discount.percent == 12.5
  expect discount.standings.map(each => world.standings[each].name) == ["guild", "Elf"]
  expect world.exclusive_groups.map(group => group.map(each => Int(each))) == [[0, 2]]
}

test "a discount or a standing that can't be understood is refused" {
  percent = "expected a percentage from 0% to 100%, but found"
  for bad in ["101%", "-1%", "10", "0.125%"] {
    expect mistake_in("discount {bad} for Guild") == "{percent} \"{bad}\""
  }

  expect mistake_in("discount 5% for Gild\nstanding Guild")
    == `no standing or exclusive line names "Gild"`
  expect mistake_in("discount 5% for A round off")
    == `expected up, down or nearest, but found "off"`
  expect mistake_in("exclusive A B") == `expected a comma and another standing, but found "B"`
  expect mistake_in("exclusive A, a") == `"A" is listed twice`
}

test "a discounted price is rounded up, unless the line says otherwise" {
  for (rounding, prices) in [
    ("", [1, 5, 9]),
    ("round down", [0, 4, 8]),
    ("round nearest", [1, 5, 8]),
  ] {
    world = world_of("standing S\nvendor A\ndiscount 10% for S {rounding}")
    expect [1, 5, 9].map(price => Int(world.discounts[0].apply(price))) == prices
  }
}

test "a requires line covers all of its vendor's offers, and no others" {
  offers = "sells 1 a for 1\nrequires guild + Elf\nbuys 1 a for 1\n"
  world = world_of("vendor A\n{offers}vendor B\nbuys 1 a for 1\nstanding Guild\nstanding elf")
  expect world.offers.map(offer => offer.requirement?.source.line) == [3, 3, none]
}

test "a requires line that can't be understood is refused" {
  expect mistake_in("requires") == "expected a standing's name, but found the end of the line"
  expect mistake_in("requires A + a\nstanding A") == `"A" is listed twice`
  expect mistake_in("requires A, B\nexclusive A, B")
    == `expected the end of the line, but found ","`
  expect mistakes_in(["standing S\nvendor A\nrequires S", "requires S\nvendor B\nrequires S"])
    == ["f2:1: this line needs a vendor line above it"]
  expect mistakes_in(["vendor A\nrequires X\ndiscount 5% for Y"]) == [
    `f1:2: no standing or exclusive line names "X"`,
    `f1:3: no standing or exclusive line names "Y"`,
  ]
}
