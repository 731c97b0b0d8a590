import ./reach { Reach }
import ./samples { limited_in, lines_of, world_of }
import ./search { search }

const plates = "recipe 10 ingot + 1 coal -> 1 plate\nsalvage 1 plate -> 11 ingot\nvendor A\n"

fn smith(ingots: Str, coal: Str, buyers: Str) -> Text {
  "{plates}sells 1 ingot for {ingots}\nsells {coal}\nbuys {buyers}"
}

test "a cycle takes all of the supplies that there are, in one long Repeat" {
  stock = each(500, 1_000_000_000)
  expect limited_in(smith("100", "1 coal for 5 limit {stock}", "1 ingot for 10"))
    == ["4x10 5x{stock} (1x1 2x1)x{stock} 6x{stock + 10} = {5 * stock - 900}, 1 times"]
}

test "a limited Repeat goes on to a dearer seller or a poorer buyer only if that earns more" {
  coal = "1 coal for 5 limit 2000\nsells 1 coal for"
  expect limited_in(smith("100", "{coal} 11", "1 ingot for 10"))
    == ["4x10 5x2000 (1x1 2x1)x2000 7x2010 = 9100, 1 times"]
  expect limited_in(smith("100", "{coal} 9 limit 3000", "1 ingot for 10"))
    == ["4x10 5x2000 6x3000 (1x1 2x1)x5000 7x5010 = 12100, 1 times"]
  expect limited_in(
    smith("100", "1 coal for 5", "1 ingot for 10 limit 1\nbuys 1 ingot for 9 limit 3000")
  ) == ["4x10 5x2991 (1x1 2x1)x2991 6x1 7x3000 = 11055, 1 times"]
}

test "a limited Repeat takes no turns that a lot or its buyer has no use for" {
  expect limited_in(smith("100", "1 coal for 5 limit 500050", "100 ingot for 1000"))
    == ["4x10 5x499990 (1x1 2x1)x499990 6x5000 = 2499050, 1 times"]
  expect limited_in(smith("100", "900 coal for 4500", "1 ingot for 10 limit 920"))
    == ["4x10 5x1 (1x1 2x1)x900 6x910 = 3600, 1 times"]
}

test "a price gets a note if limits keep a cycle from paying" {
  text = each(
    smith("100", "1 coal for 5", "1 ingot for 10 limit 190"),
    smith("100", "1 coal for 5 limit 180", "1 ingot for 10"),
    smith("100 limit 9", "1 coal for 5", "1 ingot for 10"),
  )
  findings = search(world_of(text), Reach { depth: 8, effort: 200 })
  expect findings.limited.is_empty() and lines_of(text, findings.capped) == [6]
}

test "a buyer who soon has enough doesn't hide that a kept seed pays without end" {
  text = smith("100 limit 10", "1 coal for 5", "1 ingot for 10\nbuys 1 ingot for 11 limit 500")
  findings = search(world_of(text), Reach { depth: 8, effort: 200 })
  expect lines_of(text, findings.ever_more.keys()) == [6]
}

test "a Repeat takes the place of a limited route that earns less, and an endless one of any" {
  expect limited_in(smith("100", "1 coal for 5", "1 ingot for 105 limit 3000"))
    == ["4x10 5x2990 (1x1 2x1)x2990 6x3000 = 299050, 1 times"]
  expect limited_in(smith("100", "1 coal for 5", "1 ingot for 10\nsells 1 ingot for 1 limit 3"))
    .is_empty()
}

test "turns may be too large to count though a few more aren't" {
  text = """
    vendor A
    sells 2 ore for 70
    sells 1 axe for 17
    buys 1 ore for 4
    sells 2 hide for 18
    recipe 5 wood + 3 hide + 4 ore -> 1 axe fee 9
    recipe 1 axe -> 5 wood + 3 hide + 4 ore fee 1
    buys 1 wood for 3
    sells 10 wood for 414
    buys 10 gem for 18 limit 20
    recipe 2 ore -> 1 bar
    salvage 1 bar -> 1 ore + 1 gem
    """
  expect limited_in(text).size == 1
}
