import ./samples { world_of }

// Each lead's cycles and price, by their lines.
fn leads_in(text: Str, known: [List<RecipeId>] = []) -> List<Text> {
  world = world_of(text)
  market = Market(world, RuledOut {})
  brief = Brief { open: Set.of(List.filled_by(world.offers.size, at => OfferId(at))) }
  Survey(world, market, Costs(world, market, 8), brief, known).leads
    .map(lead => {
      cycles = lead.cycles.map(cycle => cycle.map(id => world.recipes[id].source.line))
      "{cycles} to {world.offers[lead.sale].source.line}"
    })
    .sorted()
}

const smith = """
  recipe 10 ingot -> 1 plate fee 9
  salvage 1 plate -> 11 ingot
  vendor Smith
  sells 1 ingot for 100
  buys 1 ingot for 10

  """

test "a cycle is a lead if a turn gains more than it costs, and coins can get to its seed" {
  expect leads_in(smith) == ["[[1, 2]] to 5"]
  expect leads_in(smith.replace("fee 9", "fee 10")).is_empty()
  expect leads_in(smith.replace("sells 1 ingot", "sells 1 wood")).is_empty()
}

test "limited stock does for a seed, but not for a sale" {
  expect leads_in(smith.replace("for 100", "for 100 limit 10")) == ["[[1, 2]] to 5"]
  expect leads_in(smith + "buys 1 ingot for 50 limit 9") == ["[[1, 2]] to 5"]
}

test "a cycle is one lead, however many prices it beats, and none if it's known" {
  text = smith + "buys 1 ingot for 11\nrecipe 1 ingot -> 1 ring\nbuys 1 ring for 90"
  expect leads_in(text) == ["[[1, 2]] to 6"]
  expect leads_in(text, [[RecipeId(0), RecipeId(1)]]).is_empty()
}

test "one cycle doesn't hide another, at its price or with its items" {
  text = smith + "recipe 5 ingot -> 1 helm\nsalvage 1 helm -> 6 ingot"
  expect leads_in(text) == ["[[1, 2]] to 5", "[[6, 7]] to 5"]
}

test "a loop without a cycle is passed on" {
  expect leads_in(smith + "sells 1 gem for 1\nbuys 1 gem for 2") == ["[[1, 2]] to 5", "[] to 7"]
}

test "a lead is for a price that its cycle leads to, though a supply's by-product brings in more" {
  text = smith.replace("10 ingot ->", "10 ingot + 1 coal ->")
  expect leads_in(text + "sells 1 log for 90\nbuys 1 tar for 90\nrecipe 1 log -> 1 coal + 1 tar")
    == ["[[1, 2]] to 5"]
}
