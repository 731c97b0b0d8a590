import ./market { RuledOut }
import ./planner { Planner }
import ./samples { outline, world_of }
import ./survey { Brief, Survey }
import ./world { OfferId }

// Plans each layout for the world's first lead.
fn planned(text: Str, max_depth: Size = 8) -> List<Text> {
  world = world_of(text)
  open = Set.of(List.filled_by(world.offers.size, at => OfferId(at)))
  market = Market(world, RuledOut {})
  survey = Survey(world, market, Costs(world, market, max_depth), Brief { open }, [])
  planner = Planner(world, RuledOut { recipes: survey.returns }, max_depth, uses_by_products: false)
  lead = survey.leads[0]
  sale = market.buyers[world.offers[lead.sale].item][0]
  layouts_for(world, market, planner.costs, lead, max_depth).map(layout => {
    match planner.plan_repeat(layout, sale) {
      :found(route, _) => outline(route)
      :too_large(_) => "too large"
      else => "nothing"
    }
  })
}

const plates = "recipe 10 ingot -> 1 plate\nsalvage 1 plate -> 11 ingot\nvendor A\n"

test "a cycle takes the fewest turns that pay, however many that is" {
  price = 10.pow(each(0..18))
  turns = 10 * price - 9
  expect planned(plates + "sells 1 ingot for {price}\nbuys 1 ingot for 1")
    == ["4x10 (1x1 2x1)x{turns} 5x{turns + 10} = 1"]
}

test "turns that can't be counted aren't taken for turns that don't pay" {
  expect planned(plates + "sells 1 ingot for 900000000000000000\nbuys 100 ingot for 1")
    == ["too large"]
}

test "a large lot of supplies is used up before a second is bought" {
  text = plates.replace("10 ingot", "10 ingot + 1 coal")
  expect planned(text + "sells 1 ingot for 6\nbuys 1 ingot for 6\nsells 1000 coal for 5000")
    == ["4x10 6x1 (1x1 2x1)x834 5x844 = 4"]
}

test "a gain is crafted further, and the seed with it" {
  expect planned(plates + "sells 1 ingot for 100\nrecipe 2 ingot -> 1 ring\nbuys 1 ring for 20")
    == ["4x10 (1x1 2x1)x92 5x51 6x51 = 20", "nothing"]
}

test "two gains are combined, and what's left of one is sold" {
  text = """
    recipe 2 ingot -> 1 plate fee 10
    salvage 1 plate -> 2 ingot + 3 dust + 1 ash
    recipe 1 dust + 1 ash + 1 vial -> 1 potion
    vendor A
    buys 1 potion for 10
    buys 1 dust for 1
    sells 1 vial for 1
    sells 1 ingot for 5
    """
  expect planned(text).first() == "7x11 8x2 (1x1 2x1)x11 3x11 5x11 6x22 = 1"
}

test "a supply may pay for itself through a by-product, within the depth" {
  text = plates.replace("10 ingot", "10 ingot + 1 coal") + """
    sells 1 ingot for 6
    buys 1 ingot for 5
    sells 1 log for 9
    buys 1 tar for 5
    recipe 1 log -> 1 coal + 1 tar
    sells 1 coal for 6
    """
  expect planned(text) == ["nothing", "4x10 6x11 8x11 (1x1 2x1)x11 5x21 7x11 = 1"]
  expect planned(text, 0) == ["nothing"]
}

test "a seed has to be within the depth" {
  text = plates + "sells 1 ore for 100\nbuys 1 ingot for 10\nrecipe 1 ore -> 1 ingot"
  expect planned(text, 1) == ["4x10 6x10 (1x1 2x1)x91 5x101 = 10"] and planned(text, 0).is_empty()
}
