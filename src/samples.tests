// Helpers for tests that describe a world as text.
import ./reach { Reach }
import ./reader { WorldFile, read_world }
import ./route { Route }
import ./search { search }
import ./world { ItemId, OfferId, World }

// Each turn of the Smith's cycle gains an ingot, and 91 turns pay for the seed.
pub const smith = """
  vendor Smith
  sells 1 ingot for 100
  buys 1 ingot for 10
  recipe 10 ingot -> 1 plate
  salvage 1 plate -> 11 ingot

  """

pub fn world_of(text: Str) -> World { read_world([WorldFile { name: "w", text }]) }

pub fn item_named(world: World, name: Str) -> ItemId {
  position = world.items.find_where(item => item.name == name) else panic("no item is {name}")
  ItemId.at(world.items, position)
}

// The line number of each of these offers, in the world that the text describes.
pub fn lines_of(text: Str, offers: [OfferId]) -> List<Int> {
  world = world_of(text)
  offers.map(id => world.offers[id].source.line)
}

// Lists each step as its line's number and its count, as in "2x3 5x1 = 7", and then the profit. A
// Repeat looks like "(4x1 5x1)x91".
pub fn outline(route: Route) -> Text {
  steps = route.steps.map(step => match step.action {
    :trade(offer, _) => "{offer.source.line}x{step.times}"
    :make(recipe) => "{recipe.source.line}x{step.times}"
    :repeat(turn) => {
      stages = turn.map(stage => "{stage.recipe.source.line}x{stage.runs}")
      "({stages.join(" ")})x{step.times}"
    }
  })

  "{steps.join(" ")} = {route.profit}"
}

// Each limited route, with how often it can be run.
pub fn limited_in(text: Str) -> List<Text> {
  search(world_of(text), Reach { depth: 8, effort: 100 }).limited
    .map(route => "{outline(route)}, {route.limit?.runs else 0} times")
}
