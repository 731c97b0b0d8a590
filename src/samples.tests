// Helpers for tests that describe a world as text.
import ./reader { WorldFile, read_world }
import ./route { Route }
import ./search { Reach, search }
import ./world { ItemId, World }

pub fn world_of(text: Str) -> World { read_world([WorldFile { name: "w", text }]) }

pub fn item_named(world: World, name: Str) -> ItemId {
  position = world.items.find_where(item => item.name == name) else panic("no item is {name}")
  ItemId.at(world.items, position)
}

// Lists each step as its line's number and its count, as in "2x3 5x1 = 7", and then the profit.
pub fn outline(route: Route) -> Text {
  steps = route.steps.map(step => "{step.action.source().line}x{step.times}").join(" ")
  "{steps} = {route.profit}"
}

// Each limited route, with how often it can be run.
pub fn limited_in(text: Str) -> List<Text> {
  search(world_of(text), Reach { depth: 8, effort: 100 }).limited
    .map(route => "{outline(route)}, {route.limit?.runs else 0} times")
}
