// Helpers for tests that describe a world as text.
import ./reader { WorldFile, read_world }
import ./world { ItemId, World }

pub fn world_of(text: Str) -> World { read_world([WorldFile { name: "w", text }]) }

pub fn item_named(world: World, name: Str) -> ItemId {
  position = world.items.find_where(item => item.name == name) else panic("no item is {name}")
  ItemId.at(world.items, position)
}
