// The parts of a world that share no item, so that each can be searched by itself.
//
// A sector isn't a region. Every item is in one sector, along with all that any recipe links it to.
// A region, in feeds.stet, has only what some cycles lead to, and leaves out their supplies. So one
// sector may hold several regions, or none.
import graph { Graph }
import ./world { ItemId, RecipeId, World }

pub data Sector { items: List<ItemId> = [], recipes: List<RecipeId> = [] }

pub fn sectors_of(world: World) -> List<Sector> {
  edges = world.recipes.flat_map(recipe => {
    items = recipe.items()
    items.map(item => (Int(items[0]), Int(item)))
  })

  network = Graph.from_edges(world.items.size, edges) else panic("a world fits")
  components = network.connected_components()
  var sectors = List.filled(components.count, Sector {})
  for item: ItemId, _ in world.items { sectors[components.labels[Int(item)]].items.push(item) }
  for id: RecipeId, recipe in world.recipes {
    sectors[components.labels[Int(recipe.items()[0])]].recipes.push(id)
  }

  sectors
}

// The items that are in a sector with one of these.
pub fn items_near(world: World, items: Set<ItemId>) -> Set<ItemId> {
  sectors = sectors_of(world).filter(sector => sector.items.any(item => items.has(item)))
  Set.of(sectors.flat_map(sector => sector.items))
}
