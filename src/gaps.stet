// What a search couldn't see, so that a builder knows how far to trust a clean report.
import ./market { RuledOut }
import ./planner { Planner }
import ./world { ItemId, Source, World }

pub data Gaps {
  // Recipes that would lower a cost if chains could be one deeper. A cycle that multiplies an item
  // shows up here at any depth, even if it hasn't yet paid for its first items.
  deeper_recipes: List<Source>,
  // Items that a recipe needs, but that nothing sells or makes. They're loot, or misspelled.
  unsupplied: List<ItemId>,
}

pub fn find_gaps(world: World, max_depth: Size) -> Gaps {
  Gaps { deeper_recipes: deeper_recipes(world, max_depth), unsupplied: unsupplied(world) }
}

fn deeper_recipes(world: World, max_depth: Size) -> List<Source> {
  depth = Size.of(max_depth + 1) else return []
  planner = Planner(world, RuledOut { limited_stock: true }, depth, world.has_by_products())
  planner.recipes_at(depth).keys().sorted().map(recipe => world.recipes[recipe].source)
}

fn unsupplied(world: World) -> List<ItemId> {
  var supplied = Set<ItemId>()
  for offer in world.offers {
    if offer.side == :sells { supplied.add(offer.item) }
  }

  for recipe in world.recipes {
    supplied.extend(recipe.outputs.keys().filter(item => recipe.gain(item) > 0))
  }

  Set.of(world.recipes.flat_map(recipe => recipe.inputs.keys())).difference(supplied).keys()
}
