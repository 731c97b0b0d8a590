// What a search couldn't see, so that a builder knows how far to trust a clean report.
import ./search { Findings }
import ./world { ItemId, Source, World }

pub data Gaps {
  // Recipes that would lower a cost if chains could be one deeper. A cycle that multiplies an item
  // shows up here at any depth, even if it hasn't yet paid for its first items.
  deeper_recipes: List<Source>,
  // Items that a recipe needs, but that nothing sells or makes. They're loot, or misspelled.
  unsupplied: List<ItemId>,
}

pub fn find_gaps(world: World, findings: Findings) -> Gaps {
  Gaps {
    deeper_recipes: findings.still_lowering.keys().sorted().map(id => world.recipes[id].source),
    unsupplied: unsupplied(world),
  }
}

fn unsupplied(world: World) -> List<ItemId> {
  var supplied = Set<ItemId>()
  for offer in world.offers {
    if offer.side == :sells { supplied.add(offer.item) }
  }

  for recipe in world.recipes {
    supplied.extend(recipe.outputs.keys().filter(item => recipe.gain(item) > 0))
  }

  Set.of(world.recipes.flat_map(recipe => recipe.inputs.keys())).difference(supplied).keys()
}
