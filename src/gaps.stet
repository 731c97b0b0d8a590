// What a search couldn't see, so that a builder knows how far to trust a clean report.
import ./market { RuledOut }
import ./search { Findings }
import ./world { ItemId, OfferId, Source, World }

pub data Gaps {
  // Recipes that would lower a cost if chains could be one deeper. A cycle that multiplies an item
  // shows up here at any depth, even if it hasn't yet paid for its first items.
  deeper_recipes: List<Source>,
  // Items that a recipe needs, but that coins alone can't get. They're loot, or misspelled.
  unsupplied: List<ItemId>,
}

pub fn find_gaps(world: World, findings: Findings) -> Gaps {
  Gaps {
    deeper_recipes: findings.still_lowering.keys().sorted().map(id => world.recipes[id].source),
    unsupplied: unsupplied(world),
  }
}

// What's made from a missing item isn't named as well, unless it's in or after a cycle.
fn unsupplied(world: World) -> List<ItemId> {
  inputs = Set.of(world.recipes.flat_map(recipe => recipe.inputs.keys()))
  made = Set.of(world.recipes.flat_map(recipe => recipe.yields()))
  sold = items_on_sale(world, RuledOut {})
  sourceless = inputs.difference(made).difference(sold)
  sourceless.union(inputs.difference(obtainable(world, sold.union(sourceless)))).keys()
}

fn items_on_sale(world: World, ruled_out: RuledOut) -> Set<ItemId> {
  var items = Set<ItemId>()
  for id: OfferId, offer in world.offers {
    if offer.side == :sells and ruled_out.allows(world, id) { items.add(offer.item) }
  }

  items
}

// These items, and all that can be made from them by a chain of any length.
fn obtainable(world: World, take start: Set<ItemId>) -> Set<ItemId> {
  var items = start
  loop {
    known = items.size
    for recipe in world.recipes {
      if recipe.inputs.all((item, _) => items.has(item)) { items.extend(recipe.yields()) }
    }

    if items.size == known { return items }
  }
}
