// What a search couldn't see, so that a builder knows how far to trust a clean report.
import ./kept { prices_beaten_by_kept }
import ./ledger { Findings }
import ./market { shut_to_all }
import ./reach { Reach }
import ./supply { items_on_sale, obtainable }
import ./world { ItemId, OfferId, Source, World }

pub data Gaps {
  // Recipes that would lower a cost if chains could be one deeper. A cycle that multiplies an item
  // shows up here at any depth, unless it has a route with a Repeat.
  deeper_recipes: List<Source>,
  // Items that a recipe needs, but that coins alone can't get. They're loot, or misspelled.
  unsupplied: List<ItemId>,
  // Prices that may need limited stock only for a tool or a seed.
  beaten_by_kept: List<OfferId>,
}

pub fn find_gaps(world: World, findings: Findings, reach: Reach) -> Gaps {
  var repeated = Set<Source>()
  for routes in [findings.endless[..], findings.limited[..]] {
    for route in routes {
      if route.turn() is not none { repeated.extend(route.sources()) }
    }
  }

  lowering = findings.still_lowering.keys().sorted().map(id => world.recipes[id].source)
  Gaps {
    deeper_recipes: lowering.filter(line => not repeated.has(line)),
    unsupplied: unsupplied(world),
    beaten_by_kept: prices_beaten_by_kept(world, findings, reach),
  }
}

// What's made from a missing item isn't named as well, unless it's in or after a cycle.
fn unsupplied(world: World) -> List<ItemId> {
  inputs = Set.of(world.recipes.flat_map(recipe => recipe.inputs.keys()))
  made = Set.of(world.recipes.flat_map(recipe => recipe.yields()))
  sold = items_on_sale(world, shut_to_all(world))
  sourceless = inputs.difference(made).difference(sold)
  sourceless.union(inputs.difference(obtainable(world, sold.union(sourceless)))).keys()
}
