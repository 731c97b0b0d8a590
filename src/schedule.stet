// Works back from the items that are wanted to whole runs of the recipes that make them.
import ./amount { Amount }
import ./costs { Costs }
import ./world { ItemId, Recipe, RecipeId, World }

// `depth` is the length of the chain that it ends.
pub data Scheduled { recipe: RecipeId, runs: Amount, depth: Size }

// Some of an item is used up, and some, such as a tool, only has to be at hand.
data Demand { used: Amount = Amount(0), kept: Int = 0 }

fn Demand.total(self) -> Amount { @used.plus(Amount(@kept)) }

fn demand_for(recipe: Recipe, runs: Amount, item: ItemId) -> Demand {
  used_per_run = max(-recipe.gain(item), 0)
  Demand { used: runs.times(Amount(used_per_run)), kept: recipe.inputs[item] - used_per_run }
}

// How many of the item have to be at hand before these runs.
pub fn input_for(recipe: Recipe, runs: Amount, item: ItemId) -> Amount {
  demand_for(recipe, runs, item).total()
}

// Returns the batches in the order to make them. Whatever they don't make has to be bought.
pub fn schedule(
  world: World,
  costs: Costs,
  wanted: [(ItemId, Amount)],
  depth: Size,
) -> List<Scheduled> {
  var batches = List<Scheduled>()
  var demands = Map.of(wanted, ((item, used)) => (item, Demand { used }))
  for level in reverse 1..=depth {
    var runs = Map<RecipeId, Amount>(), earlier = Map<ItemId, Demand>()
    for item, demand in demands {
      if costs.best(item, level) is some(way) and way.depth == level and way.recipe is some(id) {
        // One batch serves all of a recipe's outputs.
        edit most = runs.get_or_insert(id, Amount(1))
        needed = demand.total().ceil_div(world.recipes[id].gain(item))
        if most.is_below(needed) { most = needed }
      } else {
        add_demand(edit earlier, item, demand)
      }
    }

    for id, count in runs {
      batches.push(Scheduled { recipe: id, runs: count, depth: level })
      recipe = world.recipes[id]
      for item, _ in recipe.inputs {
        add_demand(edit earlier, item, demand_for(recipe, count, item))
      }
    }

    demands = earlier
  }

  batches.reverse()
  batches
}

fn add_demand(edit demands: Map<ItemId, Demand>, item: ItemId, more: Demand) {
  edit demand = demands.get_or_insert(item, Demand {})
  demand.used = demand.used.plus(more.used)
  demand.kept = max(demand.kept, more.kept)
}
