// Works back from the items that are wanted to whole runs of the recipes that make them.
import ./costs { Costs }
import ./exact { plus, product }
import ./world { Count, ItemId, Recipe, RecipeId, World }

// `depth` is the length of the chain that a scheduled batch ends.
pub data Batch { recipe: RecipeId, runs: Count, depth: Size = 0 }

// Some of an item is used up, and some, such as a tool, only has to be at hand.
pub data Need { used: Int = 0, kept: Int = 0 }

pub fn Need.total(self) -> Int { plus(@used, @kept) }

pub fn Need.add(edit self, more: Need) {
  @used = plus(@used, more.used)
  @kept = max(@kept, more.kept)
}

pub fn need_for(recipe: Recipe, runs: Count, item: ItemId) -> Need {
  used_per_run = max(-recipe.gain(item), 0)
  Need { used: product(runs, used_per_run), kept: recipe.inputs[item] - used_per_run }
}

// Returns the batches in the order to make them. Whatever they don't make has to be bought.
pub fn schedule(
  world: World,
  costs: Costs,
  take wanted: Map<ItemId, Need>,
  depth: Size,
) -> List<Batch> {
  var batches = List<Batch>(), needs = wanted
  for level in reverse 1..=depth {
    var runs = Map<RecipeId, Count>(), earlier_needs = Map<ItemId, Need>()
    for item, need in needs {
      if costs.best(item, level) is some(way) and way.depth == level and way.recipe is some(id) {
        // One batch serves all of a recipe's outputs.
        edit most = runs.get_or_insert(id, 1)
        most = max(most, need.total().ceil_div(world.recipes[id].gain(item)))
      } else {
        add_need(edit earlier_needs, item, need)
      }
    }

    for id, count in runs {
      batches.push(Batch { recipe: id, runs: count, depth: level })
      recipe = world.recipes[id]
      for item, _ in recipe.inputs {
        add_need(edit earlier_needs, item, need_for(recipe, count, item))
      }
    }

    needs = earlier_needs
  }

  batches.reverse()
  batches
}

fn add_need(edit needs: Map<ItemId, Need>, item: ItemId, more: Need) {
  needs.get_or_insert(item, Need {}).add(more)
}
