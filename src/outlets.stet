// The most that a spare item is known to fetch, raised one round of recipes at a time. This is the
// mirror image of costs.stet, and says what to do with a recipe's other outputs.
import ./costs { Costs, is_clearly_less }
import ./market { Market }
import ./world { ItemId, Recipe, RecipeId, World }

// A way to turn an item into coins by a chain of `depth` recipes. It's sold if there's no recipe.
pub data Outlet { depth: Size, worth: F64, recipe: RecipeId? }

pub type Outlets {
  // Each of an item's outlets is deeper and pays more than the one before it.
  outlets: SideTable<ItemId, List<Outlet>>,
  pub readonly deepest: Size = 0,
}

// `costs` prices whatever else a recipe needs.
pub fn Outlets.new(world: World, market: Market, costs: Costs, max_depth: Size) -> Outlets {
  var known = Outlets { outlets: SideTable.filled(world.items, []) }
  for item: ItemId, _ in world.items {
    if market.buyers[item].first() is some(quote) {
      known.outlets[item].push(Outlet { depth: 0, worth: quote.unit_price, recipe: none })
    }
  }

  for depth in 1..=max_depth {
    if not known.raise_all(world, market, costs, depth) { break }
    known.deepest = depth
  }

  known
}

pub fn Outlets.best(self, item: ItemId, depth: Int) -> Outlet? {
  try @outlets[item].last_where(outlet => outlet.depth <= depth)
}

pub fn Outlets.worth(self, item: ItemId, depth: Int) -> F64 { @best(item, depth)?.worth else 0.0 }

// Tries each recipe on the worths from before this round. Returns whether any worth rose.
fn Outlets.raise_all(edit self, world: World, market: Market, costs: Costs, depth: Size) -> Bool {
  var has_raised = false
  for id in market.recipes {
    recipe = world.recipes[id]
    var takings = 0.0
    for item, _ in recipe.outputs {
      gain = recipe.gain(item)
      if gain > 0 { takings += F64(gain) * @worth(item, depth - 1) }
    }

    for item, _ in recipe.inputs {
      used = -recipe.gain(item)
      if used <= 0 { continue }
      outlay = costs.cost_of_run(recipe, costs.deepest, except: item) else continue
      if not is_clearly_less(outlay, takings) { continue }
      worth = (takings - outlay) / F64(used)

      // That would be a loop of its own, and every route with a spare one would drag it in.
      if costs.lowest(item) is some(cost) and is_clearly_less(cost, worth) { continue }
      if @raise(item, Outlet { depth, worth, recipe: id }) { has_raised = true }
    }
  }

  has_raised
}

fn Outlets.raise(edit self, item: ItemId, outlet: Outlet) -> Bool {
  edit outlets = @outlets[item]
  if outlets.last() is some(known) {
    if not is_clearly_less(known.worth, outlet.worth) { return false }
    if known.depth == outlet.depth { _ = outlets.pop() }
  }

  outlets.push(outlet)
  true
}
