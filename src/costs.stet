// The cheapest known cost of each item, lowered one round of recipes at a time.
//
// Costs are floats, for one item, as if any fraction of a lot could be bought. They only say where
// to look. A route's own numbers are whole, and are worked out again by `check_route`.
import ./market { Market }
import ./world { ItemId, Recipe, RecipeId, World }

// A way to get an item by a chain of `depth` recipes. It's bought if there's no recipe.
pub data Way { depth: Size, cost: F64, recipe: RecipeId? }

// How a run's cost falls on a recipe's outputs, if it has several.
pub type Sharing =
  | whole  // Each output bears all of it.
  // Each bears what's left once the others fetch this much apiece.
  | less_resale(SideTable<ItemId, F64>)
  // They divide it in proportion to these values, as if all of them will be needed.
  | by_value(SideTable<ItemId, F64>)

pub type Costs {
  // Each of an item's ways is deeper and cheaper than the one before it.
  pub readonly ways: SideTable<ItemId, List<Way>>,
  tools: Set<ItemId>,  // The player already owns these, but may not use them up.
  pub readonly deepest: Size = 0,
  // The recipes that would lower a cost if chains could be one deeper. However small the fall, a
  // cycle may repeat it until it pays.
  pub readonly still_lowering: List<RecipeId> = [],
}

// The margin keeps a rounding error from making a chain that breaks even look like a gain.
pub fn is_clearly_less(a: F64, b: F64) -> Bool { a < b * (1.0 - 1e-12) }

pub fn Costs.new(
  world: World,
  market: Market,
  max_depth: Size,
  sharing: Sharing = :whole,
  tools: Set<ItemId> = Set(),
) -> Costs {
  var costs = Costs { ways: SideTable.filled(world.items, []), tools }
  for item: ItemId, _ in world.items {
    if market.sellers[item].first() is some(quote) {
      costs.ways[item].push(Way { depth: 0, cost: quote.unit_price, recipe: none })
    }
  }

  for depth in 1..=max_depth {
    if not costs.lower_all(world, market, sharing, depth) { return costs }
    costs.deepest = depth
  }

  costs.look_ahead(world, market, sharing)
  costs
}

// The cheapest way to get the item with a chain that's no deeper than `depth`.
pub fn Costs.best(self, item: ItemId, depth: Int) -> Way? {
  try @ways[item].last_where(way => way.depth <= depth)
}

pub fn Costs.lowest(self, item: ItemId) -> F64? { @ways[item].last()?.cost }

// Tries one more round, and takes it back.
fn Costs.look_ahead(edit self, world: World, market: Market, sharing: Sharing) {
  depth = @deepest + 1
  if not @lower_all(world, market, sharing, depth) { return }
  for edit ways in @ways.items {
    if ways.last() is some(way) and way.depth == depth and way.recipe is some(recipe) {
      @still_lowering.push(recipe)
      _ = ways.pop()
    }
  }
}

// Tries each recipe on the costs from before this round. Returns whether any cost fell.
fn Costs.lower_all(edit self, world: World, market: Market, sharing: Sharing, depth: Size) -> Bool {
  var has_lowered = false
  for id in market.recipes {
    recipe = world.recipes[id]
    total = @cost_of_run(recipe, depth - 1) else continue
    for item, _ in recipe.outputs {
      gain = recipe.gain(item)
      if gain <= 0 { continue }
      cost = sharing.share_of(total, recipe, item) / F64(gain)
      if @lower(item, Way { depth, cost, recipe: id }) { has_lowered = true }
    }
  }

  has_lowered
}

fn Sharing.share_of(self, total: F64, recipe: Recipe, item: ItemId) -> F64 {
  match self {
    :whole => total
    :less_resale(values) => max(total - value_of_others(recipe, item, values), 0.0)
    :by_value(values) => {
      own = F64(recipe.gain(item)) * values[item]
      others = value_of_others(recipe, item, values)
      if others == 0.0 { total } else { total * own / (own + others) }
    }
  }
}

fn value_of_others(recipe: Recipe, item: ItemId, values: SideTable<ItemId, F64>) -> F64 {
  var value = 0.0
  for other, _ in recipe.outputs {
    gain = recipe.gain(other)
    if other != item and gain > 0 { value += F64(gain) * values[other] }
  }

  value
}

// The cost of the fee and of what one run uses up, or none if an input can't be had. A tool has to
// be had too, but it costs nothing here, since enough runs pay for it.
pub fn Costs.cost_of_run(self, recipe: Recipe, depth: Int, except: ItemId? = none) -> F64? {
  var total = F64(recipe.fee)
  for item, _ in recipe.inputs {
    if item == except { continue }
    used = -recipe.gain(item)
    if used <= 0 and @tools.has(item) { continue }
    way = try @best(item, depth)
    if used > 0 { total += F64(used) * way.cost }
  }

  total
}

fn Costs.lower(edit self, item: ItemId, way: Way) -> Bool {
  edit ways = @ways[item]
  if ways.last() is some(known) {
    if not is_clearly_less(way.cost, known.cost) { return false }
    if known.depth == way.depth { _ = ways.pop() }
  }

  ways.push(way)
  true
}
