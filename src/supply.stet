// Which items a character can get, and how many.
import ./market { Quote, RuledOut }
import ./simplex { Activity, Simplex }
import ./world { ItemId, OfferId, Recipe, RecipeId, World }

// At most how many of each item there can be, if each recipe had all of the stock to itself. That's
// too generous, so a recipe that's short here really can't be run.
pub type Supply { amounts: Map<ItemId, F64> }

// A cycle may add a little in each round for ever, so what still grows after these has no end.
const counted_rounds = 32

// By chains of up to `depth` of these recipes.
pub fn Supply.new(world: World, sellers: [Quote], recipes: [RecipeId], depth: Size) -> Supply {
  var stock = Map<ItemId, F64>()
  for quote in sellers {
    lots = quote.max_lots.map(most => F64(most)) else F64.infinity()
    stock.get_or_insert(world.offers[quote.offer].item, 0.0) += lots * F64(quote.lot_size)
  }

  var supply = Supply { amounts: copy stock }
  for round in 1..=depth {
    var amounts = copy stock
    for id in recipes {
      recipe = world.recipes[id]
      runs = supply.most_runs(recipe) else continue
      for item in recipe.yields() {
        amounts.get_or_insert(item, 0.0) += runs * F64(recipe.gain(item))
      }
    }

    var has_grown = false
    for item, amount in amounts {
      if amount <= supply.of(item) { continue }
      supply.amounts[item] = if round > counted_rounds { F64.infinity() } else { amount }
      has_grown = true
    }

    if not has_grown { break }
  }

  supply
}

fn Supply.of(self, item: ItemId) -> F64 { @amounts.get(item) else 0.0 }

pub fn Supply.has(self, item: ItemId, count: Int) -> Bool { @of(item) >= F64(count) }

pub fn Supply.can_run(self, recipe: Recipe) -> Bool {
  recipe.inputs.all((item, count) => @has(item, count))
}

fn Supply.most_runs(self, recipe: Recipe) -> F64? {
  if not @can_run(recipe) { return none }
  var runs = F64.infinity()
  for item, count in recipe.inputs {
    used = -recipe.gain(item)
    if used > 0 {
      runs = min(runs, ((@of(item) - F64(count)) / F64(used)).floor() + 1.0)
    }
  }

  runs
}

// The recipes of a mix that can't be started, even with plenty of what the others yield.
pub fn Supply.stuck(self, world: World, recipes: [RecipeId]) -> List<RecipeId> {
  var left = copy recipes, made = Set<ItemId>()
  loop {
    ready = Set.of(left.filter(id => {
      world.recipes[id].inputs.all((item, count) => made.has(item) or @has(item, count))
    }))

    if ready.is_empty() { return left }
    for id in ready { made.extend(world.recipes[id].yields()) }
    left.retain(id => not ready.has(id))
  }
}

// The margin that a Simplex needs, as one part in this many.
const scale = 1_000_000_000_000

// Whether these sellers and the other recipes can yield all that one run takes. A Supply doesn't
// take off what a recipe uses up, so a cycle that gains nothing swells it, but this isn't fooled.
// The items in `plenty` are free.
pub fn has_stock_to_start(
  world: World,
  sellers: [Quote],
  others: [RecipeId],
  plenty: Supply,
  goal: Recipe,
) -> Bool {
  var stock = Map<ItemId, Int>()  // An activity's counts are negative for what it gives.
  for quote in sellers {
    most = quote.max_lots else continue
    edit count = stock.get_or_insert(world.offers[quote.offer].item, 0)
    count = count.checked_sub(most * quote.lot_size) else return true
  }

  // A mix pays if it starts the goal as often as it takes all of the stock.
  var rows = Map<ItemId, Int>(), activities = List<Activity>()
  crafts = others.map(id => {
    recipe = world.recipes[id]
    (Map.of(recipe.items(), item => (item, -recipe.gain(item))), 0)
  })

  needs = Map.of(goal.inputs.keys(), item => (item, Int(goal.inputs[item])))
  for (counts, coins) in crafts + [(stock, 1 - scale), (needs, scale)] {
    scarce = counts.filter((item, count) => count != 0 and not plenty.has(item, 1))
    uses = scarce.map((item, count) => (rows.get_or_insert(item, rows.size), count))
    if coins != 0 or uses.any(use => use.1 < 0) { activities.push(Activity { uses, coins }) }
  }

  var simplex = Simplex(rows.size, activities, [])
  simplex.paying_mix() is not none
}

pub fn items_on_sale(world: World, ruled_out: RuledOut) -> Set<ItemId> {
  var items = Set<ItemId>()
  for id: OfferId, offer in world.offers {
    if offer.side == :sells and ruled_out.allows(world, id) { items.add(offer.item) }
  }

  items
}

// These items, and all that can be made from them by a chain of any length.
pub fn obtainable(world: World, take start: Set<ItemId>) -> Set<ItemId> {
  var items = start
  loop {
    known = items.size
    for recipe in world.recipes {
      if recipe.inputs.all((item, _) => items.has(item)) { items.extend(recipe.yields()) }
    }

    if items.size == known { return items }
  }
}
