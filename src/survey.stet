// Looks for cycles that pay, as if any fraction of a lot or a run would do, and the seed were free.
//
// Each mix of purchases, recipes and sales that pays is taxed until it doesn't, so that
// the next one shows. A mix without a cycle is found too, and its tax may hide a cycle. So it's
// passed on, for the search to look again without each of its lines.
import graph { Graph }
import ./costs { Costs }
import ./feeds { Feeds }
import ./fraction { Fraction }
import ./market { Market, Quote, RuledOut, all_but_dependable }
import ./simplex { Activity, Mix, Simplex }
import ./world { ItemId, OfferId, RecipeId, StandingId, World }

pub type Line = offer(OfferId) | recipe(RecipeId)

pub data Brief {
  open: Set<OfferId>,  // The prices that a lead may be for.
  // If not, the market's limited stock is only for seeds and tools.
  trades_limited_stock: Bool = false,
  skipped: Set<Line> = Set(),  // So are these.
}

// A mix that pays. Its cycles are new ones, and it may have none.
pub data Lead {
  runs: Map<RecipeId, Fraction>,
  cycles: List<List<RecipeId>>,
  has_help: Bool,  // A known cycle is in it too, so its own may not pay.
  sale: OfferId,   // The open price that brings in most, of those that its cycles lead to.
  lines: List<Line>,
  standings: List<StandingId>,
}

pub type Survey {
  world: read World,
  ranks: Map<RecipeId, Int>,  // For each recipe that coins can get to, how long a chain that takes.
  recipes: List<RecipeId> = [],
  quotes: List<Quote> = [],  // The activities are the recipes, and then these.
  // The recipes that hand back the parts, in each cycle that's known or has been found.
  pub readonly returns: Set<RecipeId> = Set(),
  pub readonly leads: List<Lead> = [],
}

// It leaves out the `known` cycles. `costs` only guide it.
pub fn Survey.new(
  world: World,
  market: Market,
  costs: Costs,
  brief: Brief,
  known: [List<RecipeId>],
) -> Survey {
  (ranks, items) = reach_of(world, market)
  var survey = Survey { world, ranks }
  survey.recipes = ranks.keys().filter(id => not brief.skipped.has(:recipe(id)))
  for item in items {
    seller = market.sellers[item].first_where(quote => brief.allows(quote))
    if seller is some(quote) and not brief.skipped.has(:offer(quote.offer)) {
      survey.quotes.push(quote)
    }

    for quote in market.buyers[item] {
      if brief.allows(quote) and not brief.skipped.has(:offer(quote.offer)) {
        survey.quotes.push(quote)
      }
    }
  }

  for cycle in known { survey.mark(cycle) }
  activities = survey.activities()
  var simplex = Simplex(world.items.size, activities, survey.best_sources(costs, activities))
  while simplex.paying_mix() is some(mix) { simplex.tax(mix, survey.follow(mix, brief.open)) }
  survey
}

pub fn Brief.allows(self, quote: Quote) -> Bool { @trades_limited_stock or not quote.is_limited() }

// Whether some character's coins may get to some recipe only through limited stock.
pub fn has_scarce_inputs(world: World) -> Bool {
  (ranks, _) = reach_of(world, Market(world, RuledOut {}))
  (unlimited, _) = reach_of(world, Market(world, all_but_dependable(world)))
  ranks.size > unlimited.size
}

// Ranks the recipes that coins alone can get to, and lists the items, with the nearest first.
fn reach_of(world: World, market: Market) -> (Map<RecipeId, Int>, List<ItemId>) {
  var users = SideTable<ItemId, List<RecipeId>>.filled(world.items, [])
  for id in market.recipes {
    for item, _ in world.recipes[id].inputs { users[item].push(id) }
  }

  var depths = Map<ItemId, Int>()
  for item: ItemId, _ in world.items {
    if not market.sellers[item].is_empty() { depths[item] = 0 }
  }

  var items = depths.keys(), ranks = Map<RecipeId, Int>(), next = 0
  var lacking = SideTable<RecipeId, Int>.filled_by(world.recipes, recipe => recipe.inputs.size)
  while next < items.size {
    depth = depths[items[next]] + 1
    for id in users[items[next]] {
      lacking[id] -= 1
      if lacking[id] > 0 { continue }
      ranks[id] = depth
      for item, _ in world.recipes[id].outputs {
        if depths.has(item) { continue }
        depths[item] = depth
        items.push(item)
      }
    }

    next += 1
  }

  (ranks, items)
}

fn Survey.activities(self) -> List<Activity> {
  var activities = @recipes.map(id => {
    recipe = @world.recipes[id]
    var uses = List<(Int, Int)>()
    for item, _ in recipe.inputs {
      if recipe.gain(item) < 0 { uses.push((Int(item), -recipe.gain(item))) }
    }

    for item, _ in recipe.outputs {
      if recipe.gain(item) > 0 { uses.push((Int(item), -recipe.gain(item))) }
    }

    Activity { uses, coins: -recipe.fee }
  })

  for quote in @quotes {
    offer = @world.offers[quote.offer]
    sign = if offer.side == :buys { 1 } else { -1 }
    activities.push(Activity {
      uses: [(Int(offer.item), sign * offer.lot_size)],
      coins: sign * quote.price,
    })
  }

  activities
}

// Each item's cheapest known recipe, or its first if it has no cost, and failing that its seller.
// Salvage is a last resort, since a guess can't have a cycle.
fn Survey.best_sources(self, costs: Costs, activities: [Activity]) -> List<(Int, Int)> {
  var makers = Map<Int, Int>()
  for column, id in @recipes {
    item = @world.recipes[id].yields().first() else continue
    ways = costs.ways[item]
    way = ways.last_where(each => not (each.recipe is some(maker) and @is_salvage(maker)))
      else ways.first()
    if way?.recipe == id or (way is none and not makers.has(Int(item))) {
      makers[Int(item)] = column
    }
  }

  parts = Graph.filled_by(@world.items.size, (edit edges, row) => {
    if makers.get(row) is some(column) { edges.add_all(activities[column].uses.map(use => use.0)) }
  })

  rows = parts.strongly_connected_components().order.reversed()
  var sources = rows.filter_map(row => (Int(row), try makers.get(row)))
  for at, quote in @quotes {
    offer = @world.offers[quote.offer]
    if offer.side == :sells { sources.push((Int(offer.item), @recipes.size + at)) }
  }

  sources
}

// Records the mix if it's a lead, and returns the activity to tax.
fn Survey.follow(edit self, mix: Mix, open: Set<OfferId>) -> Int {
  columns = mix.amounts.keys().sorted()
  trades = columns.filter(column => column >= @recipes.size)
  sales = trades
    .filter(column => @world.offers[@quote_at(column).offer].side == :buys)
    .sorted_by(column => -mix.amounts[column].roughly() * F64(@quote_at(column).price))

  // A bargain that runs out says nothing of the price that it beats.
  bargain = trades.first_where(column => @quote_at(column).is_limited() and not sales.has(column))
  closed = sales.first_where(column => not open.has(@quote_at(column).offer))
  sale = sales.first_where(column => open.has(@quote_at(column).offer)) else return sales[0]

  runs =
    Map.of(columns[..columns.size - trades.size], column => (@recipes[column], mix.amounts[column]))
  feeds = Feeds(@world, runs.keys())
  all_cycles = feeds.cycles()
  if all_cycles.is_empty() and closed is some(column) { return column }
  known = @last_of(all_cycles.flat_map(cycle => cycle.filter(id => @returns.has(id))))
  cycles = all_cycles.filter(cycle => not cycle.any(id => @returns.has(id)))
  cyclic = cycles.flat_map(cycle => cycle)
  if cycles.is_empty() and known is some(id) { return @column_of(id) }

  // A supply's by-product may bring in more, but the search looks again only near the lead's price.
  gains = Set.of(feeds.fed_by(cyclic).keys().flat_map(id => @world.recipes[id].yields()))
  own_sale = sales
    .map(column => @quote_at(column).offer)
    .first_where(id => open.has(id) and gains.has(@world.offers[id].item))
  quotes = trades.map(column => @quote_at(column))
  @leads.push(Lead {
    runs,
    cycles,
    has_help: known is not none,
    sale: own_sale else @quote_at(sale).offer,
    lines: runs.keys().map(id => Line.recipe(id)) + quotes.map(quote => Line.offer(quote.offer)),
    standings: quotes.flat_map(quote => quote.standings(@world)),
  })

  if known is some(id) { return @column_of(id) }
  for cycle in cycles { @mark(cycle) }
  if @last_of(cyclic) is some(id) { @column_of(id) } else { bargain else sale }
}

fn Survey.is_salvage(self, id: RecipeId) -> Bool { @world.recipes[id].kind == :salvage }

fn Survey.quote_at(self, column: Int) -> Quote { @quotes[column - @recipes.size] }

fn Survey.column_of(self, id: RecipeId) -> Int { @recipes.find(id) else panic("it's in a mix") }

// The other recipes of a cycle may be in cycles of their own, or make the supplies for one.
fn Survey.mark(edit self, cycle: [RecipeId]) {
  @returns.extend(cycle.filter(id => @is_salvage(id)))
  if @last_of(cycle) is some(id) { @returns.add(id) }
}

// The recipe that's furthest from what's sold.
fn Survey.last_of(self, recipes: [RecipeId]) -> RecipeId? {
  try recipes.max_by(id => (@ranks.get(id) else 0, @is_salvage(id), Int(id)))
}
