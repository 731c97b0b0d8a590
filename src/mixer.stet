// Finds the mixes of some recipes and trades that earn coins and use up no item, as if any fraction
// of a lot or a run would do, nobody had a limit, and each tool and seed were at hand.
import graph { Graph }
import ./costs { Costs }
import ./fraction { Fraction }
import ./market { Quote }
import ./simplex { Activity, Mix, Simplex }
import ./standings { find_clash }
import ./turns { gains_of }
import ./world { ItemId, OfferId, RecipeId, StandingId, World }

pub type Line = offer(OfferId) | recipe(RecipeId)

// A mix that pays, and has no smaller mix inside it. It may throw some of its items away.
pub type Blend {
  pub readonly runs: Map<RecipeId, Fraction>,
  pub readonly trades: List<Quote>,
  pub readonly sales: List<OfferId>,  // The one that brings in most comes first.
  mix: Mix,
}

pub fn Blend.lines(self) -> List<Line> {
  @runs.keys().map(id => Line.recipe(id)) + @trades.map(quote => Line.offer(quote.offer))
}

pub fn Blend.standings(self, world: World) -> List<StandingId> {
  @trades.flat_map(quote => quote.standings(world))
}

// One of the standings that its trades call for, if they call for a rival of it too.
pub fn Blend.clash(self, world: World) -> StandingId? { find_clash(world, @standings(world)) }

pub type Mixer {
  world: read World,
  recipes: List<RecipeId>,
  quotes: List<Quote>,  // The activities are the recipes, and then these.
  simplex: Simplex,
}

// A mixer has no depth, so it's slow if the costs that guide it stop short.
pub const guide_depth = 12

// The costs in `guide` save most of the work in a large world.
pub fn Mixer.new(
  world: World,
  take recipes: List<RecipeId>,
  take quotes: List<Quote>,
  guide: read Costs? = none,
) -> Mixer {
  from world

  items = recipes.flat_map(id => world.recipes[id].items())
    + quotes.map(quote => world.offers[quote.offer].item)
  var rows = Map<ItemId, Int>()
  for row, item in Set.of(items).keys().sorted() { rows[item] = row }
  activities =
    recipes.map(id => crafting(world, id, rows)) + quotes.map(quote => trading(world, quote, rows))

  var sources = List<(Int, Int)>()
  if guide is some(costs) {
    sources = best_makers(world, recipes, costs, rows, activities)
    for at, quote in quotes {
      offer = world.offers[quote.offer]
      if offer.side == :sells { sources.push((rows[offer.item], recipes.size + at)) }
    }
  }

  Mixer { world, recipes, quotes, simplex: Simplex(rows.size, activities, sources) }
}

fn crafting(world: World, id: RecipeId, rows: Map<ItemId, Int>) -> Activity {
  recipe = world.recipes[id]
  changed = recipe.inputs.keys().filter(item => recipe.gain(item) < 0) + recipe.yields()
  Activity { uses: changed.map(item => (rows[item], -recipe.gain(item))), coins: -recipe.fee }
}

fn trading(world: World, quote: Quote, rows: Map<ItemId, Int>) -> Activity {
  offer = world.offers[quote.offer]
  sign = if offer.side == :buys { 1 } else { -1 }
  Activity { uses: [(rows[offer.item], sign * offer.lot_size)], coins: sign * quote.price }
}

// Each item's cheapest known recipe, or its first if it has no cost. Salvage is a last resort,
// since a guess can't have a cycle.
fn best_makers(
  world: World,
  recipes: [RecipeId],
  costs: Costs,
  rows: Map<ItemId, Int>,
  activities: [Activity],
) -> List<(Int, Int)> {
  var makers = Map<Int, Int>()
  for column, id in recipes {
    item = world.recipes[id].yields().first() else continue
    ways = costs.ways[item]
    way = ways.last_where(each => each.recipe.map(maker => world.recipes[maker].kind) != :salvage)
      else ways.first()
    if way?.recipe == id or (way is none and not makers.has(rows[item])) {
      makers[rows[item]] = column
    }
  }

  parts = Graph.filled_by(rows.size, (edit edges, row) => {
    if makers.get(row) is some(column) { edges.add_all(activities[column].uses.map(use => use.0)) }
  })

  order = parts.strongly_connected_components().order.reversed()
  order.filter_map(row => (Int(row), try makers.get(row)))
}

// It gives the same one again, until one of that one's lines is taxed.
pub fn Mixer.paying_blend(edit self) -> Blend? {
  mix = try @simplex.paying_mix()
  columns = mix.amounts.keys().sorted()
  (crafts, trades) = (
    columns.filter(column => column < @recipes.size),
    columns.filter(column => column >= @recipes.size),
  )
  sales = trades
    .filter(column => @world.offers[@quote_at(column).offer].side == :buys)
    .sorted_by(column => -mix.amounts[column].roughly() * F64(@quote_at(column).price))
  Blend {
    runs: Map.of(crafts, column => (@recipes[column], mix.amounts[column])),
    trades: trades.map(column => @quote_at(column)),
    sales: sales.map(column => @quote_at(column).offer),
    mix,
  }
}

// Charges enough for one of the blend's lines that the blend doesn't pay, from now on.
pub fn Mixer.tax(edit self, blend: Blend, line: Line) {
  column = blend.mix.amounts.keys().first_where(column => @line_at(column) == line)
    else panic("the line is in the blend")
  @simplex.tax(blend.mix, column)
}

// A list that pays in bulk may still make its own sale at a loss, if its by-products are what pay.
// Returns that sale if some mix of the list's lines pays by it, and otherwise a price that does.
pub fn paying_price(world: World, recipes: [RecipeId], quotes: [Quote], sale: OfferId) -> OfferId? {
  item = world.offers[sale].item
  without_rivals = quotes.filter(quote => {
    offer = world.offers[quote.offer]
    offer.side == :sells or offer.item != item or quote.offer == sale
  })

  var mixer = Mixer(world, Set.of(recipes).keys(), without_rivals), other: OfferId? = none
  while mixer.paying_blend() is some(blend) {
    // What a blend throws away could be sold as well.
    has_spare = gains_of(world, blend.runs).get(item) is some(gain) and gain.sign() > 0
    if has_spare or blend.sales.has(sale) { return sale }
    other = other else blend.sales[0]
    mixer.tax(blend, :offer(blend.sales[0]))
  }

  other
}

fn Mixer.quote_at(self, column: Int) -> Quote { @quotes[column - @recipes.size] }

fn Mixer.line_at(self, column: Int) -> Line {
  if @recipes.get(column) is some(id) { :recipe(id) } else { :offer(@quote_at(column).offer) }
}
