// Looks for cycles that pay, as if any fraction of a lot or a run would do, and the seed were free.
//
// Each mix of purchases, recipes and sales that pays is taxed until it doesn't, so that
// the next one shows. A mix without a cycle is found too, and its tax may hide a cycle. So it's
// passed on, for the search to look again without each of its lines.
import ./costs { Costs }
import ./detours { Detour }
import ./feeds { Feeds }
import ./market { Market, Quote, RuledOut, all_but_dependable }
import ./mixer { Blend, Line, Mixer }
import ./sectors { items_near }
import ./world { ItemId, OfferId, RecipeId, World }

pub data Brief {
  open: Set<OfferId>,  // The prices that a lead may be for.
  // If not, the market's limited stock is only for seeds and tools.
  trades_limited_stock: Bool = false,
  detour: Detour = Detour {},  // No mix may use the lines that this skips.
}

// A mix that pays. Its cycles are new ones, and it may have none.
pub data Lead {
  blend: Blend,
  cycles: List<List<RecipeId>>,
  has_help: Bool,  // A known cycle is in it too, so its own may not pay.
  sale: OfferId,   // The open price that brings in most, of those that its cycles lead to.
}

// The same lead, if it still pays with fewer recipes. A mix may put a by-product to a use that
// earns little or nothing, and that can make a turn far larger.
pub fn Lead.trimmed(self, world: World) -> Lead? {
  recipes = @blend.runs.keys()
  if @has_help or recipes.all(id => world.recipes[id].yields().size <= 1) { return none }
  var lean = copy self
  for spare in recipes {
    if not lean.blend.runs.has(spare) { continue }
    var mixer = Mixer(world, lean.blend.runs.keys().filter(id => id != spare), lean.blend.trades)
    blend = mixer.paying_blend() else continue
    cycles = Feeds(world, blend.runs.keys()).cycles()
    cyclic = Set.of(cycles.flat_map(cycle => cycle))
    if blend.sales.has(@sale) and @cycles.all(cycle => cycle.any(id => cyclic.has(id))) {
      lean = Lead { ..self, blend, cycles }
    }
  }

  if lean.blend.runs.size < recipes.size { lean } else { none }
}

pub type Survey {
  world: read World,
  ranks: Map<RecipeId, Int>,  // For each recipe that coins can get to, how long a chain that takes.
  // The recipes that hand back the parts, in each cycle that's known or has been found.
  pub readonly returns: Set<RecipeId> = Set(),
  pub readonly leads: List<Lead> = [],
}

// It leaves out the `known` cycles. `costs` only guide it.
pub fn Survey.new(
  world: World,
  market: Market,
  costs: Costs,
  brief: Brief,
  known: [List<RecipeId>],
) -> Survey {
  (ranks, items) = reach_of(world, market)
  nearby = items_near(world, Set.of(brief.open.keys().map(id => world.offers[id].item)))
  recipes = ranks.keys().filter(id => nearby.has(world.recipes[id].items()[0]))
  var mixer = brief.mixer(world, market, costs, recipes, items.filter(item => nearby.has(item)))
  var survey = Survey { world, ranks }
  for cycle in known { survey.mark(cycle) }
  while mixer.paying_blend() is some(blend) { mixer.tax(blend, survey.follow(blend, brief.open)) }
  survey
}

// Mixes these recipes with each item's best seller and all of its buyers.
fn Brief.mixer(
  self,
  world: World,
  market: Market,
  costs: Costs,
  recipes: [RecipeId],
  items: [ItemId],
) -> Mixer {
  from world

  var quotes = List<Quote>()
  for item in items {
    if market.sellers[item].first_where(quote => @allows(quote)) is some(quote) {
      quotes.push(quote)
    }

    quotes.extend(market.buyers[item].filter(quote => @allows(quote)))
  }

  quotes.retain(quote => not @detour.skipped.has(:offer(quote.offer)))
  Mixer(world, recipes.filter(id => not @detour.skipped.has(:recipe(id))), quotes, costs)
}

pub fn Brief.allows(self, quote: Quote) -> Bool { @trades_limited_stock or not quote.is_limited() }

// Whether some character's coins may get to some recipe only through limited stock.
pub fn has_scarce_inputs(world: World) -> Bool {
  (ranks, _) = reach_of(world, Market(world, RuledOut {}))
  (unlimited, _) = reach_of(world, Market(world, all_but_dependable(world)))
  ranks.size > unlimited.size
}

// Ranks the recipes that coins alone can get to, and lists the items, with the nearest first.
fn reach_of(world: World, market: Market) -> (Map<RecipeId, Int>, List<ItemId>) {
  var users = SideTable<ItemId, List<RecipeId>>.filled(world.items, [])
  for id in market.recipes {
    for item, _ in world.recipes[id].inputs { users[item].push(id) }
  }

  var depths = Map<ItemId, Int>()
  for item: ItemId, _ in world.items {
    if not market.sellers[item].is_empty() { depths[item] = 0 }
  }

  var items = depths.keys(), ranks = Map<RecipeId, Int>(), next = 0
  var lacking = SideTable<RecipeId, Int>.filled_by(world.recipes, recipe => recipe.inputs.size)
  while next < items.size {
    depth = depths[items[next]] + 1
    for id in users[items[next]] {
      lacking[id] -= 1
      if lacking[id] > 0 { continue }
      ranks[id] = depth
      for item, _ in world.recipes[id].outputs {
        if depths.has(item) { continue }
        depths[item] = depth
        items.push(item)
      }
    }

    next += 1
  }

  (ranks, items)
}

// Records the blend if it's a lead, and returns the line to tax.
fn Survey.follow(edit self, blend: Blend, open: Set<OfferId>) -> Line {
  sales = blend.sales
  sale = sales.first_where(id => open.has(id)) else return :offer(sales[0])
  feeds = Feeds(@world, blend.runs.keys())
  all_cycles = feeds.cycles()
  if all_cycles.is_empty() and sales.first_where(id => not open.has(id)) is some(closed) {
    return :offer(closed)
  }

  known = @last_of(all_cycles.flat_map(cycle => cycle.filter(id => @returns.has(id))))
  cycles = all_cycles.filter(cycle => not cycle.any(id => @returns.has(id)))
  cyclic = cycles.flat_map(cycle => cycle)
  if cycles.is_empty() and known is some(id) { return :recipe(id) }

  // A supply's by-product may bring in more, but the search looks again only near the lead's price.
  gains = Set.of(feeds.fed_by(cyclic).keys().flat_map(id => @world.recipes[id].yields()))
  own_sale = sales.first_where(id => open.has(id) and gains.has(@world.offers[id].item))
  @leads.push(Lead { blend, cycles, has_help: known is not none, sale: own_sale else sale })

  if known is some(id) { return :recipe(id) }
  for cycle in cycles { @mark(cycle) }
  if @last_of(cyclic) is some(id) { return :recipe(id) }

  // A bargain that runs out says nothing of the price that it beats.
  bargain = blend.trades.first_where(quote => quote.is_limited() and not sales.has(quote.offer))
  :offer(bargain?.offer else sale)
}

fn Survey.is_salvage(self, id: RecipeId) -> Bool { @world.recipes[id].kind == :salvage }

// The other recipes of a cycle may be in cycles of their own, or make the supplies for one.
fn Survey.mark(edit self, cycle: [RecipeId]) {
  @returns.extend(cycle.filter(id => @is_salvage(id)))
  if @last_of(cycle) is some(id) { @returns.add(id) }
}

// The recipe that's furthest from what's sold.
fn Survey.last_of(self, recipes: [RecipeId]) -> RecipeId? {
  try recipes.max_by(id => (@ranks.get(id) else 0, @is_salvage(id), Int(id)))
}
