// Plays a route out in whole lots, to see what has to be bought and what can be sold. Its amounts
// can be of any size, so it can tell whether a route would pay that's too large to count.
import ./amount { Amount }
import ./costs { Costs }
import ./market { Market, Quote }
import ./schedule { input_for, schedule }
import ./steps { Move }
import ./turns { Runs, gains_of }
import ./world { ItemId, OfferId, RecipeId, StandingId, World }

// `offer` is the first seller who had too few, unless nobody sells the item. `recipe` is the one
// that needed it, unless it was to be sold as it is.
pub data OutOfStock { offer: OfferId?, recipe: RecipeId? }

data Trade { quote: Quote, lots: Amount }

pub type Draft {
  world: read World,
  market: read Market,
  ignores_limits: Bool,
  bag: Map<ItemId, Amount> = Map(),
  trades: Map<OfferId, Trade> = Map(),
  batches: List<(RecipeId, Amount)> = [],
  pub readonly outlay: Amount = Amount(0),
  pub readonly takings: Amount = Amount(0),
  pub readonly sold_out: OfferId? = none,  // The first seller who had too few.
}

pub fn Draft.new(world: World, market: Market, ignores_limits: Bool = false) -> Draft {
  Draft { world, market, ignores_limits }
}

pub fn Draft.items(self) -> List<ItemId> { @bag.keys() }

pub fn Draft.held(self, item: ItemId) -> Amount { @bag.get(item) else Amount(0) }

pub fn Draft.pays(self) -> Bool { @outlay.is_below(@takings) }

pub fn Draft.has_traded(self, offer: OfferId) -> Bool { @trades.has(offer) }

pub fn Draft.standings(self) -> List<StandingId> {
  @quotes().flat_map(quote => quote.standings(@world))
}

pub fn Draft.quotes(self) -> List<Quote> { @trades.map((_, trade) => trade.quote) }

pub fn Draft.recipes(self) -> List<RecipeId> { @batches.map(batch => batch.0) }

// The lots of each trade, and the runs of each batch.
pub fn Draft.counts(self) -> List<Amount> {
  @trades.map((_, trade) => trade.lots) + @batches.map(batch => batch.1)
}

// Gets `count` more of the item, by its cheapest chain of up to `depth` recipes.
pub fn Draft.fetch(edit self, item: ItemId, count: Amount, costs: Costs, depth: Size) {
  wanted = @held(item).plus(count)
  for batch in schedule(@world, costs, [(item, count)], depth) { @make(batch.recipe, batch.runs) }
  @stock_up(item, wanted)
}

// Runs the recipe, and gets whatever it lacks by the cheapest chains.
pub fn Draft.run(edit self, id: RecipeId, runs: Amount, costs: Costs) {
  world = @world
  missing = world.recipes[id].inputs.filter_map((item, _) => {
    shortfall = input_for(world.recipes[id], runs, item).minus(@held(item))
    if shortfall.sign() > 0 { (item, shortfall) } else { none }
  })

  for batch in schedule(world, costs, missing, costs.deepest) { @make(batch.recipe, batch.runs) }
  @make(id, runs)
}

// Sets the later turns' supplies aside, and takes the first turn, which gets the seed. The later
// ones are only added up, so a draft that repeats has no list of moves.
pub fn Draft.repeat(edit self, turn: Runs, turns: Amount, costs: Costs) {
  later = turns.minus(Amount(1))
  gains = gains_of(@world, turn).map((item, gain) => (item, gain.floor().times(later)))
  for (item, gain) in gains {
    if gain.sign() >= 0 { continue }
    shortfall = gain.negated().minus(@held(item))
    if shortfall.sign() > 0 { @fetch(item, shortfall, costs, costs.deepest) }
    @add(item, gain)
  }

  for id, runs in turn { @run(id, runs.floor(), costs) }
  for id, runs in turn { @pay(runs.floor().times(later), @world.recipes[id].fee) }
  for (item, gain) in gains {
    if gain.sign() > 0 { @add(item, gain) }
  }
}

// Buys whole lots until the bag has `count` of the item, going on to a dearer vendor if one runs
// out.
fn Draft.stock_up(edit self, item: ItemId, count: Amount, recipe: RecipeId? = none) {
  if not @held(item).is_below(count) { return }
  market = @market
  for quote in market.sellers[item] {
    wanted = count.minus(@held(item)).ceil_div(quote.lot_size)
    if @trade_up_to(quote, wanted) == wanted { return }
    if @sold_out is none { @sold_out = quote.offer }
  }

  fail OutOfStock { offer: @sold_out, recipe }
}

// Runs the recipe, buying any inputs that earlier batches haven't left in the bag.
fn Draft.make(edit self, id: RecipeId, runs: Amount) {
  world = @world
  recipe = world.recipes[id]
  for item, _ in recipe.inputs { @stock_up(item, input_for(recipe, runs, item), id) }
  for item, count in recipe.inputs { @add(item, runs.times(Amount(-count))) }
  for item, count in recipe.outputs { @add(item, runs.times(Amount(count))) }
  @pay(runs, recipe.fee)
  @batches.push((id, runs))
}

// Sells as many whole lots as the bag has and the vendor will take.
pub fn Draft.sell(edit self, quote: Quote) {
  item = @world.offers[quote.offer].item
  if quote.price > 0 {
    _ = @trade_up_to(quote, @held(item).floor_div(Amount(quote.lot_size)))
  }
}

pub fn Draft.sell_leftovers(edit self) {
  market = @market
  for item in @items() {
    for quote in market.buyers[item] {
      if @held(item).is_zero() { break }
      @sell(quote)
    }
  }
}

// Returns how many of the wanted lots the vendor's limit allowed.
fn Draft.trade_up_to(edit self, quote: Quote, wanted: Amount) -> Amount {
  world = @world
  offer = world.offers[quote.offer]
  traded = @trades.get(quote.offer)?.lots else Amount(0)
  var lots = copy wanted
  if not @ignores_limits and quote.max_lots is some(most) {
    left = Amount(most).minus(traded)
    if left.is_below(wanted) { lots = left }
  }

  if lots.is_zero() { return lots }
  @trades[quote.offer] = Trade { quote, lots: traded.plus(lots) }
  if offer.side == :sells {
    @add(offer.item, lots.times(Amount(offer.lot_size)))
    @pay(lots, quote.price)
  } else {
    @add(offer.item, lots.times(Amount(-offer.lot_size)))
    @takings = @takings.plus(lots.times(Amount(quote.price)))
  }

  lots
}

fn Draft.add(edit self, item: ItemId, count: Amount) {
  edit held = @bag.get_or_insert(item, Amount(0))
  held = held.plus(count)
}

fn Draft.pay(edit self, times: Amount, coins: Int) {
  @outlay = @outlay.plus(times.times(Amount(coins)))
}

// How many of each item `sale` had no use for. Those are still in the bag, or were sold off as
// leftovers.
fn Draft.surplus(self, sale: OfferId) -> Map<ItemId, F64> {
  var surplus = Map.of_pairs(@bag.map((item, count) => (item, count.roughly())))
  for id, trade in @trades {
    offer = @world.offers[id]
    if offer.side == :buys and id != sale {
      surplus[offer.item] += trade.lots.roughly() * F64(offer.lot_size)
    }
  }

  surplus
}

// The purchases that left a surplus, with the one that spent the most on it first.
pub fn Draft.wasteful_purchases(self, sale: OfferId) -> List<OfferId> {
  surplus = @surplus(sale)
  var purchases = List<(OfferId, F64)>()
  for id, trade in @trades {
    offer = @world.offers[id]
    waste = surplus[offer.item] * trade.quote.unit_price
    if offer.side == :sells and waste > 0.0 { purchases.push((id, waste)) }
  }

  purchases.sorted_by(((_, waste)) => -waste).map(((id, _)) => id)
}

// The recipe that made the dearest surplus.
pub fn Draft.most_wasteful_recipe(self, sale: OfferId, costs: Costs) -> RecipeId? {
  surplus = @surplus(sale)
  var worst: RecipeId? = none, most_waste = 0.0
  for (id, _) in @batches {
    recipe = @world.recipes[id]
    for item, _ in recipe.outputs {
      waste = surplus[item] * (costs.lowest(item) else 0.0)
      if recipe.gain(item) > 0 and waste > most_waste {
        worst = id
        most_waste = waste
      }
    }
  }

  worst
}

// All of the shopping comes first and all of the selling last, which can't leave the player short.
pub fn Draft.moves(self) -> List<Move> {
  var purchases = List<Move>(), sales = List<Move>()
  for id, trade in @trades {
    edit moves = if @world.offers[id].side == :sells { purchases } else { sales }
    moves.push(:trade(id, trade.quote.discount, trade.lots.to_int()))
  }

  purchases + @batches.map(((id, runs)) => Move.make(id, runs.to_int())) + sales
}
