// Plays a route out in whole lots, to see what has to be bought and what can be sold.
import ./costs { Costs }
import ./exact { minus, plus, product }
import ./market { Market, Quote }
import ./schedule { Batch, need_for }
import ./steps { Move }
import ./world { Count, ItemId, OfferId, RecipeId, World }

// `recipe` is the one that needed the item, unless it was to be sold as it is.
pub data OutOfStock { offer: OfferId, recipe: RecipeId? }

data Trade { quote: Quote, lots: Count }

pub type Draft {
  world: read World,
  market: read Market,
  ignores_limits: Bool,
  bag: Map<ItemId, Int> = Map(),
  trades: Map<OfferId, Trade> = Map(),
  batches: List<Batch> = [],
  pub readonly profit: Int = 0,
  pub readonly sold_out: OfferId? = none,  // The first seller who had too few.
}

pub fn Draft.new(world: World, market: Market, ignores_limits: Bool = false) -> Draft {
  Draft { world, market, ignores_limits }
}

pub fn Draft.items(self) -> List<ItemId> { @bag.keys() }

pub fn Draft.held(self, item: ItemId) -> Int { @bag.get(item) else 0 }

// Buys whole lots until the bag has `count` of the item, going on to a dearer vendor if one runs
// out.
pub fn Draft.stock_up(edit self, item: ItemId, count: Int, recipe: RecipeId? = none) {
  if @held(item) >= count { return }
  market = @market
  for quote in market.sellers[item] {
    wanted = (count - @held(item)).ceil_div(@world.offers[quote.offer].lot_size)
    if @trade_up_to(quote, wanted) == wanted { return }
    if @sold_out is none { @sold_out = quote.offer }
  }

  fail OutOfStock { offer: @sold_out else panic("a schedule makes what nobody sells"), recipe }
}

// Runs the recipe, buying any inputs that earlier batches haven't left in the bag.
pub fn Draft.make(edit self, batch: Batch) {
  world = @world
  recipe = world.recipes[batch.recipe]
  for item, _ in recipe.inputs {
    @stock_up(item, need_for(recipe, batch.runs, item).total(), batch.recipe)
  }

  for item, count in recipe.inputs { @add(item, product(batch.runs, -count)) }
  for item, count in recipe.outputs { @add(item, product(batch.runs, count)) }
  @profit = minus(@profit, product(batch.runs, recipe.fee))
  @batches.push(batch)
}

// Sells as many whole lots as the bag has and the vendor will take.
pub fn Draft.sell(edit self, quote: Quote) {
  offer = @world.offers[quote.offer]
  if quote.price > 0 { _ = @trade_up_to(quote, @held(offer.item) / offer.lot_size) }
}

pub fn Draft.sell_leftovers(edit self) {
  market = @market
  for item in @items() {
    for quote in market.buyers[item] {
      if @held(item) == 0 { break }
      @sell(quote)
    }
  }
}

// Returns how many of the wanted lots the vendor's limit allowed.
fn Draft.trade_up_to(edit self, quote: Quote, wanted: Int) -> Int {
  world = @world
  offer = world.offers[quote.offer]
  traded = @trades.get(quote.offer)?.lots else 0
  lots = if not @ignores_limits and offer.max_lots() is some(most) {
    min(wanted, most - traded)
  } else {
    wanted
  }

  if lots == 0 { return 0 }

  lots_gained = if offer.side == :sells { lots } else { -lots }
  @add(offer.item, product(lots_gained, offer.lot_size))
  @profit = minus(@profit, product(lots_gained, quote.price))
  @trades[quote.offer] = Trade { quote, lots: plus(traded, lots) }
  lots
}

fn Draft.add(edit self, item: ItemId, count: Int) { @bag[item] = plus(@held(item), count) }

// How many of each item `sale` had no use for. Those are still in the bag, or were sold off as
// leftovers.
fn Draft.surplus(self, sale: OfferId) -> Map<ItemId, F64> {
  var surplus = Map.of_pairs(@bag.map((item, count) => (item, F64(count))))
  for id, trade in @trades {
    offer = @world.offers[id]
    if offer.side == :buys and id != sale {
      surplus[offer.item] += F64(trade.lots) * F64(offer.lot_size)
    }
  }

  surplus
}

// The purchases that left a surplus, with the one that spent the most on it first.
pub fn Draft.wasteful_purchases(self, sale: OfferId) -> List<OfferId> {
  surplus = @surplus(sale)
  var purchases = List<(OfferId, F64)>()
  for id, trade in @trades {
    offer = @world.offers[id]
    waste = surplus[offer.item] * trade.quote.unit_price
    if offer.side == :sells and waste > 0.0 { purchases.push((id, waste)) }
  }

  purchases.sorted_by(((_, waste)) => -waste).map(((id, _)) => id)
}

// The recipe that made the dearest surplus.
pub fn Draft.most_wasteful_recipe(self, sale: OfferId, costs: Costs) -> RecipeId? {
  surplus = @surplus(sale)
  var worst: RecipeId? = none, most_waste = 0.0
  for batch in @batches {
    recipe = @world.recipes[batch.recipe]
    for item, _ in recipe.outputs {
      waste = surplus[item] * (costs.lowest(item) else 0.0)
      if recipe.gain(item) > 0 and waste > most_waste {
        worst = batch.recipe
        most_waste = waste
      }
    }
  }

  worst
}

// All of the shopping comes first and all of the selling last, which can't leave the player short.
pub fn Draft.moves(self) -> List<Move> {
  var purchases = List<Move>(), sales = List<Move>()
  for id, trade in @trades {
    edit moves = if @world.offers[id].side == :sells { purchases } else { sales }
    moves.push(:trade(id, trade.quote.discount, trade.lots))
  }

  purchases + @batches.map(batch => Move.make(batch.recipe, batch.runs)) + sales
}
