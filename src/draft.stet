// Plays a route out in whole lots, to see what has to be bought and what can be sold.
import ./exact { minus, plus, product }
import ./market { Market, Quote }
import ./schedule { Batch, need_for }
import ./steps { Step }
import ./world { Count, ItemId, OfferId, World }

data Trade { quote: Quote, lots: Int = 0 }

pub type Draft {
  world: read World,
  market: read Market,
  bag: Map<ItemId, Int> = Map(),
  trades: Map<OfferId, Trade> = Map(),
  batches: List<Batch> = [],
  pub readonly profit: Int = 0,
}

pub fn Draft.new(world: World, market: Market) -> Draft { Draft { world, market } }

pub fn Draft.held(self, item: ItemId) -> Int { @bag.get(item) else 0 }

// Buys whole lots until the bag has `count` of the item.
pub fn Draft.stock_up(edit self, item: ItemId, count: Int) {
  if @held(item) >= count { return }
  quote = @market.sellers[item].first() else panic("a schedule makes what nobody sells")
  @trade(quote, (count - @held(item)).ceil_div(@world.offers[quote.offer].lot_size))
}

// Runs the recipe, buying any inputs that earlier batches haven't left in the bag.
pub fn Draft.make(edit self, batch: Batch) {
  world = @world
  recipe = world.recipes[batch.recipe]
  for item, _ in recipe.inputs { @stock_up(item, need_for(recipe, batch.runs, item).total()) }
  for item, count in recipe.inputs { @add(item, product(batch.runs, -count)) }
  for item, count in recipe.outputs { @add(item, product(batch.runs, count)) }
  @profit = minus(@profit, product(batch.runs, recipe.fee))
  @batches.push(batch)
}

// Sells as many whole lots as the bag has.
pub fn Draft.sell(edit self, quote: Quote) {
  offer = @world.offers[quote.offer]
  lots = @held(offer.item) / offer.lot_size
  if lots > 0 and quote.price > 0 { @trade(quote, lots) }
}

pub fn Draft.sell_leftovers(edit self) {
  market = @market
  for item in @bag.keys() {
    for quote in market.buyers[item] {
      if @held(item) == 0 { break }
      @sell(quote)
    }
  }
}

fn Draft.trade(edit self, quote: Quote, lots: Count) {
  offer = @world.offers[quote.offer]
  lots_gained = if offer.side == :sells { lots } else { -lots }
  @add(offer.item, product(lots_gained, offer.lot_size))
  @profit = minus(@profit, product(lots_gained, quote.price))
  edit trade = @trades.get_or_insert(quote.offer, Trade { quote })
  trade.lots = plus(trade.lots, lots)
}

fn Draft.add(edit self, item: ItemId, count: Int) { @bag[item] = plus(@held(item), count) }

// All of the shopping comes first and all of the selling last, which can't leave the player short.
pub fn Draft.steps(self) -> List<Step> {
  var purchases = List<Step>(), sales = List<Step>()
  for id, trade in @trades {
    offer = @world.offers[id]
    edit steps = if offer.side == :sells { purchases } else { sales }
    discount = trade.quote.discount.map(each => @world.discounts[each])
    steps.push(Step { action: :trade(offer, discount), times: trade.lots })
  }

  crafting =
    @batches.map(batch => Step { action: :make(@world.recipes[batch.recipe]), times: batch.runs })

  purchases + crafting + sales
}
