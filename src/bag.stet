// What a player buys, holds and sells in one play of a Chain. Each item has a numbered pile, which
// is kept from one play to the next, so that a play looks nothing up and allocates nothing.
import ./exact { plus, product }
import ./market { Market, Quote }
import ./world { Count, ItemId, RecipeId, StandingId, World }

pub data SoldOut {}

pub type PileId = index of Bag.piles

pub data Pile {
  item: ItemId,
  sellers: List<Quote>,
  buyers: List<Quote>,
  is_scarce: Bool,   // Each of its sellers has a limit.
  fewest_sold: Int,  // Nobody buys a smaller lot than this.
  held: Int = 0,
  is_touched: Bool = false,
  seller: Int = 0,        // The ones before this have sold out.
  purchase: Int? = none,  // Where that seller is in the bag's `purchases`.
}

pub data Purchase { pile: PileId, seller: Int, lots: Count }
pub data Batch { recipe: RecipeId, runs: Count }

pub type Bag {
  world: read World,
  market: read Market,
  standings: List<StandingId>,
  avoids_limits: Bool = false,
  pile_ids: Map<ItemId, PileId> = Map(),
  pub readonly piles: List<Pile> = [],
  pub readonly touched: List<PileId> = [],  // In the order that this play first had them.
  pub readonly purchases: List<Purchase> = [],
  pub readonly batches: List<Batch> = [],
  pub readonly outlay: Int = 0,
  pub readonly sold_out: Int = 0,  // How many sellers had too few.
}

pub fn Bag.new(world: World, market: Market, take standings: List<StandingId>) -> Bag {
  Bag { world, market, standings }
}

pub fn Bag.pile_of(edit self, item: ItemId) -> PileId {
  if @pile_ids.get(item) is some(id) { return id }
  buyers = @market.buyers_for(@world, item, @standings)
  var fewest_sold = Int.max_value()
  for quote in buyers { fewest_sold = min(fewest_sold, quote.lot_size) }
  sellers = @market.sellers_for(@world, item, @standings)
  is_scarce = sellers.all(quote => quote.is_limited())
  @piles.push(Pile { item, sellers, buyers, is_scarce, fewest_sold })
  id = PileId.at(@piles, @piles.size - 1)
  @pile_ids[item] = id
  id
}

// If the next play `avoids_limits`, it takes limited stock only of items that have no other seller.
pub fn Bag.empty(edit self, avoids_limits: Bool) {
  for id in @touched {
    edit pile = @piles[id]
    pile.held = 0
    pile.is_touched = false
    pile.seller = 0
    pile.purchase = none
  }

  @touched.clear()
  @purchases.clear()
  @batches.clear()
  @outlay = 0
  @sold_out = 0
  @avoids_limits = avoids_limits
}

fn Bag.touch(edit self, id: PileId) {
  if not replace(edit @piles[id].is_touched, true) { @touched.push(id) }
}

pub fn Bag.add(edit self, id: PileId, count: Int) {
  @touch(id)
  @piles[id].held = plus(@piles[id].held, count)
}

pub fn Bag.remove(edit self, id: PileId, count: Int) { @piles[id].held -= count }

pub fn Bag.pay_for(edit self, batch: Batch, fee: Int) {
  @outlay = plus(@outlay, product(batch.runs, fee))
  @batches.push(batch)
}

// Buys whole lots until the pile has `count`, going on to a dearer vendor if one runs out.
pub fn Bag.stock_up(edit self, id: PileId, count: Int) {
  @touch(id)
  while @piles[id].held < count {
    edit pile = @piles[id]
    quote = pile.sellers.get(pile.seller) else fail SoldOut {}
    (lot_size, price) = (quote.lot_size, quote.price)
    bought = pile.purchase.map(at => @purchases[at].lots) else 0
    var lots = (count - pile.held).ceil_div(lot_size)
    if quote.max_lots is some(most) {
      lots = if @avoids_limits and not pile.is_scarce { 0 } else { min(lots, most - bought) }
    }

    if lots == 0 {
      pile.seller += 1
      pile.purchase = none
      @sold_out += 1
      continue
    }

    if pile.purchase is some(at) {
      @purchases[at].lots = plus(bought, lots)
    } else {
      pile.purchase = @purchases.size
      @purchases.push(Purchase { pile: id, seller: pile.seller, lots })
    }

    @add(id, product(lots, lot_size))
    @outlay = plus(@outlay, product(lots, price))
  }
}

pub fn Bag.quote_of(self, purchase: Purchase) -> read Quote {
  @piles[purchase.pile].sellers[purchase.seller]
}
