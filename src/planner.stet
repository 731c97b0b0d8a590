// Compares an item's costs with what a vendor pays, and turns a gap into a route in whole items.
import ./costs { Costs, is_clearly_less }
import ./draft { Draft }
import ./exact { TooLarge, product }
import ./market { Market, Quote, list_price }
import ./route { Refusal, Route, check_route }
import ./schedule { Need, schedule }
import ./world { Count, OfferId, World }

pub type Outcome =
  | found(Route)
  | nothing
  | too_large  // There's a gap, but even one sale takes amounts that don't fit in an Int.

pub type Planner { world: read World, market: Market, costs: Costs }

pub fn Planner.new(world: World, max_depth: Size) -> Planner {
  market = Market(world)
  Planner { world, costs: Costs(world, market, max_depth), market }
}

// Looks for the cheapest route that ends with a sale under this offer. Of routes that use the same
// lines, as when a cycle is repeated, it takes the shortest.
pub fn Planner.plan(self, sale: OfferId) -> Outcome {
  quote = list_price(@world, sale)
  var outcome = Outcome.nothing
  for way in reverse @costs.ways[@world.offers[sale].item] {
    if not is_clearly_less(way.cost, quote.unit_price) { break }
    shorter = @smallest_route(quote, way.depth)
    if outcome is :found(longer) {
      if not (shorter is :found(route) and route.sources() == longer.sources()) { break }
    }

    if shorter is not :nothing { outcome = shorter }
  }

  outcome
}

// Whole lots leave waste, which a large enough route outgrows. So this tries ever larger ones.
fn Planner.smallest_route(self, sale: Quote, depth: Size) -> Outcome {
  var lots: Count = 1
  loop {
    route = @route_of_size(sale, depth, lots) catch TooLarge(_) {
      return if lots == 1 { :too_large } else { :nothing }
    }

    if route is some(found) { return :found(found) }
    lots = next_size(lots) else return :nothing
  }
}

// Counts to 32, and then grows by half each time.
fn next_size(lots: Count) -> Count? {
  try lots.checked_add(if lots < 32 { 1 } else { lots / 2 })
}

// Returns the route that sells `lots` lots, if it makes a profit.
fn Planner.route_of_size(self, sale: Quote, depth: Size, lots: Count) -> Route? {
  offer = @world.offers[sale.offer]
  count = product(lots, offer.lot_size)
  var draft = Draft(@world, @market)
  for batch in schedule(@world, @costs, Map.of_pairs([(offer.item, Need { used: count })]), depth) {
    draft.make(batch)
  }

  draft.stock_up(offer.item, count)
  draft.sell(sale)
  draft.sell_leftovers()
  if draft.profit <= 0 { return none }

  check_route(@world, draft.steps()) catch Refusal(reason) {
    panic("a draft was refused: {reason}")
  }
}
