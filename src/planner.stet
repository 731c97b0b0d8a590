// Compares an item's costs with what a vendor pays, and turns a gap into a route in whole items.
import ./costs { Costs, is_clearly_less }
import ./draft { Draft, OutOfStock }
import ./exact { TooLarge, product }
import ./market { Market, Quote, RuledOut, list_price }
import ./route { Refusal, Route, check_route }
import ./schedule { Need, schedule }
import ./world { Count, OfferId, StandingId, World }

// Something that's in a route's way, so that it's worth looking again without it.
pub type Obstacle =
  | clash(StandingId)  // The route needs this standing and a rival of it.
  | purchase(OfferId)  // The vendor has too few, or sells more at once than can be sold on.

pub type Outcome =
  | found(Route)
  | blocked(Obstacle)
  | nothing
  | too_large  // There's a gap, but even one sale takes amounts that don't fit in an Int.

pub type Planner { world: read World, market: Market, costs: Costs }

pub fn Planner.new(world: World, ruled_out: RuledOut, max_depth: Size) -> Planner {
  market = Market(world, ruled_out)
  Planner { world, costs: Costs(world, market, max_depth), market }
}

// Looks for the cheapest route that ends with a sale under this offer. Of routes that use the same
// lines, as when a cycle is repeated, it takes the shortest.
pub fn Planner.plan(self, sale: OfferId) -> Outcome {
  if @world.offers[sale].max_lots() == 0 { return :nothing }
  quote = list_price(@world, sale)
  var outcome = Outcome.nothing
  for way in reverse @costs.ways[@world.offers[sale].item] {
    if not is_clearly_less(way.cost, quote.unit_price) { break }
    shorter = @smallest_route(quote, way.depth)
    if outcome is :found(longer) {
      if not (shorter is :found(route) and route.sources() == longer.sources()) { break }
    }

    if shorter is :blocked(:clash(_)) { return shorter }
    if shorter is :found(_) or outcome is :nothing { outcome = shorter }
  }

  outcome
}

// Whole lots leave waste, which a large enough route outgrows. So this tries ever larger ones. If
// it overshoots a vendor's stock, it halves its way back to the largest that fits.
fn Planner.smallest_route(self, sale: Quote, depth: Size) -> Outcome {
  var reached = 0, most = @world.offers[sale.offer].max_lots() else Int.max_value()
  var setback = Outcome.nothing
  while reached < most {
    room = most - reached
    growth = if reached < 32 { 1 } else { reached / 2 }
    lots = reached + if setback is :nothing { min(growth, room) } else { room.ceil_div(2) }
    outcome = @route_of_size(sale, depth, lots) catch e {
      match e {
        OutOfStock(short) => Outcome.blocked(:purchase(short.offer))
        TooLarge(_) => return if lots == 1 { :too_large } else { setback }
      }
    }

    match outcome {
      :nothing => reached = lots
      :blocked(:purchase(_)) => {
        setback = outcome
        most = lots - 1
      }
      :found(_) | :blocked(:clash(_)) | :too_large => return outcome
    }
  }

  setback
}

// Tries the route that sells `lots` lots.
fn Planner.route_of_size(self, sale: Quote, depth: Size, lots: Count) -> Outcome {
  offer = @world.offers[sale.offer]
  count = product(lots, offer.lot_size)
  var draft = Draft(@world, @market)
  for batch in schedule(@world, @costs, Map.of_pairs([(offer.item, Need { used: count })]), depth) {
    draft.make(batch)
  }

  draft.stock_up(offer.item, count)
  draft.sell(sale)
  draft.sell_leftovers()
  if draft.profit > 0 { return @checked(draft) }

  // If a limit keeps the route from growing, a dearer vendor may still do better.
  if draft.sold_out is some(purchase) { return :blocked(:purchase(purchase)) }
  if lots == offer.max_lots() and draft.most_wasteful_purchase() is some(purchase) {
    return :blocked(:purchase(purchase))
  }

  :nothing
}

fn Planner.checked(self, draft: Draft) -> Outcome {
  route = check_route(@world, draft.steps()) catch Refusal(reason) {
    :clash(standing) = reason else panic("a draft was refused: {reason}")
    return :blocked(:clash(standing))
  }

  :found(route)
}
