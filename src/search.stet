// Looks for a route to each price that a vendor pays: an endless one if it can, and otherwise one
// that uses limited stock.
//
// Trying every character would take far too long, so the search starts with all the discounts at
// once. Few prices can be beaten even then. Where a route needs two rival standings, the search
// splits in two, and between them the branches cover every character.
import ./market { RuledOut }
import ./planner { Obstacle, Planner }
import ./route { Route }
import ./standings { rivals_of }
import ./world { OfferId, Source, World }

pub data Findings {
  endless: List<Route>,
  limited: List<Route>,
  // Prices that look too generous, but whose routes can't be counted.
  too_large: List<Source>,
}

pub fn search(world: World, max_depth: Size) -> Findings {
  var sales = List<OfferId>(), offer_ids = Map<Source, OfferId>()
  for id: OfferId, offer in world.offers {
    if offer.side == :buys { sales.push(id) }
    if offer.limit is not none { offer_ids[offer.source] = id }
  }

  has_limits = not offer_ids.is_empty()
  var state = Search { world, max_depth, limited_offers: offer_ids }
  state.explore(
    RuledOut { limited_stock: true },
    sales.filter(sale => world.offers[sale].limit is none),
  )
  if has_limits { state.explore(RuledOut {}, state.unsolved(sales)) }
  state.findings(sales)
}

type Search {
  world: read World,
  max_depth: Size,
  limited_offers: Map<Source, OfferId>,
  routes: Map<OfferId, Route> = Map(),
  too_large: Set<OfferId> = Set(),
}

// Each call rules out at least one more standing or offer, so this ends.
fn Search.explore(edit self, ruled_out: RuledOut, sales: [OfferId]) {
  if sales.is_empty() { return }
  for obstacle, blocked in @plan_all(ruled_out, sales) {
    match obstacle {
      :clash(standing) => {
        @explore(ruled_out.with_standings(rivals_of(@world, standing)), blocked)
        @explore(ruled_out.with_standings([standing]), @unsolved(blocked))
      }
      :purchase(offer) => @explore(ruled_out.with_offer(offer), blocked)
    }
  }
}

// Records the routes that it finds, and returns the sales that each obstacle is in the way of.
fn Search.plan_all(
  edit self,
  ruled_out: RuledOut,
  sales: [OfferId],
) -> Map<Obstacle, List<OfferId>> {
  planner = Planner(@world, ruled_out, @max_depth)
  var blocked = Map<Obstacle, List<OfferId>>()
  for sale in sales {
    match planner.plan(sale) {
      :found(route) => {
        // A bargain that soon runs out mustn't hide a dearer source that earns more in all.
        if @scarce_purchase(route) is some(offer) {
          blocked.get_or_insert(:purchase(offer), []).push(sale)
        }

        if not (@routes.get(sale) is some(known) and earns_as_much(known, route)) {
          @routes[sale] = route
        }
      }
      :blocked(obstacle) => blocked.get_or_insert(obstacle, []).push(sale)
      :too_large => @too_large.add(sale)
      :nothing => {}
    }
  }

  blocked
}

// The purchase whose stock limits the route, if that's what does.
fn Search.scarce_purchase(self, route: Route) -> OfferId? {
  offer = (try route.limit).offer
  if offer.side == :sells { @limited_offers[offer.source] } else { none }
}

fn earns_as_much(route: Route, other: Route) -> Bool {
  total = route.total_profit() else return true
  other.total_profit() is some(other_total) and total >= other_total
}

fn Search.unsolved(self, sales: [OfferId]) -> List<OfferId> {
  sales.filter(sale => not @routes.has(sale))
}

fn Search.findings(self, sales: [OfferId]) -> Findings {
  var endless = List<Route>(), limited = List<Route>(), seen = Set<List<Source>>()
  for sale in sales {
    route = @routes.get(sale) else continue
    if not seen.add(route.sources()) { continue }
    if route.limit is none { endless.push(route) } else { limited.push(route) }
  }

  // A short loop is closest to the mistake, and longer ones often just build on it.
  endless.sort_by(route => (route.steps.size, -route.profit))
  limited.sort_with((a, b) => not earns_as_much(b, a))
  too_large = @unsolved(sales).filter(sale => @too_large.has(sale))
  Findings { endless, limited, too_large: too_large.map(sale => @world.offers[sale].source) }
}
