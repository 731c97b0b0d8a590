// Looks for a route to each price that a vendor pays.
//
// Trying every character would take far too long, so the search starts with all the discounts at
// once. Few prices can be beaten even then. Where a route needs two rival standings, the search
// splits in two, and between them the branches cover every character.
import ./market { RuledOut }
import ./planner { Planner }
import ./route { Route }
import ./standings { rivals_of }
import ./world { OfferId, Source, StandingId, World }

pub data Findings {
  endless: List<Route>,
  // Prices that look too generous, but whose routes can't be counted.
  too_large: List<Source>,
}

pub fn search(world: World, max_depth: Size) -> Findings {
  var sales = List<OfferId>()
  for id: OfferId, offer in world.offers {
    if offer.side == :buys { sales.push(id) }
  }

  var state = Search { world, max_depth }
  state.explore(RuledOut {}, sales)
  state.findings(sales)
}

type Search {
  world: read World,
  max_depth: Size,
  routes: Map<OfferId, Route> = Map(),
  too_large: Set<OfferId> = Set(),
}

// Each call rules out at least one more standing, so this ends.
fn Search.explore(edit self, ruled_out: RuledOut, sales: [OfferId]) {
  if sales.is_empty() { return }
  for standing, blocked in @plan_all(ruled_out, sales) {
    @explore(ruled_out.with_standings(rivals_of(@world, standing)), blocked)
    @explore(ruled_out.with_standings([standing]), @unsolved(blocked))
  }
}

// Records the routes that it finds, and returns the sales that each clash is in the way of.
fn Search.plan_all(
  edit self,
  ruled_out: RuledOut,
  sales: [OfferId],
) -> Map<StandingId, List<OfferId>> {
  planner = Planner(@world, ruled_out, @max_depth)
  var blocked = Map<StandingId, List<OfferId>>()
  for sale in sales {
    match planner.plan(sale) {
      :found(route) => @routes[sale] = route
      :clash(standing) => blocked.get_or_insert(standing, []).push(sale)
      :too_large => @too_large.add(sale)
      :nothing => {}
    }
  }

  blocked
}

fn Search.unsolved(self, sales: [OfferId]) -> List<OfferId> {
  sales.filter(sale => not @routes.has(sale))
}

fn Search.findings(self, sales: [OfferId]) -> Findings {
  var endless = List<Route>(), seen = Set<List<Source>>()
  for sale in sales {
    route = @routes.get(sale) else continue
    if seen.add(route.sources()) { endless.push(route) }
  }

  // A short route is closest to the mistake, and longer ones often just build on it.
  endless.sort_by(route => (route.steps.size, -route.profit))
  too_large = @unsolved(sales).filter(sale => @too_large.has(sale))
  Findings { endless, too_large: too_large.map(sale => @world.offers[sale].source) }
}
