// Looks for a route to each price that a vendor pays.
import ./planner { Planner }
import ./route { Route }
import ./world { OfferId, Source, World }

pub data Findings {
  endless: List<Route> = [],
  // Prices that look too generous, but whose routes can't be counted.
  too_large: List<Source> = [],
}

pub fn search(world: World, max_depth: Size) -> Findings {
  planner = Planner(world, max_depth)
  var findings = Findings {}, seen = Set<List<Source>>()
  for sale: OfferId, offer in world.offers {
    if offer.side != :buys { continue }
    match planner.plan(sale) {
      :found(route) => if seen.add(route.sources()) { findings.endless.push(route) }
      :too_large => findings.too_large.push(offer.source)
      :nothing => {}
    }
  }

  // A short route is closest to the mistake, and longer ones often just build on it.
  findings.endless.sort_by(route => (route.steps.size, -route.profit))
  findings
}
