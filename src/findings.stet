// What the ledger comes to once the search is over, in the order that it's reported.
part of ledger

import ./offers { OfferIndex }
import ./stock { limits_only_tools }
import ./world { RecipeId, Source }

pub data Findings {
  endless: List<Route>,
  limited: List<Route>,
  // Prices that look too generous, but whose routes can't be counted.
  too_large: List<OfferId>,
  // Prices that have no route yet, and had branches left when the effort ran out.
  unfinished: List<OfferId>,
  // Prices that have no route, but could be beaten in bulk if no limit stood in the way.
  capped: List<OfferId>,
  // Prices at which ever more turns earn ever more, or at which ever larger batches do, though
  // their limited routes don't show it.
  ever_more: Set<OfferId>,
  // Recipes that one more round would have used, in any pass or branch.
  still_lowering: Set<RecipeId>,
  offers: OfferIndex,  // For the offers in the routes.
}

pub fn Ledger.findings(
  self,
  sales: [OfferId],
  take still_lowering: Set<RecipeId>,
  take offers: OfferIndex,
) -> Findings {
  claim every route in result.endless { is_loop_in(@world, route) }
  claim every route in result.limited { is_limited_in(@world, route) }

  Findings {
    endless: @endless_loops(sales),
    limited: by_total(@limited_routes(sales)),
    too_large: @unsolved_where(sales, price => price.is_too_large),
    unfinished: @unsolved_where(sales, price => price.is_unfinished),
    capped: @unsolved_where(sales, price => price.is_capped and not price.has_doubt()),
    ever_more: Set.of(@prices.filter_map((_, price) => price.grows_by())),
    still_lowering,
    offers,
  }
}

fn Ledger.unsolved_where(self, sales: [OfferId], is_listed: fn(Price) -> Bool) -> List<OfferId> {
  sales.filter(sale => {
    @prices.get(sale) is some(price) and price.routes is :unknown and is_listed(price)
  })
}

// The price by which its routes earn ever more, unless its list is a plain one that warns of that.
fn Price.grows_by(self) -> OfferId? {
  growth = try @growth
  best = @routes.best_limited() else panic("only a limited route grows")
  if growth.has_repeat or not limits_only_tools(best.steps) { growth.paying } else { none }
}

fn Ledger.endless_loops(self, sales: [OfferId]) -> List<Route> {
  claim every route in result { is_loop_in(@world, route) }

  var loops = List<Route>(), seen = Set<List<Source>>()
  for sale in sales {
    price = @prices.get(sale) else continue
    if price.routes is :endless(route, _) and seen.add(route.sources()) { loops.push(route) }
  }

  for route in @further_loops {
    if route.limit is none and seen.add(route.sources()) { loops.push(route) }
  }

  // A short loop is closest to the mistake, and longer ones often just build on it.
  loops.sort_by(route => (route.steps.size + (route.turn()?.size else 0), -route.profit))
  loops
}

fn Ledger.limited_routes(self, sales: [OfferId]) -> List<Route> {
  claim every route in result { is_limited_in(@world, route) }

  var routes = List<Route>(), seen = Set<List<Source>>()
  for sale in sales {
    price = @prices.get(sale) else continue
    :limited(_, route) = price.routes else continue

    // No size of these is best, so of two with the same lines the first stays, as with loops.
    if price.growth is not none and not seen.add(route.sources()) { continue }
    routes.push(route)
  }

  routes
}

// Puts the largest total first, and keeps the first of any routes that use the same lines.
fn by_total(take routes: List<Route>) -> List<Route> {
  claim every route in result {
    any given in routes { identical(route, given) }
  }

  var sorted = routes, distinct = List<Route>(), seen = Set<List<Source>>()
  sorted.sort_with((a, b) => not earns_as_much(b, a))
  for route in take sorted {
    if seen.add(route.sources()) { distinct.push(route) }
  }

  distinct
}
