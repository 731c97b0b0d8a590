// All that the search knows of each price that a vendor pays. Only this module changes that.
part findings

import ./discounts { IndexedWorld }
import ./route { Route, is_route_in }
import ./script { Origin }
import ./sizing { Worth, resize, shrink }
import ./world { OfferId, World }

// A price may have had any of these misses, whatever its routes. They're reported only if it ends
// with no route.
type Price {
  routes: Routes = :unknown,
  growth: Growth? = none,
  is_too_large: Bool = false,
  is_unfinished: Bool = false,
  is_capped: Bool = false,
  // It was too large or unfinished in the hunt for endless cycles, so no limited route will do.
  may_be_endless: Bool = false,
}

type Routes =
  | unknown
  // The route that earned most as it was found, which steers the search, and the one that's worth
  // most at its best size, which is shown.
  | limited(found: Route, best: Route)
  // Nothing takes the place of the first loop. Any limited route is kept only to judge `growth`.
  | endless(found: Route, best_limited: Route?)

// One of the price's limited routes was left small, since ever larger batches earn ever more. That
// stays true if another route takes its place.
data Growth {
  paying: OfferId?,  // The price by which it does so, which may be a by-product's.
  has_repeat: Bool = false,
}

// Why a try at a price came to no route, though one may beat it.
pub type Miss =
  | too_large   // A draft beat it, but with amounts that can't be counted.
  | unfinished  // The effort ran out.
  | capped      // Limits kept the route from paying. This puts it in no doubt.

spec fn is_loop_in(world: World, route: Route) -> Bool {
  is_route_in(world, route) and route.limit is none
}

spec fn is_limited_in(world: World, route: Route) -> Bool {
  is_route_in(world, route) and route.limit is not none
}

spec fn Routes.are_in(self, world: World) -> Bool {
  match self {
    :unknown => true
    :limited(found, best) => is_limited_in(world, found) and is_limited_in(world, best)
    :endless(found, none) => is_loop_in(world, found)
    :endless(found, some(best)) => is_loop_in(world, found) and is_limited_in(world, best)
  }
}

pub type Ledger {
  world: read World,
  prices: Map<OfferId, Price> = Map(),      // It has only those that something is known of.
  further_loops: List<Route> = [],          // Cycles whose price has a loop by another cycle.
  set_aside: Map<OfferId, Routes> = Map(),  // These are being looked for again.
}
  claim every _, price in @prices { price.routes.are_in(@world) }
  claim every route in @further_loops { is_route_in(@world, route) }
  claim every _, routes in @set_aside { routes.are_in(@world) }

pub spec fn Ledger.is_for(self, world: World) -> Bool { identical(@world, world) }

pub fn Ledger.new(world: World) -> Ledger {
  claim result.is_for(world)

  Ledger { world }
}

fn Routes.found(self) -> read Route? {
  match self {
    :unknown => none
    :limited(found, _) | :endless(found, _) => found
  }
}

fn Routes.best_limited(self) -> read Route? {
  match self {
    :unknown | :endless(_, none) => none
    :limited(_, best) | :endless(_, some(best)) => best
  }
}

pub fn Ledger.has_route(self, sale: OfferId) -> Bool {
  @prices.get(sale) is some(price) and price.routes is not :unknown
}

pub fn Ledger.has_loop(self, sale: OfferId) -> Bool {
  @prices.get(sale) is some(price) and price.routes is :endless(_, _)
}

pub fn Ledger.has_any_route(self) -> Bool {
  @prices.any((_, price) => price.routes is not :unknown)
}

pub fn Ledger.has_any_loop(self) -> Bool {
  @prices.any((_, price) => price.routes is :endless(_, _))
}

pub fn Ledger.unsolved(self, sales: [OfferId]) -> List<OfferId> {
  sales.filter(sale => not @has_route(sale))
}

// The price's loop, or else its limited route at the best size.
pub fn Ledger.shown_route(self, sale: OfferId) -> read Route? {
  match (try @prices.get(sale)).routes {
    :unknown => none
    :limited(_, shown) | :endless(shown, _) => shown
  }
}

// Each price's route, as it was found.
pub fn Ledger.for_each_route(self, visit: fn(Route)) {
  for _, price in @prices {
    if price.routes.found() is some(route) { visit(route) }
  }
}

fn Price.has_doubt(self) -> Bool { @is_too_large or @is_unfinished }

// Whether a try at it was too large or unfinished, even if it now has a route.
pub fn Ledger.has_doubt(self, sale: OfferId) -> Bool { @prices.get(sale)?.has_doubt() else false }

pub fn Ledger.may_be_endless(self, sale: OfferId) -> Bool {
  @prices.get(sale)?.may_be_endless else false
}

// The price has an endless loop, or will be listed as in doubt.
pub fn Ledger.is_told_of(self, sale: OfferId) -> Bool {
  price = @prices.get(sale) else return false
  match price.routes {
    :unknown => price.has_doubt()
    :limited(_, _) => price.may_be_endless
    :endless(_, _) => true
  }
}

// If the try was at an endless cycle, a doubt outweighs any limited route to the price.
pub fn Ledger.add_miss(edit self, sale: OfferId, miss: Miss, of_endless_cycle: Bool = false) {
  edit price = @prices.get_or_insert(sale, Price {})
  match miss {
    :too_large => price.is_too_large = true
    :unfinished => price.is_unfinished = true
    :capped => price.is_capped = true
  }

  if of_endless_cycle and miss is not :capped { price.may_be_endless = true }
}

// A limited route mustn't stand in for an endless cycle that's in doubt.
pub fn Ledger.drop_routes_in_doubt(edit self) {
  for _, edit price in @prices {
    if price.may_be_endless and price.routes is :limited(_, _) {
      price.routes = :unknown
      price.growth = none
    }
  }
}

// Keeps the route if it's better than those that its price has.
pub fn Ledger.add_route(edit self, indexed: IndexedWorld, take route: Route, origin: Origin) {
  proved require @is_for(indexed.world), is_route_in(@world, route)

  edit price = @prices.get_or_insert(origin.script.sale.offer, Price {})
  if route.limit is none {
    price.add_loop(indexed, route, origin)
  } else {
    price.add_limited(indexed, route, origin)
  }
}

// The same for a route with a Repeat, but a cycle is shown even if its price has a loop already.
pub fn Ledger.add_repeat(edit self, indexed: IndexedWorld, take route: Route, origin: Origin) {
  proved require @is_for(indexed.world), is_route_in(@world, route)

  if @has_loop(origin.script.sale.offer) {
    @further_loops.push(route)
  } else {
    @add_route(indexed, route, origin)
  }
}

fn Price.add_loop(edit self, indexed: IndexedWorld, take route: Route, origin: Origin) {
  proved require @routes.are_in(indexed.world), is_loop_in(indexed.world, route)
  claim @routes.are_in(indexed.world)

  @routes = match replace(edit @routes, :unknown) {
    :unknown => :endless(shrink(indexed, route, origin), none)
    :limited(_, best) => :endless(shrink(indexed, route, origin), best)
    :endless(found, best) => :endless(found, best)
  }
}

fn Price.add_limited(edit self, indexed: IndexedWorld, take route: Route, origin: Origin) {
  proved require @routes.are_in(indexed.world), is_limited_in(indexed.world, route)
  claim @routes.are_in(indexed.world)

  @routes = match replace(edit @routes, :unknown) {
    :unknown => {
      best = @best_of(none, indexed, route, origin)
      :limited(route, best)
    }
    :limited(found, known) => {
      best = @best_of(known, indexed, route, origin)
      :limited(if earns_as_much(found, route) { found } else { route }, best)
    }
    :endless(found, known) => :endless(found, @best_of(known, indexed, route, origin))
  }
}

// Returns the route at its best size, unless the known one is worth as much. If it has no best
// size, this records its growth, and takes it at about the smallest.
fn Price.best_of(
  edit self,
  take known: Route?,
  indexed: IndexedWorld,
  route: Route,
  origin: Origin,
) -> Route {
  proved require is_limited_in(indexed.world, route)
  proved require if known is some(other) { is_limited_in(indexed.world, other) }
  claim is_limited_in(indexed.world, result)

  sale = origin.script.sale.offer
  worth = worth_of(indexed.world, route, sale)
  known_worth = known.map(other => worth_of(indexed.world, other, sale))
  to_beat = if known_worth is some(other) and other.beats(worth) { other } else { worth }
  match resize(indexed, route, origin, to_beat) {
    :better(resized) => resized
    :no_better => if known_worth == to_beat and take known is some(other) { other } else { route }
    :ever_more(paying) => {
      @add_growth(sale, paying, route.turn() is not none)
      small = shrink(indexed, route, origin)
      if take known is some(other) and earns_as_much(other, small) { other } else { small }
    }
  }
}

// Of the prices that its routes grow by, it keeps its own, or else the first.
fn Price.add_growth(edit self, sale: OfferId, paying: OfferId?, has_repeat: Bool) {
  known = @growth else Growth { paying }
  @growth = Growth {
    paying: if known.paying is none or paying == sale { paying } else { known.paying },
    has_repeat: known.has_repeat or has_repeat,
  }
}

fn worth_of(world: World, route: Route, sale: OfferId) -> Worth {
  line = world.offers[sale].source
  step = route.steps.last_where(each => each.action is :trade(offer, _) and offer.source == line)
    else panic("a route makes its sale")
  Worth { total: route.total_profit() else panic("a limited route has a total"), size: step.times }
}

fn earns_as_much(route: Route, other: Route) -> Bool {
  total = route.total_profit() else return true
  other.total_profit() is some(other_total) and total >= other_total
}

// Takes these prices' routes away until `put_routes_back`, so that any that's found next is kept.
pub fn Ledger.set_routes_aside(edit self, sales: [OfferId]) {
  for sale in sales {
    edit price = @prices.get(sale) else continue
    @set_aside[sale] = replace(edit price.routes, :unknown)
  }
}

// Each price that has no new route gets its old ones back. One that now has a loop keeps its old
// limited route, as it would in any pass.
pub fn Ledger.put_routes_back(edit self) {
  for sale, former in replace(edit @set_aside, Map()) {
    edit price = @prices[sale]
    price.routes = match replace(edit price.routes, :unknown) {
      :unknown => former
      :endless(found, none) => :endless(found, former.best_limited())
      newer => newer
    }
  }
}
