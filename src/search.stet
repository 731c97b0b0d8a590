// Looks for a route to each price that a vendor pays: an endless one if it can, and otherwise one
// that uses limited stock.
//
// Trying every character would take far too long, so the search tries all the standings at
// once. Few prices can be beaten even then. Where a route needs two rival standings, the search
// splits in two, and between them the branches cover every character. Cycles that need more turns
// than the depth allows are left to hunt.stet.
part hunt, spare

import ./feeds { all_feeds }
import ./market { RuledOut, shut_to_all }
import ./planner { Obstacle, Planner }
import ./reach { Reach, detour_lines }
import ./route { Route, is_route_in }
import ./script { Origin }
import ./sizing { Worth, resize, shrink }
import ./standings { rivals_of }
import ./stock
import ./world { ItemId, OfferId, RecipeId, Source, StandingId, World }

pub data Findings {
  endless: List<Route>,
  limited: List<Route>,
  // Prices that look too generous, but whose routes can't be counted.
  too_large: List<Source>,
  // Prices that have no route yet, and had branches left when the effort ran out.
  unfinished: List<Source>,
  // Prices that have no route, but could be beaten in bulk if no limit stood in the way.
  capped: List<Source>,
  // Prices at which ever more turns earn ever more, or at which ever larger batches do, though
  // their limited routes don't show it.
  ever_more: Set<Source>,
  // Recipes that one more round would have used, in any pass or branch.
  still_lowering: Set<RecipeId>,
}

pub fn search(world: World, reach: Reach) -> Findings {
  claim every route in result.endless {
    is_route_in(world, route) and stock.is_endless(route.steps)
  }

  claim every route in result.limited {
    is_route_in(world, route) and not stock.is_endless(route.steps)
  }

  var sales = List<OfferId>(), offer_ids = Map<Source, OfferId>()
  for id: OfferId, offer in world.offers {
    if offer.side == :buys { sales.push(id) }
    offer_ids[offer.source] = id
  }

  (replaceable, regions) = (replaceable_recipes(world), all_feeds(world).regions())
  var state = Search { world, reach, offer_ids, replaceable, regions }
  for pass in passes(world, is_endless: true) { state.run(pass, sales) }

  // A limited route mustn't stand in for an endless one that's still in doubt.
  has_limits = world.offers.any(offer => offer.limit is not none)
  cleared = sales.filter(sale => not state.too_large.has(sale) and not state.unfinished.has(sale))
  if has_limits {
    for pass in passes(world, is_endless: false) { state.run(pass, cleared) }
  }

  // Loops come second, since a try at a limited route may find one.
  if world.has_requirements() {
    for is_endless in [false, true] { state.shed_standings(sales, is_endless) }
  }

  // Cycles come last, since even a pass with limited stock may find a loop, which keeps its list.
  state.hunt_endless(sales)
  if has_limits {
    state.hunt_limited(cleared.filter(sale => not state.may_be_endless.has(sale)))
  }

  state.findings(sales)
}

// The recipes that yield an item that another line yields or sells. It's seldom worth a branch to
// do without any other.
fn replaceable_recipes(world: World) -> Set<RecipeId> {
  var sources = Map<ItemId, Int>(), replaceable = Set<RecipeId>()
  for offer in world.offers {
    if offer.side == :sells { sources.increment(offer.item) }
  }

  for item in world.recipes.flat_map(recipe => recipe.yields()) { sources.increment(item) }
  for id: RecipeId, recipe in world.recipes {
    if recipe.yields().any(item => sources[item] > 1) { replaceable.add(id) }
  }

  replaceable
}

// An exhaustive pass takes any number of branches, until the world's first loop is found.
type Pass { ruled_out: RuledOut, uses_by_products: Bool = false, is_exhaustive: Bool = false }

// Each pass takes the prices that earlier ones found no route to. So a route needs no standing if
// it can do without, and the quick passes leave little for the slow ones.
fn passes(world: World, is_endless: Bool) -> List<Pass> {
  insider = RuledOut { ..shut_to_all(world), limited_stock: is_endless }
  list = passes_for(world, insider.holding_only(world, []))
  if world.discounts.is_empty() and not world.has_requirements() { return list }
  list + passes_for(world, insider, is_exhaustive: is_endless)
}

fn passes_for(world: World, ruled_out: RuledOut, is_exhaustive: Bool = false) -> List<Pass> {
  var list: List<Pass> = [Pass { ruled_out, is_exhaustive }]
  if world.has_by_products() { list.push(Pass { ruled_out, uses_by_products: true }) }
  list
}

// What a branch rules out, in sorted order.
type Branch = (List<StandingId>, List<OfferId>, List<RecipeId>)

fn branch_of(ruled_out: RuledOut) -> Branch {
  (
    ruled_out.standings.keys().sorted(),
    ruled_out.offers.keys().sorted(),
    ruled_out.recipes.keys().sorted(),
  )
}

type Search {
  world: read World,
  reach: Reach,
  offer_ids: Map<Source, OfferId>,
  replaceable: Set<RecipeId>,
  regions: Map<ItemId, Int>,
  tried: Map<Branch, Set<OfferId>> = Map(),  // The sales that this pass has planned in each.
  routes: Map<OfferId, Route> = Map(),  // As they were found. Only these steer the search.
  sized: Map<OfferId, Route> = Map(),  // The limited route that's worth most, at its best size.
  cycles: List<List<RecipeId>> = [],  // Those that have a route.
  further_loops: List<Route> = [],  // Cycles whose price has a loop by another cycle.
  may_be_endless: Set<OfferId> = Set(),  // The hunt for endless cycles left these in doubt.
  detours: Int = 0,
  retried_leads: Int = 0,
  // The sales whose routes are left small, and the price by which each earns ever more.
  ever_more: Map<OfferId, OfferId?> = Map(),
  seeded: Set<OfferId> = Set(),  // Those of them that a Repeat beats.
  too_large: Set<OfferId> = Set(),
  unfinished: Set<OfferId> = Set(),
  capped: Set<OfferId> = Set(),
  still_lowering: Set<RecipeId> = Set(),
}
  claim every _, route in @routes { is_route_in(@world, route) }
  claim every route in @further_loops { is_route_in(@world, route) }
  claim every _, route in @sized { is_route_in(@world, route) and route.limit is not none }

// Returns all that the pass does without, and the sales that are left for it.
fn Search.begin(edit self, pass: Pass, sales: [OfferId]) -> (RuledOut, List<OfferId>) {
  @tried.clear()
  var ruled_out = copy pass.ruled_out
  if pass.uses_by_products { ruled_out.offers.extend(@well_reported_offers()) }
  open = @unsolved(sales).filter(sale => ruled_out.allows(@world, sale))
  (ruled_out, open)
}

fn Search.run(edit self, pass: Pass, sales: [OfferId]) {
  (ruled_out, open) = @begin(pass, sales)

  // A world that looks clean gets all the time it needs. In one that's known to be broken, a bad
  // price puts thousands of others in doubt, and it's quicker to mend it and run again.
  if pass.is_exhaustive and @routes.is_empty() {
    _ = @explore(pass, ruled_out, open, Int.max_value())
    if @routes.is_empty() { return }
  }

  _ = @explore(Pass { ..pass, is_exhaustive: false }, ruled_out, @unsolved(open), @reach.effort)
}

// Plans the sales, and then branches at each obstacle. Returns how many branches that took, which
// is at most `allowance`. Each branch rules out at least one more standing or line, so this ends.
fn Search.explore(
  edit self,
  pass: Pass,
  ruled_out: RuledOut,
  sales: [OfferId],
  allowance: Int,
) -> Int {
  claim identical(@world, old @world)

  obstacles = @plan_all(pass, ruled_out, sales).into_list()
  var spent = 0
  for index, (obstacle, blocked) in obstacles {
    // One knotty sale mustn't use up the others' shares. A sale's own obstacles needn't divide it.
    until = spent + (allowance - spent).ceil_div(min(obstacles.size - index, sales.size))
    var left = copy blocked
    for branch in @branches(ruled_out, obstacle) {
      if pass.is_exhaustive and not @routes.is_empty() { return spent }

      // The buyer may require a standing that this branch does without.
      var open = left.filter(sale => branch.allows(@world, sale))
      if obstacle is not :clash(_) { open = @first_tries(branch, open) }
      if open.is_empty() { continue }
      if spent == until {
        @unfinished.extend(open)
        continue
      }

      spent += 1 + @explore(pass, branch, open, until - spent - 1)
      left = @unsolved(left)
    }
  }

  spent
}

// Ruling out the same lines in another order leads to the same branch, so each sale gets one try.
fn Search.first_tries(edit self, branch: RuledOut, sales: [OfferId]) -> List<OfferId> {
  edit tried = @tried.get_or_insert(branch_of(branch), Set())
  untried = sales.filter(sale => not tried.has(sale))
  tried.extend(untried)
  untried
}

fn Search.branches(self, ruled_out: RuledOut, obstacle: Obstacle) -> List<RuledOut> {
  match obstacle {
    :clash(standing) => [
      ruled_out.with_standings(rivals_of(@world, standing)),
      ruled_out.with_standings([standing]),
    ]
    :offer(offer) => [ruled_out.with_offer(offer)]
    :recipe(recipe) => [ruled_out.with_recipe(recipe)]
  }
}

// Records the routes that it finds, and returns the sales that each obstacle is in the way of.
fn Search.plan_all(
  edit self,
  pass: Pass,
  ruled_out: RuledOut,
  sales: [OfferId],
) -> Map<Obstacle, List<OfferId>> {
  planner = Planner(@world, ruled_out, @reach.depth, pass.uses_by_products)
  @still_lowering.extend(planner.still_lowering())
  var blocked = Map<Obstacle, List<OfferId>>()
  for sale in sales {
    match planner.plan(sale) {
      :found(route, origin) => {
        // A bargain or a buyer of leftovers that soon runs out mustn't hide a route that earns more
        // in all.
        if @scarcest_offer(route) is some(offer) and offer != sale {
          blocked.get_or_insert(:offer(offer), []).push(sale)
        }

        @keep(planner, sale, route, origin)
      }
      :clash(standing) => blocked.get_or_insert(:clash(standing), []).push(sale)
      :capped(obstacles) => {
        @capped.add(sale)
        for obstacle in obstacles {
          if obstacle is :recipe(recipe) and not @replaceable.has(recipe) { continue }
          blocked.get_or_insert(obstacle, []).push(sale)
        }
      }
      :too_large(price) => @too_large.add(price)
      :nothing => {}
    }
  }

  blocked
}

fn Search.keep(edit self, planner: Planner, sale: OfferId, take route: Route, origin: Origin) {
  proved require planner.is_for(@world), is_route_in(@world, route)

  @keep_best_size(planner, sale, route, origin)
  if not (@routes.get(sale) is some(known) and earns_as_much(known, route)) {
    @routes[sale] = if route.limit is none { shrink(planner.indexed, route, origin) } else { route }
  }
}

fn Search.keep_best_size(edit self, planner: Planner, sale: OfferId, route: Route, origin: Origin) {
  proved require planner.is_for(@world), is_route_in(@world, route)

  worth = @worth_of(route, sale) else return
  known = @sized.get(sale).map(other => @worth_of(other, sale)) else none
  to_beat = if known is some(other) and other.beats(worth) { other } else { worth }
  match resize(planner.indexed, route, origin, to_beat) {
    :better(resized) => @sized[sale] = resized
    :no_better => if known != to_beat { @sized[sale] = route }
    :ever_more(price) => {
      edit paying = @ever_more.get_or_insert(sale, price)
      if paying is none or price == sale { paying = price }
      if route.turn() is not none { @seeded.add(sale) }
      small = shrink(planner.indexed, route, origin)
      if (known?.total else 0) < (small.total_profit() else 0) { @sized[sale] = small }
    }
  }
}

// There's none for an endless route.
fn Search.worth_of(self, route: Route, sale: OfferId) -> Worth? {
  claim (result is none) == (route.limit is none)

  line = @world.offers[sale].source
  step = route.steps.last_where(each => each.action is :trade(offer, _) and offer.source == line)
    else panic("a route makes its sale")
  Worth { total: try route.total_profit(), size: step.times }
}

// Through by-products, one bad price can make nearly everything profitable, by routes of a thousand
// steps that tell the builder nothing new. So those passes skip an offer that's in this many
// routes.
const enough_routes = 10

fn Search.well_reported_offers(self) -> List<OfferId> {
  var counts = Map<OfferId, Int>()
  for _, route in @routes {
    for step in route.steps {
      if step.action is :trade(offer, _) { counts.increment(@offer_ids[offer.source]) }
    }
  }

  counts.filter((_, count) => count >= enough_routes).keys()
}

// The offer whose stock limits the route.
fn Search.scarcest_offer(self, route: Route) -> OfferId? {
  @offer_ids[(try route.limit).offer.source]
}

fn earns_as_much(route: Route, other: Route) -> Bool {
  total = route.total_profit() else return true
  other.total_profit() is some(other_total) and total >= other_total
}

fn Search.unsolved(self, sales: [OfferId]) -> List<OfferId> {
  sales.filter(sale => not @routes.has(sale))
}

fn Search.findings(self, sales: [OfferId]) -> Findings {
  Findings {
    endless: @endless_loops(sales),
    limited: by_total(@limited_routes(sales)),
    too_large: @unsolved_lines(sales, @too_large),
    unfinished: @unsolved_lines(sales, @unfinished),
    capped: @unsolved_lines(sales, @capped.difference(@too_large.union(@unfinished))),
    ever_more: Set.of(
      @ever_more
        .filter((sale, _) => @seeded.has(sale) or not stock.limits_only_tools(@sized[sale].steps))
        .filter_map((_, price) => @world.offers[try price].source)
    ),
    still_lowering: @still_lowering,
  }
}

fn Search.endless_loops(self, sales: [OfferId]) -> List<Route> {
  claim every route in result { is_route_in(@world, route) and route.limit is none }

  var loops = List<Route>(), seen = Set<List<Source>>()
  for sale in sales {
    route = @routes.get(sale) else continue
    if route.limit is none and seen.add(route.sources()) { loops.push(route) }
  }

  for route in @further_loops {
    if route.limit is none and seen.add(route.sources()) { loops.push(route) }
  }

  // A short loop is closest to the mistake, and longer ones often just build on it.
  loops.sort_by(route => (route.steps.size + (route.turn()?.size else 0), -route.profit))
  loops
}

fn Search.limited_routes(self, sales: [OfferId]) -> List<Route> {
  claim every route in result { is_route_in(@world, route) and route.limit is not none }

  var routes = List<Route>(), seen = Set<List<Source>>()
  for sale in sales {
    route = @sized.get(sale) else continue
    if @routes[sale].limit is none { continue }

    // No size of these is best, so of two with the same lines the first stays, as with loops.
    if @ever_more.has(sale) and not seen.add(route.sources()) { continue }
    routes.push(route)
  }

  routes
}

// Puts the largest total first, and keeps the first of any routes that use the same lines.
fn by_total(take routes: List<Route>) -> List<Route> {
  claim every route in result {
    any given in routes { identical(route, given) }
  }

  var sorted = routes, distinct = List<Route>(), seen = Set<List<Source>>()
  sorted.sort_with((a, b) => not earns_as_much(b, a))
  for route in take sorted {
    if seen.add(route.sources()) { distinct.push(route) }
  }

  distinct
}

fn Search.unsolved_lines(self, sales: [OfferId], among: Set<OfferId>) -> List<Source> {
  @unsolved(sales).filter(sale => among.has(sale)).map(sale => @world.offers[sale].source)
}
