// Looks for a route to each price that a vendor pays: an endless one if it can, and otherwise one
// that uses limited stock.
//
// Trying every character would take far too long, so the search tries all the standings at
// once. Few prices can be beaten even then. Where a route needs two rival standings, the search
// splits in two, and between them the branches cover every character. Cycles that need more turns
// than the depth allows are left to hunt.stet.
part spare

import ./hunt { Hunter }
import ./ledger { Findings, Ledger }
import ./market { RuledOut, outsider_and_insider }
import ./offers { OfferIndex }
import ./planner { Obstacle, Planner }
import ./reach { Reach }
import ./route { Route, is_route_in }
import ./stock
import ./world { ItemId, OfferId, RecipeId, StandingId, World }

pub fn search(world: World, reach: Reach) -> Findings {
  claim every route in result.endless {
    is_route_in(world, route) and stock.is_endless(route.steps)
  }

  claim every route in result.limited {
    is_route_in(world, route) and not stock.is_endless(route.steps)
  }

  var sales = List<OfferId>()
  for id: OfferId, offer in world.offers {
    if offer.side == :buys { sales.push(id) }
  }

  replaceable = replaceable_recipes(world)
  var state = Search { world, reach, offers: OfferIndex(world), replaceable, ledger: Ledger(world) }
  for pass in passes(world, is_endless: true) { state.run(pass, sales) }

  // A limited route mustn't stand in for an endless one that's still in doubt.
  has_limits = world.offers.any(offer => offer.limit is not none)
  cleared = sales.filter(sale => not state.ledger.has_doubt(sale))
  if has_limits {
    for pass in passes(world, is_endless: false) { state.run(pass, cleared) }
  }

  // Loops come second, since a try at a limited route may find one.
  if world.has_requirements() {
    for is_endless in [false, true] { state.shed_standings(sales, is_endless) }
  }

  // Cycles come last, since even a pass with limited stock may find a loop, which keeps its list.
  var hunter = Hunter(world, reach, replaceable, take state.ledger)
  hunter.hunt_endless(sales)
  if has_limits { hunter.hunt_limited(cleared) }
  hunter.ledger.findings(sales, take state.still_lowering, take state.offers)
}

// The recipes that yield an item that another line yields or sells. It's seldom worth a branch to
// do without any other.
fn replaceable_recipes(world: World) -> Set<RecipeId> {
  var sources = Map<ItemId, Int>(), replaceable = Set<RecipeId>()
  for offer in world.offers {
    if offer.side == :sells { sources.increment(offer.item) }
  }

  for item in world.recipes.flat_map(recipe => recipe.yields()) { sources.increment(item) }
  for id: RecipeId, recipe in world.recipes {
    if recipe.yields().any(item => sources[item] > 1) { replaceable.add(id) }
  }

  replaceable
}

// An exhaustive pass takes any number of branches, until the world's first loop is found.
type Pass { ruled_out: RuledOut, uses_by_products: Bool = false, is_exhaustive: Bool = false }

// Each pass takes the prices that earlier ones found no route to, so the quick passes leave little
// for the slow ones.
fn passes(world: World, is_endless: Bool) -> List<Pass> {
  var list = List<Pass>()
  for index, ruled_out in outsider_and_insider(world, limited_stock: is_endless) {
    list.append(passes_for(world, ruled_out, is_exhaustive: is_endless and index > 0))
  }

  list
}

fn passes_for(world: World, ruled_out: RuledOut, is_exhaustive: Bool = false) -> List<Pass> {
  var list: List<Pass> = [Pass { ruled_out, is_exhaustive }]
  if world.has_by_products() { list.push(Pass { ruled_out, uses_by_products: true }) }
  list
}

// What a branch rules out, in sorted order.
type Branch = (List<StandingId>, List<OfferId>, List<RecipeId>)

fn branch_of(ruled_out: RuledOut) -> Branch {
  (
    ruled_out.standings.keys().sorted(),
    ruled_out.offers.keys().sorted(),
    ruled_out.recipes.keys().sorted(),
  )
}

type Search {
  world: read World,
  reach: Reach,
  offers: OfferIndex,
  replaceable: read Set<RecipeId>,
  ledger: Ledger,
  tried: Map<Branch, Set<OfferId>> = Map(),  // The sales that this pass has planned in each.
  still_lowering: Set<RecipeId> = Set(),
}
  claim @ledger.is_for(@world)

// Returns all that the pass does without, and the sales that are left for it.
fn Search.begin(edit self, pass: Pass, sales: [OfferId]) -> (RuledOut, List<OfferId>) {
  @tried.clear()
  var ruled_out = copy pass.ruled_out
  if pass.uses_by_products { ruled_out.offers.extend(@well_reported_offers()) }
  open = @ledger.unsolved(sales).filter(sale => ruled_out.allows(@world, sale))
  (ruled_out, open)
}

fn Search.run(edit self, pass: Pass, sales: [OfferId]) {
  (ruled_out, open) = @begin(pass, sales)

  // A world that looks clean gets all the time it needs. In one that's known to be broken, a bad
  // price puts thousands of others in doubt, and it's quicker to mend it and run again.
  if pass.is_exhaustive and not @ledger.has_any_route() {
    _ = @explore(pass, ruled_out, open, Int.max_value())
    if not @ledger.has_any_route() { return }
  }

  _ = @explore(
    Pass { ..pass, is_exhaustive: false },
    ruled_out,
    @ledger.unsolved(open),
    @reach.effort,
  )
}

// Plans the sales, and then branches at each obstacle. Returns how many branches that took, which
// is at most `allowance`. Each branch rules out at least one more standing or line, so this ends.
fn Search.explore(
  edit self,
  pass: Pass,
  ruled_out: RuledOut,
  sales: [OfferId],
  allowance: Int,
) -> Int {
  claim identical(@world, old @world)

  obstacles = @plan_all(pass, ruled_out, sales).into_list()
  var spent = 0
  for index, (obstacle, blocked) in obstacles {
    // One knotty sale mustn't use up the others' shares. A sale's own obstacles needn't divide it.
    until = spent + (allowance - spent).ceil_div(min(obstacles.size - index, sales.size))
    var left = copy blocked
    for branch in obstacle.branches(@world, ruled_out) {
      if pass.is_exhaustive and @ledger.has_any_route() { return spent }

      // The buyer may require a standing that this branch does without.
      var open = left.filter(sale => branch.allows(@world, sale))
      if obstacle is not :clash(_) { open = @first_tries(branch, open) }
      if open.is_empty() { continue }
      if spent == until {
        for sale in open { @ledger.add_miss(sale, :unfinished) }
        continue
      }

      spent += 1 + @explore(pass, branch, open, until - spent - 1)
      left = @ledger.unsolved(left)
    }
  }

  spent
}

// Ruling out the same lines in another order leads to the same branch, so each sale gets one try.
fn Search.first_tries(edit self, branch: RuledOut, sales: [OfferId]) -> List<OfferId> {
  edit tried = @tried.get_or_insert(branch_of(branch), Set())
  untried = sales.filter(sale => not tried.has(sale))
  tried.extend(untried)
  untried
}

// Records the routes that it finds, and returns the sales that each obstacle is in the way of.
fn Search.plan_all(
  edit self,
  pass: Pass,
  ruled_out: RuledOut,
  sales: [OfferId],
) -> Map<Obstacle, List<OfferId>> {
  planner = Planner(@world, ruled_out, @reach.depth, pass.uses_by_products)
  @still_lowering.extend(planner.still_lowering())
  var blocked = Map<Obstacle, List<OfferId>>()
  for sale in sales {
    match planner.plan(sale) {
      :found(route, origin) => {
        // A bargain or a buyer of leftovers that soon runs out mustn't hide a route that earns more
        // in all.
        if @scarcest_offer(route) is some(offer) and offer != sale {
          blocked.get_or_insert(:offer(offer), []).push(sale)
        }

        @ledger.add_route(planner.indexed, route, origin)
      }
      :clash(standing) => blocked.get_or_insert(:clash(standing), []).push(sale)
      :capped(obstacles) => {
        @ledger.add_miss(sale, :capped)
        for obstacle in obstacles {
          if obstacle is :recipe(recipe) and not @replaceable.has(recipe) { continue }
          blocked.get_or_insert(obstacle, []).push(sale)
        }
      }
      :too_large(price) => @ledger.add_miss(price, :too_large)
      :nothing => {}
    }
  }

  blocked
}

// Through by-products, one bad price can make nearly everything profitable, by routes of a thousand
// steps that tell the builder nothing new. So those passes skip an offer that's in this many
// routes.
const enough_routes = 10

fn Search.well_reported_offers(self) -> List<OfferId> {
  var counts = Map<OfferId, Int>()
  @ledger.for_each_route(route => {
    for id in @offers.traded_in(route) { counts.increment(id) }
  })

  counts.filter((_, count) => count >= enough_routes).keys()
}

// The offer whose stock limits the route.
fn Search.scarcest_offer(self, route: Route) -> OfferId? { @offers.id_of((try route.limit).offer) }
