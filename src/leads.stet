// Takes one survey for a hunt, turns its leads into routes, and finds the snags in the rest.
part of hunt

import ./amount { Amount }
import ./costs { Costs }
import ./feeds { has_cycle_for }
import ./layout { Layout, layouts_for }
import ./market { Quote }
import ./mixer { guide_depth }
import ./planner { Planner }
import ./reach { detour_lines }
import ./route { Route, is_route_in }
import ./schedule { schedule }
import ./script { Origin }
import ./search { fewer_standings }
import ./sizing { is_much_less }
import ./standings { rivals_of }
import ./survey { Lead, Survey }

type Attempt = found(Route, Origin) | missed(Cause)

// Why a lead came to no route.
type Cause = clash(StandingId) | capped | too_large(OfferId) | no_seed | nothing

// Records the routes and the misses that a survey leads to, and returns the snags to branch at.
fn Hunter.survey_and_follow(edit self, hunt: Hunt) -> List<Snag> {
  world = @world
  planner = Planner(world, hunt.ruled_out, @reach.depth, uses_by_products: false)
  guide = Costs(world, planner.market, guide_depth)
  survey = Survey(world, planner.market, guide, hunt.brief, @cycles)
  with_cycles = @follow_cycles(planner, survey, hunt)
  @worth_a_branch(with_cycles + @snags_without_cycles(planner, survey, hunt), survey)
}

// Follows each lead that has a cycle, and returns the snags in those that come to no route.
fn Hunter.follow_cycles(edit self, planner: Planner, survey: Survey, hunt: Hunt) -> List<Snag> {
  proved require planner.is_for(@world)

  var snags = List<Snag>()
  if survey.leads.all(lead => lead.cycles.is_empty()) { return snags }

  // The cheapest way to get a seed would be to go round its cycle, outside the Repeat.
  ruled_out = RuledOut { ..hunt.ruled_out, recipes: survey.returns.union(hunt.ruled_out.recipes) }
  direct = Planner(@world, ruled_out, @reach.depth, uses_by_products: false)
  for lead in survey.leads {
    if lead.cycles.is_empty() or lead.has_help { continue }
    cause = @follow_by_either(direct, planner, lead, hunt.brief) else continue
    @record_miss(lead, cause, hunt)
    if @snag_in(planner, lead, cause, hunt) is some(snag) { snags.push(snag) }
  }

  // Another cycle's salvage may be the only source of a supply.
  for lead in survey.leads {
    if not lead.has_help or lead.cycles.any(cycle => @cycles.has(cycle)) { continue }
    _ = @follow_by_either(direct, planner, lead, hunt.brief)
  }

  snags
}

// A loop without a cycle matters only if nobody's told of it, and a cycle could beat its price.
fn Hunter.snags_without_cycles(self, planner: Planner, survey: Survey, hunt: Hunt) -> List<Snag> {
  unreported = survey.leads.filter(lead => lead.cycles.is_empty() and not @accounts_for(lead, hunt))
  goods = Set.of(unreported.map(lead => @world.offers[lead.sale].item))
  if goods.is_empty() or not has_cycle_for(@world, goods) { return [] }
  unreported.filter_map(lead => @snag_in(planner, lead, :nothing, hunt))
}

// Puts the optional snags last. It drops those in a region where bargains make for very many leads,
// since each survey is then slow, and a detour meets just the next.
fn Hunter.worth_a_branch(self, take snags: List<Snag>, survey: Survey) -> List<Snag> {
  var leads = Map<Int?, Int>(), left = snags
  for lead in survey.leads { leads.increment(@region_of(lead.sale)) }
  left.retain(snag => {
    snag.remedy is :needed(_) or leads[@region_of(snag.sale)] * @world.line_count() <= detour_lines
  })

  left.sort_by(snag => snag.remedy is :optional(_))
  left
}

// A limited route may be to the same price, but it isn't the lead's if nobody can follow that.
fn Hunter.accounts_for(self, lead: Lead, hunt: Hunt) -> Bool {
  if @ledger.is_told_of(lead.sale) { return true }
  not hunt.is_endless() and @ledger.has_route(lead.sale) and lead.blend.clash(@world) is none
}

// Tries the second planner only if the first comes to no route.
fn Hunter.follow_by_either(
  edit self,
  first: Planner,
  second: Planner,
  lead: Lead,
  brief: Brief,
) -> Cause? {
  proved require first.is_for(@world), second.is_for(@world)

  if @follow(first, lead, brief) is none { none } else { @follow(second, lead, brief) }
}

// Records the lead's route, or returns why it has none.
fn Hunter.follow(edit self, planner: Planner, lead: Lead, brief: Brief) -> Cause? {
  proved require planner.is_for(@world)

  layouts = layouts_for(@world, planner.market, planner.costs, lead, @reach.depth)
  found = first_route(planner, layouts, brief)

  // A route that trades limited stock is judged by its total, and not by its stake.
  if not brief.trades_limited_stock and lead.trimmed(@world) is some(lean) {
    lean_layouts = layouts_for(@world, planner.market, planner.costs, lean, @reach.depth)
    if first_route(planner, lean_layouts, brief) is :found(route, origin) {
      if not (found is :found(larger, _) and not is_much_less(route.stake, larger.stake)) {
        @keep_repeat(planner, lean, brief, route, origin)
        return none
      }
    }
  }

  match found {
    :found(route, origin) => @keep_repeat(planner, lead, brief, route, origin)
    :missed(cause) => return cause
  }

  none
}

fn Hunter.keep_repeat(
  edit self,
  planner: Planner,
  lead: Lead,
  brief: Brief,
  route: Route,
  origin: Origin,
) {
  proved require planner.is_for(@world), is_route_in(@world, route)

  if @follow_with_fewer(planner.ruled_out, route, lead, brief) { return }
  @cycles.extend(lead.cycles)
  @ledger.add_repeat(planner.indexed, route, origin)
}

fn first_route(planner: Planner, layouts: [Layout], brief: Brief) -> Attempt {
  claim if result is :found(route, origin) { planner.vouches_for(:found(route, origin)) }

  var cause: Cause = if layouts.is_empty() { :no_seed } else { :nothing }
  for layout in layouts {
    for sale in sales_for(planner, layout, brief) {
      match planner.plan_repeat(layout, sale) {
        :found(route, origin) => return :found(route, origin)
        :clash(standing) => return :missed(:clash(standing))
        :capped(_) => cause = :capped
        :too_large(price) => cause = :too_large(price)
        :nothing => {}
      }
    }
  }

  :missed(cause)
}

// The best open price for each of the goods, with the one that brings in most first. One that
// another buyer beats comes last, since all of its item would go to it.
fn sales_for(planner: Planner, layout: Layout, brief: Brief) -> List<Quote> {
  sales = layout.goods.filter_map((item, count) => {
    buyers = planner.market.buyers[item].filter(quote => brief.allows(quote) and quote.price > 0)
    at = try buyers.find_where(quote => brief.open.has(quote.offer))
    (buyers[at], (at > 0, -buyers[at].unit_price * count.roughly()))
  })

  sales.sorted_by(((_, rank)) => rank).map(((quote, _)) => quote)
}

// A lead whose own trades need rival standings says nothing of its price.
fn Hunter.record_miss(edit self, lead: Lead, cause: Cause, hunt: Hunt) {
  if lead.blend.clash(@world) is not none { return }
  match cause {
    // With no limits, the survey has shown that the lead's own price is beaten.
    :too_large(_) if hunt.is_endless() =>
      @ledger.add_miss(lead.sale, :too_large, of_endless_cycle: true)
    :too_large(price) => @ledger.add_miss(price, :too_large)
    :capped => @ledger.add_miss(lead.sale, :capped)
    :clash(_) | :no_seed | :nothing => {}
  }
}

// There's none if its price is put in doubt instead, or if there's no way around it.
fn Hunter.snag_in(self, planner: Planner, lead: Lead, cause: Cause, hunt: Hunt) -> Snag? {
  Snag { sale: lead.sale, remedy: try @remedy_for(planner, lead, cause, hunt) }
}

fn Hunter.remedy_for(self, planner: Planner, lead: Lead, cause: Cause, hunt: Hunt) -> Remedy? {
  if lead.blend.clash(@world) is some(standing) {
    is_needed = hunt.is_endless() or not lead.cycles.is_empty()
    return if is_needed { :needed(:choose(standing)) } else { :optional([:clash(standing)]) }
  }

  match cause {
    :clash(standing) => :needed(:choose(standing))
    :too_large(_) => none
    _ if not hunt.is_endless() => {
      obstacles = @obstacles_to(planner, lead)
      if obstacles.is_empty() { none } else { :optional(obstacles) }
    }
    :no_seed => :needed(:avoid(lead.cycles.flat_map(cycle => cycle).map(id => Line.recipe(id))))
    :nothing => :needed(:avoid(lead.blend.lines()))
    :capped => none
  }
}

// What a player could ignore, though it may have kept a limited lead from paying: a rival's shop,
// or a recipe that's cheapest only in bulk. The largest recipe comes first.
fn Hunter.obstacles_to(self, planner: Planner, lead: Lead) -> List<Obstacle> {
  world = @world
  for standing in lead.blend.standings(world) {
    if rivals_of(world, standing).any(rival => not planner.ruled_out.standings.has(rival)) {
      return [:clash(standing)]
    }
  }

  own = lead.blend.runs.keys()
  inputs = own.flat_map(id => world.recipes[id].inputs.keys()).map(item => (item, Amount(1)))
  errands = schedule(world, planner.costs, inputs, planner.costs.deepest).map(batch => batch.recipe)
  Set.of(own + errands)
    .keys()
    .filter(id => @replaceable.has(id))
    .sorted_by(id => -(world.recipes[id].inputs.values().max() else 0))
    .map(id => Obstacle.recipe(id))
}

// Returns whether the lead has a route with fewer standings than this one, and records it if so.
fn Hunter.follow_with_fewer(
  edit self,
  ruled_out: RuledOut,
  route: Route,
  lead: Lead,
  brief: Brief,
) -> Bool {
  for held in fewer_standings(route) {
    if @retried_leads == @reach.most_retries(@world) { break }
    @retried_leads += 1
    fewer = RuledOut { ..ruled_out.holding_only(@world, held), limited_stock: route.limit is none }
    planner = Planner(@world, fewer, @reach.depth, uses_by_products: false)
    if @follow(planner, lead, brief) is none { return true }
  }

  false
}
