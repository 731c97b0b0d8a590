// Looks for the cycles that pay, once the ordinary passes have found what they can.
//
// A survey counts every discount at once. Where a lead needs rival standings, the hunt splits in
// two, as the ordinary search does, but only for the region that the lead's price is in.
part of search

import ./exact { TooLarge }
import ./feeds { Feeds }
import ./layout { Layout, layouts_for }
import ./market { Quote }
import ./planner { Outcome }
import ./standings { find_clash }
import ./survey { Brief, Lead, Survey }

type Hunt { ruled_out: RuledOut, brief: Brief }

// A lead that came to no route, and whose tax may have hidden one that would.
type Snag { sale: OfferId, clash: StandingId }

fn Search.hunt_endless(edit self, sales: [OfferId]) {
  if @regions.is_empty() { return }

  // A price that has a loop needs no other. If that goes round a cycle, though, it stands for the
  // cycle, and mustn't hide another.
  var ids = Map<Source, RecipeId>(), open = Set<OfferId>()
  for id: RecipeId, recipe in @world.recipes { ids[recipe.source] = id }
  for sale in sales {
    if @region_of(sale) is none { continue }
    if @routes.get(sale) is some(route) {
      cycles = Feeds(@world, route.sources().filter_map(line => try ids.get(line))).cycles()
      if cycles.is_empty() { continue }
      @cycles.extend(cycles)
    }

    open.add(sale)
  }

  for pass in passes(@world, is_endless: true) {
    if pass.uses_by_products { continue }
    _ = @hunt(Hunt { ruled_out: pass.ruled_out, brief: Brief { open: copy open } }, @reach.effort)
  }
}

fn Search.region_of(self, sale: OfferId) -> Int? { try @regions.get(@world.offers[sale].item) }

// Follows the leads, and then branches at the first snag in each region. Returns how many branches
// that took, which is at most `allowance`.
fn Search.hunt(edit self, hunt: Hunt, allowance: Int) -> Int {
  if hunt.brief.open.is_empty() { return 0 }
  groups = @follow_leads(hunt).group_by(snag => @region_of(snag.sale)).values()
  var spent = 0
  for index, snags in groups {
    until = spent + (allowance - spent).ceil_div(groups.size - index)
    region = @region_of(snags[0].sale)
    brief = Brief {
      ..copy hunt.brief,
      open: hunt.brief.open.filter(sale => @region_of(sale) == region),
    }

    for ruled_out in @branches(hunt.ruled_out, :clash(snags[0].clash)) {
      if spent == until {
        @unfinished.extend(snags.map(snag => snag.sale))
        break
      }

      spent += 1 + @hunt(Hunt { ruled_out, brief: copy brief }, until - spent - 1)
    }
  }

  spent
}

// Records the routes that it finds.
fn Search.follow_leads(edit self, hunt: Hunt) -> List<Snag> {
  world = @world
  planner = Planner(world, hunt.ruled_out, @reach.depth, uses_by_products: false)
  survey = Survey(world, planner.market, planner.costs, hunt.brief, @cycles)
  var snags = List<Snag>()
  if survey.leads.any(lead => not lead.cycles.is_empty()) {
    // The cheapest way to get a seed would be to go round its cycle, outside the Repeat.
    ruled_out = RuledOut { ..hunt.ruled_out, recipes: survey.returns }
    direct = Planner(world, ruled_out, @reach.depth, uses_by_products: false)
    for lead in survey.leads {
      if lead.cycles.is_empty() { continue }
      if @follow(direct, lead, hunt.brief) is not none
          and @follow(planner, lead, hunt.brief) is some(outcome) {
        if @snag_in(lead, outcome) is some(snag) { snags.push(snag) }
      }
    }
  }

  for lead in survey.leads {
    is_told = @routes.has(lead.sale) or @too_large.has(lead.sale) or @unfinished.has(lead.sale)
    if not lead.cycles.is_empty() or is_told { continue }
    if @snag_in(lead, :nothing) is some(snag) { snags.push(snag) }
  }

  snags
}

// Records the lead's route, or returns why it has none.
fn Search.follow(edit self, planner: Planner, lead: Lead, brief: Brief) -> Outcome? {
  proved require planner.is_for(@world)

  var outcome = Outcome.nothing
  layouts = layouts_for(
    @world, planner.market, planner.costs, lead, @reach.depth,
  ) catch TooLarge(_) {
    return :too_large
  }

  for layout in layouts {
    sale = best_sale(planner, layout, brief) else continue
    outcome = planner.plan_repeat(layout, sale)
    if outcome is :clash(_) { break }
    :found(route, _) = outcome else continue
    @cycles.extend(lead.cycles)
    if @routes.has(sale.offer) { @further_loops.push(route) } else { @routes[sale.offer] = route }
    return none
  }

  outcome
}

// The open price at which the goods bring in most.
fn best_sale(planner: Planner, layout: Layout, brief: Brief) -> Quote? {
  sales = layout.goods.filter_map((item, count) => {
    buyer = try planner.market.buyers[item].first_where(
      quote => brief.open.has(quote.offer) and brief.allows(quote) and quote.price > 0
    )
    (buyer, buyer.unit_price * count.roughly())
  })

  (try sales.max_by(((_, takings)) => takings)).0
}

fn Search.snag_in(edit self, lead: Lead, outcome: Outcome) -> Snag? {
  if outcome is :clash(standing) { return Snag { sale: lead.sale, clash: standing } }
  if find_clash(@world, lead.standings) is some(clash) { return Snag { sale: lead.sale, clash } }
  if outcome is :too_large { @too_large.add(lead.sale) }
  none
}
