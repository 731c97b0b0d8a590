// Looks for the cycles that pay, once the ordinary passes have found what they can.
//
// A survey counts every standing at once. Where a lead needs rival standings, the hunt splits in
// two, as the ordinary search does, but only for the region that the lead's price is in.
part of search

import ./amount { Amount }
import ./costs { Costs }
import ./feeds { Feeds, has_cycle_for }
import ./layout { Layout, layouts_for }
import ./market { Quote }
import ./mixer { Line, guide_depth }
import ./schedule { schedule }
import ./sizing { is_much_less }
import ./standings { find_clash }
import ./survey { Brief, Lead, Survey, has_scarce_inputs }

// Earlier branches have done without each of the `kept` lines, so this one needn't.
type Hunt { ruled_out: RuledOut, brief: Brief, kept: Set<Line> = Set() }

type Attempt = found(Route, Origin) | missed(Miss)
type Miss = clash(StandingId) | capped | too_large(OfferId) | no_seed | nothing

// A lead that came to no route, and whose tax may have hidden one that would.
type Snag { sale: OfferId, fix: Fix }

type Fix =
  | choose(StandingId)
  | avoid(List<Line>)
  | detour(List<Obstacle>)  // This is for a limited cycle, so it may be given up with no doubt.

fn Search.hunt_endless(edit self, sales: [OfferId]) {
  if @regions.is_empty() { return }

  // A price that has a loop needs no other. If that goes round a cycle, though, it stands for the
  // cycle, and mustn't hide another.
  var ids = Map<Source, RecipeId>(), open = Set<OfferId>()
  for id: RecipeId, recipe in @world.recipes { ids[recipe.source] = id }
  for sale in sales {
    if @region_of(sale) is none { continue }
    if @ledger.shown_route(sale) is some(route) and route.limit is none {
      cycles = Feeds(@world, route.sources().filter_map(line => try ids.get(line))).cycles()
      if cycles.is_empty() { continue }
      @cycles.extend(cycles)
    }

    open.add(sale)
  }

  for pass in passes(@world, is_endless: true) {
    if pass.uses_by_products { continue }
    _ = @hunt(Hunt { ruled_out: pass.ruled_out, brief: Brief { open: copy open } }, @reach.effort)
  }

  @ledger.drop_routes_in_doubt()
}

// The cycles that need limited stock only for a seed or a tool come first, so that a buyer who pays
// more, but soon has enough, doesn't make one of those look like a one-off.
fn Search.hunt_limited(edit self, sales: [OfferId]) {
  if @regions.is_empty() { return }
  for trades_limited_stock in [false, true] {
    if not trades_limited_stock and not has_scarce_inputs(@world) { continue }
    for pass in passes(@world, is_endless: false) {
      if pass.uses_by_products { continue }
      open =
        Set.of(sales.filter(sale => @region_of(sale) is not none and not @ledger.has_loop(sale)))
      @detours = 0
      _ = @hunt(
        Hunt { ruled_out: pass.ruled_out, brief: Brief { open, trades_limited_stock } },
        @reach.effort,
      )
    }
  }
}

fn Search.region_of(self, sale: OfferId) -> Int? { try @regions.get(@world.offers[sale].item) }

// Follows the leads, and then branches at the first snag in each region. Returns how many branches
// around rival standings that took, which is at most `allowance`.
fn Search.hunt(edit self, hunt: Hunt, allowance: Int) -> Int {
  if hunt.brief.open.is_empty() { return 0 }
  groups = @follow_leads(hunt).group_by(snag => @region_of(snag.sale)).values()
  var spent = 0
  for index, snags in groups {
    share = (allowance - spent).ceil_div(groups.size - index)
    var local = copy hunt
    local.brief.open.retain(sale => @region_of(sale) == @region_of(snags[0].sale))
    spent += match snags[0].fix {
      :choose(standing) => @hunt_as_each_rival(local, standing, snags, share)
      :avoid(lines) => @hunt_without_each(local, lines, snags, share)
      :detour(obstacles) => @hunt_around(local, obstacles, share)
    }
  }

  spent
}

fn Search.hunt_as_each_rival(
  edit self,
  take hunt: Hunt,
  standing: StandingId,
  snags: [Snag],
  allowance: Int,
) -> Int {
  var branch = hunt, spent = 0
  for ruled_out in take @branches(branch.ruled_out, :clash(standing)) {
    if spent == allowance {
      @give_up_on(snags, branch)
      break
    }

    branch.ruled_out = ruled_out
    spent += 1 + @hunt(branch, allowance - spent - 1)
  }

  spent
}

// Any other mix does without one of these lines. A world that has a loop anyway gets no doubts.
fn Search.hunt_without_each(
  edit self,
  take hunt: Hunt,
  lines: [Line],
  snags: [Snag],
  allowance: Int,
) -> Int {
  var branch = hunt, spent = 0
  for line in lines {
    if branch.kept.has(line) { continue }
    looks_clean = not @ledger.has_any_loop()
    if not @reach.allows_detour(@world, @detours, looks_clean) {
      if looks_clean { @give_up_on(snags, branch) }
      break
    }

    @detours += 1
    branch.brief.skipped.add(line)
    spent += @hunt(branch, allowance - spent)
    _ = branch.brief.skipped.swap_remove(line)
    branch.kept.add(line)
  }

  spent
}

// Does without each obstacle in turn, until that finds a cycle.
fn Search.hunt_around(edit self, hunt: Hunt, obstacles: [Obstacle], allowance: Int) -> Int {
  var branch = copy hunt, spent = 0
  known = @cycles.size
  for obstacle in obstacles {
    if obstacle is :recipe(id) and not branch.kept.add(:recipe(id)) { continue }
    for ruled_out in take @branches(hunt.ruled_out, obstacle) {
      if not @reach.allows_detour(@world, @detours) { return spent }
      @detours += 1
      branch.ruled_out = ruled_out
      spent += @hunt(branch, allowance - spent)
    }

    if @cycles.size > known { break }
  }

  spent
}

fn Search.give_up_on(edit self, snags: [Snag], hunt: Hunt) {
  for snag in snags {
    @ledger.add_miss(snag.sale, :unfinished, of_endless_cycle: hunt.ruled_out.limited_stock)
  }
}

// Records the routes that it finds.
fn Search.follow_leads(edit self, hunt: Hunt) -> List<Snag> {
  world = @world
  planner = Planner(world, hunt.ruled_out, @reach.depth, uses_by_products: false)
  guide = Costs(world, planner.market, guide_depth)
  survey = Survey(world, planner.market, guide, hunt.brief, @cycles)
  var snags = List<Snag>()
  if survey.leads.any(lead => not lead.cycles.is_empty()) {
    // The cheapest way to get a seed would be to go round its cycle, outside the Repeat.
    ruled_out = RuledOut { ..hunt.ruled_out, recipes: survey.returns.union(hunt.ruled_out.recipes) }
    direct = Planner(world, ruled_out, @reach.depth, uses_by_products: false)
    for lead in survey.leads {
      if lead.cycles.is_empty() or lead.has_help { continue }
      if @follow(direct, lead, hunt.brief) is none { continue }
      miss = @follow(planner, lead, hunt.brief) else continue
      if @snag_in(planner, lead, miss, hunt) is some(snag) { snags.push(snag) }
    }

    // Another cycle's salvage may be the only source of a supply.
    for lead in survey.leads {
      if not lead.has_help or lead.cycles.any(cycle => @cycles.has(cycle)) { continue }
      if @follow(direct, lead, hunt.brief) is not none { _ = @follow(planner, lead, hunt.brief) }
    }
  }

  // A loop without a cycle matters only if nobody's told of it, and a cycle could beat its price.
  unreported = survey.leads.filter(lead => lead.cycles.is_empty() and not @accounts_for(lead, hunt))
  goods = Set.of(unreported.map(lead => world.offers[lead.sale].item))
  if not goods.is_empty() and has_cycle_for(world, goods) {
    snags.extend(unreported.filter_map(lead => @snag_in(planner, lead, :nothing, hunt)))
  }

  // Where bargains make for very many leads, each survey is slow, and a detour meets just the next.
  var leads = Map<Int?, Int>()
  for lead in survey.leads { leads.increment(@region_of(lead.sale)) }
  snags.retain(snag => {
    snag.fix is not :detour(_) or leads[@region_of(snag.sale)] * world.line_count() <= detour_lines
  })

  snags.sorted_by(snag => snag.fix is :detour(_))
}

// A limited route may be to the same price, but it isn't the lead's if nobody can follow that.
fn Search.accounts_for(self, lead: Lead, hunt: Hunt) -> Bool {
  if @ledger.is_told_of(lead.sale) { return true }
  not hunt.ruled_out.limited_stock
    and @ledger.has_route(lead.sale)
    and find_clash(@world, lead.blend.standings(@world)) is none
}

// Records the lead's route, or returns why it has none.
fn Search.follow(edit self, planner: Planner, lead: Lead, brief: Brief) -> Miss? {
  proved require planner.is_for(@world)

  layouts = layouts_for(@world, planner.market, planner.costs, lead, @reach.depth)
  found = first_route(planner, layouts, brief)

  // A route that trades limited stock is judged by its total, and not by its stake.
  if not brief.trades_limited_stock and lead.trimmed(@world) is some(lean) {
    lean_layouts = layouts_for(@world, planner.market, planner.costs, lean, @reach.depth)
    if first_route(planner, lean_layouts, brief) is :found(route, origin) {
      if not (found is :found(larger, _) and not is_much_less(route.stake, larger.stake)) {
        @keep_repeat(planner, lean, brief, route, origin)
        return none
      }
    }
  }

  match found {
    :found(route, origin) => @keep_repeat(planner, lead, brief, route, origin)
    :missed(miss) => return miss
  }

  none
}

fn Search.keep_repeat(
  edit self,
  planner: Planner,
  lead: Lead,
  brief: Brief,
  route: Route,
  origin: Origin,
) {
  proved require planner.is_for(@world), is_route_in(@world, route)

  if @follow_with_fewer(planner.ruled_out, route, lead, brief) { return }
  @cycles.extend(lead.cycles)
  @ledger.add_repeat(@world, route, origin)
}

fn first_route(planner: Planner, layouts: [Layout], brief: Brief) -> Attempt {
  claim if result is :found(route, origin) { planner.vouches_for(:found(route, origin)) }

  var miss: Miss = if layouts.is_empty() { :no_seed } else { :nothing }
  for layout in layouts {
    for sale in sales_for(planner, layout, brief) {
      match planner.plan_repeat(layout, sale) {
        :found(route, origin) => return :found(route, origin)
        :clash(standing) => return :missed(:clash(standing))
        :capped(_) => miss = :capped
        :too_large(price) => miss = :too_large(price)
        :nothing => {}
      }
    }
  }

  :missed(miss)
}

// The best open price for each of the goods, with the one that brings in most first. One that
// another buyer beats comes last, since all of its item would go to it.
fn sales_for(planner: Planner, layout: Layout, brief: Brief) -> List<Quote> {
  sales = layout.goods.filter_map((item, count) => {
    buyers = planner.market.buyers[item].filter(quote => brief.allows(quote) and quote.price > 0)
    at = try buyers.find_where(quote => brief.open.has(quote.offer))
    (buyers[at], (at > 0, -buyers[at].unit_price * count.roughly()))
  })

  sales.sorted_by(((_, rank)) => rank).map(((quote, _)) => quote)
}

// There's none if the miss is told of instead, or if there's no way around it.
fn Search.snag_in(edit self, planner: Planner, lead: Lead, miss: Miss, hunt: Hunt) -> Snag? {
  (sale, is_endless) = (lead.sale, hunt.ruled_out.limited_stock)
  if find_clash(@world, lead.blend.standings(@world)) is some(standing) {
    is_needed = is_endless or not lead.cycles.is_empty()
    return Snag {
      sale,
      fix: if is_needed { :choose(standing) } else { :detour([:clash(standing)]) },
    }
  }

  match miss {
    :clash(standing) => return Snag { sale, fix: :choose(standing) }
    :too_large(price) => {
      // With no limits, the survey has shown that the lead's own price is beaten.
      doubted = if is_endless { sale } else { price }
      @ledger.add_miss(doubted, :too_large, of_endless_cycle: is_endless)
      return none
    }
    :no_seed if is_endless => return Snag {
      sale,
      fix: :avoid(lead.cycles.flat_map(cycle => cycle).map(id => Line.recipe(id))),
    }
    :nothing if is_endless => return Snag { sale, fix: :avoid(lead.blend.lines()) }
    :capped => @ledger.add_miss(sale, :capped)
    :no_seed | :nothing => {}
  }

  obstacles = @obstacles_to(planner, lead)
  if is_endless or obstacles.is_empty() { none } else { Snag { sale, fix: :detour(obstacles) } }
}

// What a player could ignore, though it may have kept a limited lead from paying: a rival's shop,
// or a recipe that's cheapest only in bulk. The largest recipe comes first.
fn Search.obstacles_to(self, planner: Planner, lead: Lead) -> List<Obstacle> {
  world = @world
  for standing in lead.blend.standings(world) {
    if rivals_of(world, standing).any(rival => not planner.ruled_out.standings.has(rival)) {
      return [:clash(standing)]
    }
  }

  own = lead.blend.runs.keys()
  inputs = own.flat_map(id => world.recipes[id].inputs.keys()).map(item => (item, Amount(1)))
  errands = schedule(world, planner.costs, inputs, planner.costs.deepest).map(batch => batch.recipe)
  Set.of(own + errands)
    .keys()
    .filter(id => @replaceable.has(id))
    .sorted_by(id => -(world.recipes[id].inputs.values().max() else 0))
    .map(id => Obstacle.recipe(id))
}
