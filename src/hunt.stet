// Looks for the cycles that pay, once the ordinary passes have found what they can.
//
// A survey counts every standing at once. Where a lead needs rival standings, the hunt splits in
// two, as the ordinary search does, but only for the region that the lead's price is in.
part leads

import ./detours { Fix }
import ./feeds { Feeds, all_feeds }
import ./ledger { Ledger }
import ./market { RuledOut, outsider_and_insider }
import ./mixer { Line }
import ./planner { Obstacle }
import ./reach { Reach }
import ./survey { Brief, has_scarce_inputs }
import ./world { ItemId, OfferId, RecipeId, Source, StandingId, World }

pub type Hunter {
  world: read World,
  reach: Reach,
  replaceable: read Set<RecipeId>,  // The recipes that it's worth a detour to do without.
  regions: Map<ItemId, Int>,
  pub readonly ledger: Ledger,
  cycles: List<List<RecipeId>> = [],  // Those that have a route.
  detours: Int = 0,
  retried_leads: Int = 0,
}
  claim @ledger.is_for(@world)

pub fn Hunter.new(
  world: World,
  reach: Reach,
  replaceable: Set<RecipeId>,
  take ledger: Ledger,
) -> Hunter {
  proved require ledger.is_for(world)

  Hunter { world, reach, replaceable, regions: all_feeds(world).regions(), ledger }
}

type Hunt { ruled_out: RuledOut, brief: Brief }

fn Hunt.is_endless(self) -> Bool { @ruled_out.limited_stock }

// A lead that came to no route, and whose tax may have hidden one that would.
type Snag { sale: OfferId, remedy: Remedy }

type Remedy =
  | needed(Fix)               // Giving up on this may put the price in doubt.
  | optional(List<Obstacle>)  // This is for a limited cycle, so it may be given up with no doubt.

pub fn Hunter.hunt_endless(edit self, sales: [OfferId]) {
  if @regions.is_empty() { return }

  // A price that has a loop needs no other. If that goes round a cycle, though, it stands for the
  // cycle, and mustn't hide another.
  var ids = Map<Source, RecipeId>(), open = Set<OfferId>()
  for id: RecipeId, recipe in @world.recipes { ids[recipe.source] = id }
  for sale in sales {
    if @region_of(sale) is none { continue }
    if @ledger.shown_route(sale) is some(route) and route.limit is none {
      cycles = Feeds(@world, route.sources().filter_map(line => try ids.get(line))).cycles()
      if cycles.is_empty() { continue }
      @cycles.extend(cycles)
    }

    open.add(sale)
  }

  for ruled_out in outsider_and_insider(@world, limited_stock: true) {
    _ = @hunt(Hunt { ruled_out, brief: Brief { open: copy open } }, @reach.effort)
  }

  @ledger.drop_routes_in_doubt()
}

// The cycles that need limited stock only for a seed or a tool come first, so that a buyer who pays
// more, but soon has enough, doesn't make one of those look like a one-off.
pub fn Hunter.hunt_limited(edit self, sales: [OfferId]) {
  if @regions.is_empty() { return }
  prices = sales.filter(sale => @region_of(sale) is not none and not @ledger.may_be_endless(sale))
  for trades_limited_stock in [false, true] {
    if not trades_limited_stock and not has_scarce_inputs(@world) { continue }
    for ruled_out in outsider_and_insider(@world, limited_stock: false) {
      open = Set.of(prices.filter(sale => not @ledger.has_loop(sale)))
      @detours = 0
      _ = @hunt(Hunt { ruled_out, brief: Brief { open, trades_limited_stock } }, @reach.effort)
    }
  }
}

fn Hunter.region_of(self, sale: OfferId) -> Int? { try @regions.get(@world.offers[sale].item) }

// Follows the leads, and then branches at the first snag in each region. Returns how many branches
// around rival standings that took, which is at most `allowance`.
fn Hunter.hunt(edit self, hunt: Hunt, allowance: Int) -> Int {
  if hunt.brief.open.is_empty() { return 0 }
  groups = @survey_and_follow(hunt).group_by(snag => @region_of(snag.sale)).values()
  var spent = 0
  for index, snags in groups {
    share = (allowance - spent).ceil_div(groups.size - index)
    var local = copy hunt
    local.brief.open.retain(sale => @region_of(sale) == @region_of(snags[0].sale))
    spent += match snags[0].remedy {
      :needed(:choose(standing)) => @hunt_as_each_rival(local, standing, snags, share)
      :needed(:avoid(lines)) => @hunt_without_each(local, lines, snags, share)
      :optional(obstacles) => @hunt_around(local, obstacles, share)
    }
  }

  spent
}

fn Hunter.hunt_as_each_rival(
  edit self,
  take hunt: Hunt,
  standing: StandingId,
  snags: [Snag],
  allowance: Int,
) -> Int {
  var branch = hunt, spent = 0
  for ruled_out in take Obstacle.clash(standing).branches(@world, branch.ruled_out) {
    if spent == allowance {
      @give_up_on(snags, branch)
      break
    }

    branch.ruled_out = ruled_out
    spent += 1 + @hunt(branch, allowance - spent - 1)
  }

  spent
}

// Takes a detour around each line. A world that has a loop anyway gets no doubts.
fn Hunter.hunt_without_each(
  edit self,
  take hunt: Hunt,
  lines: [Line],
  snags: [Snag],
  allowance: Int,
) -> Int {
  var branch = hunt, spent = 0
  for line in lines {
    if not branch.brief.detour.skip(line) { continue }
    looks_clean = not @ledger.has_any_loop()
    if not @reach.allows_detour(@world, @detours, looks_clean) {
      if looks_clean { @give_up_on(snags, branch) }
      break
    }

    @detours += 1
    spent += @hunt(branch, allowance - spent)
    branch.brief.detour.spare(line)
  }

  spent
}

// Does without each obstacle in turn, until that finds a cycle.
fn Hunter.hunt_around(edit self, hunt: Hunt, obstacles: [Obstacle], allowance: Int) -> Int {
  var branch = copy hunt, spent = 0
  known = @cycles.size
  for obstacle in obstacles {
    if obstacle is :recipe(id) and not branch.brief.detour.spared.add(:recipe(id)) { continue }
    for ruled_out in take obstacle.branches(@world, hunt.ruled_out) {
      if not @reach.allows_detour(@world, @detours) { return spent }
      @detours += 1
      branch.ruled_out = ruled_out
      spent += @hunt(branch, allowance - spent)
    }

    if @cycles.size > known { break }
  }

  spent
}

fn Hunter.give_up_on(edit self, snags: [Snag], hunt: Hunt) {
  for snag in snags {
    @ledger.add_miss(snag.sale, :unfinished, of_endless_cycle: hunt.is_endless())
  }
}
