// Compares an item's costs with what a vendor pays, and turns a gap into a route in whole items.
import ./amount { Amount }
import ./bag { SoldOut }
import ./costs { Costs, is_clearly_less }
import ./discounts { IndexedWorld }
import ./draft { Draft, OutOfStock }
import ./exact { TooLarge }
import ./layout { Layout }
import ./market { Market, Quote, RuledOut, list_price }
import ./outlets { Outlets }
import ./route { Refusal, Route, check_route, is_route_in }
import ./script { Approach, Course, Origin, Script }
import ./sizing { Setback, fewest_turns, sizes_tried_in_turn, smaller_size }
import ./standings { rivals_of }
import ./steps { Move }
import ./uncounted { loses_in_bulk, lots_to_outgrow, uncounted_draft, uncounted_turns }
import ./world { Count, ItemId, OfferId, RecipeId, StandingId, World }

// Something that's in a route's way, so that it's worth looking again without it.
pub type Obstacle =
  | clash(StandingId)  // The route needs this standing and a rival of it.
  | offer(OfferId)     // The vendor trades too few, or sells more at once than can be sold on.
  | recipe(RecipeId)   // A run takes more than is in stock, or makes more than can be sold on.

// The branches that do without it. Those for a clash cover every character between them.
pub fn Obstacle.branches(self, world: World, ruled_out: RuledOut) -> List<RuledOut> {
  match self {
    :clash(standing) => [
      ruled_out.with_standings(rivals_of(world, standing)),
      ruled_out.with_standings([standing]),
    ]
    :offer(offer) => [ruled_out.with_offer(offer)]
    :recipe(recipe) => [ruled_out.with_recipe(recipe)]
  }
}

pub type Outcome =
  | found(Route, Origin)
  | clash(StandingId)
  | capped(List<Obstacle>)  // There's a gap, but limits keep the route too small to pay.
  | nothing
  // A draft has beaten this price, within every limit, but its amounts don't fit in an Int.
  | too_large(OfferId)

pub type Planner {
  world: read World,
  pub readonly indexed: IndexedWorld,
  pub readonly ruled_out: RuledOut,
  pub readonly market: Market,
  pub readonly costs: Costs,
  by_products: ByProducts?,
}

// Some routes pay only if all of a recipe's outputs are put to use.
type ByProducts { outlets: Outlets, costs_less_resale: Costs, shared_costs: Costs }

pub fn Planner.new(
  world: World,
  ruled_out: RuledOut,
  max_depth: Size,
  uses_by_products: Bool,
) -> Planner {
  market = Market(world, ruled_out)
  costs = Costs(world, market, max_depth)
  by_products = if uses_by_products { ByProducts(world, market, costs, max_depth) } else { none }

  Planner { world, indexed: IndexedWorld(world), ruled_out, market, costs, by_products }
}

fn ByProducts.new(world: World, market: Market, costs: Costs, max_depth: Size) -> ByProducts {
  outlets = Outlets(world, market, costs, max_depth)

  // An item that fetches more than it costs is a loop of its own. Counting that profit here would
  // report it again for everything that has the item as a by-product.
  var resale = SideTable<ItemId, F64>.filled(world.items, 0.0)
  var lowest = SideTable<ItemId, F64>.filled(world.items, 0.0)
  for item: ItemId, _ in world.items {
    lowest[item] = costs.lowest(item) else continue
    resale[item] = min(outlets.worth(item, max_depth), lowest[item])
  }

  ByProducts {
    outlets,
    costs_less_resale: Costs(world, market, max_depth, :less_resale(resale)),
    shared_costs: Costs(world, market, max_depth, :by_value(lowest)),
  }
}

pub spec fn Planner.is_for(self, world: World) -> Bool { identical(@indexed.world, world) }

pub spec fn Planner.vouches_for(self, outcome: Outcome) -> Bool {
  if outcome is :found(route, _) { is_route_in(@indexed.world, route) }
}

// Looks for a route that ends with a sale under this offer, by the simplest approach that works.
pub fn Planner.plan(self, sale: OfferId) -> Outcome {
  claim @vouches_for(result)

  offer = @world.offers[sale]
  quote = list_price(@world, sale)
  var outcome = @cheapest_route(quote, Approach { costs: @costs, is_hopeful: false })
  for approach in @further_approaches() {
    if outcome is :found(_, _) | :clash(_) { break }
    if approach.costs.lowest(offer.item) == @costs.lowest(offer.item) { continue }
    further = @cheapest_route(quote, approach)
    if further is :found(_, _) | :clash(_) or outcome is :nothing { outcome = further }
  }

  outcome
}

// Looks for the fewest turns with which a cycle pays, with a sale under this quote.
pub fn Planner.plan_repeat(self, layout: Layout, sale: Quote) -> Outcome {
  claim @vouches_for(result)

  script = @script(sale, :repeat(layout))
  {
    var chain = script.chain(@world.all_standings())
    turns = fewest_turns(edit chain)
    chain.play(turns)
    @checked(chain.moves(), Origin { script, scale: turns })
  } catch e {
    match e {
      Setback(:limits) => :capped([])
      Setback(:out_of_reach) => :nothing
      Setback(:too_large) | TooLarge(_) => uncounted_turns(script, @ruled_out.limited_stock)
      SoldOut(_) => panic("these turns have been played already")
    }
  }
}

pub fn Planner.still_lowering(self) -> List<RecipeId> {
  @costs.still_lowering + @further_approaches().flat_map(approach => approach.costs.still_lowering)
}

fn Planner.script(self, sale: Quote, course: Course) -> Script {
  Script { world: @world, market: @market, costs: @costs, sale, course }
}

fn Planner.further_approaches(self) -> List<Approach> {
  extra = @by_products else return []
  [
    Approach { costs: extra.costs_less_resale },
    Approach { costs: extra.costs_less_resale, outlets: extra.outlets },
    Approach { costs: extra.shared_costs },
    Approach { costs: extra.shared_costs, outlets: extra.outlets },
  ]
}

// Of routes that use the same lines, as when a cycle is repeated, this takes the shortest.
fn Planner.cheapest_route(self, sale: Quote, approach: Approach) -> Outcome {
  claim @vouches_for(result)

  var outcome = Outcome.nothing
  for way in reverse approach.costs.ways[@world.offers[sale.offer].item] {
    if not is_clearly_less(way.cost, sale.unit_price) { break }
    script = @script(sale, :chain(approach, way.depth))

    // Most hopeful gaps aren't real, and one try in bulk shows that sooner than a try at each size.
    if approach.is_hopeful and loses_in_bulk(script) { continue }
    shorter = @smallest_route(script)
    if outcome is :found(longer, _) {
      if not (shorter is :found(route, _) and route.sources() == longer.sources()) { break }
    }

    if shorter is :clash(_) { return shorter }
    if shorter is :found(_, _) or outcome is :nothing { outcome = shorter }
  }

  outcome
}

// Whole lots leave waste, which a large enough route outgrows. So this tries ever larger ones. If
// it overshoots a vendor's stock, it halves its way back to the largest that fits.
fn Planner.smallest_route(self, script: Script) -> Outcome {
  claim @vouches_for(result)

  sale = script.sale
  var reached = 0, most = sale.max_lots else Int.max_value()
  var setback = Outcome.nothing, waste = List<Obstacle>()
  while reached < most {
    room = most - reached
    growth = if reached < sizes_tried_in_turn { 1 } else { reached / 2 }
    lots = reached + if setback is :nothing { min(growth, room) } else { room.ceil_div(2) }
    var draft = Draft(@world, @market)
    outcome = @route_of_size(edit draft, script, Amount(lots))
    match outcome {
      :nothing => {
        reached = lots
        waste = @waste_in(draft, sale)
      }
      :capped(_) => {
        setback = outcome
        most = lots - 1
      }
      :found(_, _) | :clash(_) | :too_large(_) => return outcome
    }
  }

  if setback is :capped(causes) { return :capped(Set.of(waste + causes).keys()) }

  // No size that fits in an Int pays, but a larger one may.
  lots = lots_to_outgrow(script.without_limits(Amount(1)))
  var draft = Draft(@world, @market)
  @route_of_size(edit draft, script, lots)
}

fn obstacles(recipe: RecipeId?, offers: [OfferId]) -> List<Obstacle> {
  var list = List<Obstacle>()
  if recipe is some(id) { list.push(:recipe(id)) }
  list + offers.map(id => Obstacle.offer(id))
}

// If a limit keeps a route from outgrowing its waste, it may pay without its worst batch or its
// worst purchase, or without the worst purchase that comes in a smaller lot.
fn Planner.waste_in(self, draft: Draft, sale: Quote) -> List<Obstacle> {
  purchases = draft.wasteful_purchases(sale.offer)
  avoidable = purchases.filter(id => @has_smaller_lot(id))
  obstacles(
    draft.most_wasteful_recipe(sale.offer, @costs),
    Set.of(purchases.first_items(1)).union(Set.of(avoidable.first_items(1))).keys(),
  )
}

fn Planner.has_smaller_lot(self, purchase: OfferId) -> Bool {
  offer = @world.offers[purchase]
  @market.sellers[offer.item].any(quote => @world.offers[quote.offer].lot_size < offer.lot_size)
}

// Tries the route that sells `lots` lots.
fn Planner.route_of_size(self, edit draft: Draft, script: Script, lots: Amount) -> Outcome {
  from script, self
  claim @vouches_for(result)

  sale = script.sale
  script.play(edit draft, lots) catch OutOfStock(short) {
    offer = short.offer else panic("a schedule makes what nobody sells")
    return :capped(obstacles(short.recipe, [offer]))
  }

  if draft.pays() {
    {
      origin = Origin { script, scale: lots.to_int() }
      return @checked(draft.moves(), origin)
    } catch TooLarge(_) {
      // A size that was passed over may pay too, and be small enough to count.
      fewer = smaller_size(lots, draft.counts(), size => script.pays_at(size))
      if fewer == lots { return uncounted_draft(script, draft) }
      var smaller = Draft(@world, @market)
      return @route_of_size(edit smaller, script, fewer)
    }
  }

  // If a limit keeps the route from growing, a dearer vendor may still do better.
  if draft.sold_out is some(purchase) { return :capped([:offer(purchase)]) }
  if sale.max_lots is some(most) and lots == Amount(most) { return :capped(@waste_in(draft, sale)) }
  :nothing
}

fn Planner.checked(self, take moves: List<Move>, take origin: Origin) -> Outcome {
  claim if succeeds { @vouches_for(result) }

  route = check_route(@indexed, moves) catch Refusal(reason) {
    :clash(standing) = reason else panic("a draft was refused: {reason}")
    return :clash(standing)
  }

  :found(route, origin)
}
