// What a search couldn't see, so that a builder knows how far to trust a clean report.
import ./costs { Costs, is_clearly_less }
import ./inquiry { Told, prices_beaten_by_kept }
import ./ledger { Findings }
import ./market { Market, RuledOut, all_but_dependable, list_price, shut_to_all }
import ./reach { Reach }
import ./world { ItemId, OfferId, RecipeId, Source, World }

pub data Gaps {
  // Recipes that would lower a cost if chains could be one deeper. A cycle that multiplies an item
  // shows up here at any depth, unless it has a route with a Repeat.
  deeper_recipes: List<Source>,
  // Items that a recipe needs, but that coins alone can't get. They're loot, or misspelled.
  unsupplied: List<ItemId>,
  // Prices that may need limited stock only for a tool or a seed.
  endless_with_tools: List<Source>,
}

pub fn find_gaps(world: World, findings: Findings, reach: Reach) -> Gaps {
  var repeated = Set<Source>()
  for routes in [findings.endless[..], findings.limited[..]] {
    for route in routes {
      if route.turn() is not none { repeated.extend(route.sources()) }
    }
  }

  lowering = findings.still_lowering.keys().sorted().map(id => world.recipes[id].source)
  Gaps {
    deeper_recipes: lowering.filter(line => not repeated.has(line)),
    unsupplied: unsupplied(world),
    endless_with_tools: endless_with_tools(world, findings, reach),
  }
}

fn endless_with_tools(world: World, findings: Findings, reach: Reach) -> List<Source> {
  if world.offers.all(offer => offer.limit is none) { return [] }
  looped = Set.of(findings.endless.flat_map(route => route.sources()))
  one_offs =
    Set.of(findings.capped + findings.limited.flat_map(route => route.sources())).difference(looped)

  // Costs alone don't show a chain that pays only through its by-products.
  noted =
    beaten_with_tools(world, one_offs, reach.depth).union(findings.ever_more.difference(looped))

  doubts = findings.too_large + findings.unfinished
  var lines = looped.union(noted).union(Set.of(doubts))
  for route in findings.limited {
    if route.sources().any(line => noted.has(line)) {
      lines.extend(
        route.steps.filter(step => step.action is not :trade(_, _)).flat_map(step => step.sources())
      )
    }
  }

  var told = Told {
    prices: offers_on(world, lines),
    recipes: Set(),
    one_offs: offers_on(world, one_offs),
    has_loop_or_doubt: not (looped.is_empty() and doubts.is_empty()),
  }

  for id: RecipeId, recipe in world.recipes {
    if lines.has(recipe.source) { told.recipes.add(id) }
  }

  prices = offers_on(world, noted).union(prices_beaten_by_kept(world, reach, told))
  prices.keys().sorted().map(id => world.offers[id].source)
}

fn offers_on(world: World, lines: Set<Source>) -> Set<OfferId> {
  var offers = Set<OfferId>()
  for id: OfferId, offer in world.offers {
    if lines.has(offer.source) { offers.add(id) }
  }

  offers
}

// The one-offs that a chain with a kept tool beats. This counts every standing, even rival ones.
fn beaten_with_tools(world: World, one_offs: Set<Source>, max_depth: Size) -> Set<Source> {
  var prices = Set<Source>()
  if one_offs.is_empty() { return prices }
  var tools = Set.of(world.recipes.flat_map(recipe => recipe.tools()))
  if not tools.is_empty() {
    tools = tools.intersection(obtainable(world, items_on_sale(world, shut_to_all(world))))
      .difference(obtainable(world, items_on_sale(world, all_but_dependable(world))))
  }

  if tools.is_empty() { return prices }
  costs = Costs(
    world,
    Market(world, RuledOut { ..shut_to_all(world), limited_stock: true }),
    max_depth,
    tools: tools,
  )
  for id: OfferId, offer in world.offers {
    if offer.side != :buys or offer.limit is not none or not one_offs.has(offer.source) { continue }
    cost = costs.lowest(offer.item) else continue
    if is_clearly_less(cost, list_price(world, id).unit_price) { prices.add(offer.source) }
  }

  prices
}

// What's made from a missing item isn't named as well, unless it's in or after a cycle.
fn unsupplied(world: World) -> List<ItemId> {
  inputs = Set.of(world.recipes.flat_map(recipe => recipe.inputs.keys()))
  made = Set.of(world.recipes.flat_map(recipe => recipe.yields()))
  sold = items_on_sale(world, shut_to_all(world))
  sourceless = inputs.difference(made).difference(sold)
  sourceless.union(inputs.difference(obtainable(world, sold.union(sourceless)))).keys()
}

fn items_on_sale(world: World, ruled_out: RuledOut) -> Set<ItemId> {
  var items = Set<ItemId>()
  for id: OfferId, offer in world.offers {
    if offer.side == :sells and ruled_out.allows(world, id) { items.add(offer.item) }
  }

  items
}

// These items, and all that can be made from them by a chain of any length.
fn obtainable(world: World, take start: Set<ItemId>) -> Set<ItemId> {
  var items = start
  loop {
    known = items.size
    for recipe in world.recipes {
      if recipe.inputs.all((item, _) => items.has(item)) { items.extend(recipe.yields()) }
    }

    if items.size == known { return items }
  }
}
