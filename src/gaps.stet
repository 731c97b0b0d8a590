// What a search couldn't see, so that a builder knows how far to trust a clean report.
import ./costs { Costs, is_clearly_less }
import ./market { Market, RuledOut, all_but_dependable, list_price, shut_to_all }
import ./search { Findings }
import ./world { ItemId, OfferId, Source, World }

pub data Gaps {
  // Recipes that would lower a cost if chains could be one deeper. A cycle that multiplies an item
  // shows up here at any depth, unless it has a route with a Repeat.
  deeper_recipes: List<Source>,
  // Items that a recipe needs, but that coins alone can't get. They're loot, or misspelled.
  unsupplied: List<ItemId>,
  // Prices that may need limited stock only for a tool or a seed. A route starts with coins alone,
  // so it buys that anew each time, but a player wouldn't.
  endless_with_tools: List<Source>,
}

pub fn find_gaps(world: World, findings: Findings, max_depth: Size) -> Gaps {
  var repeated = Set<Source>()
  for routes in [findings.endless[..], findings.limited[..]] {
    for route in routes {
      if route.turn() is not none { repeated.extend(route.sources()) }
    }
  }

  lowering = findings.still_lowering.keys().sorted().map(id => world.recipes[id].source)
  Gaps {
    deeper_recipes: lowering.filter(line => not repeated.has(line)),
    unsupplied: unsupplied(world),
    endless_with_tools: endless_with_tools(world, findings, max_depth),
  }
}

// This counts every standing, even rival ones, so it asks only about prices that limits hold back.
fn endless_with_tools(world: World, findings: Findings, max_depth: Size) -> List<Source> {
  if findings.capped.is_empty() and findings.limited.is_empty() { return [] }
  var tools = tools_of(world)
  if not tools.is_empty() {
    tools = tools.intersection(obtainable(world, items_on_sale(world, shut_to_all(world))))
      .difference(obtainable(world, items_on_sale(world, all_but_dependable(world))))
  }

  if tools.is_empty() and findings.ever_more.is_empty() { return [] }

  held_back = Set.of(findings.capped + findings.limited.flat_map(route => route.sources()))
    .difference(Set.of(findings.endless.flat_map(route => route.sources())))
  costs = Costs(
    world,
    Market(world, RuledOut { ..shut_to_all(world), limited_stock: true }),
    max_depth,
    tools: tools,
  )
  var prices = List<Source>()
  for id: OfferId, offer in world.offers {
    if offer.side != :buys or offer.limit is not none or not held_back.has(offer.source) {
      continue
    }

    // Costs alone don't show a chain that pays only through its by-products.
    is_beaten = costs.lowest(offer.item) is some(cost)
      and is_clearly_less(cost, list_price(world, id).unit_price)
    if is_beaten or findings.ever_more.has(offer.source) { prices.push(offer.source) }
  }

  prices
}

// The items that some recipe needs, and doesn't use up.
fn tools_of(world: World) -> Set<ItemId> {
  Set.of(
    world.recipes.flat_map(recipe => recipe.inputs.keys().filter(item => recipe.gain(item) >= 0))
  )
}

// What's made from a missing item isn't named as well, unless it's in or after a cycle.
fn unsupplied(world: World) -> List<ItemId> {
  inputs = Set.of(world.recipes.flat_map(recipe => recipe.inputs.keys()))
  made = Set.of(world.recipes.flat_map(recipe => recipe.yields()))
  sold = items_on_sale(world, shut_to_all(world))
  sourceless = inputs.difference(made).difference(sold)
  sourceless.union(inputs.difference(obtainable(world, sold.union(sourceless)))).keys()
}

fn items_on_sale(world: World, ruled_out: RuledOut) -> Set<ItemId> {
  var items = Set<ItemId>()
  for id: OfferId, offer in world.offers {
    if offer.side == :sells and ruled_out.allows(world, id) { items.add(offer.item) }
  }

  items
}

// These items, and all that can be made from them by a chain of any length.
fn obtainable(world: World, take start: Set<ItemId>) -> Set<ItemId> {
  var items = start
  loop {
    known = items.size
    for recipe in world.recipes {
      if recipe.inputs.all((item, _) => items.has(item)) { items.extend(recipe.yields()) }
    }

    if items.size == known { return items }
  }
}
