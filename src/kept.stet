// The note on the prices that a tool or a seed from limited stock may beat without end. A route
// starts with coins alone, so it buys that anew each time, but a player would keep it.
//
// The note has three sources, since each sees something that the others don't:
//
// 1. The search's own routes, where ever larger batches earn ever more. Each list that's left small
//    has to be explained, even if it pays by its by-products or a Repeat. But that takes a list,
//    and the one that's found may use up limited stock where another wouldn't.
// 2. Costs, for a player who already has the tools. These need no list and no budget, and so name
//    every one-off that a plain chain beats. But they don't see by-products or a cycle's seed.
// 3. The mixes in inquiry.stet. These see all of that, even at a price that the report doesn't
//    mention. But they're slow and have a budget, so they come last, and look only for what the
//    report doesn't yet tell of.
import ./costs { Costs, is_clearly_less }
import ./inquiry { Told, prices_beaten_by_mixes }
import ./ledger { Findings }
import ./market { Market, RuledOut, all_but_dependable, list_price, shut_to_all }
import ./reach { Reach }
import ./route { Route }
import ./supply { items_on_sale, obtainable }
import ./world { OfferId, RecipeId, Source, World }

// A price that's in an endless loop needs no note.
pub fn prices_beaten_by_kept(world: World, findings: Findings, reach: Reach) -> List<OfferId> {
  if world.offers.all(offer => offer.limit is none) { return [] }
  looped = Set.of(findings.endless.flat_map(route => findings.offers.traded_in(route)))
  in_limited_routes = findings.limited.flat_map(route => findings.offers.traded_in(route))
  one_offs = Set.of(findings.capped + in_limited_routes).difference(looped)

  by_routes = findings.ever_more.difference(looped)
  by_costs = prices_beaten_with_tools(world, one_offs, reach.depth)
  noted = by_routes.union(by_costs)

  doubts = findings.too_large + findings.unfinished
  told = Told {
    prices: looped.union(noted).union(Set.of(doubts)),
    recipes: recipes_told_of(world, findings, noted),
    one_offs,
    has_loop_or_doubt: not (looped.is_empty() and doubts.is_empty()),
  }

  noted.union(prices_beaten_by_mixes(world, reach, told)).keys().sorted()
}

// The one-offs that a chain with a kept tool beats. This counts every standing, even rival ones.
fn prices_beaten_with_tools(world: World, one_offs: Set<OfferId>, max_depth: Size) -> Set<OfferId> {
  if one_offs.is_empty() { return Set() }
  var tools = Set.of(world.recipes.flat_map(recipe => recipe.tools()))
  if not tools.is_empty() {
    tools = tools.intersection(obtainable(world, items_on_sale(world, shut_to_all(world))))
      .difference(obtainable(world, items_on_sale(world, all_but_dependable(world))))
  }

  if tools.is_empty() { return Set() }
  market = Market(world, RuledOut { ..shut_to_all(world), limited_stock: true })
  costs = Costs(world, market, max_depth, tools: tools)
  one_offs.filter(id => {
    offer = world.offers[id]
    offer.side == :buys
      and offer.limit is none
      and costs.lowest(offer.item) is some(cost)
      and is_clearly_less(cost, list_price(world, id).unit_price)
  })
}

// The recipes of each loop, and of each limited route that sells at a noted price.
fn recipes_told_of(world: World, findings: Findings, noted: Set<OfferId>) -> Set<RecipeId> {
  var lines = Set<Source>(), recipes = Set<RecipeId>()
  for route in findings.endless { lines.extend(recipe_lines(route)) }
  for route in findings.limited {
    if findings.offers.traded_in(route).any(id => noted.has(id)) {
      lines.extend(recipe_lines(route))
    }
  }

  for id: RecipeId, recipe in world.recipes {
    if lines.has(recipe.source) { recipes.add(id) }
  }

  recipes
}

fn recipe_lines(route: Route) -> List<Source> {
  route.steps.flat_map(step => if step.action is :trade(_, _) { [] } else { step.sources() })
}
