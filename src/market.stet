// The prices that a player can get, with the best first, and the recipes that they may use.
import ./standings { find_clash }
import ./world { Coins, Count, DiscountId, ItemId, OfferId, RecipeId, StandingId, World }

// What one branch of the search does without. The standings that remain may still clash.
pub data RuledOut {
  standings: Set<StandingId> = Set(),
  offers: Set<OfferId> = Set(),
  recipes: Set<RecipeId> = Set(),
  limited_stock: Bool = false,
}

pub fn RuledOut.with_standings(self, more: [StandingId]) -> RuledOut {
  RuledOut { ..self, standings: @standings.union(Set.of(more)) }
}

// For a character who holds just these standings.
pub fn RuledOut.holding_only(self, world: World, held: [StandingId]) -> RuledOut {
  @with_standings(world.all_standings().filter(standing => not held.has(standing)))
}

pub fn RuledOut.with_offer(self, offer: OfferId) -> RuledOut {
  RuledOut { ..self, offers: @offers.union(Set.of([offer])) }
}

pub fn RuledOut.with_recipe(self, recipe: RecipeId) -> RuledOut {
  RuledOut { ..self, recipes: @recipes.union(Set.of([recipe])) }
}

pub fn RuledOut.allows(self, world: World, id: OfferId) -> Bool {
  if @offers.has(id) { return false }
  offer = world.offers[id]
  if offer.requirement is some(required) and required.standings.any(each => @standings.has(each)) {
    return false
  }

  lots = offer.max_lots() else return true
  lots > 0 and not @limited_stock
}

// Leaves all but the offers of vendors who require rival standings, whom nobody can trade with.
pub fn shut_to_all(world: World) -> RuledOut {
  var offers = Set<OfferId>()
  for id: OfferId, offer in world.offers {
    required = offer.requirement else continue
    if required.standings.size > 1 and find_clash(world, required.standings) is not none {
      offers.add(id)
    }
  }

  RuledOut { offers }
}

// What a search does without, in turn, so that a route needs no standing if it can do without. The
// first is for an outsider, who holds none. The second, if standings matter, has them all at once.
pub fn outsider_and_insider(world: World, limited_stock: Bool) -> List<RuledOut> {
  insider = RuledOut { ..shut_to_all(world), limited_stock }
  outsider = insider.holding_only(world, [])
  if world.discounts.is_empty() and not world.has_requirements() { return [outsider] }
  [outsider, insider]
}

// Leaves the offers that no character runs out of, or is barred from by a rival standing.
pub fn all_but_dependable(world: World) -> RuledOut {
  RuledOut {
    standings: Set.of(world.exclusive_groups.flat_map(group => group)),
    limited_stock: true,
  }
}

// `price` is for a whole lot, and `unit_price` for one item.
pub data Quote {
  offer: OfferId,
  discount: DiscountId?,
  price: Coins,
  unit_price: F64,
  lot_size: Count,
  max_lots: Int?,
}

pub type Market {
  pub readonly sellers: SideTable<ItemId, List<Quote>>,
  pub readonly buyers: SideTable<ItemId, List<Quote>>,
  pub readonly recipes: List<RecipeId>,
  discounts: Map<Text, List<DiscountId>>,  // By vendor.
}

pub fn Market.new(world: World, ruled_out: RuledOut) -> Market {
  discounts = discounts_by_vendor(world, ruled_out)
  var sellers = SideTable<ItemId, List<Quote>>.filled(world.items, [])
  var buyers = SideTable<ItemId, List<Quote>>.filled(world.items, [])
  for id: OfferId, offer in world.offers {
    if not ruled_out.allows(world, id) { continue }
    match offer.side {
      :sells => sellers[offer.item].push(match discounts.get(offer.vendor) {
        some(choices) => lowest_price(world, id, choices)
        none => list_price(world, id)
      })
      :buys => buyers[offer.item].push(list_price(world, id))
    }
  }

  for edit quotes in sellers.items { sort_sellers(edit quotes) }

  for edit quotes in buyers.items {
    quotes.sort_by(quote => (-quote.unit_price, quote.is_limited()))
  }

  var recipes = List<RecipeId>()
  for id: RecipeId, _ in world.recipes {
    if not ruled_out.recipes.has(id) { recipes.push(id) }
  }

  Market { sellers, buyers, recipes, discounts }
}

// The item's sellers, for a character who holds just these standings.
pub fn Market.sellers_for(self, world: World, item: ItemId, held: [StandingId]) -> List<Quote> {
  var quotes = open_to(world, @sellers[item], held)
  if @discounts.is_empty() { return quotes }
  for edit quote in quotes {
    choices = @discounts.get(world.offers[quote.offer].vendor) else continue
    earned = choices.filter(id => world.discounts[id].standings.all(each => held.has(each)))
    quote = lowest_price(world, quote.offer, earned)
  }

  sort_sellers(edit quotes)
  quotes
}

pub fn Market.buyers_for(self, world: World, item: ItemId, held: [StandingId]) -> List<Quote> {
  open_to(world, @buyers[item], held)
}

fn open_to(world: World, quotes: [Quote], held: [StandingId]) -> List<Quote> {
  quotes.filter(quote => world.offers[quote.offer].is_open_to(held))
}

fn sort_sellers(edit quotes: [Quote]) {
  quotes.sort_by(quote => (quote.unit_price, quote.is_limited()))
}

pub fn Quote.is_limited(self) -> Bool { @max_lots is not none }

// What a character has to hold, to trade at this price.
pub fn Quote.standings(self, world: World) -> List<StandingId> {
  var standings = List<StandingId>()
  if world.offers[@offer].requirement is some(required) { standings.extend(required.standings) }
  if @discount is some(id) { standings.extend(world.discounts[id].standings) }
  standings
}

fn discounts_by_vendor(world: World, ruled_out: RuledOut) -> Map<Text, List<DiscountId>> {
  var by_vendor = Map<Text, List<DiscountId>>()
  for id: DiscountId, discount in world.discounts {
    if discount.standings.any(standing => ruled_out.standings.has(standing)) { continue }
    by_vendor.get_or_insert(discount.vendor, []).push(id)
  }

  by_vendor
}

pub fn list_price(world: World, id: OfferId) -> Quote {
  quote_at(world, id, none, world.offers[id].price)
}

// A discount that saves nothing isn't used, so that a route doesn't need its standings.
fn lowest_price(world: World, id: OfferId, discounts: [DiscountId]) -> Quote {
  var best = list_price(world, id)
  for discount in discounts {
    price = world.discounts[discount].apply(world.offers[id].price)
    if price < best.price { best = quote_at(world, id, discount, price) }
  }

  best
}

fn quote_at(world: World, id: OfferId, discount: DiscountId?, price: Coins) -> Quote {
  offer = world.offers[id]
  Quote {
    offer: id,
    discount,
    price,
    unit_price: F64(price) / F64(offer.lot_size),
    lot_size: offer.lot_size,
    max_lots: offer.max_lots(),
  }
}
