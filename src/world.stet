// A game world's economy, as its data files describe it.

pub type Count = Int where it >= 1
pub type Coins = Int where it >= 0
pub type Stock = Int where it >= 0
pub type Hundredths = Decimal(2)
pub type Percent = Hundredths where 0 <= it <= 100

pub type ItemId = index of World.items
pub type OfferId = index of World.offers
pub type RecipeId = index of World.recipes
pub type StandingId = index of World.standings
pub type DiscountId = index of World.discounts

// A line of a data file.
pub data Source { file: Text, line: Int, text: Text }

pub Source is Ordered

pub fn Source.place(self) -> Text { "{@file}:{@line}" }

pub data Item { name: Text }

// What the vendor does.
pub type Side = sells | buys

// A vendor trades only with a character who holds all of these standings.
pub data Requirement { standings: List<StandingId>, source: Source }

// A vendor trades an item only in whole lots, each of `lot_size` items for `price`.
pub data Offer {
  vendor: Text,
  side: Side,
  item: ItemId,
  lot_size: Count,
  price: Coins,
  limit: Stock?,  // The most items that the vendor will trade.
  source: Source,
  requirement: Frozen<Requirement>? = none,  // All of the vendor's offers share this.
}

pub fn Offer.is_open_to(self, held: [StandingId]) -> Bool {
  requirement = @requirement else return true
  requirement.standings.all(standing => held.has(standing))
}

pub fn Offer.max_lots(self) -> Int? { @limit.map(most => most / @lot_size) }

pub table RecipeKind | verb: Str {
  craft              | "Craft"
  salvage            | "Salvage"
}

// An item may be both an input and an output, as a tool or a seed is.
pub data Recipe {
  kind: RecipeKind,
  inputs: Map<ItemId, Count>,
  outputs: Map<ItemId, Count>,
  fee: Coins,
  source: Source,
}

// Something that a character may have, such as a rank with a faction.
pub data Standing { name: Text }

pub type Rounding = up | down | nearest

// The vendor takes this off the price of each lot that it sells, for a character who holds all of
// the standings.
pub data Discount {
  vendor: Text,
  percent: Percent,
  standings: List<StandingId>,
  rounding: Rounding,
  source: Source,
}

pub data World {
  items: List<Item> = [],
  offers: List<Offer> = [],
  recipes: List<Recipe> = [],
  standings: List<Standing> = [],
  discounts: List<Discount> = [],
  exclusive_groups: List<List<StandingId>> = [],  // A character holds at most one of each group.
}

// How many more of the item the player has after each run. This is 0 for a tool.
pub fn Recipe.gain(self, item: ItemId) -> Int {
  (@outputs.get(item) else 0) - (@inputs.get(item) else 0)
}

// The items that the player has more of after each run.
pub fn Recipe.yields(self) -> List<ItemId> { @outputs.keys().filter(item => @gain(item) > 0) }

// The items that it needs, and doesn't use up.
pub fn Recipe.tools(self) -> List<ItemId> { @inputs.keys().filter(item => @gain(item) >= 0) }

// Each item that it takes or gives. A tool is listed twice.
pub fn Recipe.items(self) -> List<ItemId> { @inputs.keys() + @outputs.keys() }

pub fn World.line_count(self) -> Int { @offers.size + @recipes.size }

pub fn World.has_requirements(self) -> Bool { @offers.any(offer => offer.requirement is not none) }

pub fn World.all_standings(self) -> List<StandingId> {
  List.filled_by(@standings.size, at => StandingId.at(@standings, at))
}

pub fn World.has_by_products(self) -> Bool { @recipes.any(recipe => recipe.yields().size > 1) }

pub fn Discount.apply(self, price: Coins) -> Coins {
  // The result is off by less than a coin, in the direction that the data gives. Both sides are in
  // ten-thousandths of a coin.
  spec error = result * 10_000 - price * (10_000 - @percent.units)
  claim match @rounding {
    :up => 0 <= error < 10_000
    :down => -10_000 < error <= 0
    :nearest => -5_000 < error <= 5_000
  }

  // A discount never raises a price.
  claim result <= price

  mode: Round = match @rounding {
    :up => :ceiling
    :down => :floor
    :nearest => :half_up
  }

  price.mul_div(10_000 - @percent.units, 10_000, mode) else panic("a share of a price fits")
}
