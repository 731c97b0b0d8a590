// A game world's economy, as its data files describe it.

pub type Count = Int where it >= 1
pub type Coins = Int where it >= 0

pub type ItemId = index of World.items
pub type OfferId = index of World.offers
pub type RecipeId = index of World.recipes

// A line of a data file.
pub data Source { file: Text, line: Int, text: Text }

pub Source is Ordered

pub fn Source.place(self) -> Text { "{@file}:{@line}" }

pub data Item { name: Text }

// What the vendor does.
pub type Side = sells | buys

// A vendor trades an item only in whole lots, each of `lot_size` items for `price`.
pub data Offer {
  vendor: Text,
  side: Side,
  item: ItemId,
  lot_size: Count,
  price: Coins,
  source: Source,
}

pub table RecipeKind | verb: Str {
  craft              | "Craft"
  salvage            | "Salvage"
}

// An item may be both an input and an output, as a tool or a seed is.
pub data Recipe {
  kind: RecipeKind,
  inputs: Map<ItemId, Count>,
  outputs: Map<ItemId, Count>,
  fee: Coins,
  source: Source,
}

pub data World { items: List<Item> = [], offers: List<Offer> = [], recipes: List<Recipe> = [] }

// How many more of the item the player has after each run. This is 0 for a tool.
pub fn Recipe.gain(self, item: ItemId) -> Int {
  (@outputs.get(item) else 0) - (@inputs.get(item) else 0)
}
