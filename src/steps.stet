// The things that a player does on a route, and what each one takes and gives.
import ./rules { coins_gained, items_paid, items_received }
import ./world {
  Count, Discount, DiscountId, ItemId, Offer, OfferId, Recipe, RecipeId, Source, World,
}

pub type Action = trade(Offer, Discount?) | make(Recipe)

// The player does the action `times` times, one after another.
pub data Step { action: Action, times: Count }

// What the search proposes for a step. It only names lines, so it can't make up a price or a yield.
pub type Move = trade(OfferId, DiscountId?, Count) | make(RecipeId, Count)

pub fn Move.step_in(self, world: World) -> Step {
  match self {
    :trade(offer, discount, lots) => Step {
      action: :trade(world.offers[offer], discount.map(id => world.discounts[id])),
      times: lots,
    }
    :make(recipe, runs) => Step { action: :make(world.recipes[recipe]), times: runs }
  }
}

// How many of the item the player hands over, each time.
pub fn Action.takes(self, item: ItemId) -> Int {
  claim result == items_paid(self, item) and result >= 0

  match self {
    :trade(offer, _) => if offer.side == :buys and offer.item == item { offer.lot_size } else { 0 }
    :make(recipe) => recipe.inputs.get(item) else 0
  }
}

// How many of the item the player gets, each time.
pub fn Action.gives(self, item: ItemId) -> Int {
  claim result == items_received(self, item) and result >= 0

  match self {
    :trade(offer, _) => if offer.side == :sells and offer.item == item { offer.lot_size } else { 0 }
    :make(recipe) => recipe.outputs.get(item) else 0
  }
}

// The coins that the player gets each time, which is negative for a payment.
pub fn Action.coins(self) -> Int {
  claim result == coins_gained(self)

  // Coins come only from selling something.
  claim result <= 0 or self is :trade(Offer { side: :buys, .. }, _)

  match self {
    :trade(offer, _) if offer.side == :buys => offer.price
    :trade(offer, some(discount)) => 0 - discount.apply(offer.price)
    :trade(offer, none) => 0 - offer.price
    :make(recipe) => 0 - recipe.fee
  }
}

pub fn Action.items(self) -> List<ItemId> {
  claim every item: ItemId {
    if items_paid(self, item) > 0 or items_received(self, item) > 0 { result.has(item) }
  }

  match self {
    :trade(offer, _) => [offer.item]
    :make(recipe) => recipe.inputs.keys() + recipe.outputs.keys()
  }
}

pub fn Action.discount(self) -> read Discount? {
  if self is :trade(_, some(discount)) { discount } else { none }
}

pub fn Action.source(self) -> Source {
  match self {
    :trade(offer, _) => offer.source
    :make(recipe) => recipe.source
  }
}
