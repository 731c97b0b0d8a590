// The things that a player does on a route, and what each one takes and gives.
import ./exact { plus, product }
import ./rules {
  coins_gained, fees_of, gained_by, items_gained, items_paid, items_received, rests_on,
}
import ./world {
  Coins, Count, Discount, DiscountId, ItemId, Offer, OfferId, Recipe, RecipeId, Source, World,
}

// Doing a `repeat` once is one turn of a cycle.
pub type Action = trade(Offer, Discount?) | make(Recipe) | repeat(List<Stage>)

// A recipe, and how often one turn runs it.
pub data Stage { recipe: Recipe, runs: Count }

// The player does the action `times` times, one after another.
pub data Step { action: Action, times: Count }

// What the search proposes for a step. It only names lines, so it can't make up a price or a yield.
pub type Move =
  | trade(OfferId, DiscountId?, Count)
  | make(RecipeId, Count)
  | repeat(List<(RecipeId, Count)>, Count)

pub fn Move.step_in(self, world: World) -> Step {
  match self {
    :trade(offer, discount, lots) => Step {
      action: :trade(world.offers[offer], discount.map(id => world.discounts[id])),
      times: lots,
    }
    :make(recipe, runs) => Step { action: :make(world.recipes[recipe]), times: runs }
    :repeat(turn, turns) => Step {
      action: :repeat(turn.map(((id, runs)) => Stage { recipe: world.recipes[id], runs })),
      times: turns,
    }
  }
}

// How many of the item the player hands over, each time that they trade or run a recipe.
pub fn Action.takes(self, item: ItemId) -> Int {
  claim result == items_paid(self, item) and result >= 0

  match self {
    :trade(offer, _) => if offer.side == :buys and offer.item == item { offer.lot_size } else { 0 }
    :make(recipe) => recipe.inputs.get(item) else 0
    :repeat(_) => 0
  }
}

// How many more of the item the player has after each time.
pub fn Action.gain(self, item: ItemId) -> Int {
  claim if succeeds { result == items_gained(self, item) }

  match self {
    :trade(offer, _) if offer.item != item => 0
    :trade(offer, _) => if offer.side == :sells { offer.lot_size } else { 0 - offer.lot_size }
    :make(recipe) => recipe.gain(item)
    :repeat(turn) => gain_in(turn, item)
  }
}

fn gain_in(turn: [Stage], item: ItemId) -> Int {
  claim if succeeds { result == gained_by(turn, item) }

  var gain = 0
  for stage in turn {
    gain = plus(gain, product(stage.runs, stage.recipe.gain(item)))
  }

  gain
}

fn fees_in(turn: [Stage]) -> Int {
  claim if succeeds { result == fees_of(turn) and result >= 0 }

  var fees = 0
  for stage in turn { fees = plus(fees, product(stage.runs, stage.recipe.fee)) }
  fees
}

// What one lot costs, or fetches.
pub fn lot_price(offer: Offer, discount: Discount?) -> Coins {
  if offer.side == :sells and discount is some(used) {
    used.apply(offer.price)
  } else {
    offer.price
  }
}

// The coins that the player gets each time, which is negative for a payment.
pub fn Action.coins(self) -> Int {
  claim if succeeds { result == coins_gained(self) }

  // Coins come only from selling something.
  claim if succeeds { result <= 0 or self is :trade(Offer { side: :buys, .. }, _) }

  // Only the fees of a turn can be too large to count.
  claim succeeds or self is :repeat(_)

  match self {
    :trade(offer, _) if offer.side == :buys => offer.price
    :trade(offer, discount) => 0 - lot_price(offer, discount)
    :make(recipe) => 0 - recipe.fee
    :repeat(turn) => 0 - fees_in(turn)
  }
}

pub fn Action.items(self) -> List<ItemId> {
  claim every item: ItemId {
    if items_paid(self, item) > 0 or items_received(self, item) > 0 { result.has(item) }
  }

  claim if self is :repeat(turn) {
    every stage in turn {
      every item: ItemId {
        if stage.recipe.inputs.has(item) or stage.recipe.outputs.has(item) { result.has(item) }
      }
    }
  }

  match self {
    :trade(offer, _) => [offer.item]
    :make(recipe) => recipe.items()
    :repeat(turn) => turn.flat_map(stage => stage.recipe.items())
  }
}

// The lines of the step's offer, discount and requirement, or of its recipes.
pub fn Step.sources(self) -> List<Source> {
  claim every line: Source { result.has(line) == rests_on(self, line) }

  match @action {
    :trade(offer, discount) => {
      var lines: List<Source> = [offer.source]
      if discount is some(used) { lines.push(used.source) }
      if offer.requirement is some(requirement) { lines.push(requirement.source) }
      lines
    }
    :make(recipe) => [recipe.source]
    :repeat(turn) => turn.map(stage => stage.recipe.source)
  }
}
