// The game's rules, as the claims state them. These read only the fields of the data lines. They
// mustn't call the code that they judge, or one slip would change both.
import ./steps { Action, Stage, Step }
import ./world { Discount, ItemId, Offer, Source, StandingId, World }

// The action's offer, discount or recipe is one of the world's own.
pub spec fn is_in(world: World, action: Action) -> Bool {
  match action {
    :trade(offer, none) => world.offers.has(offer)
    :trade(offer, some(discount)) => world.offers.has(offer) and world.discounts.has(discount)
    :make(recipe) => any line in world.recipes { identical(line, recipe) }
    :repeat(turn) => every stage in turn {
      any line in world.recipes { identical(line, stage.recipe) }
    }
  }
}

// How many of the item the player hands over, each time that they trade or run a recipe.
pub spec fn items_paid(action: Action, item: ItemId) -> Int {
  match action {
    :trade(Offer { side: :buys, item: wanted, lot_size, .. }, _) if wanted == item => lot_size
    :make(recipe) if recipe.inputs.has(item) => recipe.inputs[item]
    else => 0
  }
}

// How many of the item the player gets for that.
pub spec fn items_received(action: Action, item: ItemId) -> Int {
  match action {
    :trade(Offer { side: :sells, item: stocked, lot_size, .. }, _) if stocked == item => lot_size
    :make(recipe) if recipe.outputs.has(item) => recipe.outputs[item]
    else => 0
  }
}

// A lot's price after the discount. A percentage's units are ten-thousandths of the whole.
pub spec fn discounted(price: Int, discount: Discount) -> Int {
  exact = price * (10_000 - discount.percent.units)
  match discount.rounding {
    :up => (exact + 9_999) / 10_000
    :down => exact / 10_000
    :nearest => (exact + 5_000) / 10_000
  }
}

// The change in the player's coins, each time. A discount doesn't change what a vendor pays.
pub spec fn coins_gained(action: Action) -> Int {
  match action {
    :trade(Offer { side: :buys, price, .. }, _) => price
    :trade(Offer { side: :sells, price, .. }, none) => -price
    :trade(Offer { side: :sells, price, .. }, some(discount)) => -discounted(price, discount)
    :make(recipe) => -recipe.fee
    :repeat(turn) => -fees_of(turn)
  }
}

pub spec fn fees_of(stages: [Stage]) -> Int { stages.sum(stage => stage.runs * stage.recipe.fee) }

pub spec fn items_gained(action: Action, item: ItemId) -> Int {
  match action {
    :repeat(turn) => gained_by(turn, item)
    else => items_received(action, item) - items_paid(action, item)
  }
}

pub spec fn gained_per_run(stage: Stage, item: ItemId) -> Int {
  (stage.recipe.outputs.get(item) else 0) - (stage.recipe.inputs.get(item) else 0)
}

pub spec fn gained_by(stages: [Stage], item: ItemId) -> Int {
  stages.sum(stage => stage.runs * gained_per_run(stage, item))
}

// How many of the item a player has after the steps, having started with none.
pub spec fn held_after(steps: [Step], item: ItemId) -> Int {
  steps.sum(step => step.times * items_gained(step.action, item))
}

pub spec fn coins_after(steps: [Step]) -> Int {
  steps.sum(step => step.times * coins_gained(step.action))
}

// Starting with `held` of the item, the player has what the action takes each time that it's done.
pub spec fn has_enough(held: Int, step: Step, item: ItemId) -> Bool {
  match step.action {
    :repeat(turn) => every done in 0..step.times {
      lasts_a_turn(held + done * gained_by(turn, item), turn, item)
    }
    else => lasts(held, items_paid(step.action, item), items_gained(step.action, item), step.times)
  }
}

pub spec fn lasts(held: Int, needed: Int, gained: Int, times: Int) -> Bool {
  needed == 0 or every done in 0..times { held + done * gained >= needed }
}

// The same for each run of each recipe in one turn.
pub spec fn lasts_a_turn(held: Int, turn: [Stage], item: ItemId) -> Bool {
  every i in 0..turn.size {
    lasts(
      held + gained_by(turn[..i], item),
      turn[i].recipe.inputs.get(item) else 0,
      gained_per_run(turn[i], item),
      turn[i].runs,
    )
  }
}

// Starting with `coins`, the player can pay each fee of each turn, if the step is a Repeat.
pub spec fn pays_each_fee(coins: Int, step: Step) -> Bool {
  if step.action is :repeat(turn) {
    every done in 0..step.times {
      every i in 0..=turn.size { coins - done * fees_of(turn) - fees_of(turn[..i]) >= 0 }
    }
  }
}

pub spec fn is_supplied(steps: [Step]) -> Bool {
  every i in 0..steps.size {
    every item: ItemId { has_enough(held_after(steps[..i], item), steps[i], item) }
  }
}

// The offer's vendor won't trade with a character who lacks the standing.
pub spec fn requires(offer: Offer, standing: StandingId) -> Bool {
  offer.requirement is some(requirement) and requirement.standings.has(standing)
}

// The action's vendor or its discount calls for the standing.
pub spec fn calls_for(action: Action, standing: StandingId) -> Bool {
  (action is :trade(offer, _) and requires(offer, standing))
    or (action is :trade(_, some(discount)) and discount.standings.has(standing))
}

pub spec fn needs_standing(steps: [Step], standing: StandingId) -> Bool {
  any step in steps { calls_for(step.action, standing) }
}

// The line is the step's offer, discount or recipe, or its vendor's `requires` line.
pub spec fn rests_on(step: Step, line: Source) -> Bool {
  match step.action {
    :trade(offer, discount) => line == offer.source
      or (discount is some(used) and line == used.source)
      or (offer.requirement is some(requirement) and line == requirement.source)
    :make(recipe) => line == recipe.source
    :repeat(turn) => any stage in turn { line == stage.recipe.source }
  }
}

// A character with these standings gets this discount on the offer.
pub spec fn earns(held: [StandingId], discount: Discount, offer: Offer) -> Bool {
  offer.side == :sells
    and discount.vendor == offer.vendor
    and every standing in discount.standings { held.has(standing) }
}

// A vendor always gives the best discount that's earned, so a dearer price isn't the real one.
pub spec fn pays_best_price(world: World, held: [StandingId], action: Action) -> Bool {
  every discount in world.discounts {
    if action is :trade(offer, _) and earns(held, discount, offer) {
      -coins_gained(action) <= discounted(offer.price, discount)
    }
  }
}
