// How often the vendors' limits let a route be run.
import ./exact { TooLarge, plus, product }
import ./steps { Step }
import ./world { ItemId, Offer }

// The route can be run `runs` times, and then `offer` has too little left.
pub data Limit { runs: Int, offer: Offer }

// How many items the step trades under the offer.
spec fn traded_in(step: Step, offer: Offer) -> Int {
  if step.action is :trade(used, _) and used == offer { step.times * offer.lot_size } else { 0 }
}

spec fn traded(steps: [Step], offer: Offer) -> Int { steps.sum(step => traded_in(step, offer)) }

pub spec fn is_endless(steps: [Step]) -> Bool {
  every step in steps {
    if step.action is :trade(offer, _) { offer.limit is none }
  }
}

// Running the steps this many times goes over no vendor's limit.
pub spec fn has_stock_for(steps: [Step], runs: Int) -> Bool {
  every step in steps {
    if step.action is :trade(offer, _) and offer.limit is some(most) {
      runs * traded(steps, offer) <= most
    }
  }
}

pub spec fn runs_out(steps: [Step], offer: Offer, runs: Int) -> Bool {
  offer.limit is some(most) and runs * traded(steps, offer) > most
}

pub fn limit_of(steps: [Step]) -> Limit? {
  claim if succeeds { (result is none) == is_endless(steps) }
  claim if succeeds and result is some(limit) {
    has_stock_for(steps, limit.runs) and runs_out(steps, limit.offer, limit.runs + 1)
  }

  claim if succeeds and result is some(limit) {
    any step in steps {
      step.action is :trade(offer, _) and identical(offer, limit.offer)
    }
  }

  var tightest: Limit? = none
  for step in steps {
    :trade(offer, _) = step.action else continue
    most = offer.limit else continue
    runs = most / count_traded(steps, offer)
    if tightest is some(known) and known.runs <= runs { continue }
    tightest = Limit { runs, offer }
  }

  tightest
}

fn count_traded(steps: [Step], offer: Offer) -> Int {
  claim if succeeds { result == traded(steps, offer) and result >= 0 }

  var count = 0
  for step in steps {
    if step.action is :trade(used, _) and used == offer {
      count = plus(count, product(step.times, offer.lot_size))
    }
  }

  count
}

// Whether the steps need limited stock only for tools or seeds, which they don't use up. The limit
// then counts the purchases, but doesn't stop a player who keeps what they bought.
pub fn limits_only_tools(steps: [Step]) -> Bool {
  steps.all(step => match step.action {
    :trade(offer, _) => offer.limit is none or (offer.side == :sells and is_kept(steps, offer.item))
    :make(_) | :repeat(_) => true
  })
}

fn is_kept(steps: [Step], item: ItemId) -> Bool {
  var is_needed = false, gain: i128 = 0
  for step in steps {
    match step.action {
      :trade(_, _) => continue
      :make(recipe) => if recipe.inputs.has(item) { is_needed = true }
      :repeat(turn) => if turn.any(stage => stage.recipe.inputs.has(item)) { is_needed = true }
    }

    each_time = step.action.gain(item) catch TooLarge(_) { panic("a route's amounts fit") }
    gain += i128(step.times) * i128(each_time)
  }

  is_needed and gain >= 0
}
