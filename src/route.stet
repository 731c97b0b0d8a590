// What makes a list of steps a profitable route. The search only proposes moves, and
// `check_route` decides. The terms in these claims are defined in rules.stet.
import ./discounts { IndexedWorld }
import ./exact { minus, plus, product }
import ./lemmas { leaves_no_debt, lowest_turn_decides, stake_pays_each_fee }
import ./rules {
  calls_for, coins_after, earns, gained_by, has_enough, held_after, is_in, is_supplied,
  items_gained, lasts, lasts_a_turn, needs_standing, pays_best_price, pays_each_fee, requires,
  rests_on,
}
import ./standings { can_hold, find_clash }
import ./steps { Action, Move, Stage, Step }
import ./stock { Limit, has_stock_for, is_endless, limit_of, runs_out }
import ./world { Count, ItemId, Source, StandingId, World }

pub type Route {
  pub readonly steps: List<Step>,
  pub readonly standings: List<StandingId>,  // What the character has to hold.
  pub readonly stake: Int,                   // The coins that the player needs at the start.
  pub readonly profit: Int,
  pub readonly limit: Limit?,
  pub readonly leftovers: Map<ItemId, Count>,
}
  // The player is never short of an item or a coin.
  claim is_supplied(@steps)
  claim every i in 0..=@steps.size { @stake + coins_after(@steps[..i]) >= 0 }
  claim every i in 0..@steps.size { pays_each_fee(@stake + coins_after(@steps[..i]), @steps[i]) }

  // A smaller stake wouldn't do.
  claim any i in 0..=@steps.size { @stake + coins_after(@steps[..i]) == 0 }

  // The player ends with exactly the stated profit and leftovers.
  claim @profit == coins_after(@steps) and @profit > 0
  claim every item: ItemId { (@leftovers.get(item) else 0) == held_after(@steps, item) }

  // No vendor on the route turns away a character who holds just the stated standings.
  claim every step in @steps {
    every standing: StandingId {
      if step.action is :trade(offer, _) and requires(offer, standing) { @standings.has(standing) }
    }
  }

  // The stated standings earn each discount from its own vendor, and none is there for nothing.
  claim every step in @steps {
    if step.action is :trade(offer, some(discount)) { earns(@standings, discount, offer) }
  }
  claim every standing in @standings { needs_standing(@steps, standing) }

  // A route with no limit uses no limited stock. Any other can be run just as often as it says.
  claim (@limit is none) == is_endless(@steps)
  claim if @limit is some(limit) {
    limit.runs >= 1
      and has_stock_for(@steps, limit.runs)
      and runs_out(@steps, limit.offer, limit.runs + 1)
  }

// What a route owes to its world. Each offer, discount and recipe is one of the world's own. One
// character can hold the standings, and they earn no better discount, which would make the real
// profit a different one.
pub spec fn is_route_in(world: World, route: Route) -> Bool {
  opaque
  (every step in route.steps { is_in(world, step.action) })
    and (if route.limit is some(limit) { world.offers.has(limit.offer) })
    and can_hold(world, route.standings)
    and every step in route.steps { pays_best_price(world, route.standings, step.action) }
}

pub type Refusal =
  | short_of_items
  | short_of_stock
  | no_profit
  | wrong_discount
  | missed_discount
  | clash(StandingId)

// The data lines that the route rests on, in order.
pub fn Route.sources(self) -> List<Source> {
  claim every line: Source {
    result.has(line) == any step in @steps { rests_on(step, line) }
  }

  var sources = @steps.flat_map(step => step.sources())
  sources.sort()
  sources.dedup()
  sources
}

// The turn that the route repeats, if it has one.
pub fn Route.turn(self) -> read List<Stage>? {
  for step in @steps {
    if step.action is :repeat(turn) { return turn }
  }

  none
}

// The profit from running the route up to its limit, or none if it's endless.
pub fn Route.total_profit(self) -> i128? {
  claim if @limit is some(limit) { result == limit.runs * @profit } else { result is none }

  @limit.map(limit => i128(limit.runs) * i128(@profit))
}

pub fn check_route(indexed: IndexedWorld, moves: [Move]) -> Route {
  spec proposed = moves.map(move => move.step_in(indexed.world))
  claim if succeeds { identical(result.steps, proposed) }
  claim if succeeds { is_route_in(indexed.world, result) }

  // Steps are refused only for a fault that they have, unless they're too large to count.
  claim if fails Refusal.wrong_discount {
    any step in proposed { has_wrong_discount(step.action) }
  }

  claim if fails Refusal.clash(_) { not can_hold(indexed.world, standings_for(proposed)) }
  claim if fails Refusal.missed_discount {
    any step in proposed {
      not pays_best_price(indexed.world, standings_for(proposed), step.action)
    }
  }

  claim if fails Refusal.short_of_items { not is_supplied(proposed) }
  claim if fails Refusal.no_profit { coins_after(proposed) <= 0 }
  claim if fails Refusal.short_of_stock { not has_stock_for(proposed, 1) }

  world = indexed.world
  steps = moves.map(move => move.step_in(world))
  if steps.any(step => has_wrong_discount(step.action)) { fail Refusal.wrong_discount }
  standings = standings_for(steps)
  if find_clash(world, standings) is some(standing) { fail Refusal.clash(standing) }
  if steps.any(step => indexed.misses_a_discount(standings, step.action)) {
    fail Refusal.missed_discount
  }

  bag = final_bag(steps) else fail Refusal.short_of_items
  (stake, profit) = stake_and_profit(steps)
  proof stake_pays_each_fee(steps, stake)
  if profit <= 0 { fail Refusal.no_profit }
  limit = limit_of(steps)
  if limit is some(tightest) and tightest.runs < 1 { fail Refusal.short_of_stock }
  Route { steps, standings, stake, profit, limit, leftovers: leftovers_in(bag) }
}

fn leftovers_in(bag: Map<ItemId, Int>) -> Map<ItemId, Count> {
  claim every item: ItemId { (result.get(item) else 0) == max(count_in(bag, item), 0) }

  var leftovers = Map<ItemId, Count>()
  for item, count in bag {
    if count > 0 { leftovers[item] = count }
  }

  leftovers
}

fn has_wrong_discount(action: Action) -> Bool {
  claim result == (action is :trade(offer, some(used)) and not earns(used.standings, used, offer))

  action is :trade(offer, some(discount))
    and (offer.side != :sells or discount.vendor != offer.vendor)
}

// In the order that the steps first call for them.
fn standings_for(steps: [Step]) -> List<StandingId> {
  claim every step in steps {
    every standing: StandingId {
      if calls_for(step.action, standing) { result.has(standing) }
    }
  }

  claim every standing in result { needs_standing(steps, standing) }

  var standings = Set<StandingId>()
  for i, step in steps {
    invariant every done in steps[..i] {
      every standing: StandingId {
        if calls_for(done.action, standing) { standings.has(standing) }
      }
    }

    :trade(offer, discount) = step.action else continue
    if offer.requirement is some(requirement) { standings.extend(requirement.standings) }
    if discount is some(used) { standings.extend(used.standings) }
  }

  standings.keys()
}

fn count_in(bag: Map<ItemId, Int>, item: ItemId) -> Int { bag.get(item) else 0 }

// Returns what the player ends with, or none if they're ever short of an item.
fn final_bag(steps: [Step]) -> Map<ItemId, Int>? {
  claim if succeeds { (result is not none) == is_supplied(steps) }
  claim if succeeds and result is some(bag) {
    every item: ItemId { count_in(bag, item) == held_after(steps, item) >= 0 }
  }

  var bag = Map<ItemId, Int>()
  for i, step in steps {
    invariant every item: ItemId { count_in(bag, item) == held_after(steps[..i], item) >= 0 }

    if not can_take(bag, step) { return none }
    prove every item: ItemId {
      count_in(bag, item) + step.times * items_gained(step.action, item) >= 0
    } by {
      leaves_no_debt(count_in(bag, item), step, item)
    }

    take_step(edit bag, step)
  }

  bag
}

fn can_take(bag: Map<ItemId, Int>, step: Step) -> Bool {
  claim if succeeds {
    result == every item: ItemId { has_enough(count_in(bag, item), step, item) }
  }

  for item in step.action.items() {
    if not is_enough(count_in(bag, item), step, item) { return false }
  }

  true
}

fn take_step(edit bag: Map<ItemId, Int>, step: Step) {
  claim if succeeds {
    every item: ItemId {
      count_in(bag, item) == count_in(old bag, item) + step.times * items_gained(step.action, item)
    }
  }

  for item in Set.of(step.action.items()) {
    change = product(step.times, step.action.gain(item))
    bag[item] = plus(count_in(bag, item), change)
  }
}

fn is_enough(held: Int, step: Step, item: ItemId) -> Bool {
  claim if succeeds { result == has_enough(held, step, item) }

  gain = step.action.gain(item)
  match step.action {
    :repeat(turn) => {
      proof lowest_turn_decides(held, turn, step.times, item)
      is_enough_for_a_turn(lowest(held, gain, step.times), turn, item)
    }
    else => is_enough_each_time(held, step.action.takes(item), gain, step.times)
  }
}

// The player's count changes by the same amount each time, so it's lowest before the first time or
// the last.
fn lowest(held: Int, gain: Int, times: Count) -> Int {
  min(held, plus(held, product(times - 1, gain)))
}

fn is_enough_each_time(held: Int, needed: Int, gain: Int, times: Count) -> Bool {
  claim if succeeds { result == lasts(held, needed, gain, times) }

  needed == 0 or lowest(held, gain, times) >= needed
}

fn is_enough_for_a_turn(held: Int, turn: [Stage], item: ItemId) -> Bool {
  claim if succeeds { result == lasts_a_turn(held, turn, item) }

  var count = held
  for i, stage in turn {
    invariant count == held + gained_by(turn[..i], item)

    (needed, gain) = (stage.recipe.inputs.get(item) else 0, stage.recipe.gain(item))
    if not is_enough_each_time(count, needed, gain, stage.runs) { return false }
    count = plus(count, product(stage.runs, gain))
  }

  true
}

fn stake_and_profit(steps: [Step]) -> (Int, Int) {
  claim if succeeds {
    every i in 0..=steps.size { result.0 + coins_after(steps[..i]) >= 0 }
  }

  claim if succeeds {
    any i in 0..=steps.size { result.0 + coins_after(steps[..i]) == 0 }
  }

  claim if succeeds { result.1 == coins_after(steps) }

  var stake = 0, coins = 0
  for i, step in steps {
    invariant coins == coins_after(steps[..i])

    coins = plus(coins, product(step.times, step.action.coins()))
    stake = max(stake, minus(0, coins))
  }

  (stake, coins)
}
