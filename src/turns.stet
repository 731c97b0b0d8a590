// Makes one turn of a cycle's recipes: how often each is run, and in what order.
import ./costs { Costs, is_clearly_less }
import ./feeds { Feeds }
import ./fraction { Fraction, in_whole_numbers, whole }
import ./market { Market }
import ./world { ItemId, Recipe, RecipeId, World }

// How often each recipe is run, in order.
pub type Runs = Map<RecipeId, Fraction>

// `count` turns, and then the `rest`, do just what the runs that they came from did.
pub data Turn { runs: Runs, count: Fraction, rest: Runs }

// There's none if it takes a seed that has no cost, and so can't be had within the depth.
pub fn turn_of(world: World, market: Market, costs: Costs, runs: Runs) -> Turn? {
  var best = Turn.of(runs, try in_best_order(world, costs, smallest(runs)))

  // A mix leaves its gain wherever that's sold, which may take large counts. The turn may leave it
  // in the seed instead, or in anything else that has a buyer.
  (order, gains) = (best.runs.keys(), gains_of(world, runs))
  for start in 0..=order.size {
    counts = if start < order.size {
      balanced(world, order[start..] + order[..start]) else continue
    } else {
      Map.of(order, id => (id, whole(1)))
    }

    if size_of(counts) >= size_of(best.runs) { continue }
    turn = Turn.of(runs, counts)
    is_as_good = gains_of(world, counts).all((item, gain) => {
      before = gains[item]
      if gain.sign() < 0 { return not gain.times(turn.count).is_below(before) }
      gain.is_zero() or before.sign() > 0 or start == 0 or not market.buyers[item].is_empty()
    })

    if is_as_good and Feeds(world, turn.rest.keys()).cycles().is_empty() {
      best = Turn.of(runs, in_best_order(world, costs, counts) else continue)
    }
  }

  best
}

fn Turn.of(all: Runs, take runs: Runs) -> Turn {
  var count = all[runs.keys()[0]].over(runs.values()[0])
  for id, each in runs {
    if all[id].over(each).is_below(count) { count = all[id].over(each) }
  }

  var rest = Map.of(runs.keys(), id => (id, all[id].minus(runs[id].times(count))))
  rest.retain((_, left) => not left.is_zero())
  Turn { runs, count, rest }
}

fn smallest(runs: Runs) -> Runs {
  (ids, counts) = (runs.keys(), in_whole_numbers(runs.values()))
  Map.of_pairs(List.filled_by(ids.size, at => (ids[at], counts[at])))
}

fn size_of(runs: Runs) -> F64 { runs.values().sum(count => count.roughly()) }

// How many more of each item there are after these runs.
pub fn gains_of(world: World, runs: Runs) -> Map<ItemId, Fraction> {
  var gains = Map<ItemId, Fraction>()
  for id, count in runs { add_gains(edit gains, world.recipes[id], count) }
  gains
}

pub fn add_gains(edit bag: Map<ItemId, Fraction>, recipe: Recipe, runs: Fraction) {
  for item in Set.of(recipe.items()) {
    bag[item] = (bag.get(item) else whole(0)).plus(runs.times(whole(recipe.gain(item))))
  }
}

// The counts with which each recipe makes just what the later ones use, if each makes something.
fn balanced(world: World, order: [RecipeId]) -> Runs? {
  var runs = Runs(), gains = Map<ItemId, Fraction>()
  for id in reverse order {
    recipe = world.recipes[id]
    var count = whole(Int(runs.is_empty()))
    for item in recipe.yields() {
      needed = (gains.get(item) else continue).over(whole(-recipe.gain(item)))
      if count.is_below(needed) { count = needed }
    }

    if count.is_zero() { return none }
    runs[id] = count
    add_gains(edit gains, recipe, count)
  }

  smallest(runs)
}

// What a seed costs. `made_inside` counts its items that take one of the turn's own recipes, since
// the turn had better start with that recipe.
data Outlay { made_inside: Int = 0, coins: F64 = 0.0 }

fn Outlay.is_below(self, other: Outlay) -> Bool {
  @made_inside < other.made_inside
    or (@made_inside == other.made_inside and is_clearly_less(@coins, other.coins))
}

// Plays one turn, and gets a seed whenever it's short of an item that the turn yields.
type Rehearsal {
  world: read World,
  costs: read Costs,
  runs: read Runs,
  bag: Map<ItemId, Fraction>,
  seed: Outlay = Outlay {},
  done: Set<RecipeId> = Set(),
}

// Starts with whichever recipe makes for the cheapest seed.
fn in_best_order(world: World, costs: Costs, runs: Runs) -> Runs? {
  (lines, gains) = (runs.keys().sorted_by(id => world.recipes[id].source), gains_of(world, runs))
  bag = Map.of(lines.flat_map(id => world.recipes[id].yields()), item => {
    (item, if gains[item].sign() < 0 { gains[item].negated() } else { whole(0) })
  })

  fresh = Rehearsal { world, costs, runs, bag }
  var best: Rehearsal? = none
  for first in lines {
    outlay = fresh.outlay_for(first) else continue
    if best is some(known) and not outlay.is_below(known.seed) { continue }
    rehearsal = fresh.starting_with(first, lines) else continue
    if best is some(known) and not rehearsal.seed.is_below(known.seed) { continue }
    best = rehearsal
  }

  order = (try best).done.keys()
  Map.of(in_line_order(world, order), at => (order[at], runs[order[at]]))
}

// After the first, it runs whichever recipe takes the least seed.
fn Rehearsal.starting_with(self, first: RecipeId, lines: [RecipeId]) -> Rehearsal? {
  var rehearsal = self, next = (first, try @outlay_for(first))
  loop {
    rehearsal.run(next.0, next.1)
    if rehearsal.done.size == lines.size { return rehearsal }
    choices = lines.filter_map(id => {
      if rehearsal.done.has(id) { none } else { (id, try rehearsal.outlay_for(id)) }
    })

    next = try choices.min_by(((_, outlay)) => (outlay.made_inside, outlay.coins))
  }
}

fn Rehearsal.shortfalls(self, id: RecipeId) -> List<(ItemId, Fraction)> {
  recipe = @world.recipes[id]
  recipe.inputs.filter_map((item, count) => {
    held = try @bag.get(item)
    used = max(-recipe.gain(item), 0)
    short = @runs[id].times(whole(used)).plus(whole(count - used)).minus(held)
    if short.sign() > 0 { (item, short) } else { none }
  })
}

fn Rehearsal.outlay_for(self, id: RecipeId) -> Outlay? {
  var outlay = Outlay {}
  for (item, count) in @shortfalls(id) {
    outside =
      @costs.ways[item].last_where(way => not (way.recipe is some(maker) and @runs.has(maker)))
    if outside is none { outlay.made_inside += 1 }
    outlay.coins += (try (outside?.cost else @costs.lowest(item))) * count.roughly()
  }

  outlay
}

fn Rehearsal.run(edit self, id: RecipeId, outlay: Outlay) {
  for (item, count) in @shortfalls(id) { @bag[item] = @bag[item].plus(count) }
  for item, gain in gains_of(@world, Map.of_pairs([(id, @runs[id])])) {
    if edit @bag.get(item) is some(held) { held = held.plus(gain) }
  }

  @seed = Outlay {
    made_inside: @seed.made_inside + outlay.made_inside,
    coins: @seed.coins + outlay.coins,
  }

  @done.add(id)
}

// Puts batches in the order of their data lines, as far as that can't leave one short. Returns
// their old positions.
pub fn in_line_order(world: World, batches: [RecipeId]) -> List<Int> {
  var waiting = List.filled(batches.size, 0), followers = List.filled(batches.size, List<Int>())
  for later, id in batches {
    for earlier, other in batches[..later] {
      if not has_to_follow(world.recipes[id], world.recipes[other]) { continue }
      waiting[later] += 1
      followers[earlier].push(later)
    }
  }

  var left =
    List.filled_by(batches.size, at => at).sorted_by(at => world.recipes[batches[at]].source)
  List.filled_by(batches.size, _ => {
    at = left.remove(left.find_where(at => waiting[at] == 0) else panic("the first waits for none"))
    for follower in followers[at] { waiting[follower] -= 1 }
    at
  })
}

// It needs what the earlier one yields, or uses up the earlier one's tool.
fn has_to_follow(recipe: Recipe, earlier: Recipe) -> Bool {
  recipe.inputs.any((item, _) => {
    earlier.gain(item) > 0 or (recipe.gain(item) < 0 and earlier.outputs.has(item))
  })
}
