// Every way to mix a small world's lines so that no item runs short, if each may be used any
// number of times. This works by cancelling one item after another, and calls none of the program.
import ./model { Craft, Model, items_in }

// `gains` has a count for each item. `lines` has a bit for each line that's used, and for each item
// that's thrown away.
data Mix { gains: List<Int>, coins: Int, lines: Int }

// The places of each mix that earns coins for this character, without trading limited stock, and
// that has no smaller mix inside it. A recipe counts if its inputs are all `at_hand`.
pub fn paying_mixes(model: Model, held: [Int], at_hand: Set<Int>) -> List<Set<Text>> {
  count = model.shape.item_count
  var places = List<Text>(), mixes = List<Mix>()
  for place, trade in model.trades {
    if trade.limit is not none { continue }
    sign = if trade.is_purchase { 1 } else { -1 }
    gains = List.filled_by(count, item => if item == trade.item { sign * trade.lot } else { 0 })
    mixes.push(Mix { gains, coins: -sign * model.price(trade, held), lines: 1 << mixes.size })
    places.push(place)
  }

  for place, craft in model.crafts {
    if not at_hand.has_all(items_in(craft.inputs)) { continue }
    mixes.push(Mix { gains: craft.gains(), coins: -craft.fee, lines: 1 << mixes.size })
    places.push(place)
  }

  for item in 0..count {
    gains = List.filled_by(count, other => -Int(other == item))
    mixes.push(Mix { gains, coins: 0, lines: 1 << mixes.size })
  }

  for item in reverse 0..count { mixes = cancel(mixes, item) }
  mixes.filter(mix => mix.coins > 0).map(mix => {
    used = List.filled_by(places.size, at => at).filter(at => ((mix.lines >> at) & 1) == 1)
    Set.of(used.map(at => places[at]))
  })
}

// Pairs each mix that gains the item with each that uses it up.
fn cancel(mixes: [Mix], item: Int) -> List<Mix> {
  var even = mixes.filter(mix => mix.gains[item] == 0)
  for maker in mixes.filter(mix => mix.gains[item] > 0) {
    for user in mixes.filter(mix => mix.gains[item] < 0) {
      lines = maker.lines | user.lines
      if mixes.count(mix => (mix.lines | lines) == lines) > 2 { continue }
      common = maker.gains[item].gcd(-user.gains[item])
      (a, b) = (-user.gains[item] / common, maker.gains[item] / common)
      gains = List.filled_by(maker.gains.size, at => a * maker.gains[at] + b * user.gains[at])
      even.push(Mix { gains, coins: a * maker.coins + b * user.coins, lines })
    }
  }

  even
}

// Whether the price is beaten without end for a player who has every discount, and who has kept one
// lot of whatever can be had.
pub fn is_beaten_with_tools(model: Model, place: Str) -> Bool {
  everything = model.perks.values().flat_map(perk => perk.standings)
  paying_mixes(model, everything, model.obtainable()).any(places => places.has(place))
}

// Each character's standings, and the world as it's open to them. Of those who get the same offers
// at the same prices, this has only the first.
fn distinct_characters(model: Model) -> List<(List<Int>, Model)> {
  var characters = List<(List<Int>, Model)>(), seen = Set<List<(Text, Int)>>()
  for held in model.characters() {
    open = model.seen_by(held)
    prices = open.trades.map((place, trade) => (place, model.price(trade, held)))
    if seen.add(prices) { characters.push((held, open)) }
  }

  characters
}

// A mix that some character can keep up without end, but can't start without limited stock. It's
// sure if it has at most `depth` recipes, and the stock is plainly enough to start them.
pub data Seeded { prices: List<Text>, is_sure: Bool }

pub fn seeded_mixes(model: Model, depth: Int) -> List<Seeded> {
  var found = List<Seeded>()
  for (held, open) in distinct_characters(model) {
    unlimited = Set.of(open.costs(depth, held).keys())
    if unlimited.has_all(open.obtainable()) { continue }
    for places in paying_mixes(open, held, open.obtainable()) {
      crafts = places.keys().filter_map(place => try model.crafts.get(place))
      if can_start(crafts, unlimited) { continue }
      found.push(Seeded {
        prices: places.keys().filter(place => model.trades.get(place)?.is_purchase == false),
        is_sure: crafts.size <= depth and can_gather(open, crafts, depth),
      })
    }
  }

  found
}

// Whether a player can have the inputs of all of these crafts at once. They buy all that's on sale,
// and then run whichever recipes yield what they lack, in `depth` rounds.
fn can_gather(model: Model, crafts: [Craft], depth: Int) -> Bool {
  items = List.filled_by(model.shape.item_count, item => item)
  needed = items.map(item => crafts.sum(craft => craft.inputs[item]))
  var bag = List.filled(items.size, 0)
  for _, trade in model.trades {
    if trade.is_purchase {
      bag[trade.item] += (trade.limit else 1000) / trade.lot * trade.lot
    }
  }

  for _ in 0..depth {
    var made = List.filled(items.size, 0)
    for _, craft in model.crafts {
      gains = craft.gains()
      while items.all(item => bag[item] >= craft.inputs[item])
          and items.any(item => gains[item] > 0 and bag[item] + made[item] < needed[item]) {
        for item, gain in gains {
          if gain < 0 { bag[item] += gain } else { made[item] += gain }
        }
      }
    }

    for item, count in made { bag[item] += count }
  }

  items.all(item => bag[item] >= needed[item])
}

fn can_start(crafts: [Craft], at_hand: Set<Int>) -> Bool {
  var items = copy at_hand
  for _ in crafts {
    for craft in crafts {
      if items.has_all(items_in(craft.inputs)) { items.add_all(items_in(craft.outputs)) }
    }
  }

  crafts.all(craft => items.has_all(items_in(craft.inputs)))
}

// A cycle that pays: the items that its recipes name, and all of the places in its mix.
pub data Cycle { items: Set<Int>, places: Set<Text> }

// Those that some character can run without limited stock. This asks that all of a mix's inputs be
// within the depth, where the search asks that only of the seed and the supplies.
pub fn paying_cycles(model: Model, depth: Int) -> List<Cycle> {
  var cycles = List<Cycle>()
  for (held, open) in distinct_characters(model) {
    for places in paying_mixes(open, held, Set.of(open.costs(depth, held).keys())) {
      crafts = places.keys().filter_map(place => try model.crafts.get(place))
      cyclic = crafts.filter(craft => feeds_itself(craft, crafts))
      if cyclic.is_empty() or max(cyclic.size, crafts.size - cyclic.size) > depth { continue }
      cycles.push(Cycle { items: items_named_by(cyclic), places })
    }
  }

  cycles
}

pub fn items_named_by(crafts: [Craft]) -> Set<Int> {
  Set.of(crafts.flat_map(craft => items_in(craft.inputs).keys() + items_in(craft.outputs).keys()))
}

pub fn feeds_itself(craft: Craft, crafts: [Craft]) -> Bool {
  var fed = crafts.filter(other => feeds(craft, other))
  for _ in crafts {
    fed = crafts.filter(other => fed.has(other) or fed.any(each => feeds(each, other)))
  }

  fed.has(craft)
}

fn feeds(maker: Craft, user: Craft) -> Bool {
  List
    .filled_by(maker.inputs.size, item => item)
    .any(
      item => maker.outputs[item] > maker.inputs[item] and user.outputs[item] < user.inputs[item]
    )
}
