// A rival reads a printed route, and repeats its chain at other sizes, with the same standings and
// only the same lines. This calls none of the program.
import ./model { Craft, Model }
import ./player { Outcome, gain_of }

pub data Rival {
  model: read Model,
  route: read Outcome,
  prices: Map<Text, Int>,
  sale: Text,
  printed_size: Int,
}

// There's none if the list gets an item in two ways, as it doesn't say how to divide another
// amount. A list with a Repeat has `with_turns` instead.
pub fn Rival.of(model: Model, route: Outcome) -> Rival? {
  if route.turns > 0 { return none }
  places = route.traded.keys()
  for item in 0..model.shape.item_count {
    is_bought =
      places.any(place => model.trades[place].is_purchase and model.trades[place].item == item)
    makers = route.crafts.count(craft => craft.outputs[item] > craft.inputs[item])
    if Int(is_bought) + makers > 1 { return none }
  }

  sale =
    places.first_where(place => not model.trades[place].is_purchase) else panic("nothing is sold")
  prices = Map.of(places, place => (place, model.price(model.trades[place], route.standings)))
  Rival { model, route, prices, sale, printed_size: route.traded[sale] / model.trades[sale].lot }
}

// Each size up to 1,000 that stock allows, and the largest that it allows.
pub fn Rival.sizes(self) -> List<Int> {
  var largest = 0
  for bit in reverse 0..40 {
    if @size_and_total(largest + (1 << bit)) is not none { largest += 1 << bit }
  }

  List.filled_by(min(largest, 1000), at => at + 1) + [max(largest, 1)]
}

// Makes this many lots, and sells all that it can. Returns how many lots that came to, and what it
// earns if it's done as often as stock allows, or none if stock doesn't allow it.
pub fn Rival.size_and_total(self, lots: Int) -> (Int, Int)? {
  sale = @model.trades[@sale]
  var needs = List.filled(@model.shape.item_count, 0), bag = copy needs, profit = 0
  needs[sale.item] = lots * sale.lot
  var tools = List.filled(needs.size, 0)
  for craft in reverse @route.crafts {
    var runs = 0
    for item, taken in craft.inputs {
      gain = craft.outputs[item] - taken
      if gain > 0 { runs = max(runs, (needs[item] + tools[item]).ceil_div(gain)) }
    }

    if runs == 0 { continue }
    profit -= runs * craft.fee
    for item, taken in craft.inputs {
      gain = craft.outputs[item] - taken
      needs[item] -= runs * gain
      tools[item] = max(tools[item], min(taken, craft.outputs[item]))
      bag[item] += runs * gain
    }
  }

  var size = 0, repeats = List<Int>()
  for place, price in @prices {
    trade = @model.trades[place]
    item = trade.item
    wanted = if trade.is_purchase {
      (needs[item] + tools[item]).ceil_div(trade.lot)
    } else {
      bag[item] / trade.lot
    }

    count = min(wanted, (trade.limit else Int.max_value()) / trade.lot)
    if count <= 0 { continue }
    gained = if trade.is_purchase { count } else { -count }
    bag[item] += gained * trade.lot
    profit -= gained * price
    if trade.is_purchase { needs[item] -= count * trade.lot }
    if trade.limit is some(most) { repeats.push(most / (count * trade.lot)) }
    if place == @sale { size = count }
  }

  for item, need in needs {
    if need + tools[item] > 0 { return none }
  }

  if size < lots { return none }
  (size, profit * (try repeats.min()))
}

// What a list with a Repeat comes to with another number of turns, if it crafts nothing outside the
// Repeat and trades each item on one line each way. Returns its profit, and how often stock allows
// it, or none if stock doesn't allow it or it leaves a line out.
pub fn with_turns(model: Model, route: Outcome, turns: Int) -> (Int, Int?)? {
  var profit = -turns * route.turn.sum(((craft, runs)) => runs * craft.fee), repeats = List<Int>()
  var bag = List.filled(model.shape.item_count, 0)
  for place, _ in route.traded {
    trade = model.trades[place]
    gain = gain_of(route.turn, trade.item)
    lots = if trade.is_purchase {
      (seed_for(route.turn, trade.item) + (turns - 1) * max(-gain, 0)).ceil_div(trade.lot)
    } else {
      min(bag[trade.item] + turns * gain, trade.limit else Int.max_value()) / trade.lot
    }

    if lots <= 0 or lots * trade.lot > (trade.limit else Int.max_value()) { return none }
    if trade.is_purchase { bag[trade.item] = lots * trade.lot }
    profit += (if trade.is_purchase { -lots } else { lots }) * model.price(trade, route.standings)
    if trade.limit is some(most) { repeats.push(most / (lots * trade.lot)) }
  }

  (profit, repeats.min())
}

pub fn can_change_turns(model: Model, route: Outcome) -> Bool {
  ways =
    route.traded.keys().map(place => (model.trades[place].item, model.trades[place].is_purchase))
  route.turns > 0 and route.crafts.size == route.turn.size and Set.of(ways).size == ways.size
}

fn seed_for(turn: [(Craft, Int)], item: Int) -> Int {
  var held = 0, seed = 0
  for (craft, runs) in turn {
    for _ in 0..runs {
      seed = max(seed, craft.inputs[item] - held)
      held += craft.outputs[item] - craft.inputs[item]
    }
  }

  seed
}
