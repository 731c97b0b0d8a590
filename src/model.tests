// Small random worlds, and a slow, plain account of their rules. This calls none of the program.
import random

pub const item_count = 5
const standing_count = 4
const vendor_count = 3

// Each record is filed under the number of its line.
pub data Trade { vendor: Int, is_purchase: Bool, item: Int, lot: Int, price: Int, limit: Int? }
pub data Craft { inputs: List<Int>, outputs: List<Int>, fee: Int }  // A count for each item.
pub data Perk { vendor: Int, percent: Int, standings: List<Int> }

pub data Model {
  lines: List<Text> = [],
  trades: Map<Int, Trade> = Map(),
  crafts: Map<Int, Craft> = Map(),
  perks: List<Perk> = [],
  rivals: List<(Int, Int)> = [],
}

pub fn Model.new(seed: Int, has_by_products: Bool) -> Model {
  var rng = random.new(seed), model = Model {}
  for standing in 0..standing_count {
    model.lines.push("standing s{standing}")
    for other in 0..standing {
      if rng.chance(0.5) { continue }
      model.lines.push("exclusive s{other}, s{standing}")
      model.rivals.push((other, standing))
    }
  }

  // Prices are near a fair value for each item, so that discounts often decide the matter.
  values = List.filled_by(item_count, _ => 6 + rng.below(10))
  for vendor in 0..vendor_count { model.add_vendor(edit rng, vendor, values) }
  while model.crafts.size < 4 { model.try_craft(edit rng, values, has_by_products) }
  model
}

fn Model.add_vendor(edit self, edit rng: random.Rng, vendor: Int, values: [Int]) {
  @lines.push("vendor v{vendor}")
  for _ in 0..3 {
    (is_purchase, item, lot) = (rng.chance(0.6), rng.below(item_count), 1 + rng.below(4))
    price = values[item] * lot * ((if is_purchase { 100 } else { 60 }) + rng.below(25)) / 100
    limit: Int? = if rng.chance(0.25) { rng.below(20) } else { none }
    suffix = if limit is some(most) { " limit {most}" } else { "" }
    @lines.push("{if is_purchase { "sells" } else { "buys" }} {lot} i{item} for {price}{suffix}")
    @trades[@lines.size] = Trade { vendor, is_purchase, item, lot, price, limit }
  }

  for _ in 0..2 {
    standings = rng.sample(List.filled_by(standing_count, i => i), 1 + rng.below(2))
    percent = rng.below(50)
    @lines.push("discount {percent}% for {standings.map(each => "s{each}").join(" + ")}")
    @perks.push(Perk { vendor, percent, standings })
  }
}

fn Model.try_craft(edit self, edit rng: random.Rng, values: [Int], has_by_products: Bool) {
  var inputs = List.filled(item_count, 0), outputs = List.filled(item_count, 0)
  for _ in 0..3 { inputs[rng.below(item_count)] = 1 + rng.below(2) }
  for _ in 0..(if has_by_products { 3 } else { 1 }) {
    outputs[rng.below(item_count)] = 1 + rng.below(5)
  }

  if not 8 * worth(inputs, values) < 10 * worth(outputs, values) < 13 * worth(inputs, values) {
    return
  }

  fee = rng.below(3)
  @lines.push("recipe {written(inputs)} -> {written(outputs)} fee {fee}")
  @crafts[@lines.size] = Craft { inputs, outputs, fee }
}

fn worth(counts: [Int], values: [Int]) -> Int {
  List.filled_by(item_count, item => counts[item] * values[item]).sum()
}

fn written(counts: [Int]) -> Text {
  List
    .filled_by(item_count, item => "{counts[item]} i{item}")
    .filter(stack => not stack.starts_with("0"))
    .join(" + ")
}

pub fn Model.can_hold(self, held: [Int]) -> Bool {
  not @rivals.any(((a, b)) => held.has(a) and held.has(b))
}

// What a character with these standings pays or gets for one lot.
pub fn Model.price(self, trade: Trade, held: [Int]) -> Int {
  var price = trade.price
  for perk in @perks {
    if trade.is_purchase
        and perk.vendor == trade.vendor
        and perk.standings.all(each => held.has(each)) {
      price = min(price, (trade.price * (100 - perk.percent) + 99) / 100)
    }
  }

  price
}

// An exact fraction of a coin.
data Cost { coins: i128, items: i128 }

fn Cost.is_below(self, other: Cost) -> Bool { @coins * other.items < other.coins * @items }

// The cheapest cost of one item, trying every chain of up to `depth` recipes.
fn Model.cost(self, item: Int, depth: Int, held: [Int]) -> Cost? {
  var choices = List<Cost>()
  for _, trade in @trades {
    if trade.is_purchase and trade.item == item and trade.limit is none {
      choices.push(Cost { coins: @price(trade, held), items: trade.lot })
    }
  }

  for _, craft in @crafts {
    made = craft.outputs[item] - craft.inputs[item]
    if depth > 0 and made > 0 and @run_cost(craft, depth - 1, held) is some(run) {
      choices.push(Cost { coins: run.coins, items: run.items * made })
    }
  }

  try choices.first_where(choice => not choices.any(other => other.is_below(choice)))
}

fn Model.run_cost(self, craft: Craft, depth: Int, held: [Int]) -> Cost? {
  var total = Cost { coins: craft.fee, items: 1 }
  for item, count in craft.inputs {
    if count == 0 { continue }
    each = try @cost(item, depth, held)
    used = max(count - craft.outputs[item], 0)
    total = Cost {
      coins: total.coins * each.items + each.coins * used * total.items,
      items: total.items * each.items,
    }
  }

  total
}

// The lines on which a vendor pays more, without limit, than some character's cost.
pub fn Model.beatable_lines(self, depth: Int) -> Set<Int> {
  var lines = Set<Int>()
  for mask in 0..(1 << standing_count) {
    held = List.filled_by(standing_count, i => i).filter(i => ((mask >> i) & 1) == 1)
    if not @can_hold(held) { continue }
    for line, trade in @trades {
      if trade.is_purchase or trade.limit is not none { continue }
      cost = @cost(trade.item, depth, held) else continue
      if cost.is_below(Cost { coins: trade.price, items: trade.lot }) { lines.add(line) }
    }
  }

  lines
}
