// Small random worlds, and a slow, plain account of their rules. This calls none of the program.
import random

const standing_count = 4
const vendor_count = 3
const file_count = 3

// In a `chain`, each item is made from the one before, so that a route can be nine recipes deep.
pub table Shape | item_count: Int {
  plain         | 5
  by_products   | 5
  chain         | 10
}

// Each record is filed under the place of its line, such as "w1:7".
pub data Trade { vendor: Int, is_purchase: Bool, item: Int, lot: Int, price: Int, limit: Int? }
pub data Perk { vendor: Int, hundredths: Int, standings: List<Int>, rounding: Text }

pub data Door { vendor: Int, standings: List<Int> }  // A `requires` line.

// These have a count for each item.
pub data Craft { is_salvage: Bool, inputs: List<Int>, outputs: List<Int>, fee: Int }

pub data Model {
  shape: Shape,
  files: List<List<Text>> = List.filled(file_count, []),  // The lines of w0, w1 and w2.
  trades: Map<Text, Trade> = Map(),
  crafts: Map<Text, Craft> = Map(),
  perks: Map<Text, Perk> = Map(),
  doors: Map<Text, Door> = Map(),
  rivals: List<List<Int>> = [],
}

// If it `has_members`, most vendors have a `requires` line.
pub fn Model.new(seed: Int, shape: Shape, has_members: Bool = false) -> Model {
  var rng = random.new(seed), model = Model { shape }

  // Prices are near a fair value for each item, so that discounts often decide the matter.
  values = List.filled_by(shape.item_count, _ => 6 + rng.below(10))
  for vendor in 0..vendor_count { model.add_vendor(edit rng, vendor, values, has_members) }
  while model.crafts.size < (if shape == :chain { 10 } else { 4 }) {
    model.try_craft(edit rng, values)
  }

  for standing in 0..standing_count {
    _ = model.write(rng.below(file_count), "standing s{standing}")
  }

  for _ in 0..rng.below(5) {
    group = some_standings(edit rng, if rng.chance(0.3) { 3 } else { 2 })
    _ = model.write(rng.below(file_count), "exclusive {named(group).join(", ")}")
    model.rivals.push(group)
  }

  model
}

// Adds a line to a file, and returns its place.
fn Model.write(edit self, file: Int, line: Str) -> Text {
  @files[file].push(line)
  "w{file}:{@files[file].size}"
}

pub fn file_and_line(place: Str) -> (Int, Int) {
  (some(file), some(line)) =
    (place[1..2].to_int(), place[3..].to_int()) else panic("{place} isn't a place")
  (file, line)
}

fn some_standings(edit rng: random.Rng, count: Size) -> List<Int> {
  rng.sample(List.filled_by(standing_count, i => i), count)
}

fn named(standings: [Int]) -> List<Text> { standings.map(each => "s{each}") }

fn Model.add_vendor(
  edit self,
  edit rng: random.Rng,
  vendor: Int,
  values: [Int],
  has_members: Bool,
) {
  file = rng.below(file_count)
  door_after = if has_members { rng.below(6) } else { none }
  for line in ["", "# A shop", "vendor v{vendor}"] { _ = @write(file, line) }
  for offers in 0..3 {
    if door_after == offers { @add_door(edit rng, file, vendor) }
    (is_purchase, lot) = (rng.chance(0.6), 1 + rng.below(4))
    item = if @shape != :chain {
      rng.below(values.size)
    } else if is_purchase {
      rng.below(2)
    } else {
      rng.between(4, 9)
    }

    price = values[item] * lot * ((if is_purchase { 100 } else { 60 }) + rng.below(25)) / 100
    limit: Int? = if rng.chance(0.25) { rng.below(20) } else { none }
    trade = Trade { vendor, is_purchase, item, lot, price, limit }
    place = @write(file, trade.line())
    @trades[place] = trade
  }

  if door_after == 3 { @add_door(edit rng, file, vendor) }
  for _ in 0..2 {
    perk = Perk {
      vendor,
      hundredths: 100 * rng.below(50) + [0, 0, 50, rng.below(100)][rng.below(4)],
      standings: some_standings(edit rng, 1 + rng.below(2)),
      rounding: ["", " round up", " round down", " round nearest"][rng.below(4)],
    }

    line = "discount {perk.percent()} for {named(perk.standings).join(" + ")}{perk.rounding}"
    place = @write(file, line)
    @perks[place] = perk
  }
}

fn Model.add_door(edit self, edit rng: random.Rng, file: Int, vendor: Int) {
  standings = some_standings(edit rng, if rng.chance(0.25) { 2 } else { 1 })
  place = @write(file, "requires {named(standings).join(" + ")}")
  @doors[place] = Door { vendor, standings }
}

fn Trade.line(self) -> Text {
  suffix = if @limit is some(most) { " limit {most}" } else { "" }
  "{if @is_purchase { "sells" } else { "buys" }} {@lot} i{@item} for {@price}{suffix}"
}

// The same world, with these limits in place of its own.
pub fn Model.with_limits(self, for_sellers: Int?, for_buyers: Int?) -> Model {
  @limited_by(trade => if trade.is_purchase { for_sellers } else { for_buyers })
}

// The same world, with a limit of its own on most lines.
pub fn Model.with_drawn_limits(self, seed: Int, most: Int) -> Model {
  var rng = random.new(seed)
  @limited_by(_ => if rng.chance(0.7) {
    rng.between(1, if rng.chance(0.2) { 5 } else { most })
  } else {
    none
  })
}

// The same world, where most sellers have a limit, and few buyers do.
pub fn Model.with_scarce_goods(self, seed: Int) -> Model {
  var rng = random.new(seed)
  @limited_by(trade => {
    if rng.chance(if trade.is_purchase { 0.6 } else { 0.1 }) { rng.between(1, 30) } else { none }
  })
}

fn Model.limited_by(self, limit_for: fn(Trade) -> Int?) -> Model {
  var model = self
  for place, trade in @trades {
    model.rewrite(place, Trade { ..trade, limit: limit_for(trade) })
  }

  model
}

fn Model.rewrite(edit self, place: Str, trade: Trade) {
  (file, line) = file_and_line(place)
  @files[file][line - 1] = trade.line()
  @trades[place] = trade
}

// The same world, if a vendor who'll trade one lot would trade any number. Its files are unchanged.
pub fn Model.restocked(self) -> Model {
  var model = self
  for place, trade in @trades {
    if trade.has_stock() { model.trades[place].limit = none }
  }

  model
}

fn Trade.has_stock(self) -> Bool { (@limit else @lot) >= @lot }

// The same world, and a vendor who pays a coin for just one of each item.
pub fn Model.with_junk_dealer(self) -> Model {
  var model = self
  _ = model.write(0, "vendor v{vendor_count}")
  for item in 0..@shape.item_count {
    trade = Trade { vendor: vendor_count, is_purchase: false, item, lot: 1, price: 1, limit: 1 }
    place = model.write(0, trade.line())
    model.trades[place] = trade
  }

  model
}

fn Model.try_craft(edit self, edit rng: random.Rng, values: [Int]) {
  var inputs = List.filled(values.size, 0), outputs = List.filled(values.size, 0)
  link = @crafts.size + 1
  if @shape == :chain and link < values.size {
    for item in [link - 1, rng.below(link)] { inputs[item] = 1 + rng.below(3) }
    outputs[link] = 1 + rng.below(5)
  } else {
    for _ in 0..3 { inputs[rng.below(values.size)] = 1 + rng.below(2) }
    for _ in 0..(if @shape == :by_products { 3 } else { 1 }) {
      outputs[rng.below(values.size)] = 1 + rng.below(5)
    }
  }

  if not 8 * worth(inputs, values) < 10 * worth(outputs, values) < 13 * worth(inputs, values) {
    return
  }

  (is_salvage, fee) = (rng.chance(0.3), rng.below(3))
  @add_craft(rng.below(file_count), Craft { is_salvage, inputs, outputs, fee })
}

fn Model.add_craft(edit self, file: Int, take craft: Craft) {
  keyword = if craft.is_salvage { "salvage" } else { "recipe" }
  line = "{keyword} {written(craft.inputs)} -> {written(craft.outputs)} fee {craft.fee}"
  place = @write(file, line)
  @crafts[place] = craft
}

// The same world, where some of what's crafted can be salvaged for about its parts. Its vendors pay
// little, so that a loop mostly takes many turns.
pub fn Model.with_salvage(self, seed: Int) -> Model {
  var rng = random.new(seed), model = self
  for craft in rng.sample(@crafts.values(), 2) {
    outputs = craft.inputs.map(count => max(count - Int(rng.chance(0.3)), 0))
    var salvage = Craft { is_salvage: true, inputs: craft.outputs, outputs, fee: rng.below(3) }
    salvage.outputs[rng.below(outputs.size)] += 1
    model.add_craft(rng.below(file_count), salvage)
  }

  for place, trade in @trades {
    if not trade.is_purchase {
      model.rewrite(place, Trade { ..trade, price: trade.price / 3 })
    }
  }

  model
}

fn worth(counts: [Int], values: [Int]) -> Int {
  List.filled_by(counts.size, item => counts[item] * values[item]).sum()
}

pub fn written(counts: [Int]) -> Text {
  List
    .filled_by(counts.size, item => "{counts[item].with_commas()} i{item}")
    .filter(stack => not stack.starts_with("0"))
    .join(" + ")
}

pub fn Perk.percent(self) -> Text {
  (whole, fraction) = (@hundredths / 100, @hundredths % 100)
  if fraction == 0 { "{whole}%" } else { "{whole}.{fraction.zero_pad(2).trim_suffix("0")}%" }
}

// What a character with these standings would pay for one lot with this perk, if they get it.
pub fn Perk.price(self, trade: Trade, held: [Int]) -> Int? {
  is_earned = @standings.all(each => held.has(each))
  if not (trade.is_purchase and @vendor == trade.vendor and is_earned) { return none }
  exact = trade.price * (10_000 - @hundredths)
  (whole, fraction) = (exact / 10_000, exact % 10_000)
  goes_up = match @rounding {
    " round down" => false
    " round nearest" => fraction >= 5_000
    else => fraction > 0
  }

  if goes_up { whole + 1 } else { whole }
}

pub fn Model.can_hold(self, held: [Int]) -> Bool {
  @rivals.all(group => group.count(each => held.has(each)) <= 1)
}

// Every set of standings that one character can hold.
pub fn Model.characters(self) -> List<List<Int>> {
  standings = List.filled_by(standing_count, i => i)
  List
    .filled_by(1 << standing_count, mask => standings.filter(i => ((mask >> i) & 1) == 1))
    .filter(held => @can_hold(held))
}

// The same world, without the offers of vendors who'd turn this character away.
pub fn Model.seen_by(self, held: [Int]) -> Model {
  shut = @doors.values().filter(door => door.standings.any(each => not held.has(each)))
  trades = @trades.filter((_, trade) => not shut.any(door => door.vendor == trade.vendor))
  Model { ..self, trades }
}

// What a character with these standings pays or gets for one lot.
pub fn Model.price(self, trade: Trade, held: [Int]) -> Int {
  @perks.filter_map((_, perk) => perk.price(trade, held)).min() else trade.price
}

// Costs are counted in these parts of a coin. Lots are at most 4 and yields at most 5, so every
// division is exact in a chain of up to `max_depth` recipes.
pub const max_depth = 12
pub const coin: i128 = 12 * i128(3.pow(max_depth)) * i128(20.pow(max_depth))

pub fn Model.unit_price(self, trade: Trade, held: [Int]) -> i128 {
  i128(@price(trade, held)) * coin / trade.lot
}

// The cheapest cost of each item without limited stock, by any chain of up to `depth` recipes.
// The character already owns the `tools`, but mayn't use them up.
pub fn Model.costs(self, depth: Int, held: [Int], tools: [Int] = []) -> Map<Int, i128> {
  require depth <= max_depth

  var choices = List<(Int, i128)>()
  for _, trade in @trades {
    if trade.is_purchase and trade.limit is none {
      choices.push((trade.item, @unit_price(trade, held)))
    }
  }

  if depth > 0 {
    shallower = @costs(depth - 1, held, tools)
    for _, craft in @crafts {
      total = craft.run_cost(shallower, tools) else continue
      for item, count in craft.outputs {
        made = count - craft.inputs[item]
        if made > 0 { choices.push((item, total / made)) }
      }
    }
  }

  // Of the choices for an item, the last one stays.
  Map.of_pairs(choices.sorted_by(((_, cost)) => -cost))
}

// Each input has to be had, but only what's used up is paid for.
pub fn Craft.run_cost(self, costs: Map<Int, i128>, tools: [Int] = []) -> i128? {
  var total = i128(@fee) * coin
  for item, count in @inputs {
    if count > 0 and not (tools.has(item) and @outputs[item] >= count) {
      total += (try costs.get(item)) * max(count - @outputs[item], 0)
    }
  }

  total
}

// The lines on which a vendor pays more, without limit, than some character's cost.
pub fn Model.beatable_lines(self, depth: Int, tools: [Int] = []) -> Set<Text> {
  Set.of(@characters().flat_map(held => @lines_beaten_by(held, depth, tools)))
}

pub fn Model.lines_beaten_by(self, held: [Int], depth: Int, tools: [Int] = []) -> List<Text> {
  seen = @seen_by(held)
  costs = seen.costs(depth, held, tools)
  seen.trades.filter_map((place, trade) => {
    if trade.is_purchase or trade.limit is not none { return none }
    if (try costs.get(trade.item)) < @unit_price(trade, held) { place } else { none }
  })
}

// The items that a player can come by with coins and these gifts, by a chain of any length.
pub fn Model.obtainable(self, gifts: [Int] = []) -> Set<Int> {
  var items = Set.of(gifts)
  for _, trade in @trades {
    has_customers =
      @doors.all((_, door) => door.vendor != trade.vendor or @can_hold(door.standings))
    if trade.is_purchase and trade.has_stock() and has_customers { items.add(trade.item) }
  }

  for _ in 0..@shape.item_count {
    for _, craft in @crafts {
      if items.has_all(items_in(craft.inputs)) { items.add_all(items_in(craft.outputs)) }
    }
  }

  items
}

// The items that can't be had without limited stock.
pub fn Model.scarce_items(self) -> List<Int> {
  unlimited = Model { ..self, trades: @trades.filter((_, trade) => trade.limit is none) }
  @obtainable().difference(unlimited.obtainable()).keys()
}

// Those, and the items that a rival standing may keep a character from having without it.
pub fn Model.maybe_scarce_items(self) -> List<Int> {
  uncontested =
    List.filled_by(standing_count, i => i).filter(i => not @rivals.any(group => group.has(i)))
  trades = @seen_by(uncontested).trades.filter((_, trade) => trade.limit is none)
  @obtainable().difference((Model { ..self, trades }).obtainable()).keys()
}

pub fn items_in(counts: [Int]) -> Set<Int> {
  Set.of(List.filled_by(counts.size, item => item).filter(item => counts[item] > 0))
}

// What it costs to buy at least this many of the item on one line, in whole lots.
fn Model.bill(self, item: Int, count: Int, held: [Int]) -> Int? {
  @trades
    .filter_map((_, trade) => {
      lots = count.ceil_div(trade.lot)
      is_in_stock = lots * trade.lot <= (trade.limit else Int.max_value())
      if not (trade.is_purchase and trade.item == item and is_in_stock) { return none }
      lots * @price(trade, held)
    })
    .min()
}

// The same for making them by this recipe, with each input bought on one line.
fn Model.crafting_bill(self, craft: Craft, item: Int, count: Int, held: [Int]) -> Int? {
  made = craft.outputs[item] - craft.inputs[item]
  if made <= 0 { return none }
  runs = count.ceil_div(made)
  var total = runs * craft.fee
  for input, first_run in craft.inputs {
    later_runs = (runs - 1) * max(first_run - craft.outputs[input], 0)
    if first_run > 0 { total += try @bill(input, first_run + later_runs, held) }
  }

  total
}

// The lines on which some character profits by selling up to 20 lots, within every limit. The goods
// are bought, or made by one recipe.
pub fn Model.lines_with_a_small_route(self) -> Set<Text> {
  var places = Set<Text>()
  for held in @characters() {
    seen = @seen_by(held)
    for place, trade in seen.trades {
      if trade.is_purchase or places.has(place) { continue }
      for lots in 1..=(trade.limit.map(most => most / trade.lot) else 20) {
        count = lots * trade.lot
        bills = @crafts.filter_map((_, craft) => seen.crafting_bill(craft, trade.item, count, held))
        bill = (bills + [seen.bill(trade.item, count, held) else Int.max_value()]).min()
        if bill is some(paid) and paid < lots * trade.price { places.add(place) }
      }
    }
  }

  places
}

// How a loop can put a recipe's several outputs to use.
pub type Use = sold | crafted_further | combined

// Whether some character profits in bulk from one recipe, with its outputs put to this use by at
// most one more recipe, and all that's left then sold. Nothing is fed back into the first.
pub fn Model.has_loop_where_outputs_are(self, use: Use) -> Bool {
  for held in @characters() {
    seen = @seen_by(held)
    costs = seen.costs(0, held)
    for _, first in @crafts {
      outlay = first.run_cost(costs) else continue
      yields = first.gains().map(gain => max(gain, 0))
      if use == :sold and seen.takings(yields) > outlay { return true }
      for _, second in @crafts {
        uses = second.gains().map(gain => max(-gain, 0))
        shared_items = List.filled_by(uses.size, i => i).filter(i => yields[i] > 0 and uses[i] > 0)
        if use != (if shared_items.size > 1 { Use.combined } else { :crafted_further }) { continue }

        // These many runs of each leave none of the item over.
        for item in shared_items {
          bag = yields.map(count => count * uses[item])
          later = seen.takings_after(bag, second, yields[item], costs) else continue
          if later > outlay * uses[item] { return true }
        }
      }
    }
  }

  false
}

pub fn Craft.gains(self) -> List<Int> {
  List.filled_by(@inputs.size, i => @outputs[i] - @inputs[i])
}

// What the items fetch from the best buyers who have no limit.
fn Model.takings(self, bag: [Int]) -> i128 {
  buyers = @trades.values().filter(trade => not trade.is_purchase and trade.limit is none)
  var total: i128 = 0
  for item, count in bag {
    prices = buyers.filter(trade => trade.item == item).map(trade => @unit_price(trade, []))
    total += (prices.max() else 0) * count
  }

  total
}

// The same after running a recipe, less its fees and whatever else had to be bought for it.
fn Model.takings_after(self, bag: [Int], craft: Craft, runs: Int, costs: Map<Int, i128>) -> i128? {
  var left = List<Int>(), outlay = i128(runs * craft.fee) * coin
  for item, gain in craft.gains() {
    count = bag[item] + runs * gain
    if count < 0 or (craft.inputs[item] > 0 and bag[item] == 0) {
      outlay += (try costs.get(item)) * max(-count, 0)
    }

    left.push(max(count, 0))
  }

  @takings(left) - outlay
}
