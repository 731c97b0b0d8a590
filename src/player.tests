// A player reads a printed route, and follows it in the model's world. Every word of it has to be
// what the model says. This calls none of the program.
import ./model { Craft, Model, Trade, file_and_line, written }

// What following a route came to. `runs` is none if it's endless.
pub data Outcome {
  steps: Int,
  profit: Int,
  runs: Int?,
  places: Set<Text>,
  standings: List<Int>,
  traded: Map<Text, Int>,
  crafts: List<Craft>,
  is_warned: Bool,
  turn: List<(Craft, Int)>,  // What it repeats, if anything.
  turns: Int,
}

pub fn Outcome.total(self) -> Int { @profit * (@runs else 0) }

type Player {
  model: read Model,
  standings: List<Int>,
  cited: List<Text>,  // The places under "Data lines".
  bag: List<Int>,
  coins: Int = 0,                  // Since the start.
  stake: Int = 0,                  // The most that they've been down.
  traded: Map<Text, Int> = Map(),  // How many items were traded on each line.
  crafted: List<(Craft, Int)> = [],
  used: Set<Text> = Set(),
  called_for: Set<Int> = Set(),  // The standings that they've had to show, in order.
  turn: List<(Craft, Int)> = [],
  turns: Int = 0,
}

fn number(word: Str) -> Int {
  word.replace(",", "").to_int() else panic("{word} isn't a number")
}

fn signed(amount: Int) -> Text { "{if amount > 0 { "+" } else { "" }}{amount.with_commas()}" }

// Takes out the spaces that line up columns.
pub fn rows_of(text: Str) -> List<Text> { text.lines().map(line => line.words().list().join(" ")) }

// Follows one row, such as "Buy 6 i1 from v2, at 5 per 3 -10 w0:7".
fn Player.follow(edit self, row: Str) {
  (model, words, before) = (@model, row.words().list(), @coins)
  place = words[words.size - 1]
  @used.add(place)
  description = if model.trades.get(place) is some(trade) {
    @trade(place, trade, number(words[1]))
  } else {
    @craft(model.crafts[place], runs_in(row))
  }

  amount = if @coins == before { "" } else { " {signed(@coins - before)}" }
  expect row == "{description}{amount} {place}"
  @stake = max(@stake, -@coins)
}

fn runs_in(row: Str) -> Int {
  words = row.words().list()
  words.find("times").map(at => number(words[at - 1])) else 1
}

// Follows a row such as "Repeat 91 times:", and the rows of its turn.
fn Player.repeat(edit self, heading: Str, rows: [Text]) {
  model = @model
  turns = number(heading.words().list()[1])
  expect @turn.is_empty() and turns > 0 and heading == "Repeat {turns.with_noun("time")}:"
  places = rows.map(row => "{row.cut_last(' ').1 else ""}")
  expect Set.of(places).size == rows.size and rows.size >= 2
  turn = List.filled_by(rows.size, at => (model.crafts[places[at]], runs_in(rows[at])))

  // Each turn changes the bag by as much, so it's at its lowest in the first or the last.
  (bag, coins, crafted) = (copy @bag, @coins, @crafted.size)
  for done in [0, turns - 1] {
    @bag = List.filled_by(bag.size, item => bag[item] + done * gain_of(turn, item))
    for at, (craft, runs) in turn {
      fees = if craft.fee == 0 { "" } else { " {signed(-craft.fee * runs * turns)}" }
      expect rows[at] == "{@craft(craft, runs)}{fees} {places[at]}"
    }
  }

  @crafted.truncate(crafted)
  @crafted.extend(turn.map(((craft, runs)) => (craft, runs * turns)))
  @coins = coins - turns * turn.sum(((craft, runs)) => runs * craft.fee)
  @stake = max(@stake, -@coins)
  @used.extend(places)
  (@turn, @turns) = (turn, turns)
}

pub fn gain_of(turn: [(Craft, Int)], item: Int) -> Int {
  turn.sum(((craft, runs)) => runs * (craft.outputs[item] - craft.inputs[item]))
}

// Returns the words that describe the trade.
fn Player.trade(edit self, place: Str, trade: Trade, count: Int) -> Text {
  expect count > 0 and count % trade.lot == 0
  model = @model
  for line, door in model.doors {
    if door.vendor != trade.vendor { continue }
    expect door.standings.all(each => @standings.has(each))
    @used.add(line)
    @called_for.extend(door.standings)
  }

  price = model.price(trade, @standings)
  gained = if trade.is_purchase { count } else { -count }
  @coins -= gained / trade.lot * price
  @bag[trade.item] += gained
  @traded.get_or_insert(place, 0) += count
  expect @bag[trade.item] >= 0

  goods = "{count.with_commas()} i{trade.item}"
  rate = if trade.lot == 1 { "{price} each" } else { "{price} per {trade.lot}" }
  if not trade.is_purchase { return "Sell {goods} to v{trade.vendor}, at {rate}" }
  off = if price < trade.price { " ({@use_discount(trade, price)} off)" } else { "" }
  "Buy {goods} from v{trade.vendor}, at {rate}{off}"
}

// Finds the cited discount that gives this price, and returns its percentage.
fn Player.use_discount(edit self, trade: Trade, price: Int) -> Text {
  model = @model
  for place, perk in model.perks {
    if @cited.has(place) and perk.price(trade, @standings) == price {
      @used.add(place)
      @called_for.extend(perk.standings)
      return perk.percent()
    }
  }

  panic("the route doesn't cite its discount")
}

// Returns the words that describe the runs.
fn Player.craft(edit self, craft: Craft, runs: Int) -> Text {
  expect runs > 0

  // Each run changes the bag by as much, so it's at its lowest before the first or the last.
  for item, taken in craft.inputs {
    gain = craft.outputs[item] - taken
    expect min(@bag[item], @bag[item] + (runs - 1) * gain) >= taken
    @bag[item] += runs * gain
  }

  @coins -= runs * craft.fee
  @crafted.push((craft, runs))
  verb = if craft.is_salvage { "Salvage" } else { "Craft" }
  times = if runs == 1 { "" } else { ", {runs.with_commas()} times" }
  "{verb} {written(craft.inputs)} -> {written(craft.outputs)}{times}"
}

// How many times the vendors' stock allows what the player has traded.
fn Player.runs(self) -> Int? {
  @traded.filter_map((place, count) => (try @model.trades[place].limit) / count).min()
}

// The lines that a limit may be put down to, in words. Several may run out together.
fn Player.limit_rows(self, runs: Int) -> List<Text> {
  @traded.filter_map((place, count) => {
    trade = @model.trades[place]
    most = try trade.limit
    if most / count != runs { return none }
    total = "{runs.with_noun("time")}, for {(runs * @coins).with_noun("coin")} in all"
    verb = if trade.is_purchase { "sells" } else { "buys" }
    "Limit: {total}, as v{trade.vendor} {verb} only {most.with_commas()} i{trade.item} ({place})"
  })
}

fn Player.is_limited_only_by_tools(self) -> Bool {
  @traded.keys().map(place => @model.trades[place]).all(trade => {
    item = trade.item
    is_tool = @crafted.any(((craft, _)) => craft.inputs[item] > 0)
      and @crafted.sum(((craft, runs)) => runs * (craft.outputs[item] - craft.inputs[item])) >= 0
    trade.limit is none or (trade.is_purchase and is_tool)
  })
}

// Takes the next row if it has this label, and returns the rest of it.
fn take_labeled(edit rows: List<Text>, label: Str) -> Text? {
  rest: Text = try (try rows.first()).strip_prefix(label)
  _ = rows.remove(0)
  rest
}

// Follows a printed route, from "start with" to its last data line.
pub fn follow_route(model: Model, text: Str) -> Outcome {
  (top, some(bottom)) = text.cut_text("  Data lines:\n") else panic("there are no data lines")
  var rows = rows_of(top)
  heading = rows.remove(0)
  limit = take_labeled(edit rows, "Limit: ")
  warning = take_labeled(edit rows, "Careful: ")
  needs = take_labeled(edit rows, "Needs: ")
  standings = needs.map(names => names.split_text(" + ").map(name => number(name[1..]))) else []
  cited = cited_places(model, rows_of(bottom))

  var player = Player { model, standings, cited, bag: List.filled(model.shape.item_count, 0) }
  steps = rows.find_where(row => row.starts_with("Profit")) else panic("there's no profit")
  turn_size = top.lines().count(line => line.starts_with("    "))
  repeat = rows[..steps].find_where(row => row.starts_with("Repeat")) else steps
  for row in rows[..repeat] { player.follow(row) }
  if repeat < steps {
    later = rows[repeat + 1 + turn_size..steps]
    expect rows[..repeat].all(row => not row.starts_with("Sell"))
    expect later.all(row => not row.starts_with("Buy"))
    player.repeat(rows[repeat], rows[repeat + 1..][..turn_size])
    for row in later { player.follow(row) }
  }

  profit = player.coins
  expect profit > 0
  expect heading
    == "start with {player.stake.with_noun("coin")}, and make {profit.with_noun("coin")} each time"
  var ending: List<Text> = ["Profit {signed(profit)}"]
  if repeat < steps {
    gains = List.filled_by(player.bag.size, item => max(gain_of(player.turn, item), 0))
    ending.push("Each turn gains: {written(gains)}")
  }

  if player.bag.any(count => count > 0) { ending.push("Left over: {written(player.bag)}") }
  expect rows[steps..].map(row => in_item_order(row)) == ending

  // It names just the lines that the player used, and just the standings that those call for.
  expect Set.of(cited) == player.used
  expect standings == player.called_for.keys() and model.can_hold(standings)

  runs = player.runs()
  expect runs != 0 and (limit is none) == (runs is none)
  if runs is some(count) {
    expect player.limit_rows(count).has("Limit: {limit else ""}")
  }

  expect (warning is not none) == (runs is not none and player.is_limited_only_by_tools())
  Outcome {
    steps,
    profit,
    runs,
    places: player.used,
    standings,
    traded: player.traded,
    crafts: player.crafted.map(((craft, _)) => craft),
    is_warned: warning is not none,
    turn: player.turn,
    turns: player.turns,
  }
}

// Leftovers and gains may be listed in any order.
fn in_item_order(row: Str) -> Text {
  (label, some(stacks)) = row.cut_text(": ") else return row
  in_order = stacks.split_text(" + ").list().sorted_by(stack => stack.cut(' ').1 else "")
  "{label}: {in_order.join(" + ")}"
}

// Checks that each row quotes its line, once and in order, and returns their places.
pub fn cited_places(model: Model, rows: [Text]) -> List<Text> {
  var places = List<Text>(), previous = (-1, 0)
  for row in rows {
    (place, some(quoted)) = row.cut(' ') else panic("{row} quotes nothing")
    (file, line) = file_and_line(place)
    expect quoted == model.files[file][line - 1] and previous < (file, line)
    places.push(place)
    previous = (file, line)
  }

  places
}
