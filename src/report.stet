// Writes what was found for a person to read.
import printf
import unicode
import ./exact { TooLarge }
import ./gaps { Gaps }
import ./ledger { Findings }
import ./route { Route }
import ./steps { Action, Step, lot_price }
import ./stock { Limit, limits_only_tools }
import ./world { Count, Discount, ItemId, Offer, OfferId, Recipe, Source, World }

const sample_size = 10

pub fn report(world: World, findings: Findings, gaps: Gaps, max_depth: Size) -> Text {
  var text = ""
  if not findings.endless.is_empty() { text += "ENDLESS LOOPS\n\n" }
  for index, route in findings.endless { text += "Loop {index + 1}: {describe(world, route)}\n" }

  if not findings.limited.is_empty() { text += "ROUTES THAT DEPEND ON LIMITED STOCK\n\n" }
  for index, route in findings.limited {
    text += "Limited route {index + 1}: {describe(world, route)}\n"
  }

  if not findings.too_large.is_empty() {
    text += "These prices look too generous, but their routes need amounts too large to count:\n"
    text += price_list(world, findings.too_large) + "\n"
  }

  if not findings.unfinished.is_empty() {
    text += "The search stopped before it had cleared these prices. Try a larger --effort.\n"
    text += price_list(world, findings.unfinished) + "\n"
  }

  if not findings.capped.is_empty() {
    text += "These prices look generous, but limits kept each route that was tried from paying:\n"
    text += price_list(world, findings.capped) + "\n"
  }

  if not gaps.beaten_by_kept.is_empty() {
    text += "With a tool or seed kept from limited stock, these prices may be beaten without end:\n"
    text += price_list(world, gaps.beaten_by_kept) + "\n"
  }

  if not gaps.deeper_recipes.is_empty() {
    text += "These recipes were still lowering costs. A larger --depth may find more.\n"
    text += source_list(gaps.deeper_recipes.first_items(sample_size), "  ")
    others = gaps.deeper_recipes.size - sample_size
    text += if others > 0 { "  and {others.with_commas()} more\n\n" } else { "\n" }
  }

  if not gaps.unsupplied.is_empty() {
    text += "These items can't be bought, or made from what's sold, so recipes that need them weren't followed:\n"
    text += safe_line("  " + gaps.unsupplied.map(item => world.items[item].name).join(", ")) + "\n"
  }

  loops = findings.endless.size.with_noun("endless loop")
  limited = findings.limited.size.with_noun("limited route")
  text + "Found {loops} and {limited}, at chain depth {max_depth}.\n"
}

fn describe(world: World, route: Route) -> Text {
  var text = "start with {coins(route.stake)}, and make {coins(route.profit)} each time\n"
  if route.limit is some(limit) and route.total_profit() is some(total) {
    text += safe_line("  Limit: {describe_limit(world, limit, total)}")
    if limits_only_tools(route.steps) {
      text += "  Careful: the limited items aren't used up, so keeping them may make this endless.\n"
    }
  }

  if not route.standings.is_empty() {
    names = route.standings.map(standing => world.standings[standing].name)
    text += safe_line("  Needs: {names.join(" + ")}")
  }

  var rows = List<List<Text>>()
  for step in route.steps { add_rows(edit rows, world, step) }
  rows.push(["Profit", "", signed(route.profit)])
  text += indented(unicode.format_table(rows, [:left, :left, :right, :left]), "  ")

  if route.steps.first_where(step => step.action is :repeat(_)) is some(step) {
    text += safe_line("  Each turn gains: {stacks(world, gains_of(step.action))}")
  }

  if not route.leftovers.is_empty() {
    text += safe_line("  Left over: {stacks(world, route.leftovers)}")
  }

  text + "  Data lines:\n" + source_list(route.sources(), "    ")
}

fn describe_limit(world: World, limit: Limit, total: i128) -> Text {
  offer = limit.offer
  most = offer.limit else panic("a route's limit comes from a limited offer")
  earned = "{"{total}".with_commas()} {if total == 1 { "coin" } else { "coins" }}"
  reason = "{offer.vendor} {offer.side} only {most.with_commas()} {world.items[offer.item].name}"
  "{limit.runs.with_noun("time")}, for {earned} in all, as {reason} ({offer.source.place()})"
}

// `check_route` has worked out these products already, so they fit.
fn add_rows(edit rows: List<List<Text>>, world: World, step: Step) {
  match step.action {
    :trade(offer, discount) => rows.push(trade_row(world, offer, discount, step.times))
    :make(recipe) => rows.push(recipe_row(world, recipe, step.times))
    :repeat(turn) => {
      rows.push(["Repeat", "{step.times.with_noun("time")}:"])
      for stage in turn {
        rows.push(recipe_row(world, stage.recipe, stage.runs, step.times, "  "))
      }
    }
  }
}

fn trade_row(world: World, offer: Offer, discount: Discount?, lots: Count) -> List<Text> {
  goods = "{(lots * offer.lot_size).with_commas()} {world.items[offer.item].name}"
  price = lot_price(offer, discount)
  var rate = if offer.lot_size == 1 {
    "{price.with_commas()} each"
  } else {
    "{price.with_commas()} per {offer.lot_size.with_commas()}"
  }

  if discount is some(used) {
    rate += " ({used.percent.text().without_trailing_zeros()}% off)"
  }

  match offer.side {
    :sells => row("Buy", "{goods} from {offer.vendor}, at {rate}", -lots * price, offer.source)
    :buys => row("Sell", "{goods} to {offer.vendor}, at {rate}", lots * price, offer.source)
  }
}

// The runs are for one turn, and the coins are for all of them.
fn recipe_row(
  world: World,
  recipe: Recipe,
  runs: Count,
  turns: Count = 1,
  indent: Str = "",
) -> List<Text> {
  change = "{stacks(world, recipe.inputs)} -> {stacks(world, recipe.outputs)}"
  details = if runs == 1 { change } else { "{change}, {runs.with_commas()} times" }
  row("{indent}{recipe.kind.verb}", details, -recipe.fee * runs * turns, recipe.source)
}

fn row(take verb: Text, take details: Text, amount: Int, source: Source) -> List<Text> {
  [verb, details, if amount == 0 { "" } else { signed(amount) }, source.place()]
}

// What one turn leaves more of.
fn gains_of(action: Action) -> Map<ItemId, Count> {
  var gains = Map<ItemId, Count>()
  for item in action.items() {
    gain = action.gain(item) catch TooLarge(_) { panic("a route's amounts fit") }
    if gain > 0 { gains[item] = gain }
  }

  gains
}

fn stacks(world: World, counts: Map<ItemId, Count>) -> Text {
  counts.map((item, count) => "{count.with_commas()} {world.items[item].name}").join(" + ")
}

fn price_list(world: World, prices: [OfferId]) -> Text {
  source_list(prices.map(id => world.offers[id].source), "  ")
}

fn source_list(sources: [Source], indent: Str) -> Text {
  rows: List<List<Text>> = sources.map(source => [source.place(), source.text.replace("\t", " ")])
  indented(unicode.format_table(rows, []), indent)
}

fn indented(text: Str, indent: Str) -> Text {
  text.lines().map(line => "{indent}{line}\n").join("")
}

// Names come from the data, so they mustn't be able to control the terminal.
fn safe_line(text: Str) -> Text { printf.replace_control_chars(text) + "\n" }

fn coins(amount: Int) -> Text { amount.with_noun("coin") }

fn signed(amount: Int) -> Text {
  if amount > 0 { "+{amount.with_commas()}" } else { amount.with_commas() }
}
