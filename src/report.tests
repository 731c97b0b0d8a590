// A player reads each printed route, and follows it in the model's world.
import ./gaps { find_gaps }
import ./model { Model, Shape }
import ./reader { WorldFile, read_world }
import ./samples { world_of }
import ./search { Reach, search }

fn number(word: Str) -> Int {
  word.replace(",", "").to_int() else panic("{word} isn't a number")
}

type Player {
  model: read Model,
  purse: Int,
  standings: List<Int> = [],
  bag: List<Int>,
  traded: Map<Text, Int> = Map(),  // How many items were traded on each line.
}

// Follows one row, such as "Buy 6 i1 from v2, at 5 per 3  -10  w:7".
fn Player.follow(edit self, words: [Str]) {
  model = @model
  line = words[words.size - 1]
  if model.trades.get(line) is some(trade) {
    count = number(words[1])
    expect words[0] == (if trade.is_purchase { "Buy" } else { "Sell" }) and count % trade.lot == 0
    expect words[2] == "i{trade.item}" and words[4] == "v{trade.vendor},"
    gained = if trade.is_purchase { count } else { -count }
    paid = gained / trade.lot * model.price(trade, @standings)
    expect number(words[words.size - 2]) == -paid
    @purse -= paid
    @bag[trade.item] += gained
    @traded.get_or_insert(line, 0) += count
    expect @purse >= 0 and @bag[trade.item] >= 0
    return
  }

  craft = model.crafts[line]
  runs = if words.find_where(word => word == "times") is some(at) {
    number(words[at - 1])
  } else {
    1
  }

  for _ in 0..runs {
    for item in 0..@bag.size {
      expect @bag[item] >= craft.inputs[item]
      @bag[item] += craft.outputs[item] - craft.inputs[item]
    }

    @purse -= craft.fee
    expect @purse >= 0
  }
}

// Follows a printed route, and returns the lines that it traded on.
fn follow_route(model: Model, text: Str) -> List<Text> {
  rows = text.lines().map(line => line.words().list())
  heading = rows[0]
  stake = number(heading[(heading.find("with") else panic("there's no stake")) + 1])
  profit = number(heading[(heading.find("make") else panic("there's no profit")) + 1])
  var player = Player { model, purse: stake, bag: List.filled(model.shape.item_count, 0) }
  var stated_runs: Int? = none
  for words in rows[1..] {
    match words[0] {
      "Needs:" => player.standings = words.filter_map(word => (try word.strip_prefix("s")).to_int())
      "Limit:" => {
        stated_runs = number(words[1])
        expect number(words[4]) == number(words[1]) * profit
      }
      "Buy" | "Sell" | "Craft" | "Salvage" => player.follow(words)
      else => {}
    }
  }

  expect model.can_hold(player.standings)
  expect profit > 0 and player.purse == stake + profit
  runs = player.traded.filter_map((line, count) => (try model.trades[line].limit) / count).min()
  expect stated_runs == runs and runs != 0
  expect (runs is none) == (heading[0] == "Loop")
  player.traded.keys()
}

// Checks every route in the report, and returns whether any was endless.
fn check_world(seed: Int, shape: Shape, depth: Size) -> Bool {
  model = Model(seed, shape)
  world = read_world(List.filled_by(model.files.size, i => WorldFile {
    name: "w{i}",
    text: model.files[i].join("\n"),
  }))

  findings = search(world, Reach { depth, effort: 200 })
  var endless_lines = Set<Text>()
  for block in report(world, findings, find_gaps(world, depth), depth).split_text("\n\n") {
    if block.starts_with("Loop") { endless_lines.extend(follow_route(model, block)) }
    if block.starts_with("Limited route") { _ = follow_route(model, block) }
  }

  beatable = model.beatable_lines(depth)
  expect endless_lines.has_all(beatable)
  if shape != :by_products { expect endless_lines.is_empty() == beatable.is_empty() }
  not endless_lines.is_empty()
}

type Depth = Int where 0 <= it <= 9

test "every printed route can be followed, and every beatable price has one" (
  seed: Int,
  shape: Shape,
  depth: Depth,
) {
  _ = check_world(seed, shape, depth)
}

test "the same holds for a fixed run of worlds, some broken and some sound" {
  set_time_limit(120s)
  (shape, depth) = (each(Shape.all), each(3, 8))
  broken =
    List.filled_by(1000, seed => check_world(seed, shape, depth)).count(is_broken => is_broken)
  expect (if (shape, depth) == (:chain, 3) { 50 } else { 250 }) < broken < 750
}

test "some of those worlds have a price that takes all 8 recipes to beat, and some take 9" {
  depth = each(8, 9)
  models = List.filled_by(300, seed => Model(seed, :chain))
  expect models.count(model => model.beatable_lines(depth) != model.beatable_lines(depth - 1)) >= 5
}

table Extreme | number: Int {
  one         | 1
  few         | 3
  large       | 3_000_000_000
  largest     | Int.max_value()
}

test "no size of number makes the search or the report panic" (n: [Extreme; 12]) {
  text = """
    recipe {n[0].number} a + 1 c -> {n[1].number} b + {n[2].number} c fee {n[3].number - 1}
    salvage {n[4].number} b -> {n[5].number} a
    standing S
    vendor A
    discount 99.99% for S
    sells {n[6].number} a for {n[7].number - 1}
    sells 1 c for 1 limit {n[8].number}
    sells 1 c for {n[9].number}
    buys {n[10].number} b for {n[11].number}
    buys 1 c for 1 limit {n[0].number}
    """
  world = world_of(text)
  findings = search(world, Reach { depth: 8, effort: 200 })
  expect report(world, findings, find_gaps(world, 8), 8).contains("Found")
}
