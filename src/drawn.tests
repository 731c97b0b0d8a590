// These tests run the real main on drawn worlds, and hold its whole report against the model.
import server/scenarios { CommandResult, run_command, write_file }
import ./commands { with_tool }
import ./mixes { feeds_itself, is_beaten_with_tools, items_named_by, paying_cycles, seeded_mixes }
import ./model { Craft, Model, Shape, Use, items_in, max_depth }
import ./player { Outcome, cited_places, follow_route, rows_of }
import ./rival { Rival, can_change_turns, with_turns }

type Report {
  loops: List<Outcome> = [],
  limited: List<Outcome> = [],
  doubted: List<Text> = [],
  capped: List<Text> = [],
  beaten_by_kept: List<Text> = [],
  has_depth_note: Bool = false,
  unsupplied: List<Int> = [],
}

fn Report.has_loop_through(self, place: Str) -> Bool {
  @loops.any(route => route.places.has(place))
}

fn Report.has_limited_route_through(self, place: Str) -> Bool {
  @limited.any(route => route.places.has(place))
}

// Follows every route, and checks that it's under the right heading.
fn read_report(model: Model, text: Str, depth: Int) -> Report {
  blocks = text.split_text("\n\n").list()
  var report = Report {}, heading = ""
  for block in blocks[..blocks.size - 1] {
    rows = rows_of(block)
    if block is "ENDLESS LOOPS" | "ROUTES THAT DEPEND ON LIMITED STOCK" {
      heading = block
    } else if block.strip_prefix("Loop {report.loops.size + 1}: ") is some(route) {
      outcome = follow_route(model, route)
      expect heading == "ENDLESS LOOPS" and outcome.runs is none
      report.loops.push(outcome)
    } else if block.strip_prefix("Limited route {report.limited.size + 1}: ") is some(route) {
      outcome = follow_route(model, route)
      expect heading == "ROUTES THAT DEPEND ON LIMITED STOCK" and outcome.runs is not none
      report.limited.push(outcome)
    } else if block.starts_with("The search stopped before it had cleared these prices.") {
      report.doubted = rows[1..].flat_map(row => cited_places(model, [row]))
    } else if block.starts_with("These prices look generous, but limits") {
      report.capped = rows[1..].flat_map(row => cited_places(model, [row]))
    } else if block.starts_with("With a tool or seed") {
      report.beaten_by_kept = rows[1..].flat_map(row => cited_places(model, [row]))
    } else if block.starts_with("These recipes were still lowering costs.") {
      expect rows.size > 1 and rows[1..].all(row => model.crafts.has(cited_places(model, [row])[0]))
      report.has_depth_note = true
    } else {
      expect block.starts_with("These items can't be bought") and rows.size == 2
      report.unsupplied =
        rows[1].split_text(", ").map(name => name[1..].to_int() else panic("{name} isn't an item"))
    }
  }

  loops = report.loops.size.with_noun("endless loop")
  limited = report.limited.size.with_noun("limited route")
  expect blocks.last() == "Found {loops} and {limited}, at chain depth {depth}.\n"
  report
}

fn run_on_files(files: [List<Text>], options: Str) -> CommandResult {
  for i, lines in files { write_file("w{i}", lines.join("\n")) }
  run_command("w0 w1 w2 {options}")
}

// Runs the command on the world, and checks all that has to hold of any report.
fn check_world(model: Model, depth: Int, effort: Int) -> Report {
  result = run_on_files(model.files, "--depth {depth} --effort {effort}")
  expect result.stderr == ""
  report = read_report(model, result.stdout, depth)

  routes_are_in_order_and_distinct(report)
  only_sales_are_doubted(model, report)
  full_effort_leaves_no_doubt(report, effort)
  beatable = model.beatable_lines(depth)
  beatable_prices_are_reported(report, beatable)
  plain_loops_beat_a_price(model, report, beatable)
  deeper_prices_get_a_note(model, report)
  restocked = model.restocked().beatable_lines(depth)
  prices_behind_limits_are_reported(report, restocked)
  kept_tools_get_their_note(model, report, depth, restocked)
  noted_prices_are_beaten_without_end(model, report, depth)
  generous_prices_need_a_limit(model, report)
  missing_items_are_named(model, report)

  expect result.exit_code
    == exit_code_for(report.loops.size, report.doubted.size, report.limited.size)
  report
}

fn routes_are_in_order_and_distinct(report: Report) {
  expect report.loops.map(route => (route.steps, -route.profit)).is_sorted()
  expect report.limited.map(route => -route.total()).is_sorted()
  cited = (report.loops + report.limited).map(route => route.places.keys().sorted())
  expect Set.of(cited).size == cited.size
}

fn only_sales_are_doubted(model: Model, report: Report) {
  expect report.doubted.all(place => not model.trades[place].is_purchase)
}

fn full_effort_leaves_no_doubt(report: Report, effort: Int) {
  if effort == full_effort { expect report.doubted.is_empty() }
}

// Effort may leave a price in doubt, but never hides that the world has a loop.
fn beatable_prices_are_reported(report: Report, beatable: Set<Text>) {
  for place in beatable {
    expect report.has_loop_through(place) or report.doubted.has(place)
  }

  if not beatable.is_empty() { expect not report.loops.is_empty() }
}

// The model's costs leave out by-products and Repeats, so this can't judge a loop that has either.
fn plain_loops_beat_a_price(model: Model, report: Report, beatable: Set<Text>) {
  if beatable.is_empty() and model.crafts.all((_, craft) => not has_by_products(craft)) {
    expect report.loops.all(route => route.turns > 0)
  }
}

// The note on depth leaves out the recipes of a route with a Repeat, so this does without those.
fn deeper_prices_get_a_note(model: Model, report: Report) {
  repeats = (report.loops + report.limited).filter(route => route.turns > 0)
  crafts = model.crafts.filter((place, _) => not repeats.any(route => route.places.has(place)))
  for place in (Model { ..model, crafts }).beatable_lines(max_depth) {
    expect report.has_loop_through(place) or report.doubted.has(place) or report.has_depth_note
  }
}

// The search for limited routes isn't complete, so a price that could be beaten if stock came back
// isn't passed over in silence.
fn prices_behind_limits_are_reported(report: Report, restocked: Set<Text>) {
  for place in restocked {
    has_route = report.has_loop_through(place) or report.has_limited_route_through(place)
    expect has_route or (report.doubted + report.capped).has(place)
  }
}

// If limited stock is needed only to get started, the price doesn't pass for a one-off.
fn kept_tools_get_their_note(model: Model, report: Report, depth: Int, restocked: Set<Text>) {
  for place in restocked.intersection(model.beatable_lines(depth, model.scarce_items())) {
    expect report.has_loop_through(place) or (report.doubted + report.beaten_by_kept).has(place)
  }
}

// The note on kept tools takes no account of rival standings. The model's costs leave out
// by-products and Repeats, so a price that takes those needs a mix of lines that really does pay
// without limited stock. If no list shows that, one character has to be able to run the mix, and
// need a seed.
fn noted_prices_are_beaten_without_end(model: Model, report: Report, depth: Int) {
  without_rivals = Model { ..model, rivals: [] }
  for place in report.beaten_by_kept {
    is_beyond_costs = report.limited.any(route => {
      route.places.has(place) and (route.crafts.any(has_by_products) or has_cycle(model))
    })

    expect without_rivals.beatable_lines(depth, model.maybe_scarce_items()).has(place)
      or (is_beyond_costs and is_beaten_with_tools(model, place))
      or seeded_mixes(model, depth).any(mix => mix.prices.has(place))
    expect not report.has_loop_through(place)
  }
}

// A price looks generous only if it's one that a vendor pays, in a world that has some limit.
fn generous_prices_need_a_limit(model: Model, report: Report) {
  expect report.capped.all(place => not model.trades[place].is_purchase)
  expect report.capped.is_empty() or model.trades.any((_, trade) => trade.limit is not none)
}

// The items that are named can't be had, and with them every recipe could be followed.
fn missing_items_are_named(model: Model, report: Report) {
  expect not model.obtainable().has_any(Set.of(report.unsupplied))
  with_gifts = model.obtainable(report.unsupplied)
  expect model.crafts.all((_, craft) => with_gifts.has_all(items_in(craft.inputs)))
}

fn has_by_products(craft: Craft) -> Bool { craft.gains().count(gain => gain > 0) > 1 }

fn has_cycle(model: Model) -> Bool {
  crafts = model.crafts.values()
  crafts.any(craft => feeds_itself(craft, crafts))
}

table exit_code_for(loops: Int, doubts: Int, limited: Int) -> Int {
  0 | 0 | 0 => 0
  0 | 0 | _ => 3
  0 | _ | _ => 2
  _ | _ | _ => 1
}

// This is the default, and it's enough for any world of this size.
const full_effort = 200

type Depth = Int where 0 <= it <= 9
type Effort = Int where 0 <= it <= 4

test "every printed route can be followed, and every beatable price is reported" (
  seed: Int,
  shape: Shape,
  has_members: Bool,
  depth: Depth,
  effort: Effort?,
) with scenarios {
  with_tool(() => {
    _ = check_world(Model(seed, shape, has_members), depth, effort else full_effort)
  })
}

test "the reports on a fixed run of worlds, some broken and some sound, match the model"
    with scenarios {
  set_time_limit(120s)
  (shape, depth) = (each(Shape.all), each(3, 8))
  with_tool(() => {
    reports = List.filled_by(1000, seed => check_world(Model(seed, shape), depth, full_effort))
    broken = reports.count(report => not report.loops.is_empty())
    expect (if (shape, depth) == (:chain, 3) { 50 } else { 250 }) < broken < 750
  })
}

test "reports on members-only vendors match the model, and their loops have no standing to spare"
    with scenarios {
  set_time_limit(120s)
  (shape, effort) = (each(Shape.all), each(0, full_effort))
  with_tool(() => {
    var with_doors = 0
    for seed in 0..600 {
      model = Model(seed, shape, has_members: true)
      report = check_world(model, 8, effort)
      for route in report.loops {
        if route.turns > 0 or not route.places.any(place => model.doors.has(place)) { continue }
        with_doors += 1

        // No character who lacks one of its standings can beat its price.
        sale = route.traded.keys().first_where(place => not model.trades[place].is_purchase)
        for spare in route.standings {
          fewer = route.standings.filter(each => each != spare)
          expect not model.lines_beaten_by(fewer, 8).any(place => place == sale)
        }
      }
    }

    expect with_doors > 100
  })
}

test "with little effort, some drawn worlds are left in doubt, with or without a loop"
    with scenarios {
  set_time_limit(120s)
  effort = each(0, 1, 2)
  with_tool(() => {
    reports = List.filled_by(600, seed => check_world(Model(seed, Shape.all[seed % 3]), 8, effort))
    in_doubt = reports.filter(report => not report.doubted.is_empty())
    expect in_doubt.any(report => report.loops.is_empty())
    expect in_doubt.any(report => not report.loops.is_empty())
  })
}

test "some drawn worlds have a price that takes all 8 recipes to beat, and some take 9" {
  depth = each(8, 9)
  models = List.filled_by(300, seed => Model(seed, :chain))
  expect models.count(model => model.beatable_lines(depth) != model.beatable_lines(depth - 1)) >= 5
}

test "a price that could be beaten without limits has a limited route, if stock is ample"
    with scenarios {
  set_time_limit(120s)
  (for_sellers, for_buyers): (Int?, Int?) = each((ample, none), (none, ample), (ample, ample))
  has_members = each(false, true)
  with_tool(() => {
    var found = 0
    for seed in 0..450 {
      model = Model(seed, Shape.all[seed % 3], has_members)
      report = check_world(model.with_limits(for_sellers, for_buyers), 8, full_effort)
      expect report.loops.is_empty()
      for place in model.with_limits(none, none).beatable_lines(8) {
        expect report.has_limited_route_through(place)
        found += 1
      }
    }

    expect found > if has_members { 300 } else { 500 }
  })
}

const ample: Int? = 1_000_000_000

test "a buyer who takes only a few doesn't make an ample route look small" with scenarios {
  set_time_limit(120s)
  with_tool(() => {
    for seed in 0..450 {
      model = Model(seed, Shape.all[seed % 3])
      report = check_world(model.with_limits(ample, none).with_junk_dealer(), 8, full_effort)
      for place in model.with_limits(none, none).beatable_lines(8) {
        expect report.limited.any(route => route.places.has(place) and draws_on_ample_stock(route))
      }
    }
  })
}

// Over all of its runs, it takes at least half of some line's.
fn draws_on_ample_stock(route: Outcome) -> Bool {
  route.traded.any((_, count) => 2 * count * (route.runs else 0) >= (ample else 0))
}

test "no other size of a limited route earns more, or as much with a smaller list" with scenarios {
  set_time_limit(120s)
  (most_stock, (has_members, worlds)) = (each(30, 400, 20_000), each((false, 600), (true, 800)))
  with_tool(() => {
    var compared = 0
    for seed in 0..worlds {
      model = Model(seed, Shape.all[seed % 3], has_members).with_drawn_limits(seed, most_stock)
      report = check_world(model, 8, full_effort)
      for route in report.limited {
        rival = Rival.of(model, route) else continue
        if route.is_warned or report.beaten_by_kept.has(rival.sale) { continue }
        expect rival.size_and_total(1) is not none
        for lots in rival.sizes() {
          (size, total) = rival.size_and_total(lots) else continue
          expect (seed, total, -size) <= (seed, route.total(), -rival.printed_size)
        }

        compared += 1
      }
    }

    expect compared > 200
  })
}

test "with scarce stock, every price that a small route can beat has a limited route"
    with scenarios {
  set_time_limit(120s)
  shape = each(Shape.plain, Shape.by_products)
  (has_members, worlds) = each((false, 1000), (true, 1700))
  with_tool(() => {
    var found = 0, missed = List<Int>()
    for seed in 0..worlds {
      model = Model(seed, shape, has_members)
      report = check_world(model, 8, full_effort)
      for place in model.lines_with_a_small_route() {
        if report.has_loop_through(place) { continue }
        if report.has_limited_route_through(place) { found += 1 } else { missed.push(seed) }
      }
    }

    expect missed == [] and found > 250
  })
}

test "a world whose only loops need several outputs of one recipe has one reported" with scenarios {
  set_time_limit(120s)
  (has_members, worlds) = each((false, 10_000), (true, 16_000))
  with_tool(() => {
    var uses = List<Use>()
    for seed in 0..worlds {
      model = Model(seed, :by_products, has_members).with_limits(none, none)
      if not model.beatable_lines(8).is_empty() { continue }
      use = Use.all.first_where(use => model.has_loop_where_outputs_are(use)) else continue
      uses.push(use)
      expect not check_world(model, 8, full_effort).loops.is_empty()

      // With limits on the sellers, it's a limited route.
      expect not check_world(model.with_limits(ample, none), 8, full_effort).limited.is_empty()
    }

    for use in Use.all { expect uses.count(each => each == use) >= 20 }
  })
}

// Returns how many cycles pay.
fn check_cycles(model: Model, report: Report, depth: Int) -> Int {
  for route in report.loops + report.limited {
    if route.turns == 0 { continue }
    var common = 0
    for (_, runs) in route.turn { common = common.gcd(runs) }
    expect common == 1
  }

  cycles = paying_cycles(model, depth)
  if not report.doubted.is_empty() { return cycles.size }

  // A cycle may go unreported only if a loop goes round one that shares an item with it, or if one
  // of its prices has a loop anyway.
  reported = items_named_by(report.loops.flat_map(route => {
    route.crafts.filter(craft => feeds_itself(craft, route.crafts))
  }))

  for cycle in cycles {
    prices = cycle.places.keys().filter(place => model.trades.get(place)?.is_purchase == false)
    expect reported.has_any(cycle.items) or prices.any(place => report.has_loop_through(place))
  }

  cycles.size
}

test "each cycle that pays is reported, unless one that shares an item with it is" with scenarios {
  set_time_limit(120s)
  (shape, (depth, effort)) =
    (each(Shape.plain, Shape.by_products), each((8, full_effort), (8, 0), (2, full_effort)))
  (has_members, worlds) = each((false, 400), (true, 700))
  with_tool(() => {
    var paying = 0, repeated = 0
    for seed in 0..worlds {
      model = Model(seed, shape, has_members).with_salvage(seed)
      report = check_world(model, depth, effort)
      paying += Int(check_cycles(model, report, depth) > 0)
      repeated += Int(report.loops.any(route => route.turns > 0))
    }

    expect 50 < paying < 350 and repeated > 30
  })
}

test "no fewer turns pay in a loop, and no other number earns more in a limited route"
    with scenarios {
  set_time_limit(120s)
  (most_stock, has_members) = (each(0, 400, 3000), each(false, true))
  with_tool(() => {
    var compared = 0
    for seed in 0..500 {
      drawn = Model(seed, :plain, has_members).with_salvage(seed)
      model = if most_stock == 0 { drawn } else { drawn.with_drawn_limits(seed, most_stock) }
      report = check_world(model, 8, full_effort)
      _ = check_cycles(model, report, 8)
      for route in report.loops + report.limited {
        if not can_change_turns(model, route) { continue }
        expect with_turns(model, route, route.turns) == (route.profit, route.runs)
        is_left_small =
          route.runs is none or report.beaten_by_kept.any(place => route.places.has(place))
        for turns in 1..=(if is_left_small { route.turns } else { 1000 }) {
          (profit, runs) = with_turns(model, route, turns) else continue
          if route.runs is none and profit > 0 { expect (seed, turns) == (seed, route.turns) }
          if not is_left_small {
            expect (seed, profit * (runs else 0)) <= (seed, route.total())
          }
        }

        compared += 1
      }
    }

    expect compared > 15
  })
}

test "if a tool or a seed from limited stock earns without end, the report says so" with scenarios {
  set_time_limit(120s)
  (shape, has_members) = (each(Shape.plain, Shape.by_products), each(false, true))
  (depth, effort) = each((8, full_effort), (2, 0))
  with_tool(() => {
    var noted = 0
    for seed in 0..700 {
      model = Model(seed, shape, has_members).with_salvage(seed).with_scarce_goods(seed)
      report = check_world(model, depth, effort)
      mixes = seeded_mixes(model, depth)
      if not mixes.any(mix => mix.is_sure) or report.loops.size + report.doubted.size > 0 {
        continue
      }

      prices = mixes.flat_map(mix => mix.prices)
      expect (seed, report.beaten_by_kept.any(place => prices.has(place))) == (seed, true)
      noted += 1
    }

    expect noted > 15
  })
}

// Slips that leave a drawn line with no meaning.
type Slip = stray_word | lost_word | quoted_keyword | open_quote | lost_line_end

// All of Unicode's mandatory line breaks (UAX #14), apart from LF.
const line_ends: List<Text> = ["\u{b}", "\u{c}", "\r", "\u{85}", "\u{2028}", "\u{2029}"]

fn with_slip(line: Str, slip: Slip, position: Int) -> Text {
  var words = line.replace(",", " ,").words().map(word => "{word}")
  at = position % words.size
  match slip {
    :stray_word => words.insert(position % (words.size + 1), "x")
    :lost_word => _ = words.remove(at)
    :quoted_keyword => words[0] = "\"{words[0]}\""
    :open_quote => words.insert(at, "\"")
    :lost_line_end =>
      words.push("# A note{line_ends[position % line_ends.size]}recipe 1 i0 -> 9 i0")
  }

  words.join(" ")
}

test "a slip on any data line stops the check, and the line is named" with scenarios {
  set_time_limit(120s)
  slip = each(Slip.all)
  with_tool(() => {
    for seed in 0..30 {
      model = Model(seed, Shape.all[seed % 3], has_members: seed >= 20)
      for file, lines in model.files {
        for index, line in lines {
          if line.is_empty() or line.starts_with("#") { continue }
          var files = copy model.files
          files[file][index] = with_slip(line, slip, seed)
          result = run_on_files(files, "")
          expect result.exit_code == 2 and result.stdout == ""
          expect result.stderr.starts_with("w{file}:{index + 1}: ")
        }
      }
    }
  })
}
