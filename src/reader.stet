// Reads world files. README.md describes their format.
import unicode
import ./words { BadLine, Words }
import ./world {
  Coins, Count, Discount, Hundredths, Item, ItemId, Offer, Percent, Recipe, RecipeKind, Requirement,
  Rounding, Side, Source, Standing, StandingId, Stock, World,
}

pub data WorldFile { name: Text, text: Text }
pub data Mistake { source: Source, message: Text }
pub data BadWorld { mistakes: List<Mistake> }

// Reads the files as one world, or fails with every line that's wrong.
pub fn read_world(files: [WorldFile]) -> World {
  var reader = Reader {}
  for file in files { reader.read_file(file) }
  reader.check_standings()
  if not reader.mistakes.is_empty() { fail BadWorld { mistakes: reader.mistakes } }
  reader.apply_requirements()
  reader.world
}

// The maps' keys come from `unicode.name_key`, so that "Ore" and "ore" are one item.
type Reader {
  world: World = World {},
  item_ids: Map<Text, ItemId> = Map(),
  standing_ids: Map<Text, StandingId> = Map(),
  declared_standings: Set<StandingId> = Set(),
  standing_uses: List<(Source, List<StandingId>)> = [],  // The lines that don't declare theirs.
  vendor_lines: Map<Text, Source> = Map(),
  vendor: Text? = none,                                  // The latest vendor in this file.
  requires_line: Source? = none,                         // That vendor's.
  requirements: Map<Text, Frozen<Requirement>> = Map(),  // By the vendor's name, as it's written.
  mistakes: List<Mistake> = [],
}

fn Reader.read_file(edit self, file: WorldFile) {
  @vendor = none
  for index, line in file.text.trim_prefix("\u{feff}").lines() {
    source = Source { file: file.name, line: index + 1, text: line.trim() }
    @read_line(source) catch e { @mistakes.push(Mistake { source, message: e.message }) }
  }
}

// An editor may show these as line ends, so a comment that ran past one would hide data.
const unusual_line_ends: List<Text> = ["\r", "\u{b}", "\u{c}", "\u{85}", "\u{2028}", "\u{2029}"]

fn Reader.read_line(edit self, source: Source) {
  if unusual_line_ends.any(end => source.text.contains(end)) {
    fail BadLine { message: "a line has to end with LF or CR LF" }
  }

  var words = Words(source.text)
  if words.is_done() { return }

  if words.accept("vendor") {
    @read_vendor(edit words, source)
  } else if words.accept("sells") {
    @read_offer(edit words, :sells, source)
  } else if words.accept("buys") {
    @read_offer(edit words, :buys, source)
  } else if words.accept("recipe") {
    @read_recipe(edit words, :craft, source)
  } else if words.accept("salvage") {
    @read_recipe(edit words, :salvage, source)
  } else if words.accept("discount") {
    @read_discount(edit words, source)
  } else if words.accept("requires") {
    @read_requirement(edit words, source)
  } else if words.accept("standing") {
    @declared_standings.add(@read_standing(edit words))
  } else if words.accept("exclusive") {
    @read_exclusive(edit words)
  } else {
    fail words.expected(
      "vendor, sells, buys, discount, requires, standing, exclusive, recipe or salvage"
    )
  }

  words.finish()
}

// Two builders may pick the same name for different shops, so those are never merged.
fn Reader.read_vendor(edit self, edit words: Words, source: Source) {
  @requires_line = none
  name = words.name("the vendor's name")
  @vendor = name
  if @vendor_lines.put(unicode.name_key(name), source) is some(earlier) {
    fail BadLine { message: "there's already a vendor named \"{name}\", at {earlier.place()}" }
  }
}

fn Reader.current_vendor(self) -> Text {
  @vendor else fail BadLine { message: "this line needs a vendor line above it" }
}

fn Reader.read_offer(edit self, edit words: Words, side: Side, source: Source) {
  vendor = @current_vendor()
  lot_size = read_count(edit words)
  item = @read_item(edit words)
  words.keyword("for")
  price = read_coins(edit words)
  var limit: Stock? = none
  if words.accept("limit") {
    limit = words.value("a whole number of items, 0 or more", text => Stock.of(try text.to_int()))
  }

  @world.offers.push(Offer { vendor, side, item, lot_size, price, limit, source })
}

fn Reader.read_recipe(edit self, edit words: Words, kind: RecipeKind, source: Source) {
  inputs = @read_stacks(edit words)
  words.keyword("->")
  outputs = @read_stacks(edit words)
  fee = if words.accept("fee") { read_coins(edit words) } else { 0 }
  @world.recipes.push(Recipe { kind, inputs, outputs, fee, source })
}

// Reads one side of a recipe, such as `2 ore + 1 coal`.
fn Reader.read_stacks(edit self, edit words: Words) -> Map<ItemId, Count> {
  var stacks = Map<ItemId, Count>()
  loop {
    count = read_count(edit words)
    item = @read_item(edit words)
    if stacks.put(item, count) is not none {
      fail BadLine { message: "\"{@world.items[item].name}\" is listed twice on one side" }
    }

    if not words.accept("+") { return stacks }
  }
}

fn Reader.read_item(edit self, edit words: Words) -> ItemId {
  name = words.name("an item's name")
  key = unicode.name_key(name)
  if @item_ids.get(key) is some(known) { return known }

  @world.items.push(Item { name })
  item = ItemId.at(@world.items, @world.items.size - 1)
  @item_ids[key] = item
  item
}

fn Reader.read_discount(edit self, edit words: Words, source: Source) {
  vendor = @current_vendor()
  percent = words.value("a percentage from 0% to 100%", parse_percent)
  words.keyword("for")
  standings = @read_standings(edit words, "+")
  rounding = if words.accept("round") {
    words.value("up, down or nearest", text => Rounding.from_name(text))
  } else {
    Rounding.up
  }

  @standing_uses.push((source, standings))
  @world.discounts.push(Discount { vendor, percent, standings, rounding, source })
}

fn Reader.read_requirement(edit self, edit words: Words, source: Source) {
  vendor = @current_vendor()
  if @requires_line is some(earlier) {
    fail BadLine { message: "\"{vendor}\" already has a requires line, at {earlier.place()}" }
  }

  @requires_line = source
  standings = @read_standings(edit words, "+")
  @standing_uses.push((source, standings))
  @requirements[vendor] = Frozen.of(Requirement { standings, source })
}

// This runs last, since a `requires` line covers the offers above it too.
fn Reader.apply_requirements(edit self) {
  for edit offer in @world.offers {
    if @requirements.get(offer.vendor) is some(requirement) { offer.requirement = requirement }
  }
}

fn Reader.read_exclusive(edit self, edit words: Words) {
  group = @read_standings(edit words, ",")
  @declared_standings.extend(group)
  if group.size < 2 { fail words.expected("a comma and another standing") }
  @world.exclusive_groups.push(group)
}

fn Reader.read_standings(edit self, edit words: Words, separator: Str) -> List<StandingId> {
  var standings = List<StandingId>()
  loop {
    standing = @read_standing(edit words)
    if standings.has(standing) {
      fail BadLine { message: "\"{@world.standings[standing].name}\" is listed twice" }
    }

    standings.push(standing)
    if not words.accept(separator) { return standings }
  }
}

fn Reader.read_standing(edit self, edit words: Words) -> StandingId {
  name = words.name("a standing's name")
  key = unicode.name_key(name)
  if @standing_ids.get(key) is some(known) { return known }

  @world.standings.push(Standing { name })
  standing = StandingId.at(@world.standings, @world.standings.size - 1)
  @standing_ids[key] = standing
  standing
}

// Without this, a misspelled standing would escape its `exclusive` line. It runs last, since any
// file may declare a standing.
fn Reader.check_standings(edit self) {
  for (source, standings) in @standing_uses {
    standing = standings.first_where(each => not @declared_standings.has(each)) else continue
    message = "no standing or exclusive line names \"{@world.standings[standing].name}\""
    @mistakes.push(Mistake { source, message })
  }
}

fn read_count(edit words: Words) -> Count {
  words.value("a whole number of items, 1 or more", text => Count.of(try text.to_int()))
}

fn read_coins(edit words: Words) -> Coins {
  words.value("a whole number of coins, 0 or more", text => Coins.of(try text.to_int()))
}

fn parse_percent(text: Str) -> Percent? {
  Percent.of(try Hundredths.read(try text.strip_suffix("%")))
}
