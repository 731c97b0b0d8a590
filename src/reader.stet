// Reads world files. README.md describes their format.
import unicode
import ./words { BadLine, Words }
import ./world { Coins, Count, Item, ItemId, Offer, Recipe, RecipeKind, Side, Source, World }

pub data WorldFile { name: Text, text: Text }
pub data Mistake { source: Source, message: Text }
pub data BadWorld { mistakes: List<Mistake> }

// Reads the files as one world, or fails with every line that's wrong.
pub fn read_world(files: [WorldFile]) -> World {
  var reader = Reader {}
  for file in files { reader.read_file(file) }
  if not reader.mistakes.is_empty() { fail BadWorld { mistakes: reader.mistakes } }
  reader.world
}

// The maps' keys come from `unicode.name_key`, so that "Ore" and "ore" are one item.
type Reader {
  world: World = World {},
  item_ids: Map<Text, ItemId> = Map(),
  vendor_lines: Map<Text, Source> = Map(),
  vendor: Text? = none,  // The latest vendor in this file.
  mistakes: List<Mistake> = [],
}

fn Reader.read_file(edit self, file: WorldFile) {
  @vendor = none
  for index, line in file.text.trim_prefix("\u{feff}").lines() {
    source = Source { file: file.name, line: index + 1, text: line.trim() }
    @read_line(source) catch e { @mistakes.push(Mistake { source, message: e.message }) }
  }
}

fn Reader.read_line(edit self, source: Source) {
  var words = Words(source.text)
  if words.is_done() { return }

  if words.accept("vendor") {
    @read_vendor(edit words, source)
  } else if words.accept("sells") {
    @read_offer(edit words, :sells, source)
  } else if words.accept("buys") {
    @read_offer(edit words, :buys, source)
  } else if words.accept("recipe") {
    @read_recipe(edit words, :craft, source)
  } else if words.accept("salvage") {
    @read_recipe(edit words, :salvage, source)
  } else {
    fail words.expected("vendor, sells, buys, recipe or salvage")
  }

  words.finish()
}

// Two builders may pick the same name for different shops, so those are never merged.
fn Reader.read_vendor(edit self, edit words: Words, source: Source) {
  name = words.name("the vendor's name")
  @vendor = name
  if @vendor_lines.put(unicode.name_key(name), source) is some(earlier) {
    fail BadLine { message: "there's already a vendor named \"{name}\", at {earlier.place()}" }
  }
}

fn Reader.current_vendor(self) -> Text {
  @vendor else fail BadLine { message: "this line needs a vendor line above it" }
}

fn Reader.read_offer(edit self, edit words: Words, side: Side, source: Source) {
  vendor = @current_vendor()
  lot_size = read_count(edit words)
  item = @read_item(edit words)
  words.keyword("for")
  price = read_coins(edit words)
  @world.offers.push(Offer { vendor, side, item, lot_size, price, source })
}

fn Reader.read_recipe(edit self, edit words: Words, kind: RecipeKind, source: Source) {
  inputs = @read_stacks(edit words)
  words.keyword("->")
  outputs = @read_stacks(edit words)
  fee = if words.accept("fee") { read_coins(edit words) } else { 0 }
  @world.recipes.push(Recipe { kind, inputs, outputs, fee, source })
}

// Reads one side of a recipe, such as `2 ore + 1 coal`.
fn Reader.read_stacks(edit self, edit words: Words) -> Map<ItemId, Count> {
  var stacks = Map<ItemId, Count>()
  loop {
    count = read_count(edit words)
    item = @read_item(edit words)
    if stacks.put(item, count) is not none {
      fail BadLine { message: "\"{@world.items[item].name}\" is listed twice on one side" }
    }

    if not words.accept("+") { return stacks }
  }
}

fn Reader.read_item(edit self, edit words: Words) -> ItemId {
  name = words.name("an item's name")
  key = unicode.name_key(name)
  if @item_ids.get(key) is some(known) { return known }

  @world.items.push(Item { name })
  item = ItemId.at(@world.items, @world.items.size - 1)
  @item_ids[key] = item
  item
}

fn read_count(edit words: Words) -> Count {
  words.value("a whole number of items, 1 or more", text => Count.of(try text.to_int()))
}

fn read_coins(edit words: Words) -> Coins {
  words.value("a whole number of coins, 0 or more", text => Coins.of(try text.to_int()))
}
