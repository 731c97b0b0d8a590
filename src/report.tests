// A player reads each printed route, and follows it in the model's world.
import ./gaps { find_gaps }
import ./model { Model, Shape }
import ./player { follow_route }
import ./reader { WorldFile, read_world }
import ./samples { world_of }
import ./search { Reach, search }

// Checks every route in the report, and returns whether any was endless.
fn check_world(seed: Int, shape: Shape, depth: Size) -> Bool {
  model = Model(seed, shape)
  world = read_world(List.filled_by(model.files.size, i => WorldFile {
    name: "w{i}",
    text: model.files[i].join("\n"),
  }))

  findings = search(world, Reach { depth, effort: 200 })
  var endless_lines = Set<Text>()
  for block in report(world, findings, find_gaps(world, depth), depth).split_text("\n\n") {
    (title, some(route)) = block.cut_text(": start") else continue
    outcome = follow_route(model, "start{route}")
    expect title.starts_with(if outcome.runs is none { "Loop" } else { "Limited route" })
    if outcome.runs is none { endless_lines.add_all(outcome.places) }
  }

  beatable = model.beatable_lines(depth)
  expect endless_lines.has_all(beatable)
  if shape != :by_products { expect endless_lines.is_empty() == beatable.is_empty() }
  not endless_lines.is_empty()
}

type Depth = Int where 0 <= it <= 9

test "every printed route can be followed, and every beatable price has one" (
  seed: Int,
  shape: Shape,
  depth: Depth,
) {
  _ = check_world(seed, shape, depth)
}

test "the same holds for a fixed run of worlds, some broken and some sound" {
  set_time_limit(120s)
  (shape, depth) = (each(Shape.all), each(3, 8))
  broken =
    List.filled_by(1000, seed => check_world(seed, shape, depth)).count(is_broken => is_broken)
  expect (if (shape, depth) == (:chain, 3) { 50 } else { 250 }) < broken < 750
}

test "some of those worlds have a price that takes all 8 recipes to beat, and some take 9" {
  depth = each(8, 9)
  models = List.filled_by(300, seed => Model(seed, :chain))
  expect models.count(model => model.beatable_lines(depth) != model.beatable_lines(depth - 1)) >= 5
}

table Extreme | number: Int {
  one         | 1
  few         | 3
  large       | 3_000_000_000
  largest     | Int.max_value()
}

test "no size of number makes the search or the report panic" (n: [Extreme; 12]) {
  text = """
    recipe {n[0].number} a + 1 c -> {n[1].number} b + {n[2].number} c fee {n[3].number - 1}
    salvage {n[4].number} b -> {n[5].number} a
    standing S
    vendor A
    discount 99.99% for S
    sells {n[6].number} a for {n[7].number - 1}
    sells 1 c for 1 limit {n[8].number}
    sells 1 c for {n[9].number}
    buys {n[10].number} b for {n[11].number}
    buys 1 c for 1 limit {n[0].number}
    """
  world = world_of(text)
  findings = search(world, Reach { depth: 8, effort: 200 })
  expect report(world, findings, find_gaps(world, 8), 8).contains("Found")
}
