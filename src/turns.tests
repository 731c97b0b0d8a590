import ./market { RuledOut }
import ./samples { world_of }

// The turn for these runs of the first recipes, by their lines, and then the runs that it leaves.
fn turn_in(text: Str, counts: [Int]) -> Text {
  world = world_of(text)
  market = Market(world, RuledOut {})
  runs = Map.of_pairs(List.filled_by(counts.size, at => (RecipeId(at), whole(counts[at]))))
  turn = turn_of(world, market, Costs(world, market, 8), runs) else return "none"
  [turn.runs, turn.rest]
    .map(part => part.map((id, count) => "{Int(id) + 1}x{count.roughly()}").join(" "))
    .join(" | ")
}

const plates = "salvage 1 plate -> 11 ingot\nrecipe 10 ingot -> 1 plate\nvendor A\n"

test "a turn starts with the cheapest seed, or on a tie with the first line" {
  expect turn_in(plates + "sells 1 ingot for 10", [7, 7]) == "2x1 1x1 | "
  expect turn_in(plates + "sells 1 plate for 500", [7, 7]) == "1x1 2x1 | "
  expect turn_in(plates + "sells 1 ingot for 10\nsells 1 plate for 101", [7, 7]) == "2x1 1x1 | "
  expect turn_in(plates + "sells 1 ingot for 10\nsells 1 plate for 100", [7, 7]) == "1x1 2x1 | "
  expect turn_in(plates, [7, 7]) == "none"
}

test "a gain is left in the seed if that takes smaller counts" {
  expect turn_in(plates + "sells 1 ingot for 10", [10, 11]) == "2x1 1x1 | 2x1"
}

test "smaller counts may leave a part over only if somebody buys it" {
  text = "recipe 1 ingot -> 2 plate\nsalvage 1 plate -> 1 ingot\nvendor A\nsells 1 ingot for 9\n"
  expect turn_in(text, [1, 2]) == "1x1 2x2 | "
  expect turn_in(text + "buys 1 plate for 1", [1, 2]) == "1x1 2x1 | 2x1"
}

test "where the order is free, it follows the data lines" {
  text = """
    salvage 1 armor -> 10 ingot + 2 hide + 1 dust
    recipe 2 plate + 1 strap -> 1 armor
    recipe 5 ingot -> 1 plate
    recipe 2 hide -> 1 strap
    vendor A
    sells 1 ingot for 20
    sells 1 hide for 15
    """
  expect turn_in(text, [1, 1, 2, 1]) == "3x2 4x1 2x1 1x1 | "
}

test "a cheap part isn't bought as a seed if the turn will make it in time" {
  text = """
    recipe 1 scrap -> 1 nail
    recipe 10 ingot -> 1 plate + 1 scrap
    salvage 1 plate + 1 nail -> 11 ingot
    vendor A
    sells 1 ingot for 20
    sells 1 scrap for 1
    """
  expect turn_in(text, [1, 1, 1]) == "2x1 1x1 3x1 | "
}

test "a batch doesn't move ahead of one whose tool it uses up" {
  world = world_of(
    "recipe 1 saw -> 1 scrap\nrecipe 1 log -> 1 ash\nrecipe 1 log + 1 saw -> 1 plank + 1 saw"
  )
  expect in_line_order(world, [RecipeId(2), RecipeId(0), RecipeId(1)]) == [2, 0, 1]
}
