import ./exact { TooLarge }
import ./samples { world_of }
import ./world { DiscountId, OfferId, RecipeId }

// Makes a move from each line number and count.
fn moves_of(world: World, counts: [(Int, Count)]) -> List<Move> {
  counts.map(((line, times)) => {
    if world.offers.find_where(offer => offer.source.line == line) is some(position) {
      return Move.trade(OfferId(position), none, times)
    }

    position =
      world.recipes.find_where(recipe => recipe.source.line == line) else panic("no such line")
    Move.make(RecipeId(position), times)
  })
}

const smithy = """
  vendor Smith
  sells 3 ore for 4
  sells 1 hammer for 10
  buys 1 bar for 9
  recipe 2 ore + 1 hammer -> 1 bar + 1 hammer fee 1
  """

fn check_smithy(counts: [(Int, Count)]) -> Route {
  world = world_of(smithy)
  check_route(IndexedWorld(world), moves_of(world, counts))
}

test "a route has its stake and profit, and one hammer does for every bar" {
  route = check_smithy([(2, 2), (3, 1), (5, 3), (4, 3)])
  expect (route.stake, route.profit) == (21, 6)
}

test "steps that a player couldn't follow are refused" {
  expect check_smithy([(2, 1), (3, 1), (5, 3), (4, 3)]) fails Refusal.short_of_items
  expect check_smithy([(2, 2), (5, 3), (4, 3)]) fails Refusal.short_of_items
  expect check_smithy([(2, 2), (3, 1), (4, 3), (5, 3)]) fails Refusal.short_of_items
  expect check_smithy([(2, 2), (3, 1), (5, 3), (4, 2), (4, 2)]) fails Refusal.short_of_items
}

test "steps that lose coins or break even are refused" {
  expect check_smithy([(2, 1), (3, 1), (5, 1), (4, 1)]) fails Refusal.no_profit
  expect check_smithy([]) fails Refusal.no_profit
}

test "an amount that's too large to count is refused" {
  expect check_smithy([(2, Int.max_value())]) fails TooLarge {}
}

const rivals = """
  vendor A
  sells 1 gem for 10
  buys 1 gem for 9
  discount 50% for Guild
  discount 50% for Thief
  discount 50% for Elf
  vendor B
  discount 50% for Elf
  exclusive Guild, Thief
  standing Elf
  """

// Buys one gem with each of the discounts, by their positions, and sells them all.
fn check_discounts(positions: [Size]) -> Route {
  world = world_of(rivals)
  purchases = positions.map(i => Move.trade(OfferId(0), DiscountId(i), 1))
  check_route(IndexedWorld(world), purchases + moves_of(world, [(3, positions.size)]))
}

test "discounts are combined only if one character can hold them, at their own vendor" {
  route = check_discounts([0, 0, 2])
  expect route.profit == 12 and route.standings.size == 2
  expect route.sources().map(source => source.line) == [2, 3, 4, 6]
  expect check_discounts([0, 2, 1]) fails Refusal.clash(_)
  expect check_discounts([3]) fails Refusal.wrong_discount
}

test "a purchase has to be at the best price that the route's standings earn" {
  world = world_of(rivals.replace("50% for Guild", "60% for Guild"))
  (guild, elf) =
    (Move.trade(OfferId(0), DiscountId(0), 1), Move.trade(OfferId(0), DiscountId(2), 1))
  sale = moves_of(world, [(3, 1)])
  expect check_route(IndexedWorld(world), [elf] + sale).profit == 4
  expect check_route(IndexedWorld(world), [elf, guild] + sale + sale) fails Refusal.missed_discount
  expect check_route(
    IndexedWorld(world),
    [elf] + moves_of(world, [(2, 1), (3, 2)]),
  ) fails Refusal.missed_discount
}

fn check_scarce(counts: [(Int, Count)]) -> Route {
  world =
    world_of("vendor A\nsells 2 gem for 2 limit 13\nbuys 1 gem for 5\nbuys 1 gem for 6 limit 4")
  check_route(IndexedWorld(world), moves_of(world, counts))
}

fn runs_and_line(route: Route) -> (Int, Int)? {
  route.limit.map(limit => (limit.runs, limit.offer.source.line))
}

test "a route's limit comes from the offer that runs out first" {
  expect check_smithy([(2, 2), (3, 1), (5, 3), (4, 3)]).limit is none
  expect runs_and_line(check_scarce([(2, 1), (3, 2)])) == (6, 2)
  expect runs_and_line(check_scarce([(2, 1), (4, 2)])) == (2, 4)
  expect runs_and_line(check_scarce([(2, 1), (2, 1), (3, 4)])) == (3, 2)
  expect check_scarce([(2, 4), (2, 3), (3, 14)]) fails Refusal.short_of_stock
}

const recycling = """
  vendor Smith
  sells 1 ingot for 10
  buys 1 gem for 60
  recipe 5 ingot -> 1 plate fee 1
  salvage 2 plate -> 6 ingot + 1 gem fee 3
  """

// Buys ingots, repeats the turn, and sells a gem for each time.
fn check_repeat(ingots: Count, turn: [(Size, Count)], turns: Count) -> Route {
  world = world_of(recycling)
  repeat = Move.repeat(turn.map(((position, runs)) => (RecipeId(position), runs)), turns)
  moves = moves_of(world, [(2, ingots)]) + [repeat] + moves_of(world, [(3, turns)])
  check_route(IndexedWorld(world), moves)
}

test "a Repeat needs a seed for one turn, and supplies and fees for all of them" {
  route = check_repeat(4_000_000_006, [(0, 2), (1, 1)], 1_000_000_000)
  expect (route.stake, route.profit) == (45_000_000_060, 14_999_999_940)
  expect route.leftovers.values() == [6]
  expect route.sources().map(source => source.line) == [2, 3, 4, 5]
}

test "a Repeat is refused if any turn runs short, though the totals would do" {
  expect check_repeat(405, [(0, 2), (1, 1)], 100) fails Refusal.short_of_items
  expect check_repeat(500, [(1, 1), (0, 2)], 100) fails Refusal.short_of_items
  expect check_repeat(500, [(0, 1), (1, 1), (0, 1)], 100) fails Refusal.short_of_items
  expect check_repeat(500, [(0, Int.max_value()), (1, 1)], 1) fails _
}
