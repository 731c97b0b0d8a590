import ./exact { TooLarge }
import ./samples { world_of }
import ./world { World }

// Makes a step from each line number and count.
fn steps_of(world: World, counts: [(Int, Count)]) -> List<Step> {
  actions = world.offers.map(offer => Action.trade(offer))
    + world.recipes.map(recipe => Action.make(recipe))
  counts.map(((line, times)) => Step {
    action: actions.first_where(action => action.source().line == line) else panic("no such line"),
    times,
  })
}

const smithy = """
  vendor Smith
  sells 3 ore for 4
  sells 1 hammer for 10
  buys 1 bar for 9
  recipe 2 ore + 1 hammer -> 1 bar + 1 hammer fee 1
  """

fn check_smithy(counts: [(Int, Count)]) -> Route { check_route(steps_of(world_of(smithy), counts)) }

test "a route has its stake and profit, and one hammer does for every bar" {
  route = check_smithy([(2, 2), (3, 1), (5, 3), (4, 3)])
  expect (route.stake, route.profit) == (21, 6)
}

test "steps that a player couldn't follow are refused" {
  expect check_smithy([(2, 1), (3, 1), (5, 3), (4, 3)]) fails Refusal.short_of_items
  expect check_smithy([(2, 2), (5, 3), (4, 3)]) fails Refusal.short_of_items
  expect check_smithy([(2, 2), (3, 1), (4, 3), (5, 3)]) fails Refusal.short_of_items
  expect check_smithy([(2, 2), (3, 1), (5, 3), (4, 2), (4, 2)]) fails Refusal.short_of_items
}

test "steps that lose coins or break even are refused" {
  expect check_smithy([(2, 1), (3, 1), (5, 1), (4, 1)]) fails Refusal.no_profit
  expect check_smithy([]) fails Refusal.no_profit
}

test "an amount that's too large to count is refused" {
  expect check_smithy([(2, Int.max_value())]) fails TooLarge {}
}
