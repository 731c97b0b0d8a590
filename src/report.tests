import ./discounts { IndexedWorld }
import ./gaps { find_gaps }
import ./reach { Reach }
import ./route { check_route }
import ./samples { world_of }
import ./search { search }
import ./steps { Move }
import ./world { OfferId, RecipeId }

table Extreme | number: Int {
  one         | 1
  few         | 3
  large       | 3_000_000_000
  largest     | Int.max_value()
}

test "no size of number makes the search or the report panic" (n: [Extreme; 12]) {
  text = """
    recipe {n[0].number} a + 1 c -> {n[1].number} b + {n[2].number} c fee {n[3].number - 1}
    salvage {n[4].number} b -> {n[5].number} a
    standing S
    vendor A
    discount 99.99% for S
    sells {n[6].number} a for {n[7].number - 1}
    sells 1 c for 1 limit {n[8].number}
    sells 1 c for {n[9].number}
    buys {n[10].number} b for {n[11].number}
    buys 1 c for 1 limit {n[0].number}
    """
  world = world_of(text)
  reach = Reach { depth: 8, effort: 200 }
  findings = search(world, reach)
  expect report(world, findings, find_gaps(world, findings, reach), 8).contains("Found")
}

test "no size of number in a cycle causes a panic, and it has a loop or a doubt if a turn pays" (
  n: [Extreme; 10],
  limits: [Extreme?; 3],
) {
  limit = limits.map(most => if most is some(size) { "limit {size.number}" } else { "" })
  text = """
    recipe {n[0].number} a + {n[1].number} c -> {n[2].number} b fee {n[3].number - 1}
    salvage {n[4].number} b -> {n[5].number} a + 1 d
    recipe {n[6].number} d -> 1 e
    vendor A
    sells 1 a for {n[7].number} {limit[0]}
    sells {n[8].number} c for 0 {limit[1]}
    buys 1 e for {n[9].number} {limit[2]}
    """
  world = world_of(text)
  reach = Reach { depth: 8, effort: 200 }
  findings = search(world, reach)
  expect report(world, findings, find_gaps(world, findings, reach), 8).contains("Found")

  keeps_its_seed = i128(n[2].number) * n[5].number >= i128(n[0].number) * n[4].number
  if keeps_its_seed and n[3] == :one and limits.all(most => most is none) {
    expect findings.endless.size + findings.too_large.size > 0
  }
}

test "a Repeat shows counts for one turn, and coins for all of them" {
  world = world_of("""
    vendor Smith
    sells 1 ingot for 10
    buys 1 gem for 60
    recipe 5 ingot -> 1 plate fee 1
    salvage 2 plate -> 6 ingot + 1 gem
    """)
  moves: List<Move> = [
    :trade(OfferId(0), none, 26),
    :repeat([(RecipeId(0), 2), (RecipeId(1), 1)], 5),
    :trade(OfferId(1), none, 5),
  ]

  expected = """
    start with 270 coins, and make 30 coins each time
      Buy        26 ingot from Smith, at 10 each  -260  w:2
      Repeat     5 times:
        Craft    5 ingot -> 1 plate, 2 times       -10  w:4
        Salvage  2 plate -> 6 ingot + 1 gem             w:5
      Sell       5 gem to Smith, at 60 each       +300  w:3
      Profit                                       +30
      Each turn gains: 1 gem
      Left over: 6 ingot
    """
  expect describe(world, check_route(IndexedWorld(world), moves)).starts_with(expected)
}
