import ./gaps { find_gaps }
import ./samples { world_of }
import ./search { Reach, search }

table Extreme | number: Int {
  one         | 1
  few         | 3
  large       | 3_000_000_000
  largest     | Int.max_value()
}

test "no size of number makes the search or the report panic" (n: [Extreme; 12]) {
  text = """
    recipe {n[0].number} a + 1 c -> {n[1].number} b + {n[2].number} c fee {n[3].number - 1}
    salvage {n[4].number} b -> {n[5].number} a
    standing S
    vendor A
    discount 99.99% for S
    sells {n[6].number} a for {n[7].number - 1}
    sells 1 c for 1 limit {n[8].number}
    sells 1 c for {n[9].number}
    buys {n[10].number} b for {n[11].number}
    buys 1 c for 1 limit {n[0].number}
    """
  world = world_of(text)
  findings = search(world, Reach { depth: 8, effort: 200 })
  expect report(world, findings, find_gaps(world, findings, 8), 8).contains("Found")
}
