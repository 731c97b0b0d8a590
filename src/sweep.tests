import ./chain { Chain }
import ./costs { Costs, Sharing }
import ./market { Market, RuledOut, list_price }
import ./model { Model, Shape }
import ./samples { world_of }
import ./world { ItemId, OfferId }

// The most that this size earns in all, with or without the buyers of leftovers who'd cut it short.
fn played_total(edit chain: Chain, lots: Count) -> i128? {
  chain.play(lots) catch _ { return none }
  var total: i128 = 0, least_runs = 1
  loop {
    tally = chain.tally(least_runs) catch _ { return none }
    runs = tally.runs else return total
    total = max(total, i128(runs) * i128(tally.profit))
    if runs == chain.most_runs { return total }
    least_runs = runs + 1
  }
}

// This is over two rows, and doesn't fill the last.
const most_lots = 2 * width + 7

// Returns whether any size was listed.
fn compare_with_plays(edit chain: Chain, may_be_unsure: Bool) -> Bool {
  most = min(most_lots, chain.sale.max_lots else most_lots)
  shortlist = chain.shortlist(most)
  expect may_be_unsure or shortlist.unsure.is_empty()

  var totals = Map<Count, i128>()
  for lots in 1..=most {
    if not shortlist.unsure.has(lots) {
      totals[lots] = played_total(edit chain, lots) else continue
    }
  }

  highest = max(totals.values().max() else 1, 1)
  expect shortlist.highest == highest and shortlist.largest == totals.keys().last()
  expect shortlist.best == totals.filter((_, total) => total == highest).keys()
  shortlist.best.size + shortlist.unsure.size > 0
}

test "a sweep picks the sizes that playing each of them would" {
  set_time_limit(120s)
  (shape, most_stock) = (each(Shape.all), each(30, 2000, 1 << 46, 1 << 56))
  var listed = 0
  for seed in 0..1500 {
    drawn = Model(seed, shape).with_drawn_limits(seed, most_stock)
    model = if seed % 3 == 0 { drawn.with_junk_dealer() } else { drawn }
    world = world_of(model.files.map(lines => lines.join("\n")).join("\n"))
    market = Market(world, RuledOut {})
    evenly = Sharing.by_value(SideTable<ItemId, F64>.filled(world.items, 1.0))
    costs = Costs(world, market, 8, if seed % 2 == 0 { :whole } else { evenly })
    for id: OfferId, offer in world.offers {
      if offer.side != :buys or offer.max_lots() == 0 { continue }
      for way in costs.ways[offer.item] {
        var chain = Chain(world, market, [], list_price(world, id), costs, way.depth, none)
        if compare_with_plays(edit chain, may_be_unsure: most_stock > 2000) { listed += 1 }
      }
    }
  }

  expect listed >= 30
}
