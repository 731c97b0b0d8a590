import ./mixes { paying_mixes }
import ./model { Model, Shape }

// The places and activities of a world's lines that have no limit, with no discounts.
fn activities_in(model: Model) -> Map<Text, Activity> {
  var activities = Map<Text, Activity>()
  for place, trade in model.trades {
    if trade.limit is not none { continue }
    sign = if trade.is_purchase { -1 } else { 1 }
    activities[place] = Activity {
      uses: [(trade.item, sign * trade.lot)],
      coins: sign * trade.price,
    }
  }

  for place, craft in model.crafts {
    gains = craft.gains()
    uses = List.filled_by(gains.size, item => (item, -gains[item])).filter(use => use.1 != 0)
    activities[place] = Activity { uses, coins: -craft.fee }
  }

  activities
}

// Few drawn worlds have a loop without discounts, unless their vendors pay more.
fn with_higher_prices(take model: Model) -> Model {
  var changed = model
  for _, edit trade in changed.trades {
    if not trade.is_purchase { trade.price += trade.price / 2 }
  }

  changed
}

test "a mix is found just if one pays, whatever the first guess, and taxes put an end to them" {
  (shape, guesses) = (each(Shape.all), each(false, true))
  var found = 0
  for seed in 0..300 {
    model = with_higher_prices(Model(seed, shape))
    lines = activities_in(model)
    (places, activities) = (lines.keys(), lines.values())
    sources = List.filled_by(shape.item_count, row => row).filter_map(row => {
      column = try activities.find_last_where(each => each.uses.any(use => use.0 == row))
      if guesses { (row, column) } else { none }
    })

    expected = paying_mixes(model, [], Set.of(List.filled_by(shape.item_count, item => item)))
    var simplex = Simplex(shape.item_count, activities, sources), seen = List<Set<Text>>()
    while simplex.paying_mix() is some(mix) {
      used = Set.of(mix.amounts.keys().map(column => places[column]))
      expect expected.has(used) and mix.amounts.all((_, amount) => amount.sign() > 0)
      if seen.is_empty() {
        expect mix.coins == earnings_of(mix, activities, shape.item_count)
      }

      seen.push(used)
      simplex.tax(mix, mix.amounts.keys()[seed % mix.amounts.size])
    }

    expect seen.is_empty() == expected.is_empty()
    found += Int(not seen.is_empty())
  }

  expect 30 < found < 270
}

test "a rebuild changes none of the mixes that are found" {
  shape = each(Shape.all)
  for seed in 0..300 {
    activities = activities_in(with_higher_prices(Model(seed, shape).with_salvage(seed))).values()
    var plain = Simplex(shape.item_count, activities, []), rebuilt = copy plain
    loop {
      rebuilt.rebuild()
      found = plain.paying_mix()
      expect rebuilt.paying_mix() == found
      mix = found else break
      taxed = mix.amounts.keys()[seed % mix.amounts.size]
      plain.tax(mix, taxed)
      rebuilt.tax(mix, taxed)
    }
  }
}

// Also checks that no item runs short.
fn earnings_of(mix: Mix, activities: [Activity], row_count: Size) -> Fraction {
  var coins = whole(0), used = List.filled(row_count, whole(0))
  for column, amount in mix.amounts {
    coins = coins.plus(amount.times(whole(activities[column].coins)))
    for (row, count) in activities[column].uses {
      used[row] = used[row].plus(amount.times(whole(count)))
    }
  }

  expect used.all(count => count.sign() <= 0)
  coins
}

test "a gain of one part in 10^18 is told from breaking even" {
  count = 1_000_000_000_000_000_000
  extra = each(-1, 0, 1)
  activities = [
    Activity { uses: [(0, count), (1, -3)], coins: 0 },
    Activity { uses: [(1, 3), (0, -count - extra)], coins: 0 },
    Activity { uses: [(0, 7)], coins: 1 },
  ]

  var simplex = Simplex(2, activities, [])
  expect (simplex.paying_mix() is not none) == (extra > 0)
}
