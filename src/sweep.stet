// Works out what a chain earns in all at many sizes side by side, one in each lane of a Row. That's
// about ten times as quick as playing each, and leaves only the best to be played.
//
// The lanes are floats, which count exactly until the amounts grow very large. Each function does
// what its namesake in a Plan, a Bag or a Chain does.
import ./bag { Pile, PileId }
import ./jobs { Input, Plan }
import ./market { Quote }
import ./world { Count }

const width = 64

type Row = [F64; width]

// These stand in for a total. One is unknown if its amounts are too large for floats.
const out_of_stock = -1.0
const unknown = F64.infinity()

const exact_below = F64(1 << 52)
const lane_numbers: Row = row_of(k => F64(k))
const zeros: Row = [0.0; width]
const endless: Row = [F64.infinity(); width]

data Order { used: Row = zeros, kept: F64 = 0.0 }

pub type Sweep {
  plan: read Plan,
  piles: [Pile],
  sale: Quote,
  goods: PileId,
  orders: List<Order>,
  runs: List<Row>,          // For each job.
  held: List<Row>,          // For each pile.
  bought: List<List<Row>>,  // For each pile, the lots from each seller who's been needed.
  outlay: Row = zeros,
  gained: Row = zeros,  // All of the items that were bought or made.
  short: Row = zeros,   // Those that were needed, but sold out.
}

pub fn Sweep.new(plan: Plan, piles: [Pile], sale: Quote, goods: PileId) -> Sweep {
  Sweep {
    plan,
    piles,
    sale,
    goods,
    orders: List.filled(plan.orders.size, Order {}),
    runs: List.filled(plan.jobs.size, zeros),
    held: List.filled(piles.size, zeros),
    bought: List.filled(piles.size, []),
  }
}

pub data Shortlist {
  highest: Int = 1,
  best: List<Count> = [],    // The sizes that earn `highest`.
  unsure: List<Count> = [],  // Those that have to be played to find out.
  largest: Count? = none,    // Of the rest, the largest that stock allows.
}

// Compares the sizes from 1 to `most`.
pub simd fn Sweep.shortlist(edit self, most: Int) -> Shortlist {
  is_steady = not @plan.buys_what_it_makes()
  var list = Shortlist {}, highest = 1.0
  for first in 1..=most by width {
    row = @totals(first)
    totals = row[..min(width, most - first + 1)]
    if totals.find_last_where(total => out_of_stock < total < unknown) is some(k) {
      list.largest = first + k
    }

    if any_lane(k => row[k] >= highest) {
      for k, total in totals {
        if total < highest { continue }
        if total == unknown {
          list.unsure.push(first + k)
          continue
        }

        if total > highest { list.best.clear() }
        highest = total
        list.best.push(first + k)
      }
    }

    // Unless a surplus can stand in for a purchase, a larger size buys at least as much.
    if is_steady and totals.last() == out_of_stock { break }
  }

  list.highest = highest.to_int() else panic("a known total fits")
  list
}

// The totals for `first` lots and the sizes that follow it. A size that doesn't pay, or that no
// limit stops, has 0.
inline fn Sweep.totals(edit self, first: Int) -> Row {
  plan = @plan
  count = row_of(k => (F64(first) + lane_numbers[k]) * F64(@sale.lot_size))
  @empty()
  @schedule(count)
  for at, job in plan.jobs {
    runs = @runs[at]
    for input in job.inputs {
      (used, kept) = (F64(input.per_run.used), F64(input.per_run.kept))
      @stock_up(input.pile, row_of(k => runs[k] * used + kept))
      add_times(edit @held[Int(input.pile)], runs, -input.per_run.used)
    }

    for output in job.outputs { @add(output.pile, runs, output.gain) }
    add_times(edit @outlay, runs, job.fee)
  }

  @stock_up(@goods, count)
  edit goods = @held[Int(@goods)]
  size = lots_taken(@sale, goods)
  add_times(edit goods, size, -@sale.lot_size)
  @weigh(size)
}

inline fn Sweep.empty(edit self) {
  @orders.fill(Order {})
  @held.fill(zeros)
  for edit sellers in @bought { sellers.clear() }
  (@outlay, @gained, @short) = (zeros, zeros, zeros)
}

inline fn Sweep.schedule(edit self, count: Row) {
  plan = @plan
  if plan.wanted[0].order is some(order) { @orders[order].used = count }
  for at, job in reverse plan.jobs {
    var runs: Row = [1.0; width]
    for output in job.outputs {
      order = @orders[output.order else continue]
      needed = divided(row_of(k => order.used[k] + order.kept), output.gain)
      runs = row_of(k => greater(runs[k], needed[k].ceil()))
    }

    for input in job.inputs {
      edit order = @orders[input.order else continue]
      add_times(edit order.used, runs, input.per_run.used)
      order.kept = greater(order.kept, F64(input.per_run.kept))
    }

    @runs[at] = runs
  }
}

inline fn Sweep.add(edit self, id: PileId, times: Row, count: Int) {
  add_times(edit @held[Int(id)], times, count)
  add_times(edit @gained, times, count)
}

inline fn Sweep.stock_up(edit self, id: PileId, count: Row) {
  piles = @piles
  at = Int(id)
  for seller, quote in piles[at].sellers {
    held = @held[at]
    if not any_lane(k => held[k] < count[k]) { return }
    if seller == @bought[at].size { @bought[at].push(zeros) }
    edit bought = @bought[at][seller]
    wanted = divided(row_of(k => greater(count[k] - held[k], 0.0)), quote.lot_size)
    stock = stock_of(quote)
    lots = row_of(k => lesser(wanted[k].ceil(), stock - bought[k]))
    add_times(edit bought, lots, 1)
    add_times(edit @outlay, lots, quote.price)
    @add(id, lots, quote.lot_size)
  }

  for k in 0..width { @short[k] += greater(count[k] - @held[at][k], 0.0) }
}

// Sells the leftovers, and does without each of their buyers who cuts the runs short, in turn.
inline fn Sweep.weigh(self, size: Row) -> Row {
  var most_runs = endless
  limit_by(edit most_runs, @sale, size)
  for at, sellers in @bought {
    for seller, lots in sellers { limit_by(edit most_runs, @piles[at].sellers[seller], lots) }
  }

  // No sum of coins, and no stock that sets the runs, is much over `largest`.
  var totals = zeros, too_few = zeros, largest = zeros
  loop {
    var runs = copy most_runs, takings = zeros
    add_times(edit takings, size, @sale.price)
    for at, pile in @piles { @sell_off(pile, @held[at], too_few, edit takings, edit runs) }
    for k in 0..width {
      limited_runs = if runs[k] < F64.infinity() { runs[k] } else { 0.0 }
      totals[k] = greater(totals[k], limited_runs * (takings[k] - @outlay[k]))
      largest[k] = greater(largest[k], takings[k] + limited_runs * @gained[k])
    }

    if not any_lane(k => runs[k] < most_runs[k]) { break }
    too_few = row_of(k => if runs[k] < most_runs[k] { runs[k] } else { too_few[k] })
  }

  row_of(k => {
    is_exact = @gained[k] + @outlay[k] + largest[k] + totals[k] < exact_below
    total = if @short[k] > 0.0 { out_of_stock } else { totals[k] }
    if is_exact { total } else { unknown }
  })
}

// This passes over a buyer who'd allow only `too_few` runs.
inline fn Sweep.sell_off(
  self,
  pile: Pile,
  left: Row,
  too_few: Row,
  edit takings: Row,
  edit runs: Row,
) {
  fewest_sold = F64(pile.fewest_sold)
  if not any_lane(k => left[k] >= fewest_sold) { return }
  var held = left
  for buyer in pile.buyers {
    if buyer.price == 0 or buyer.offer == @sale.offer { continue }
    var lots = lots_taken(buyer, held)
    if buyer.max_lots is some(most) {
      allowed = row_of(k => (F64(most) / lots[k]).floor())
      lots = row_of(k => if allowed[k] > too_few[k] { lots[k] } else { 0.0 })
      runs =
        row_of(k => if allowed[k] > too_few[k] { lesser(runs[k], allowed[k]) } else { runs[k] })
    }

    add_times(edit takings, lots, buyer.price)
    add_times(edit held, lots, -buyer.lot_size)
    if not any_lane(k => held[k] >= fewest_sold) { return }
  }
}

inline fn lots_taken(buyer: Quote, held: Row) -> Row {
  (lots, stock) = (divided(held, buyer.lot_size), stock_of(buyer))
  row_of(k => lesser(lots[k].floor(), stock))
}

inline fn limit_by(edit runs: Row, quote: Quote, lots: Row) {
  stock = F64(quote.max_lots else return)
  for k in 0..width { runs[k] = lesser(runs[k], (stock / lots[k]).floor()) }
}

inline fn row_of(lane: fn(Int) -> F64) -> Row {
  var row = zeros
  for k in 0..width { row[k] = lane(k) }
  row
}

inline fn any_lane(passes: fn(Int) -> Bool) -> Bool {
  var count = 0
  for k in 0..width { count = count +% Int(passes(k)) }
  count > 0
}

// These are quicker than `min` and `max`, which look for NaNs.
inline fn lesser(a: F64, b: F64) -> F64 {
  if a < b { a } else { b }
}

inline fn greater(a: F64, b: F64) -> F64 {
  if a > b { a } else { b }
}

inline fn add_times(edit sum: Row, row: Row, factor: Int) {
  for k in 0..width { sum[k] += row[k] * F64(factor) }
}

// Dividing is the slowest part, and most lots and yields are of one item.
inline fn divided(row: Row, count: Count) -> Row {
  if count == 1 { row } else { row_of(k => row[k] / F64(count)) }
}

fn stock_of(quote: Quote) -> F64 { quote.max_lots.map(most => F64(most)) else F64.infinity() }
