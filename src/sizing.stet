// Finds the size at which a limited route earns most in all.
import ./bag { SoldOut }
import ./chain { Chain }
import ./discounts { IndexedWorld }
import ./exact { TooLarge }
import ./repeats { turns_to_compare }
import ./route { Refusal, Route, check_route, is_route_in }
import ./world { Count }

// Each size up to this is compared.
pub const small_sizes = 1000

// What a limited route earns in all, and how many lots it sells each time at the price that it
// beats.
pub data Worth { total: i128, size: Int }

pub fn Worth.beats(self, other: Worth) -> Bool {
  @total > other.total or (@total == other.total and @size < other.size)
}

// A play, and how its leftovers were sold.
type Choice { lots: Count, least_runs: Int }

type Sizer {
  chain: Chain,
  best: Worth,
  choices: List<Choice> = [],  // Each beats the one before it.
}

// Returns the chain's best route, if that's worth more than `to_beat`. It's known to pay at
// `paying` lots.
pub fn best_size(
  indexed: IndexedWorld,
  take chain: Chain,
  paying: Count,
  to_beat: Worth,
) -> Route? {
  claim if result is some(route) {
    is_route_in(indexed.world, route) and route.limit is not none
  }

  var sizer = Sizer { chain, best: to_beat }
  if sizer.chain.has_repeat() {
    for turns in turns_to_compare(edit sizer.chain) {
      if sizer.can_play(turns) { sizer.weigh(turns) }
    }
  } else {
    if sizer.try_small_sizes() is some(reached) { sizer.try_large_sizes(reached) }
    if paying > small_sizes { sizer.try_large_sizes(paying) }
  }

  for choice in reverse sizer.choices {
    {
      sizer.chain.play(choice.lots)
      route = check_route(indexed, sizer.chain.moves(choice.least_runs))
      if route.limit is none { panic("only a limited play has a total") }
      return route
    } catch e {
      match e {
        TooLarge(_) => {}
        SoldOut(_) | Refusal(_) => panic("a chain's play was refused: {e}")
      }
    }
  }

  none
}

fn Sizer.most_lots(self) -> Int { @chain.sale.max_lots else Int.max_value() }

// Returns the largest of them that stock allows.
fn Sizer.try_small_sizes(edit self) -> Count? {
  shortlist = @chain.shortlist(min(small_sizes, @most_lots()))
  for lots in shortlist.best {
    // A play sells at least as many lots as it set out to.
    if not Worth { total: shortlist.highest, size: lots }.beats(@best) { break }
    if @can_play(lots) { @weigh(lots) }
  }

  var reached = shortlist.largest
  for lots in shortlist.unsure {
    if not @can_play(lots) { continue }
    @weigh(lots)
    reached = max(lots, reached else lots)
  }

  reached
}

// Tries the largest size that stock allows. Going on to a dearer seller, or past what the buyer of
// a by-product will take, may lose coins, so this also tries stopping just short of each.
fn Sizer.try_large_sizes(edit self, from: Count) {
  if not @can_play(from) { return }
  by_products = @chain.by_products()
  (sold_out, glutted) = (@chain.sold_out_sellers(), @chain.glutted_buyers(by_products))
  if not by_products.is_empty() {
    _ = @try_largest(from, chain => chain.glutted_buyers(by_products) <= glutted)
  }

  with_same_sellers = @try_largest(from, chain => chain.sold_out_sellers() <= sold_out)
  _ = @try_largest(with_same_sellers, _ => true)
}

// Tries the largest size whose play passes the test, as that of `from` does, and returns it.
fn Sizer.try_largest(edit self, from: Count, passes: fn(Chain) -> Bool) -> Count {
  var reached = from, most = @most_lots(), stride = 1
  if @chain.sale.is_limited() and @can_play(most) and passes(@chain) { reached = most }
  while reached < most {
    lots = reached + min(stride, (most - reached).ceil_div(2))
    if @can_play(lots) and passes(@chain) {
      reached = lots
      stride = lots
    } else {
      most = lots - 1
    }
  }

  // If stock allows two of these, it was only counting that stopped the search.
  if @can_play(reached) and (@chain.tally().runs catch TooLarge(_) { none }) == 1 {
    @weigh(reached)
  }

  reached
}

fn Sizer.can_play(edit self, lots: Count) -> Bool {
  @chain.play(lots) catch _ { return false }
  true
}

// Records the last play if it's the best so far. A buyer of leftovers who soon runs out may cost
// more runs than the sale is worth, so this does without each of those in turn.
fn Sizer.weigh(edit self, lots: Count) {
  most_runs = @chain.most_runs else Int.max_value()
  var least_runs = 1
  loop {
    tally = @chain.tally(least_runs) catch TooLarge(_) { return }
    runs = tally.runs else return
    worth = Worth { total: i128(runs) * i128(tally.profit), size: tally.size }
    if worth.beats(@best) {
      @best = worth
      @choices.push(Choice { lots, least_runs })
    }

    if runs == most_runs { return }
    least_runs = runs + 1
  }
}

// Whether ever larger batches earn ever more. They do if the chain pays in bulk, when it takes
// limited stock only for what it doesn't use up.
pub fn earns_ever_more(edit chain: Chain) -> Bool {
  if chain.uses_up_limited_stock() { return false }
  var lots = Int.max_value()
  while lots >= 1 {
    {
      chain.play(lots, avoids_limits: true)
      return not chain.uses_up_limited_stock()
        and chain.tally(least_runs: Int.max_value()).profit > 0
    } catch e {
      match e {
        TooLarge(_) => lots /= 4
        SoldOut(_) => return false
      }
    }
  }

  false
}
