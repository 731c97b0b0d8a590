// Chooses how many turns a Repeat takes. A Chain that has one counts its plays in turns.
import ./bag { SoldOut }
import ./chain { Chain }
import ./exact { TooLarge }
import ./world { Count }

// Why a chain pays at no number of turns.
pub type Setback =
  | limits
  | out_of_reach  // It needs something that can't be had within the depth.
  | too_large     // If it pays at all, that takes amounts that don't fit in an Int.

// Plays it, and returns whether stock allows that, and it can be counted.
fn can_play(edit chain: Chain, turns: Count) -> Bool {
  chain.play(turns) catch _ { return false }
  _ = chain.tally() catch TooLarge(_) { return false }
  true
}

// The profit, unless it makes no sale at the price that it's to beat.
fn profit_at(edit chain: Chain, turns: Count) -> Int? {
  chain.play(turns) catch _ { return none }
  tally = chain.tally() catch TooLarge(_) { return none }
  if tally.size > 0 { tally.profit } else { none }
}

fn pays(edit chain: Chain, turns: Count) -> Bool { (profit_at(edit chain, turns) else 0) > 0 }

// The most turns, from `from` to `most`, that pass a test that `from` passes.
fn last_where(from: Int, most: Int, passes: fn(Count) -> Bool) -> Int {
  var reached = from, limit = most, stride = 1
  while reached < limit {
    turns = reached + min(stride, (limit - reached).ceil_div(2))
    if passes(turns) {
      stride = 2 * (turns - reached)
      reached = turns
    } else {
      limit = turns - 1
    }
  }

  reached
}

// Returns the fewest turns that pay, or about that if lots leave waste.
pub fn fewest_turns(edit chain: Chain) -> Count fails Setback {
  most = if can_play(edit chain, 1) {
    last_where(1, Int.max_value(), turns => can_play(edit chain, turns))
  } else {
    0
  }

  if most == 0 or not pays(edit chain, most) {
    chain.play(most + Int(most < Int.max_value())) catch e {
      if e is SoldOut(_) { fail Setback.out_of_reach }
    }

    fail Setback.too_large
  }

  fewest_up_to(edit chain, most)
}

// A purchase in large lots may pay only just before it needs another lot, which halving would miss.
// So this first takes some strides, each only as long as it would take to make good the loss so
// far.
const most_strides = 1000

fn fewest_up_to(edit chain: Chain, paying: Count) -> Count {
  profit = profit_at(edit chain, paying) else panic("these turns pay")
  takings_per_turn = (F64(profit) + F64(chain.outlay())) / F64(paying)
  var too_few = 0, enough = paying, turns = 1
  for _ in 0..most_strides {
    if turns == enough { break }
    loss = -F64(profit_at(edit chain, turns) else 0)
    if loss < 0.0 {
      enough = turns
      break
    }

    too_few = turns
    turns += (loss / takings_per_turn).to_int_clamped(1, enough - turns)
  }

  last_where(too_few, enough - 1, count => not pays(edit chain, count)) + 1
}
