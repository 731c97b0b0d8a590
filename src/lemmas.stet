// Why a check of a few moments in a Repeat covers all of its turns.
import ./rules { coins_after, gained_by, has_enough, items_gained, lasts_a_turn, pays_each_fee }
import ./steps { Stage, Step }
import ./world { ItemId }

// If the turn that starts with the fewest of the item has enough, they all do.
pub proof fn lowest_turn_decides(held: Int, turn: [Stage], times: Int, item: ItemId) {
  require times >= 1

  spec gain = gained_by(turn, item)
  spec lowest = min(held, held + (times - 1) * gain)
  claim lasts_a_turn(lowest, turn, item)
    == every done in 0..times { lasts_a_turn(held + done * gain, turn, item) }

  spec worst = if gain < 0 { times - 1 } else { 0 }
  prove lasts_a_turn(lowest, turn, item) == lasts_a_turn(held + worst * gain, turn, item)
}

pub proof fn leaves_no_debt(held: Int, step: Step, item: ItemId) {
  require held >= 0, has_enough(held, step, item)
  claim held + step.times * items_gained(step.action, item) >= 0

  if step.action is :repeat(turn) and gained_by(turn, item) < 0 {
    turn_leaves_no_debt(held + (step.times - 1) * gained_by(turn, item), turn, item)
  }
}

// Whichever recipe last uses the item up had enough of it.
proof fn turn_leaves_no_debt(held: Int, turn: [Stage], item: ItemId) {
  require lasts_a_turn(held, turn, item)
  claim gained_by(turn, item) >= 0 or held + gained_by(turn, item) >= 0

  if turn.size > 0 { turn_leaves_no_debt(held, turn[..turn.size - 1], item) }
}

// A Repeat only spends, so the player has the fewest coins at its end.
pub proof fn stake_pays_each_fee(steps: [Step], stake: Int) {
  require every i in 0..=steps.size { stake + coins_after(steps[..i]) >= 0 }
  claim every i in 0..steps.size { pays_each_fee(stake + coins_after(steps[..i]), steps[i]) }

  prove every i in 0..steps.size { pays_each_fee(stake + coins_after(steps[..i]), steps[i]) } by {
    prove stake + coins_after(steps[..i + 1]) >= 0
  }
}
