// Why a check of a few moments in a Repeat covers all of its turns.
import ./rules {
  coins_after, coins_gained, fees_of, gained_by, gained_per_run, has_enough, items_gained, lasts,
  lasts_a_turn, pays_each_fee,
}
import ./steps { Stage, Step }
import ./world { ItemId }

// If the turn that starts with the fewest of the item has enough, they all do.
pub proof fn lowest_turn_decides(held: Int, turn: [Stage], times: Int, item: ItemId) {
  require times >= 1

  spec gain = gained_by(turn, item)
  spec lowest = min(held, held + (times - 1) * gain)
  claim lasts_a_turn(lowest, turn, item)
    == every done in 0..times { lasts_a_turn(held + done * gain, turn, item) }

  prove every done in 0..times {
    if lasts_a_turn(lowest, turn, item) { lasts_a_turn(held + done * gain, turn, item) }
  } by {
    prove lowest <= held + done * gain
    more_lasts_too(lowest, held + done * gain, turn, item)
  }

  spec worst = if gain < 0 { times - 1 } else { 0 }
  prove lasts_a_turn(lowest, turn, item) == lasts_a_turn(held + worst * gain, turn, item)
}

proof fn more_lasts_too(fewer: Int, more: Int, turn: [Stage], item: ItemId) {
  require fewer <= more
  claim if lasts_a_turn(fewer, turn, item) { lasts_a_turn(more, turn, item) }
}

pub proof fn leaves_no_debt(held: Int, step: Step, item: ItemId) {
  require held >= 0, has_enough(held, step, item)
  claim held + step.times * items_gained(step.action, item) >= 0

  if step.action is :repeat(turn) and gained_by(turn, item) < 0 {
    turn_leaves_no_debt(held + (step.times - 1) * gained_by(turn, item), turn, item)
  }
}

// Whichever recipe last uses the item up had enough of it.
proof fn turn_leaves_no_debt(held: Int, turn: [Stage], item: ItemId) {
  require lasts_a_turn(held, turn, item)
  claim gained_by(turn, item) >= 0 or held + gained_by(turn, item) >= 0

  if turn.last() is some(stage) {
    spec earlier = turn[..turn.size - 1]
    prove every i in 0..earlier.size { identical(earlier[..i], turn[..i]) }
    turn_leaves_no_debt(held, earlier, item)
    runs_leave_no_debt(held + gained_by(earlier, item), stage, item)
  }
}

proof fn runs_leave_no_debt(held: Int, stage: Stage, item: ItemId) {
  spec gain = gained_per_run(stage, item)

  require lasts(held, stage.recipe.inputs.get(item) else 0, gain, stage.runs)

  claim stage.runs * gain >= 0 or held + stage.runs * gain >= 0

  prove gain >= 0 or held + (stage.runs - 1) * gain >= (stage.recipe.inputs.get(item) else 0)
}

// A Repeat only spends, so the player has the fewest coins at its end.
pub proof fn stake_pays_each_fee(steps: [Step], stake: Int) {
  require every i in 0..=steps.size { stake + coins_after(steps[..i]) >= 0 }
  claim every i in 0..steps.size { pays_each_fee(stake + coins_after(steps[..i]), steps[i]) }

  prove every i in 0..steps.size { pays_each_fee(stake + coins_after(steps[..i]), steps[i]) } by {
    prove stake + coins_after(steps[..i + 1]) >= 0
    end_pays_each_fee(stake + coins_after(steps[..i]), steps[i])
  }
}

proof fn end_pays_each_fee(coins: Int, step: Step) {
  require coins + step.times * coins_gained(step.action) >= 0
  claim pays_each_fee(coins, step)

  if step.action is :repeat(turn) {
    fees_only_grow(turn)
    prove every done in 0..step.times { (done + 1) * fees_of(turn) <= step.times * fees_of(turn) }
  }
}

proof fn fees_only_grow(turn: [Stage]) {
  claim fees_of(turn) >= 0
  claim every i in 0..=turn.size { fees_of(turn[..i]) <= fees_of(turn) }
}
