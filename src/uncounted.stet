// Decides what comes of a script whose amounts don't fit in an Int, and so can't make a route.
//
// Its price is too large to count only if a Draft, which counts to any size, has beaten that price
// within every limit, and with standings that one character can hold.
import ./amount { Amount }
import ./draft { Draft, OutOfStock }
import ./mixer { paying_price }
import ./planner { Outcome }
import ./script { Script }
import ./standings { find_clash }

// What a draft of the script comes to, if it pays but is too large for `check_route`.
pub fn uncounted_draft(script: Script, draft: Draft) -> Outcome {
  from script
  claim result is not :found(_, _)

  (world, sale) = (script.world, script.sale.offer)
  if find_clash(world, draft.standings()) is some(standing) {
    :clash(standing)
  } else {
    :too_large(paying_price(world, draft.recipes(), draft.quotes(), sale) else sale)
  }
}

// Each try has twice the turns of the one before it.
const countless_tries = 128

// What a Repeat comes to, if a Chain can't count enough turns for it to pay. If its market has no
// limits, the survey has shown that enough turns do.
pub fn uncounted_turns(script: Script, has_no_limits: Bool) -> Outcome {
  claim result is not :found(_, _)

  if not (script.course is :repeat(layout) and layout.is_sure) { return :nothing }
  var turns = Amount(1)
  for tries in 1..=countless_tries {
    var draft = Draft(script.world, script.market)
    script.play(edit draft, turns) catch OutOfStock(short) {
      return if short.offer is none { :nothing } else { :capped([]) }
    }

    will_pay = tries == countless_tries and has_no_limits
    if will_pay or (draft.pays() and draft.has_traded(script.sale.offer)) {
      return uncounted_draft(script, draft)
    }

    turns = turns.times(Amount(2))
  }

  :capped([])
}

// Enough lots for the least margin to make up for all that a draft of one lot spends. A chain that
// doesn't pay at this size is no loop at any.
pub fn lots_to_outgrow(one_lot: Draft) -> Amount {
  one_lot.outlay.plus(Amount(1)).times(Amount(Int.max_value()))
}

// Enough lots that a tool or a lot's waste counts for no more than a rounding error does.
const bulk_lots = 1_000_000_000_000

// Whether a chain loses even with no limits, at a size that outgrows its waste. That takes more
// lots if even one is too large to count.
pub fn loses_in_bulk(script: Script) -> Bool {
  bulk = script.without_limits(Amount(bulk_lots))
  if bulk.pays() or bulk.outlay.fits() { return not bulk.pays() }
  one_lot = script.without_limits(Amount(1))
  one_lot.outlay.fits() or not script.without_limits(lots_to_outgrow(one_lot)).pays()
}
