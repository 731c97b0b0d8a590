// A Layout's jobs, which can be played in a Bag for any number of turns in the same time.
import ./bag { Bag, Batch }
import ./costs { Costs }
import ./exact { minus, plus, product }
import ./jobs { Errands, Input, Job, Need, Output, need_for }
import ./layout { Layout }
import ./steps { Move }
import ./turns { in_line_order }
import ./world { Count, ItemId, OfferId, RecipeId, World }

pub type Circuit {
  world: read World,
  costs: read Costs,
  layout: Layout,
  before: List<Job>,
  pub readonly stages: List<(RecipeId, Count)>,
  turn: Job,
  after: List<Job>,
  turn_at: Int = 0,  // Which of the bag's batches the turns were, in the last play.
}

pub fn Circuit.new(world: World, edit bag: Bag, costs: Costs, take layout: Layout) -> Circuit {
  before = layout.before.keys().map(id => Job(world, edit bag, id))
  stages: List<(RecipeId, Count)> = layout.turn.map((id, runs) => (id, runs.floor().to_int()))
  turn = job_for_turn(world, edit bag, stages)
  after = layout.after.map(sequel => Job(world, edit bag, sequel.recipe))
  Circuit { world, costs, layout, before, stages, turn, after }
}

// A turn is like one large recipe, with its seed as a tool. It goes by the name of its first
// recipe.
fn job_for_turn(world: World, edit bag: Bag, turn: [(RecipeId, Count)]) -> Job {
  var job = Job { recipe: turn[0].0, fee: 0 }
  var gains = Map<ItemId, Int>(), needed = Map<ItemId, Int>()  // At the start of the turn.
  for (id, runs) in turn {
    recipe = world.recipes[id]
    job.fee = plus(job.fee, product(runs, recipe.fee))
    for item, _ in recipe.inputs {
      short = minus(need_for(recipe, runs, item).total(), gains.get(item) else 0)
      if short > (needed.get(item) else 0) { needed[item] = short }
    }

    for item in Set.of(recipe.items()) {
      gains[item] = plus(gains.get(item) else 0, product(runs, recipe.gain(item)))
    }
  }

  for item, count in needed {
    used = max(-gains[item], 0)
    job.inputs.push(Input { pile: bag.pile_of(item), per_run: Need { used, kept: count - used } })
  }

  for item, gain in gains {
    if gain > 0 { job.outputs.push(Output { pile: bag.pile_of(item), gain }) }
  }

  job
}

pub fn Circuit.play(edit self, turns: Count, edit errands: Errands, edit bag: Bag) {
  (world, costs) = (@world, @costs)
  for job in @before {
    // This rounds up, so that nothing has to be got in a second way.
    runs = @layout.before[job.recipe].of_rounded_up(turns)
    errands.run(job, runs, world, costs, edit bag)
  }

  errands.run(@turn, turns, world, costs, edit bag)
  @turn_at = bag.batches.size - 1
  for at, job in @after {
    sequel = @layout.after[at]
    var runs = if sequel.shares.is_empty() { sequel.per_turn.of(turns) } else { Int.max_value() }
    for (item, share) in sequel.shares {
      input = job.inputs.first_where(each => bag.piles[each.pile].item == item)
        else panic("a share is of an input")
      runs = min(runs, share.of(bag.piles[input.pile].held - input.per_run.kept))
    }

    if runs > 0 { errands.run(job, runs, world, costs, edit bag) }
  }
}

// The list for the last play, with these trades. Where the order is free, it follows the data
// lines.
pub fn Circuit.moves(self, trades: [Move], batches: [Batch]) -> List<Move> {
  world = @world
  var purchases = List<Move>(), sales = List<Move>()
  for move in trades.sorted_by(move => world.offers[offer_of(move)].source) {
    edit moves = if world.offers[offer_of(move)].side == :sells { purchases } else { sales }
    moves.push(move)
  }

  purchases
    + in_order(world, batches[..@turn_at])
    + [Move.repeat(@stages, batches[@turn_at].runs)]
    + in_order(world, batches[@turn_at + 1..])
    + sales
}

fn offer_of(move: Move) -> OfferId {
  :trade(offer, _, _) = move else panic("this is a trade")
  offer
}

fn in_order(world: World, batches: [Batch]) -> List<Move> {
  in_line_order(world, batches.map(batch => batch.recipe))
    .map(at => Move.make(batches[at].recipe, batches[at].runs))
}
