// A schedule whose amounts are left open, so that it can be run in a Bag at any size.
import ./amount { Amount }
import ./bag { Bag, Batch, PileId }
import ./costs { Costs }
import ./exact { plus, product }
import ./schedule { schedule }
import ./world { Count, ItemId, Recipe, RecipeId, World }

// Some of an item is used up, and some, such as a tool, only has to be at hand.
pub data Need { used: Int = 0, kept: Int = 0 }

pub fn Need.total(self) -> Int { plus(@used, @kept) }

fn Need.add(edit self, more: Need) {
  @used = plus(@used, more.used)
  @kept = max(@kept, more.kept)
}

pub fn need_for(recipe: Recipe, runs: Count, item: ItemId) -> Need {
  used_per_run = max(-recipe.gain(item), 0)
  Need { used: product(runs, used_per_run), kept: recipe.inputs[item] - used_per_run }
}

// `order` is where a plan adds up what's needed of a job's output. An input that's bought has none.
pub data Input { pile: PileId, per_run: Need, order: Int? = none }
pub data Output { pile: PileId, gain: Count, order: Int? = none }

pub data Job {
  recipe: RecipeId,
  fee: Int,
  inputs: List<Input> = [],
  outputs: List<Output> = [],
  runs: Count = 1,
}

pub fn Input.need_for(self, runs: Count) -> Need {
  Need { used: product(runs, @per_run.used), kept: @per_run.kept }
}

pub fn Job.new(world: World, edit bag: Bag, id: RecipeId) -> Job {
  recipe = world.recipes[id]
  var job = Job { recipe: id, fee: recipe.fee }
  for item, _ in recipe.inputs {
    job.inputs.push(Input { pile: bag.pile_of(item), per_run: need_for(recipe, 1, item) })
  }

  for item, _ in recipe.outputs {
    gain = Count.of(recipe.gain(item)) else continue
    job.outputs.push(Output { pile: bag.pile_of(item), gain })
  }

  job
}

// Runs the recipe, buying any inputs that earlier jobs haven't left in the bag.
pub fn Job.make(self, runs: Count, edit bag: Bag) {
  for input in @inputs {
    need = input.need_for(runs)
    bag.stock_up(input.pile, need.total())
    bag.remove(input.pile, need.used)
  }

  for output in @outputs { bag.add(output.pile, product(runs, output.gain)) }
  bag.pay_for(Batch { recipe: @recipe, runs }, @fee)
}

pub type Plan {
  pub readonly jobs: List<Job>,
  pub readonly wanted: List<Input>,  // What it's to supply.
  pub readonly orders: List<Need>,
}

// Each order is for an item, from the job at one depth.
type OrderIds = Map<(ItemId, Int), Int>

pub fn Plan.new(world: World, edit bag: Bag, costs: Costs, wanted: [Input], depth: Size) -> Plan {
  needs = wanted.map(input => (bag.piles[input.pile].item, Amount(1)))
  var jobs = List<Job>(), ids = OrderIds()
  for batch in schedule(world, costs, needs, depth) {
    var job = Job(world, edit bag, batch.recipe)
    for edit input in job.inputs {
      input.order = order_for(ids, costs, bag.piles[input.pile].item, batch.depth - 1)
    }

    for edit output in job.outputs {
      item = bag.piles[output.pile].item
      way = costs.best(item, batch.depth) else continue
      if way.depth != batch.depth or way.recipe != batch.recipe { continue }
      output.order = ids.size
      ids[(item, batch.depth)] = ids.size
    }

    jobs.push(job)
  }

  ordered = wanted.map(input => Input {
    ..input,
    order: order_for(ids, costs, bag.piles[input.pile].item, depth),
  })

  Plan { jobs, wanted: ordered, orders: List.filled(ids.size, Need {}) }
}

fn order_for(ids: OrderIds, costs: Costs, item: ItemId, depth: Int) -> Int? {
  try ids.get((item, (try costs.best(item, depth)).depth))
}

// Makes these many of the plan's items. Whatever it doesn't make has to be bought.
pub fn Plan.make(edit self, counts: [Int], edit bag: Bag) {
  @orders.fill(Need {})
  for at, wanted in @wanted {
    if wanted.order is some(order) { @orders[order].used = counts[at] }
  }

  for edit job in reverse @jobs {
    job.runs = 1
    for output in job.outputs {
      order = output.order else continue
      job.runs = max(job.runs, @orders[order].total().ceil_div(output.gain))
    }

    for input in job.inputs {
      if input.order is some(order) { @orders[order].add(input.need_for(job.runs)) }
    }
  }

  for job in @jobs { job.make(job.runs, edit bag) }
}

// What has to be bought in ever larger amounts as the plan grows. That leaves out tools, and what
// they're made of.
pub fn Plan.raw_materials(self) -> List<PileId> {
  var piles = List<PileId>(), grows = List.filled(@orders.size, false)
  mark_used(@wanted, edit piles, edit grows)
  for job in reverse @jobs {
    if job.outputs.any(output => output.order is some(order) and grows[order]) {
      mark_used(job.inputs, edit piles, edit grows)
    }
  }

  piles
}

fn mark_used(inputs: [Input], edit piles: List<PileId>, edit grows: [Bool]) {
  for input in inputs {
    if input.per_run.used == 0 { continue }
    if input.order is some(order) { grows[order] = true } else { piles.push(input.pile) }
  }
}

pub fn Plan.buys_what_it_makes(self) -> Bool {
  made = Set.of(@jobs.flat_map(job => job.outputs.map(output => output.pile)))
  @jobs.any(job => job.inputs.any(input => input.order is none and made.has(input.pile)))
}

// Runs jobs that aren't in a plan, and gets whatever they lack. The plans for that are laid out
// when they're first needed.
pub type Errands { pub readonly plans: Map<List<Input>, Plan> = Map() }

pub fn Errands.new() -> Errands { Errands {} }

pub fn Errands.run(edit self, job: Job, runs: Count, world: World, costs: Costs, edit bag: Bag) {
  var missing = List<Input>(), counts = List<Int>()
  for input in job.inputs {
    shortfall = input.need_for(runs).total() - bag.piles[input.pile].held
    if shortfall <= 0 { continue }
    missing.push(input)
    counts.push(shortfall)
  }

  if not missing.is_empty() {
    edit plan =
      @plans.get_or_insert_by(missing, () => Plan(world, edit bag, costs, missing, costs.deepest))
    plan.make(counts, edit bag)
  }

  job.make(runs, edit bag)
}
