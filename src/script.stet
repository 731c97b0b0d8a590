// What a route does, with its scale left open. That's the lots that a chain sets out to sell, or
// the turns of a Repeat. A Draft plays a script at one scale, and a Chain lays it out for many.
import ./amount { Amount }
import ./chain { Chain, Reuse }
import ./costs { Costs }
import ./draft { Draft, OutOfStock }
import ./fraction { Fraction }
import ./layout { Layout }
import ./market { Market, Quote }
import ./outlets { Outlets }
import ./world { Count, ItemId, RecipeId, StandingId, World }

pub data Script {
  world: read World,
  market: read Market,
  costs: read Costs,  // These choose the chains for a Repeat's supplies, or for crafting leftovers.
  sale: Quote,
  course: Course,
}

pub type Course =
  | chain(Approach, Size)  // The cheapest chain of up to this many recipes.
  | repeat(read Layout)

// One way to look for a chain. `costs` chooses the recipes, and if there are `outlets`, leftovers
// are crafted further before they're sold.
pub data Approach {
  costs: read Costs,
  outlets: read Outlets? = none,
  is_hopeful: Bool = true,  // The costs count on by-products, which may find no use.
}

// The play that a route came from.
pub data Origin { script: Script, scale: Count }

// The script laid out for a character who holds just these standings.
pub fn Script.chain(self, standings: [StandingId]) -> Chain {
  match @course {
    :chain(approach, depth) => {
      reuse: Reuse? = if approach.outlets is some(outlets) {
        Reuse { outlets, costs: @costs }
      } else {
        none
      }

      Chain(@world, @market, standings, @sale, approach.costs, depth, reuse)
    }
    :repeat(layout) => Chain.repeating(@world, @market, standings, @sale, @costs, layout)
  }
}

pub fn Script.play(self, edit draft: Draft, scale: Amount) {
  match @course {
    :chain(approach, depth) => {
      item = @world.offers[@sale.offer].item
      draft.fetch(item, scale.times(Amount(@sale.lot_size)), approach.costs, depth)
      draft.sell(@sale)
      if approach.outlets is some(outlets) { @craft_leftovers(edit draft, outlets) }
    }
    :repeat(layout) => {
      @take_turns(edit draft, layout, scale)
      draft.sell(@sale)
    }
  }

  draft.sell_leftovers()
}

pub fn Script.pays_at(self, scale: Amount) -> Bool {
  var draft = Draft(@world, @market)
  @play(edit draft, scale) catch OutOfStock(_) { return false }
  draft.pays()
}

pub fn Script.without_limits(self, scale: Amount) -> Draft {
  var draft = Draft(@world, @market, ignores_limits: true)
  @play(edit draft, scale) catch OutOfStock(_) { panic("this draft ignores limits") }
  draft
}

fn Script.take_turns(self, edit draft: Draft, layout: Layout, turns: Amount) {
  all_turns = Fraction.from_amount(turns)
  for id, runs in layout.before { draft.run(id, runs.times(all_turns).ceil(), @costs) }
  draft.repeat(layout.turn, turns, @costs)
  for sequel in layout.after {
    runs = sequel.per_turn.times(all_turns).floor()
    if not runs.is_zero() { draft.run(sequel.recipe, runs, @costs) }
  }
}

fn Script.craft_leftovers(self, edit draft: Draft, outlets: Outlets) {
  for level in reverse 1..=outlets.deepest {
    for item in draft.items() {
      outlet = outlets.best(item, level) else continue
      if outlet.depth == level and outlet.recipe is some(recipe) {
        @use_up(edit draft, item, recipe)
      }
    }
  }
}

// Runs the recipe as often as the bag's supply of the item allows, getting whatever else it needs.
fn Script.use_up(self, edit draft: Draft, item: ItemId, id: RecipeId) {
  recipe = @world.recipes[id]
  used = -recipe.gain(item)
  runs = draft.held(item).minus(Amount(recipe.inputs[item] - used)).floor_div(Amount(used))
  if runs.sign() > 0 { draft.run(id, runs, @costs) }
}
