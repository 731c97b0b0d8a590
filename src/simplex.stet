// Finds a mix of activities that earns coins and uses up no item, or shows that there's none.
//
// This is the revised simplex method. Each row is an item, and has one activity in the basis. Items
// are valued so that those activities just break even. Any other that earns at those values takes a
// place in the basis, unless it can grow without end, and then it's part of a mix that pays.
import ./fraction { Fraction, whole }

// What doing it once takes from each row, which is negative for what it gives.
pub data Activity { uses: List<(Int, Int)>, coins: Int }

// How much of each activity there is, and what they earn together. No smaller mix is inside it.
pub data Mix { amounts: Map<Int, Fraction>, coins: Fraction }

// An activity's entry into the basis, with its column in terms of the basis before that.
data Pivot { row: Int, own: Fraction, others: List<(Int, Fraction)> }

// The columns are the activities, and then one for each row, which throws its item away.
pub type Simplex {
  activities: List<Activity>,
  users: List<List<(Int, Int)>>,  // For each row, the columns that touch it, and what they take.
  basis: List<Int>,               // The column for each row.
  amounts: List<Fraction>,        // How much of that column there is.
  pivots: List<Pivot> = [],
  steps: Int = 0,                     // How often the basis has changed since the first guess.
  margins: List<Fraction>,            // What each column earns at the items' values.
  earners: Map<Int, F64> = Map(),     // The columns whose margins are positive, and how urgently.
  taxes: Map<Int, Fraction> = Map(),  // What each activity's coins have changed by.
  is_stalled: Bool = false,
}

// `sources` is a guess at the best activity for some of the rows, with each row before those that
// its activity uses. A good guess saves most of the work.
pub fn Simplex.new(
  row_count: Size,
  take activities: List<Activity>,
  sources: [(Int, Int)],
) -> Simplex {
  var simplex = Simplex {
    activities,
    users: List.filled_by(row_count, row => [(activities.size + row, 1)]),
    basis: List.filled_by(row_count, row => activities.size + row),
    amounts: [],
    margins: List.filled(activities.size + row_count, whole(0)),
  }

  for column, activity in activities {
    for (row, count) in activity.uses { simplex.users[row].push((column, count)) }
    simplex.add_margin(column, whole(activity.coins))
  }

  var values = List.filled(row_count, whole(0))
  for (row, column) in sources {
    uses = activities[column].uses
    if uses.any(((other, _)) => simplex.basis[other] < activities.size) { continue }
    simplex.enter(column, row, uses.map(((other, count)) => (other, whole(count))))
    values[row] = whole(activities[column].coins)
  }

  // Any positive amounts would do. With those that make one of everything, a better way to make an
  // item replaces the old way, and not whatever makes its parts.
  simplex.amounts = simplex.in_basis(List.filled(row_count, whole(-1)))
    .map(amount => if amount.sign() > 0 { amount } else { whole(1) })
  simplex.revalue(values)
  simplex
}

pub fn Simplex.paying_mix(edit self) -> Mix? {
  loop {
    column = try @best_earner()
    changes = @changes_for(column)
    if @first_to_run_out(changes) is some((row, amount)) {
      for (other, change) in changes {
        @amounts[other] = @amounts[other].minus(change.times(amount))
      }

      @amounts[row] = amount
      @is_stalled = amount.is_zero()
      @enter(column, row, changes)
      @add_value(row, @margins[column])
      @steps += 1
      if @steps % steps_per_rebuild == 0 { @rebuild() }
      continue
    }

    var amounts = Map.of(changes, ((row, change)) => (@basis[row], change.negated()))
    amounts[column] = whole(1)
    amounts.retain((each, _) => each < @activities.size)
    return Mix { amounts, coins: @margins[column] }
  }
}

// Charges enough for one of the mix's activities that the mix doesn't pay, from now on. Whole coins
// keep the fractions small. Each tax is at least as much as the activity's earlier ones, so that
// ever better mixes don't each need a turn.
pub fn Simplex.tax(edit self, mix: Mix, activity: Int) {
  edit charged = @taxes.get_or_insert(activity, whole(0))
  needed = Fraction.from_amount(mix.coins.over(mix.amounts[activity]).negated().floor())
  change = if needed.is_below(charged) { needed } else { copy charged }
  charged = charged.plus(change)
  @add_margin(activity, change)
  if @basis.find(activity) is some(row) { @add_value(row, change) }
}

// After a pivot that gained nothing, this takes the first, so that the method can't go in circles.
fn Simplex.best_earner(self) -> Int? {
  var best: Int? = none, highest = 0.0
  for column, urgency in @earners {
    score = if @is_stalled { 0.0 } else { urgency }
    if best is some(known) and (highest, column) < (score, known) or best is none {
      best = column
      highest = score
    }
  }

  best
}

// How much less of each row's column there has to be, for each one of this column.
fn Simplex.changes_for(self, column: Int) -> List<(Int, Fraction)> {
  var counts = List.filled(@basis.size, whole(0)), changes = List<(Int, Fraction)>()
  if @activities.get(column) is some(activity) {
    for (row, count) in activity.uses { counts[row] = whole(count) }
  } else {
    counts[column - @activities.size] = whole(1)
  }

  for row, change in @in_basis(counts) {
    if not change.is_zero() { changes.push((row, change)) }
  }

  changes
}

// Turns counts of items into the amounts of the basis that use just those.
fn Simplex.in_basis(self, take counts: List<Fraction>) -> List<Fraction> {
  var amounts = counts
  for pivot in @pivots {
    if amounts[pivot.row].is_zero() { continue }
    amount = amounts[pivot.row].over(pivot.own)
    for (row, change) in pivot.others { amounts[row] = amounts[row].minus(change.times(amount)) }
    amounts[pivot.row] = amount
  }

  amounts
}

// The row, and how much of the new column it allows. Of rows that tie, it has the first column.
fn Simplex.first_to_run_out(self, changes: [(Int, Fraction)]) -> (Int, Fraction)? {
  var first: (Int, Fraction)? = none
  for (row, change) in changes {
    if change.sign() < 0 { continue }
    amount = @amounts[row].over(change)
    if first is some((known, least)) {
      if least.is_below(amount) or (least == amount and @basis[known] < @basis[row]) { continue }
    }

    first = (row, amount)
  }

  first
}

fn Simplex.enter(edit self, column: Int, row: Int, take changes: List<(Int, Fraction)>) {
  var others = changes
  at = others.find_where(((other, _)) => other == row) else panic("a column touches its row")
  (_, own) = others.swap_remove(at)
  @pivots.push(Pivot { row, own, others })
  @basis[row] = column
}

// Each step adds a pivot, and each pivot makes the later ones longer and their fractions larger.
const steps_per_rebuild = 40

// Enters the basis's columns afresh. A column whose row no later one touches is its own pivot, and
// few aren't like that.
fn Simplex.rebuild(edit self) {
  amounts = Map.of_pairs(List.filled_by(@basis.size, row => (@basis[row], @amounts[row])))
  first_spare = @activities.size
  var left = Set.of(@basis.filter(column => column < first_spare)), put_off = List<Int>()
  var waiting = List.filled(@basis.size, 0)  // For each row, how many of those columns touch it.
  for column in left {
    for (row, _) in @activities[column].uses { waiting[row] += 1 }
  }

  @pivots.clear()
  @basis = List.filled_by(@basis.size, row => first_spare + row)
  var open = List.filled_by(@basis.size, row => row).filter(row => not amounts.has(@basis[row]))
  var ready = open.filter(row => waiting[row] == 1)
  loop {
    if ready.is_empty() { open.retain(row => waiting[row] > 0) }
    row = ready.pop() else (open.min_by(each => waiting[each]) else break)
    for at, column in @users[row].map(user => user.0).filter(column => left.has(column)) {
      _ = left.swap_remove(column)
      uses = @activities[column].uses
      for (other, _) in uses {
        waiting[other] -= 1
        if waiting[other] == 1 and not amounts.has(first_spare + other) { ready.push(other) }
      }

      if at > 0 {
        put_off.push(column)
      } else {
        @enter(column, row, uses.map(((other, count)) => (other, whole(count))))
      }
    }
  }

  for column in put_off {
    changes = @changes_for(column)
    (row, _) = changes.first_where(change => not amounts.has(@basis[change.0]))
      else panic("a basis has a row for each column")
    @enter(column, row, changes)
  }

  @amounts = @basis.map(column => amounts[column])
  for column in @earners.keys() { @earners[column] = @urgency_of(column) }
}

// Changes the items' values so that this row's column earns `coins` less, and the rest of the basis
// as much as before.
fn Simplex.add_value(edit self, row: Int, take coins: Fraction) {
  var values = List.filled(@basis.size, whole(0))
  values[row] = coins
  @revalue(values)
}

// The same, with coins for each row.
fn Simplex.revalue(edit self, take coins: List<Fraction>) {
  var values = coins
  for pivot in reverse @pivots {
    for (row, change) in pivot.others {
      if values[row].is_zero() { continue }
      values[pivot.row] = values[pivot.row].minus(change.times(values[row]))
    }

    if not values[pivot.row].is_zero() { values[pivot.row] = values[pivot.row].over(pivot.own) }
  }

  for row, value in values {
    if value.is_zero() { continue }
    loss = value.negated()
    for at in 0..@users[row].size {
      (column, count) = @users[row][at]
      @add_margin(column, loss.times(whole(count)))
    }
  }
}

fn Simplex.add_margin(edit self, column: Int, coins: Fraction) {
  was_earning = @margins[column].sign() > 0
  @margins[column] = @margins[column].plus(coins)
  if @margins[column].sign() > 0 {
    @earners[column] = @urgency_of(column)
  } else if was_earning {
    _ = @earners.swap_remove(column)
  }
}

const many_steps = 25 * steps_per_rebuild

// What a column does, as far as that decides how soon it enters the basis.
type Role =
  | discard  // This comes first, so that no mix runs a recipe just to be rid of its inputs.
  | sale     // These come next, so that a mix is found before its gain makes all else cheaper.
  // A purchase, or anything else that touches one row, as a recipe with just a tool does.
  | one_row
  | other

fn Simplex.role_of(self, column: Int) -> Role {
  activity = @activities.get(column) else return :discard
  if activity.coins > 0 { :sale } else if activity.uses.size == 1 { :one_row } else { :other }
}

// A role that goes ahead of the others counts as having one of these margins. They aren't strict
// ranks, since a real margin can be larger still, after a long chain of huge yields. It then goes
// first, and that decides which mixes such a world gets.
const discard_urgency = F64.infinity()
const first_sale_urgency = F64.max_value()
const bargain_urgency = 1.3407807929942596e154  // Far below any sale's, and above a usual margin.

// The most urgent column enters the basis first.
fn Simplex.urgency_of(self, column: Int) -> F64 {
  match @role_of(column) {
    :discard => discard_urgency
    :sale => first_sale_urgency / F64(column + 1)  // Sales go in the order of their columns.
    // A bargain changes what each recipe above it earns, so in a long search it saves most of the
    // steps to settle the bargains first.
    :one_row if @steps >= many_steps => bargain_urgency
    :one_row | :other => @margins[column].roughly()
  }
}
