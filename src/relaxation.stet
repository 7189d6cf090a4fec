// Solves an easier problem, in which a job may be done in part. That's a linear program, with a
// row for each item and each group, and a column for each option. This is the revised simplex
// method.
//
// Its shares suggest a plan, and its prices show that no plan is larger. Floats will do, since the
// search checks both in whole numbers.
import random
import ./ceiling { Group }
import ./packing {
  Item, allowance, for_each_item, has_places, has_room, item_count, supply_of, takes_only_singles,
  ticket_item, use_up, weigh_items,
}
import ./shop { Job }

// Each of these constants is chosen for its own reason. Some are equal, but none have to be.

// A price or a gain that's smaller than this is rounding error. Thousands of pivots can leave a
// price wrong by about 1e-8, and if that passed for a gain, columns of equal worth would take turns
// for ever.
const price_tolerance = 1e-7

// A pivot divides by its rate, so a smaller one than this would blow up the rounding errors.
const least_pivot_rate = 1e-7

// A pivot takes the best of about this many columns, since looking at them all costs more.
const columns_per_look = 2000

const shortlist_size = 16

// Rounding could make the pivots go in circles. Stopping early only makes for poorer advice.
const most_pivots_per_row = 200

// Forcing a job in can crowd out two others, so not doing one that's binding has to cost that much.
const binding_worth = -2.0

// Overdrawing a group has to cost more than a job is worth, so that the pivots drive it out.
const excess_worth = -2.0

pub data Share { job: Job, amount: F64 }

type Column =
  | option(Job)
  | spare(row: Size)  // The part of a row that no job uses.
  | excess(row: Size)  // How far a new group is overdrawn.
  | dropped  // An option that's been ruled out. It's worth nothing, so it loses nothing to stay.

pub type Relaxation {
  pub readonly options: List<Job>,
  pub readonly item_count: Size,
  pub readonly supplies: List<Size>,
  pub readonly groups: List<Group> = [],
  pub readonly prices: List<F64>,  // There's one for each item, and then one for each group.
  limits: List<F64>,               // For each row, the item's supply or the group's count of pairs.
  binding: List<Item> = [],        // The tickets whose rows may have no spare part.
  basis: List<Column>,
  amounts: List<F64>,        // There's one for each column of the basis.
  inverse: List<List<F64>>,  // For each row, how much of each column of the basis makes up 1 of it.
  next_option: Size = 0,
  rng: random.Rng,
}
  claim @supplies.size == @item_count
  claim @prices.size == @item_count + @groups.size and @limits.size == @prices.size
  claim @basis.size == @prices.size and @amounts.size == @prices.size
  claim @inverse.size == @prices.size and every entries in @inverse { entries.size == @prices.size }
  claim every job in @options { has_places(job, @item_count) }
  claim every column in @basis {
    if column is :option(job) { has_places(job, @item_count) }
  }
  claim @next_option == 0 or @next_option < @options.size

pub fn Relaxation.new(supplies: [Size], take options: List<Job>) -> Relaxation {
  claim never panics

  rows = item_count(options)

  // The seed is fixed, so that the same shop always gets the same plan.
  var rng = random.new(1)
  rng.shuffle(edit options)

  row_supplies = List.filled_by(rows, item => supply_of(supplies, item))
  limits = row_supplies.map(supply => F64(supply))

  // A nudge for the allowance would shift the others, and so the ties in shops that don't use it.
  var amounts = copy limits
  for row, edit amount in amounts {
    if row != allowance { amount += nudge(edit rng) }
  }

  var inverse = List.filled(rows, List.filled(rows, 0.0))
  for row, edit entries in inverse { entries[row] = 1.0 }

  var relaxation = Relaxation {
    options,
    item_count: rows,
    supplies: row_supplies,
    limits,
    rng,
    prices: List.filled(rows, 0.0),
    basis: List.filled_by(rows, row => Column.spare(row)),
    amounts,
    inverse,
  }

  relaxation.optimize()
  relaxation
}

// Each row gets a little extra room, by a different amount, so that pivots don't tie and stall.
fn nudge(edit rng: random.Rng) -> F64 { 1e-6 * rng.float() }

// Returns the number of jobs, with the parts added up.
pub fn Relaxation.value(self) -> F64 { dot(@prices, @limits) }

// Returns how many whole jobs the prices allow.
pub fn Relaxation.ceiling(self) -> Int { (@value() + 1e-3).floor().to_int_clamped(0, @item_count) }

// An option that gains less than 0 can't be in any best solution.
pub fn Relaxation.gain(self, job: Job) -> F64 {
  proved require has_places(job, @item_count)
  claim never panics

  1.0 - @weigh(@prices, job)
}

// Returns the options that are in use, with the largest share first.
pub fn Relaxation.shares(self) -> List<Share> {
  claim every share in result { has_places(share.job, @item_count) }

  var shares = List<Share>()
  for at, column in @basis {
    if column is :option(job) and @amounts[at] > 1e-3 {
      shares.push(Share { job, amount: @amounts[at] })
    }
  }

  shares.sorted_by(share => -share.amount)
}

// Rules out every option that these jobs leave no room for, and solves what's left. They have to
// include the jobs of any earlier call.
pub fn Relaxation.commit_to(edit self, jobs: [Job]) {
  claim never panics

  var unused = copy @supplies
  for job in jobs {
    if has_room(unused, job) { use_up(edit unused, job) }

    // A job that takes only single items has no rivals left. Any other has to be held in place.
    if not takes_only_singles(@supplies, job) { @binding.push_unique(ticket_item(job.ticket)) }
  }

  @rule_out(option => not has_room(unused, option) and not jobs.has(option))
}

// Drops some options, and solves what's left.
pub fn Relaxation.rule_out(edit self, is_out: fn(Job) -> Bool) {
  @options.retain(option => not is_out(option))
  @next_option = 0
  for edit column in @basis {
    if column is :option(option) and is_out(option) { column = :dropped }
  }

  @reprice()
  @optimize()
}

// Holds the jobs to a group's count of pairs, which they have to be overdrawing, and solves again.
pub fn Relaxation.add_group(edit self, take group: Group) {
  claim never panics

  row = @prices.size
  draws =
    @basis.map(column => if column is :option(job) { F64(group.pairs_used_by(job)) } else { 0.0 })
  limit = F64(group.pair_count(@supplies))
  excess = dot(draws, @amounts) - limit - nudge(edit @rng)
  for edit rates in @inverse { rates.push(dot(draws, rates)) }
  @inverse.push(List.filled_by(row + 1, at => if at == row { -1.0 } else { 0.0 }))
  @basis.push(:excess(row))
  @amounts.push(excess)
  @groups.push(group)
  @limits.push(limit)
  @prices.push(0.0)
  @reprice()
  @optimize()
}

fn Relaxation.optimize(edit self) {
  for _ in 0..most_pivots_per_row * @prices.size {
    column = @promising_column() else return
    @pivot(column)
  }
}

spec fn Relaxation.may_enter(self, column: Column) -> Bool {
  match column {
    :option(job) => has_places(job, @item_count)
    :spare(row) => row < @prices.size
    :excess(_) | :dropped => false
  }
}

// Returns a column that's worth more than it costs, or none if the solution is the best. Of those
// that gain the most, it takes the steepest, which saves many pivots.
fn Relaxation.promising_column(edit self) -> Column? {
  claim if result is some(column) { @may_enter(column) }

  var found = List<(F64, Column)>()
  for row, price in @prices {
    gain = @worth(:spare(row)) - price
    if gain > price_tolerance { found.push((gain, :spare(row))) }
  }

  var bar = price_tolerance
  for looked_at in 0..@options.size {
    invariant found.all(entry => @may_enter(entry.1))

    if looked_at >= columns_per_look and not found.is_empty() { break }
    job = @options[@next_option]
    @next_option = if @next_option + 1 == @options.size { 0 } else { @next_option + 1 }

    // Most options cost too much before their groups are counted, and that's quicker to see.
    if 1.0 - weigh_items(@prices, job) <= bar { continue }
    gain = @gain(job)
    if gain > bar {
      found.push((gain, :option(job)))
      if found.size >= 2 * shortlist_size {
        found.sort_by(((most, _)) => -most)
        found.truncate(shortlist_size)
        bar = found[shortlist_size - 1].0
      }
    }
  }

  (_, steepest) = try found.max_by(((gain, column)) => {
    rates = @rates(column)
    gain * gain / (1.0 + dot(rates, rates))
  })

  steepest
}

// Returns how fast each column of the basis gives way as this one comes in.
fn Relaxation.rates(self, column: Column) -> List<F64> {
  proved require @may_enter(column)

  match column {
    :option(job) => {
      var rates = List.filled(@basis.size, 0.0)
      for_each_item(job, item => add_scaled(edit rates, 1.0, @inverse[item]))
      for at, group in @groups {
        if group.pairs_used_by(job) > 0 { add_scaled(edit rates, 1.0, @inverse[@item_count + at]) }
      }

      rates
    }
    :spare(row) => @inverse[row]
    :excess(_) | :dropped => panic("these never come back into the basis")
  }
}

// Brings a column into the basis, in place of the first one that it drives down to nothing.
fn Relaxation.pivot(edit self, entering: Column) {
  proved require @may_enter(entering)

  rates = @rates(entering)
  var leaving: Size? = none, step = F64.infinity()
  for at, rate in rates {
    if rate > least_pivot_rate and @amounts[at] / rate < step {
      leaving = at
      step = @amounts[at] / rate
    }
  }

  out = leaving else return
  gain = @worth(entering) - dot(@basis_worths(), rates)
  for row, edit entries in @inverse {
    factor = entries[out] / rates[out]
    if factor.abs() > 1e-13 { add_scaled(edit entries, -factor, rates) }
    entries[out] = factor
    @prices[row] += gain * factor
  }

  add_scaled(edit @amounts, -step, rates)
  @amounts[out] = step
  @basis[out] = entering
}

// Sets the prices so that each column of the basis costs just what it's worth.
fn Relaxation.reprice(edit self) {
  worths = @basis_worths()
  @prices = @inverse.map(entries => dot(worths, entries))
}

fn Relaxation.basis_worths(self) -> List<F64> { @basis.map(column => @worth(column)) }

fn Relaxation.worth(self, column: Column) -> F64 {
  match column {
    :option(_) => 1.0
    :spare(row) if @binding.has(row) => binding_worth
    :spare(_) | :dropped => 0.0
    :excess(_) => excess_worth
  }
}

// Adds up the weights of the rows that a job takes from.
fn Relaxation.weigh(self, weights: [F64], job: Job) -> F64 {
  var total = weigh_items(weights, job)
  for at, weight in weights[@item_count..] {
    if weight.abs() > price_tolerance and @groups[at].pairs_used_by(job) > 0 { total += weight }
  }

  total
}

fn add_scaled(edit sums: [F64], factor: F64, terms: [F64]) {
  require sums.size == terms.size

  for at, term in terms { sums[at] += factor * term }
}

fn dot(xs: [F64], ys: [F64]) -> F64 {
  require xs.size == ys.size

  var total = 0.0
  for at, x in xs { total += x * ys[at] }
  total
}
