// Solves an easier problem, in which a job may be done in part. That's a linear program, with a
// row for each item and each group, and a column for each option. This is the revised simplex
// method.
//
// Its shares suggest a plan, and its prices show that no plan is larger. Floats will do, since the
// search checks both in whole numbers.
import random
import ./ceiling { Group }
import ./packing { clash, item_count, items_of }
import ./shop { Job }

// Anything smaller than this is rounding error.
const tolerance = 1e-9

// A pivot takes the best of about this many columns, since looking at them all costs more.
const columns_per_look = 2000

// Rounding could make the pivots go in circles. Stopping early only makes for poorer advice.
const most_pivots_per_row = 200

pub data Share { job: Job, amount: F64 }

type Column =
  | option(Job)
  | spare(row: Size)  // The part of a row that no job uses.
  | excess(row: Size)  // How far a new group is overdrawn. It costs more than any job is worth.
  | dropped  // An option that's been ruled out. It's worth nothing, so it loses nothing to stay.

pub type Relaxation {
  pub readonly options: List<Job>,
  pub readonly item_count: Size,
  pub readonly groups: List<Group> = [],
  pub readonly prices: List<F64>,  // There's one for each item, and then one for each group.
  basis: List<Column>,
  amounts: List<F64>,        // There's one for each column of the basis.
  inverse: List<List<F64>>,  // The inverse of the basis.
  next_option: Size = 0,
  rng: random.Rng,
}

pub fn Relaxation.new(take options: List<Job>) -> Relaxation {
  rows = item_count(options)

  // The seed is fixed, so that the same shop always gets the same plan.
  var rng = random.new(1)
  rng.shuffle(edit options)

  var amounts = List<F64>()
  for _ in 0..rows { amounts.push(1.0 + nudge(edit rng)) }

  var relaxation = Relaxation {
    options,
    item_count: rows,
    rng,
    prices: List.filled(rows, 0.0),
    basis: List.filled_by(rows, row => Column.spare(row)),
    amounts,
    inverse: List.filled_by(rows, i => List.filled_by(rows, j => if i == j { 1.0 } else { 0.0 })),
  }

  relaxation.optimize()
  relaxation
}

// Each row gets a little extra room, by a different amount, so that pivots don't tie and stall.
fn nudge(edit rng: random.Rng) -> F64 { 1e-6 * rng.float() }

// Returns the number of jobs, with the parts added up.
pub fn Relaxation.value(self) -> F64 {
  var total = 0.0
  for price in @prices[..@item_count] { total += price }
  for at, group in @groups { total += @prices[@item_count + at] * F64(group.pair_count()) }
  total
}

// Returns how many whole jobs the prices allow.
pub fn Relaxation.ceiling(self) -> Int { (@value() + 1e-3).floor().to_int_clamped(0, @item_count) }

// An option that gains less than 0 can't be in any best solution.
pub fn Relaxation.gain(self, job: Job) -> F64 { 1.0 - @weigh(@prices, job) }

// Returns the options that are in use, with the largest share first.
pub fn Relaxation.shares(self) -> List<Share> {
  var shares = List<Share>()
  for at, column in @basis {
    if column is :option(job) and @amounts[at] > 1e-3 {
      shares.push(Share { job, amount: @amounts[at] })
    }
  }

  shares.sorted_by(share => -share.amount)
}

// Rules out every option that clashes with one of these jobs, and solves what's left.
pub fn Relaxation.commit_to(edit self, jobs: [Job]) {
  @options.retain(option => leaves_room_for(jobs, option))
  @next_option = 0
  for edit column in @basis {
    if column is :option(option) and not leaves_room_for(jobs, option) { column = :dropped }
  }

  @reprice()
  @optimize()
}

// Holds the jobs to a group's count of pairs, which they have to be overdrawing, and solves again.
pub fn Relaxation.add_group(edit self, take group: Group) {
  row = @prices.size
  var new_row = List.filled(row, 0.0), excess = -F64(group.pair_count()) - nudge(edit @rng)
  for at, column in @basis {
    if column is :option(job) and group.pairs_used_by(job) > 0 {
      add_scaled(edit new_row, 1.0, @inverse[at])
      excess += @amounts[at]
    }
  }

  new_row.push(-1.0)
  for edit old_row in @inverse { old_row.push(0.0) }
  @inverse.push(new_row)
  @basis.push(:excess(row))
  @amounts.push(excess)
  @groups.push(group)
  @reprice()
  @optimize()
}

fn leaves_room_for(jobs: [Job], option: Job) -> Bool {
  jobs.all(job => job == option or not clash(job, option))
}

fn Relaxation.optimize(edit self) {
  for _ in 0..most_pivots_per_row * @prices.size {
    column = @promising_column() else return
    @pivot(column)
  }
}

// Returns a column that's worth more than it costs, or none if the solution is the best.
fn Relaxation.promising_column(edit self) -> Column? {
  var best: Column? = none, best_gain = tolerance
  for row, price in @prices {
    if -price > best_gain {
      best = :spare(row)
      best_gain = -price
    }
  }

  for looked_at in 0..@options.size {
    if looked_at >= columns_per_look and best is not none { break }
    job = @options[@next_option]
    @next_option = if @next_option + 1 == @options.size { 0 } else { @next_option + 1 }

    // Most options cost too much before their groups are counted, and that's quicker to see.
    if 1.0 - weigh_items(@prices, job) <= best_gain { continue }
    gain = @gain(job)
    if gain > best_gain {
      best = :option(job)
      best_gain = gain
    }
  }

  best
}

// Brings a column into the basis, in place of the first one that it drives down to nothing.
fn Relaxation.pivot(edit self, entering: Column) {
  rates = @inverse.map(row => @dot(row, entering))
  var leaving: Size? = none, step = F64.infinity()
  for at, rate in rates {
    if rate > 1e-7 and @amounts[at] / rate < step {
      leaving = at
      step = @amounts[at] / rate
    }
  }

  out = leaving else return
  gain = worth(entering) - @dot(@prices, entering)
  pivot_row = @inverse[out].map(entry => entry / rates[out])
  for at, rate in rates {
    if at == out or rate.abs() < tolerance { continue }
    add_scaled(edit @inverse[at], -rate, pivot_row)
    @amounts[at] -= rate * step
  }

  add_scaled(edit @prices, gain, pivot_row)
  @inverse[out] = pivot_row
  @amounts[out] = step
  @basis[out] = entering
}

// Sets the prices so that each column of the basis costs just what it's worth.
fn Relaxation.reprice(edit self) {
  @prices = List.filled(@basis.size, 0.0)
  for at, column in @basis { add_scaled(edit @prices, worth(column), @inverse[at]) }
}

fn worth(column: Column) -> F64 {
  match column {
    :option(_) => 1.0
    :spare(_) | :dropped => 0.0
    :excess(_) => -2.0
  }
}

fn Relaxation.dot(self, weights: [F64], column: Column) -> F64 {
  match column {
    :option(job) => @weigh(weights, job)
    :spare(row) => weights[row]
    :excess(_) | :dropped => panic("these never come back into the basis")
  }
}

// Adds up the weights of the rows that a job takes from.
fn Relaxation.weigh(self, weights: [F64], job: Job) -> F64 {
  var total = weigh_items(weights, job)
  for at, weight in weights[@item_count..] {
    if weight.abs() > tolerance and @groups[at].pairs_used_by(job) > 0 { total += weight }
  }

  total
}

fn weigh_items(weights: [F64], job: Job) -> F64 {
  [ticket, left, right] = items_of(job)
  weights[ticket] + weights[left] + weights[right]
}

fn add_scaled(edit sums: [F64], factor: F64, terms: [F64]) {
  require sums.size == terms.size

  for at, term in terms { sums[at] += factor * term }
}
