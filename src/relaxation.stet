// Solves an easier problem, in which a job may be done in part. That's a linear program, with a
// row for each item and a column for each option, and this is the revised simplex method.
//
// Its shares suggest a plan, and its prices show that no plan is larger. Floats will do, since the
// search checks both in whole numbers.
import random
import ./packing { clash, item_count, items_of }
import ./shop { Job }

// Anything smaller than this is rounding error.
const tolerance = 1e-9

// A pivot takes the best of about this many columns, since looking at them all costs more.
const columns_per_look = 2000

// Rounding could make the pivots go in circles. Stopping early only makes for poorer advice.
const most_pivots_per_row = 200

pub data Share { job: Job, amount: F64 }

type Column =
  | option(Job)
  | spare(row: Size)  // The part of a row that no job uses.
  | dropped  // An option that's been ruled out. It's worth nothing, so it loses nothing to stay.

pub type Relaxation {
  pub readonly options: List<Job>,
  pub readonly prices: List<F64>,  // There's one for each row.
  basis: List<Column>,
  amounts: List<F64>,        // There's one for each column of the basis.
  inverse: List<List<F64>>,  // The inverse of the basis.
  next_option: Size = 0,
}

pub fn Relaxation.new(take options: List<Job>) -> Relaxation {
  rows = item_count(options)

  // The seed is fixed, so that the same shop always gets the same plan.
  var rng = random.new(1)
  rng.shuffle(edit options)

  // Each row gets slightly more than 1, by a different amount, so that pivots don't tie and stall.
  var amounts = List<F64>()
  for _ in 0..rows { amounts.push(1.0 + 1e-6 * rng.float()) }

  var relaxation = Relaxation {
    options,
    prices: List.filled(rows, 0.0),
    basis: List.filled_by(rows, row => Column.spare(row)),
    amounts,
    inverse: List.filled_by(rows, i => List.filled_by(rows, j => if i == j { 1.0 } else { 0.0 })),
  }

  relaxation.optimize()
  relaxation
}

// Returns how many whole jobs the prices allow.
pub fn Relaxation.ceiling(self) -> Int {
  var total = 0.0
  for price in @prices { total += price }
  (total + 1e-3).floor().to_int_clamped(0, @prices.size)
}

// Returns the options that are in use, with the largest share first.
pub fn Relaxation.shares(self) -> List<Share> {
  var shares = List<Share>()
  for at, column in @basis {
    if column is :option(job) and @amounts[at] > 1e-3 {
      shares.push(Share { job, amount: @amounts[at] })
    }
  }

  shares.sorted_by(share => -share.amount)
}

// Rules out every option that clashes with one of these jobs, and solves what's left.
pub fn Relaxation.commit_to(edit self, jobs: [Job]) {
  @options.retain(option => leaves_room_for(jobs, option))
  @next_option = 0
  for edit column in @basis {
    if column is :option(option) and not leaves_room_for(jobs, option) { column = :dropped }
  }

  @reprice()
  @optimize()
}

fn leaves_room_for(jobs: [Job], option: Job) -> Bool {
  jobs.all(job => job == option or not clash(job, option))
}

fn Relaxation.optimize(edit self) {
  for _ in 0..most_pivots_per_row * @prices.size {
    column = @promising_column() else return
    @pivot(column)
  }
}

// Returns a column that's worth more than it costs, or none if the solution is the best.
fn Relaxation.promising_column(edit self) -> Column? {
  var best: Column? = none, best_gain = tolerance
  for row, price in @prices {
    if -price > best_gain {
      best = :spare(row)
      best_gain = -price
    }
  }

  for looked_at in 0..@options.size {
    if looked_at >= columns_per_look and best is not none { break }
    job = @options[@next_option]
    @next_option = if @next_option + 1 == @options.size { 0 } else { @next_option + 1 }
    gain = 1.0 - @weigh(@prices, job)
    if gain > best_gain {
      best = :option(job)
      best_gain = gain
    }
  }

  best
}

// Brings a column into the basis, in place of the first one that it drives down to nothing.
fn Relaxation.pivot(edit self, entering: Column) {
  rates = @inverse.map(row => @dot(row, entering))
  var leaving: Size? = none, step = F64.infinity()
  for at, rate in rates {
    if rate > 1e-7 and @amounts[at] / rate < step {
      leaving = at
      step = @amounts[at] / rate
    }
  }

  out = leaving else return
  gain = worth(entering) - @dot(@prices, entering)
  pivot_row = @inverse[out].map(entry => entry / rates[out])
  for at, rate in rates {
    if at == out or rate.abs() < tolerance { continue }
    add_scaled(edit @inverse[at], -rate, pivot_row)
    @amounts[at] -= rate * step
  }

  add_scaled(edit @prices, gain, pivot_row)
  @inverse[out] = pivot_row
  @amounts[out] = step
  @basis[out] = entering
}

// Sets the prices so that each column of the basis costs just what it's worth.
fn Relaxation.reprice(edit self) {
  @prices = List.filled(@basis.size, 0.0)
  for at, column in @basis { add_scaled(edit @prices, worth(column), @inverse[at]) }
}

fn worth(column: Column) -> F64 {
  match column {
    :option(_) => 1.0
    :spare(_) | :dropped => 0.0
  }
}

fn Relaxation.dot(self, weights: [F64], column: Column) -> F64 {
  match column {
    :option(job) => @weigh(weights, job)
    :spare(row) => weights[row]
    :dropped => panic("a dropped option never comes back")
  }
}

// Adds up the weights of the rows that a job takes from.
fn Relaxation.weigh(self, weights: [F64], job: Job) -> F64 {
  [ticket, left, right] = items_of(job)
  weights[ticket] + weights[left] + weights[right]
}

fn add_scaled(edit sums: [F64], factor: F64, terms: [F64]) {
  require sums.size == terms.size

  for at, term in terms { sums[at] += factor * term }
}
