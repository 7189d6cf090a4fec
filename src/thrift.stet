// Breaks ties between plans, so that no customer gets a later choice while an earlier one is on the
// shelf, and a large sole isn't cut down while a smaller one would do.
import ./shop {
  Job, Outline, Shop, is_valid_job, is_valid_plan, leaves_soles_for, lists_pair, promised,
  rush_jobs, substitutes,
}

// True if no job could change to a better pair, while the other jobs keep their soles.
pub spec fn is_thrifty(shop: Shop, jobs: [Job]) -> Bool {
  every at in 0..jobs.size { has_best_pair(shop, jobs, at) }
}

spec fn has_best_pair(shop: Shop, jobs: [Job], at: Int) -> Bool {
  job = jobs.get(at) else return false
  every other: Job {
    is_free = leaves_soles_for(shop, jobs.without(at), other)
    if other.ticket == job.ticket and is_valid_job(shop, other) and is_free {
      not is_better(shop, other, job)
    }
  }
}

// An earlier material on the ticket's list comes first, and then less area.
spec fn is_better(shop: Shop, a: Job, b: Job) -> Bool {
  place(shop, a) < place(shop, b)
    or (place(shop, a) == place(shop, b) and exact_area(shop, a) < exact_area(shop, b))
}

spec fn place(shop: Shop, job: Job) -> Int {
  claim result >= 0

  ticket = shop.tickets.get(job.ticket) else return 0
  stocked = shop.stock.get(job.left) else return 0
  ticket.request.materials.find(stocked.material) else 0
}

spec fn total_place(shop: Shop, jobs: [Job]) -> Int { jobs.sum(job => place(shop, job)) }

spec fn total_area(shop: Shop, jobs: [Job]) -> Int { jobs.sum(job => exact_area(shop, job)) }

spec fn exact_area(shop: Shop, job: Job) -> Int {
  claim result >= 0

  left = shop.stock.get(job.left) else return 0
  right = shop.stock.get(job.right) else return 0
  left.outline.length.units * left.outline.width.units
    + right.outline.length.units * right.outline.width.units
}

// Gives each job the best pair that the other jobs leave for it.
pub fn trade_down(shop: Shop, edit jobs: List<Job>) {
  proved require is_valid_plan(shop, jobs)
  claim is_valid_plan(shop, jobs) and jobs.size == old jobs.size
  claim substitutes(jobs) <= substitutes(old jobs)
  claim rush_jobs(shop, jobs) == rush_jobs(shop, old jobs)
  claim is_thrifty(shop, jobs)
  claim terminates

  // A trade frees soles that an earlier job may want, so each one calls for another pass.
  var is_settled = false
  while not is_settled {
    decreases (total_place(shop, jobs), total_area(shop, jobs) + Int(not is_settled))

    spec place_before = total_place(shop, jobs)
    spec area_before = total_area(shop, jobs)
    is_settled = true
    for at in 0..jobs.size {
      invariant total_place(shop, jobs) <= place_before
      invariant total_place(shop, jobs) < place_before
        or total_area(shop, jobs) + Int(not is_settled) <= area_before
      invariant not is_settled or every done in 0..at { has_best_pair(shop, jobs, done) }

      if best_trade(shop, jobs, at) is some(trade) {
        jobs[at] = trade
        is_settled = false
      }
    }
  }
}

// Returns the best pair that the other jobs leave for this one, unless that's no gain.
fn best_trade(shop: Shop, jobs: [Job], at: Size) -> Job? {
  proved require at < jobs.size, is_valid_plan(shop, jobs)
  claim match result {
    some(trade) => is_valid_plan(shop, jobs.with_item_at(at, trade))
      and trade.ticket == jobs[at].ticket
      and is_better(shop, trade, jobs[at])
      and (jobs[at].is_substitute or not trade.is_substitute)
    none => has_best_pair(shop, jobs, at)
  }

  others = jobs[..at] + jobs[at + 1..]
  prove others == jobs.without(at)
  held = drawbacks(shop, jobs[at])
  trades = shop.options_for(jobs[at].ticket)
    .filter(option => drawbacks(shop, option) < held and shop.has_soles_for(others, option))

  prove every trade in trades { is_valid_plan(shop, jobs.with_item_at(at, trade)) } by {
    trade_is_valid(shop, jobs, at, trade)
  }

  // A pair is listed only one way around, but the other way takes the same soles.
  prove every other: Job {
    turned = Job { ..other, left: other.right, right: other.left }
    leaves_soles_for(shop, others, other) == leaves_soles_for(shop, others, turned)
  }

  prove every other: Job {
    is_free = leaves_soles_for(shop, others, other)
    if other.ticket == jobs[at].ticket and is_valid_job(shop, other) and is_free {
      lists_pair(trades, other) or not is_better(shop, other, jobs[at])
    }
  } by {
    turned = Job { ..other, left: other.right, right: other.left }
    prove place(shop, turned) == place(shop, other)
    prove exact_area(shop, turned) == exact_area(shop, other)
  }

  trades.min_by(trade => drawbacks(shop, trade))
}

// A job may give way to another for the same ticket, or for one that's left over.
pub proof fn trade_is_valid(shop: Shop, jobs: [Job], at: Size, trade: Job) {
  require at < jobs.size, is_valid_plan(shop, jobs), is_valid_job(shop, trade)
  require trade.ticket == jobs[at].ticket or every job in jobs { job.ticket != trade.ticket }
  require leaves_soles_for(shop, jobs.without(at), trade)
  claim is_valid_plan(shop, jobs.with_item_at(at, trade))

  prove every line: Int {
    promised(jobs.with_item_at(at, trade), line) == promised(jobs.without(at) + [trade], line)
  }
}

fn drawbacks(shop: Shop, job: Job) -> (Size, i128) {
  claim result.0 == place(shop, job) and result.1 == exact_area(shop, job)

  (shop.tickets[job.ticket].request.place_of(shop.stock[job.left].material), pair_area(shop, job))
}

fn pair_area(shop: Shop, job: Job) -> i128 {
  claim result == exact_area(shop, job)

  area(shop.stock[job.left].outline) + area(shop.stock[job.right].outline)
}

fn area(outline: Outline) -> i128 { i128(outline.length.units) * outline.width.units }
