// Plans a shop's work.
part proofs/plan

import ./advice
import ./leftover { Leftover }
import ./packing {
  Item, allowance, allows_at_most, demand, is_plan_from, is_within, items_for_lines, line_item,
  need, position_of, supply_of, ticket_item,
}
import ./rush
import ./search
import ./shop {
  Job, Shop, is_rush_job, is_valid_job, is_valid_plan, leaves_soles_for, lists_pair, promised,
  rush_jobs, serves_none_twice, substitutes,
}
import ./thrift

pub data Plan { jobs: List<Job>, leftovers: List<Leftover> }

pub fn make(shop: Shop) -> Plan {
  claim is_valid_plan(shop, result.jobs)
  claim is_unbeaten(shop, result.jobs)
  claim thrift.is_thrifty(shop, result.jobs)

  // No customer is forgotten, or told two things.
  claim every ticket in 0..shop.tickets.size {
    result.leftovers.count(left_over => left_over.ticket == ticket)
      == if result.jobs.any(job => job.ticket == ticket) { 0 } else { 1 }
  }

  claim every left_over in result.leftovers { leftover.is_true(shop, result.jobs, left_over) }
  claim every left_over in result.leftovers {
    leftover.has_true_offers(shop, result.jobs, left_over)
  }

  // Every shop gets a plan, unless memory or the stack runs out.
  claim terminates
  claim never panics except ["deep recursion"]

  jobs = best_jobs(shop)
  var leftovers = List<Leftover>()
  for ticket in 0..shop.tickets.size {
    invariant every other in 0..shop.tickets.size {
      leftovers.count(left_over => left_over.ticket == other)
        == if other >= ticket or jobs.any(job => job.ticket == other) { 0 } else { 1 }
    }

    if jobs.any(job => job.ticket == ticket) { continue }
    proof no_pair_is_spare(shop, jobs, ticket)
    leftovers.push(leftover.explain(shop, jobs, ticket))
  }

  Plan { jobs, leftovers }
}

pub spec fn is_unbeaten(shop: Shop, jobs: [Job]) -> Bool {
  every other: List<Job> {
    if is_valid_plan(shop, other) { not beats(shop, other, jobs) }
  }
}

// More jobs come first, then fewer substitutes, and then more rush tickets.
spec fn beats(shop: Shop, a: [Job], b: [Job]) -> Bool {
  if a.size != b.size { return a.size > b.size }
  if substitutes(a) != substitutes(b) { return substitutes(a) < substitutes(b) }
  rush_jobs(shop, a) > rush_jobs(shop, b)
}

// This isn't a further rule, since it follows from `is_unbeaten`. It guards the wording of `beats`:
// if an edit left rush out of that, `make` would still be proved, and only this would fail. It says
// that one ordinary job only keeps a rush ticket waiting if the swap would add a substitute.
pub proof fn unbeaten_puts_rush_first(shop: Shop, jobs: List<Job>, at: Size, wanted: Job) {
  require is_valid_plan(shop, jobs), is_unbeaten(shop, jobs)
  require at < jobs.size, not is_rush_job(shop, jobs[at])
  require is_rush_job(shop, wanted), every job in jobs { job.ticket != wanted.ticket }
  require is_valid_job(shop, wanted), leaves_soles_for(shop, jobs.without(at), wanted)
  claim wanted.is_substitute and not jobs[at].is_substitute

  // The swap is a valid plan with as many jobs and one more rush ticket, and yet it's no better.
  thrift.trade_is_valid(shop, jobs, at, wanted)
  prove not beats(shop, jobs.with_item_at(at, wanted), jobs)
}

fn best_jobs(shop: Shop) -> List<Job> {
  claim is_valid_plan(shop, result)
  claim is_unbeaten(shop, result)
  claim thrift.is_thrifty(shop, result)

  options = all_options(shop)
  supplies = all_supplies(shop)
  largest = search.best_plan(supplies, options, advice.study)
  var jobs = rush.serve_first(shop, supplies, options, largest)
  prove every other: List<Job> {
    if is_valid_plan(shop, other) { not beats(shop, other, jobs) }
  } by {
    valid_is_within(shop, supplies, other)
    either_way_around(shop, supplies, options, other, jobs)
  }

  proof within_is_valid(shop, supplies, jobs)

  thrift.trade_down(shop, edit jobs)
  jobs
}

// No plan can use more than two soles for each ticket, so the search isn't told of any beyond that.
// A larger quantity then makes no difference to it. Any job may be a substitute.
fn all_supplies(shop: Shop) -> List<Size> {
  claim are_supplies_of(shop, result)

  // Items that stand for no ticket or line get 1 too. No job takes them.
  var supplies = List.filled(items_for_lines(max(shop.tickets.size, shop.stock.size)), Size(1))
  supplies[allowance] = shop.tickets.size
  for line, stocked in shop.stock {
    supplies[line_item(line)] = min(stocked.quantity, 2 * shop.tickets.size)
  }

  supplies
}

fn all_options(shop: Shop) -> List<Job> {
  claim every job in result { is_valid_job(shop, job) }
  claim every job: Job {
    if is_valid_job(shop, job) { lists_pair(result, job) }
  }

  var options = List<Job>()
  for ticket in 0..shop.tickets.size { options.append(shop.options_for(ticket)) }

  options
}
