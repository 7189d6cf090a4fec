// Chooses among plans with as many jobs and substitutes, so as to finish the most rush tickets.
//
// With the number of jobs settled, one more rush ticket is finished for each further ordinary one
// that waits. The search only counts jobs, so waiting is put to it as a job, which any ordinary
// ticket may do with two soles from a made-up line. That line's supply says how many have to wait.
part proofs/rush

import ./advice
import ./packing {
  Item, allowance, allows_at_most, demand, is_plan_from, is_within, line_item, need, supply_of,
  ticket_item,
}
import ./search
import ./shop { Job, Shop, is_rush_job, rush_jobs, substitutes }

// Starts from a largest plan, and bisects for the most rush tickets.
pub fn serve_first(shop: Shop, supplies: [Size], options: [Job], jobs: [Job]) -> List<Job> {
  proved require is_start(shop, supplies, options, jobs)
  claim is_as_good(supplies, options, result, jobs)
  claim allows_rush(shop, supplies, options, jobs, rush_jobs(shop, result))
  claim if shop.tickets.all(ticket => not ticket.is_rush) { result == jobs }

  var best = copy jobs, most = min(jobs.size, shop.tickets.count(ticket => ticket.is_rush))
  proof one_for_each_rush_ticket(shop, supplies, options, jobs)
  while count_rush(shop, best) < most {
    invariant most <= jobs.size and is_as_good(supplies, options, best, jobs)
    invariant allows_rush(shop, supplies, options, jobs, most)
    decreases max(most - rush_jobs(shop, best), 0)

    proof one_for_each_ticket(shop, supplies, best, false)
    goal = (count_rush(shop, best) + most + 1) / 2
    match plan_with_rush(shop, supplies, options, jobs, goal) {
      some(found) => best = found
      none => most = goal - 1
    }
  }

  best
}

// True if `a` is a plan with as many jobs as `b`, and no more substitutes.
pub spec fn is_as_good(supplies: [Size], options: [Job], a: [Job], b: [Job]) -> Bool {
  is_plan_from(supplies, options, a) and a.size == b.size and substitutes(a) <= substitutes(b)
}

// True if no plan that's as good as this one has more rush tickets than `count`.
pub spec fn allows_rush(
  shop: Shop,
  supplies: [Size],
  options: [Job],
  jobs: [Job],
  count: Int,
) -> Bool {
  every other: List<Job> {
    if is_as_good(supplies, options, other, jobs) { rush_jobs(shop, other) <= count }
  }
}

fn count_rush(shop: Shop, jobs: [Job]) -> Int {
  proved require every job in jobs { job.ticket < shop.tickets.size }
  claim result == rush_jobs(shop, jobs)

  jobs.count(job => shop.tickets[job.ticket].is_rush)
}

// Returns a plan that's as good as this one and has at least `goal` rush tickets, if there is one.
fn plan_with_rush(
  shop: Shop,
  supplies: [Size],
  options: [Job],
  jobs: [Job],
  goal: Int,
) -> List<Job>? {
  proved require is_start(shop, supplies, options, jobs)
  proved require 0 <= jobs.size - goal <= ticket_count(shop, false)
  claim match result {
    some(found) => is_as_good(supplies, options, found, jobs) and rush_jobs(shop, found) >= goal
    none => allows_rush(shop, supplies, options, jobs, goal - 1)
  }

  waits = all_waits(shop)
  waiting = waits.size - (jobs.size - goal)
  limited = limit(shop, supplies, search.count_substitutes(jobs), waiting)
  choices = options + waits
  match search.larger_plan(limited, choices, jobs.size + waiting - 1, [], advice.study) {
    some(found) => {
      proof without_waits(shop, supplies, options, jobs, limited, choices, waiting, found)
      found.filter(job => job.left != shop.stock.size)
    }
    none => {
      proof too_few_can_wait(shop, supplies, options, jobs, limited, choices, waiting)
      none
    }
  }
}

// Returns a job on the made-up line for each ordinary ticket.
fn all_waits(shop: Shop) -> List<Job> {
  claim result.size == ticket_count(shop, false)
  claim every job: Job { result.has(job) == is_wait(shop, job) }

  line = shop.stock.size
  var waits = List<Job>()
  for at, ticket in shop.tickets {
    if not ticket.is_rush { waits.push(Job { ticket: at, left: line, right: line }) }
  }

  waits
}

// Returns the supplies with this allowance of substitutes, and with the made-up line.
fn limit(shop: Shop, supplies: [Size], allowed: Size, waiting: Size) -> List<Size> {
  proved require waiting <= shop.tickets.size
  claim is_limited(shop, supplies, result, allowed, waiting)

  made_up = line_item(shop.stock.size)
  var limited = List.filled_by(max(supplies.size, made_up + 1), item => supply_of(supplies, item))
  limited[allowance] = allowed
  limited[made_up] = 2 * waiting
  limited
}
