// Chooses among plans with as many jobs and substitutes, so as to finish the most rush tickets.
//
// With the number of jobs settled, one more rush ticket is finished for each further ordinary one
// that waits. The search only counts jobs, so waiting is put to it as a job, which any ordinary
// ticket may do with two soles from a made-up line. That line's supply says how many have to wait.
import ./advice
import ./packing { allowance, sole_item, supply_of }
import ./search
import ./shop { Job, Shop }

// Starts from a largest plan, and bisects for the most rush tickets.
pub fn serve_first(shop: Shop, supplies: [Size], options: [Job], jobs: [Job]) -> List<Job> {
  var best = copy jobs, most = min(jobs.size, shop.tickets.count(ticket => ticket.is_rush))
  while count_rush(shop, best) < most {
    goal = (count_rush(shop, best) + most + 1) / 2
    match plan_with_rush(shop, supplies, options, best, goal) {
      some(found) => best = found
      none => most = goal - 1
    }
  }

  best
}

fn count_rush(shop: Shop, jobs: [Job]) -> Int {
  jobs.count(job => shop.tickets[job.ticket].is_rush)
}

// Returns a plan that has as many jobs as `best`, no more substitutes, and at least `goal` rush
// tickets, or none if there isn't one.
fn plan_with_rush(
  shop: Shop,
  supplies: [Size],
  options: [Job],
  best: [Job],
  goal: Int,
) -> List<Job>? {
  line = shop.soles.size
  waits = all_waits(shop)
  waiting = waits.size - (best.size - goal)
  var limited =
    List.filled_by(max(supplies.size, sole_item(line) + 1), item => supply_of(supplies, item))
  limited[allowance] = search.count_substitutes(best)
  limited[sole_item(line)] = 2 * waiting

  found =
    try search.larger_plan(limited, options + waits, best.size + waiting - 1, [], advice.study)
  found.filter(job => job.left != line)
}

// Returns a job on the made-up line for each ordinary ticket.
fn all_waits(shop: Shop) -> List<Job> {
  line = shop.soles.size
  var waits = List<Job>()
  for at, ticket in shop.tickets {
    if not ticket.is_rush { waits.push(Job { ticket: at, left: line, right: line }) }
  }

  waits
}
