// Finds a largest plan with the fewest substitutes, by branch and bound.
//
// The advice says which plan to try, which prices may show that it's the best, and where to split
// the options if they don't. Nothing here trusts it: poor advice costs time, and never a job.
part proofs/search

import ./advice { Advice }
import ./ceiling { Group }
import ./packing {
  Item, allowance, allows_at_most, demand, divide, first_fit, has_room, is_plan_from, is_within,
  need, supply_of, use_up,
}
import ./shop { Job, substitutes }

// Finds how many jobs can be done, and then bisects for the least allowance that still does them.
pub fn best_plan(
  supplies: [Size],
  options: [Job],
  advise: fn([Size], [Job], Int, [Group]) -> Advice,
) -> List<Job> {
  claim is_largest(supplies, options, result)
  claim needs_substitutes(supplies, options, result.size, substitutes(result))

  var best = largest_plan(supplies, options, advise), needed = 0
  while needed < count_substitutes(best) {
    invariant needed >= 0 and is_largest(supplies, options, best)
    invariant needs_substitutes(supplies, options, best.size, needed)
    decreases max(substitutes(best) - needed, 0)

    proof demand_for_allowance(best)
    allowed = (needed + count_substitutes(best)) / 2
    var limited = copy supplies
    limited[allowance] = allowed
    match larger_plan(limited, options, best.size - 1, [], advise) {
      some(jobs) => best = jobs
      none => {
        // No plan of this size does with so few substitutes.
        proof over_limit(supplies, limited, allowed, options, best.size)
        needed = allowed + 1
      }
    }
  }

  best
}

pub fn count_substitutes(jobs: [Job]) -> Int {
  claim result == substitutes(jobs)

  jobs.count(job => job.is_substitute)
}

fn largest_plan(
  supplies: [Size],
  options: [Job],
  advise: fn([Size], [Job], Int, [Group]) -> Advice,
) -> List<Job> {
  claim is_largest(supplies, options, result)

  larger_plan(supplies, options, 0, [], advise) else []
}

// Returns a largest plan, or none if no plan has more jobs than `to_beat`.
pub fn larger_plan(
  supplies: [Size],
  options: [Job],
  to_beat: Int,
  known: [Group],
  advise: fn([Size], [Job], Int, [Group]) -> Advice,
) -> List<Job>? {
  decreases options.size + supplies.sum()
  claim match result {
    some(jobs) => jobs.size > to_beat and is_largest(supplies, options, jobs)
    none => allows_at_most(supplies, options, to_beat)
  }

  tips = advise(supplies, options, to_beat, known)
  tried = first_fit(supplies, options, tips.wanted)
  var best = if tried.size > to_beat { some(tried) } else { none }
  most = best?.size else to_beat
  if tips.prices.ceiling(supplies, options) is some(ceiling) and ceiling <= most { return best }

  if tips.doubtful is none and divide(supplies, options, tips.split) is some((early, late)) {
    if larger_plan(supplies, early, most, tips.groups, advise) is some(jobs) { best = jobs }
    return larger_plan(supplies, late, best?.size else to_beat, tips.groups, advise) else best
  }

  // Jobs that don't clash can still want too many of a sole, so try with one of them and without.
  job = options.first_where(option => tips.doubtful == option) else options.first() else return best
  if has_room(supplies, job) {
    var unused = copy supplies
    use_up(edit unused, job)
    beside = options.filter(option => has_room(unused, option))
    if larger_plan(unused, beside, most - 1, tips.groups, advise) is some(jobs) {
      proof put_back(supplies, unused, jobs, job)
      best = jobs + [job]
    }

    proof with_job(supplies, unused, options, beside, job, best?.size else to_beat)
  }

  others = options.filter(option => option != job)
  best = larger_plan(supplies, others, best?.size else to_beat, tips.groups, advise) else best
  proof either_way(supplies, options, others, job, best?.size else to_beat)
  best
}

spec fn is_largest(supplies: [Size], options: [Job], jobs: [Job]) -> Bool {
  is_plan_from(supplies, options, jobs) and allows_at_most(supplies, options, jobs.size)
}

// True if every plan with this many jobs has at least `count` substitutes.
pub spec fn needs_substitutes(supplies: [Size], options: [Job], size: Int, count: Int) -> Bool {
  every jobs: List<Job> {
    if is_plan_from(supplies, options, jobs) and jobs.size == size { substitutes(jobs) >= count }
  }
}
