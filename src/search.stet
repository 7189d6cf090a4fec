// Finds a largest plan, by branch and bound.
//
// The advice says which plan to try, which prices may show that it's the best, and where to split
// the options if they don't. Nothing here trusts it: poor advice costs time, and never a job.
import ./advice { Advice }
import ./ceiling { Group }
import ./packing { allows_at_most, divide, first_fit, have_no_clash, is_plan_from }
import ./shop { Job, shares_nothing }

pub fn largest_plan(options: [Job], advise: fn([Job], Size, [Group]) -> Advice) -> List<Job> {
  claim shares_nothing(result) and every job in result { options.has(job) }
  claim allows_at_most(options, result.size)

  larger_plan(options, 0, [], advise) else []
}

// Returns a largest plan, or none if no plan has more jobs than `to_beat`.
fn larger_plan(
  options: [Job],
  to_beat: Size,
  known: [Group],
  advise: fn([Job], Size, [Group]) -> Advice,
) -> List<Job>? {
  decreases options.size
  claim match result {
    some(jobs) => jobs.size > to_beat and is_largest(options, jobs)
    none => allows_at_most(options, to_beat)
  }

  tips = advise(options, to_beat, known)
  tried = first_fit(options, tips.wanted)
  var best = if tried.size > to_beat { some(tried) } else { none }
  if tips.prices.ceiling(options) is some(ceiling) and ceiling <= (best?.size else to_beat) {
    return best
  }

  (early, late) = divide(options, tips.split) else {
    jobs = take_all(options)
    return if jobs.size > to_beat { jobs } else { none }
  }

  if larger_plan(early, best?.size else to_beat, tips.groups, advise) is some(jobs) { best = jobs }
  if larger_plan(late, best?.size else to_beat, tips.groups, advise) is some(jobs) { best = jobs }
  best
}

fn take_all(options: [Job]) -> List<Job> {
  proved require have_no_clash(options)
  claim is_largest(options, result)

  jobs = first_fit(options, options)
  prove every other: List<Job> {
    if is_plan_from(options, other) { other.size <= jobs.size }
  } by {
    pigeonhole(other, job => job, jobs)
  }

  jobs
}

spec fn is_largest(options: [Job], jobs: [Job]) -> Bool {
  shares_nothing(jobs)
    and allows_at_most(options, jobs.size)
    and every job in jobs { options.has(job) }
}
