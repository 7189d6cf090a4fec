part of search

spec fn is_left_after(supplies: [Size], job: Job, unused: [Size]) -> Bool {
  every item: Item {
    supply_of(unused, item) == supply_of(supplies, item) - need(job, item)
  }
}

// True if no plan that has this job has more jobs than `count`.
spec fn allows_at_most_with(supplies: [Size], options: [Job], job: Job, count: Int) -> Bool {
  every jobs: List<Job> {
    if is_plan_from(supplies, options, jobs) and jobs.has(job) { jobs.size <= count }
  }
}

proof fn put_back(supplies: [Size], unused: [Size], jobs: [Job], job: Job) {
  require is_left_after(supplies, job, unused), is_within(unused, jobs)
  claim is_within(supplies, jobs + [job])
}

// Without the job, the rest of such a plan is a plan from what the job leaves.
proof fn with_job(
  supplies: [Size],
  unused: [Size],
  options: [Job],
  beside: [Job],
  job: Job,
  count: Int,
) {
  require is_left_after(supplies, job, unused), allows_at_most(unused, beside, count - 1)
  require every option in options { beside.has(option) or not has_room(unused, option) }
  claim allows_at_most_with(supplies, options, job, count)

  prove every jobs: List<Job> {
    if is_plan_from(supplies, options, jobs) and jobs.has(job) { jobs.size <= count }
  } by {
    if jobs.find(job) is some(at) {
      rest = jobs.without(at)
      prove is_within(unused, rest)
      prove every other in rest { has_room(unused, other) }
    }
  }
}

proof fn either_way(supplies: [Size], options: [Job], others: [Job], job: Job, count: Int) {
  require allows_at_most_with(supplies, options, job, count) or not has_room(supplies, job)
  require allows_at_most(supplies, others, count)
  require every option in options { option == job or others.has(option) }
  claim allows_at_most(supplies, options, count)
}

proof fn demand_for_allowance(jobs: [Job]) { claim demand(jobs, allowance) == substitutes(jobs) }

spec fn is_limited_to(supplies: [Size], limited: [Size], allowed: Int) -> Bool {
  every item: Item {
    supply_of(limited, item) == if item == allowance { allowed } else { supply_of(supplies, item) }
  }
}

// A plan of that size with no more substitutes than were allowed would have been found.
proof fn over_limit(supplies: [Size], limited: [Size], allowed: Int, options: [Job], size: Int) {
  require is_limited_to(supplies, limited, allowed), allows_at_most(limited, options, size - 1)
  claim needs_substitutes(supplies, options, size, allowed + 1)
}
