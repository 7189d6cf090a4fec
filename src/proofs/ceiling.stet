part of ceiling

spec fn exact_cost(prices: Prices, job: Job) -> Int {
  amount_for(prices.items, job) + group_cost(prices.groups, job)
}

spec fn exact_total(prices: Prices) -> Int { prices.items.sum() + group_total(prices.groups) }

spec fn group_cost(groups: [PricedGroup], job: Job) -> Int {
  groups.sum(priced => priced.price_per_pair * (amount_for(priced.group.marks, job) / 2))
}

spec fn group_total(groups: [PricedGroup]) -> Int {
  groups.sum(priced => priced.price_per_pair * (priced.group.marks.sum() / 2))
}

proof fn plan_is_affordable(prices: Prices, jobs: [Job]) {
  require shares_nothing(jobs), every job in jobs { job.left != job.right }
  claim jobs.sum(job => exact_cost(prices, job)) <= exact_total(prices)

  plan_is_within_total(prices.items, jobs)
  groups_are_affordable(prices.groups, jobs)
}

proof fn groups_are_affordable(groups: [PricedGroup], jobs: [Job]) {
  require shares_nothing(jobs), every job in jobs { job.left != job.right }
  decreases groups.size
  claim jobs.sum(job => group_cost(groups, job)) <= group_total(groups)

  if groups.last() is some(last) {
    others = groups[..groups.size - 1]
    marks = last.group.marks
    price = last.price_per_pair
    groups_are_affordable(others, jobs)
    plan_is_within_pairs(marks, jobs)
    sum_scaled(
      jobs,
      price,
      job => amount_for(marks, job) / 2,
      job => price * (amount_for(marks, job) / 2),
    )
    prove every job in jobs {
      group_cost(groups, job) == group_cost(others, job) + price * (amount_for(marks, job) / 2)
    }
  }
}

// This is where rounding down gains something: a plan's count of pairs is a whole number.
proof fn plan_is_within_pairs(marks: [u32], jobs: [Job]) {
  require shares_nothing(jobs), every job in jobs { job.left != job.right }
  claim jobs.sum(job => amount_for(marks, job) / 2) <= marks.sum() / 2

  plan_is_within_total(marks, jobs)
}

// By induction: take the last job out of the plan, and its three items out of the total.
proof fn plan_is_within_total(amounts: [u32], jobs: [Job]) {
  require shares_nothing(jobs), every job in jobs { job.left != job.right }
  decreases jobs.size
  claim jobs.sum(job => amount_for(amounts, job)) <= amounts.sum()

  if jobs.last() is some(last) {
    others = jobs[..jobs.size - 1]
    [ticket, left, right] = items_of(last)
    rest = cleared(cleared(cleared(amounts, ticket), left), right)
    plan_is_within_total(rest, others)
  }
}

spec fn cleared(amounts: [u32], item: Int) -> [u32] {
  claim result.size == amounts.size
  claim result.sum() == amounts.sum() - (amounts.get(item) else 0)

  if 0 <= item < amounts.size { amounts.with_item_at(item, 0) } else { amounts }
}
