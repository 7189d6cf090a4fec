part of ceiling

spec fn exact_cost(prices: Prices, job: Job) -> Int {
  amount_for(prices.items, job) + group_cost(prices.groups, job)
}

// What the supplies come to, at these prices or with these marks.
spec fn exact_amount(amounts: [u32], supplies: [Size]) -> Int {
  range_list(0, amounts.size).sum(item => (amounts.get(item) else 0) * (supplies.get(item) else 0))
}

spec fn exact_total(prices: Prices, supplies: [Size]) -> Int {
  exact_amount(prices.items, supplies) + group_total(prices.groups, supplies)
}

spec fn group_cost(groups: [PricedGroup], job: Job) -> Int {
  groups.sum(priced => priced.price_per_pair * (amount_for(priced.group.marks, job) / 2))
}

spec fn group_total(groups: [PricedGroup], supplies: [Size]) -> Int {
  groups.sum(priced => priced.price_per_pair * (exact_amount(priced.group.marks, supplies) / 2))
}

proof fn plan_is_affordable(prices: Prices, supplies: [Size], jobs: [Job]) {
  require is_within(supplies, jobs)
  claim jobs.sum(job => exact_cost(prices, job)) <= exact_total(prices, supplies)

  plan_is_within_total(prices.items, supplies, jobs)
  groups_are_affordable(prices.groups, supplies, jobs)
}

proof fn groups_are_affordable(groups: [PricedGroup], supplies: [Size], jobs: [Job]) {
  require is_within(supplies, jobs)
  decreases groups.size
  claim jobs.sum(job => group_cost(groups, job)) <= group_total(groups, supplies)

  if groups.last() is some(last) {
    others = groups[..groups.size - 1]
    marks = last.group.marks
    price = last.price_per_pair
    groups_are_affordable(others, supplies, jobs)
    plan_is_within_pairs(marks, supplies, jobs)
    sum_scaled(
      jobs,
      price,
      job => amount_for(marks, job) / 2,
      job => price * (amount_for(marks, job) / 2),
    )
    prove every job in jobs {
      group_cost(groups, job) == group_cost(others, job) + price * (amount_for(marks, job) / 2)
    }
  }
}

// This is where rounding down gains something: a plan's count of pairs is a whole number.
proof fn plan_is_within_pairs(marks: [u32], supplies: [Size], jobs: [Job]) {
  require is_within(supplies, jobs)
  claim jobs.sum(job => amount_for(marks, job) / 2) <= exact_amount(marks, supplies) / 2

  plan_is_within_total(marks, supplies, jobs)
}

// By induction: take the last item's amount out of each job, and out of the total.
proof fn plan_is_within_total(amounts: [u32], supplies: [Size], jobs: [Job]) {
  require is_within(supplies, jobs)
  decreases amounts.size
  claim jobs.sum(job => amount_for(amounts, job)) <= exact_amount(amounts, supplies)

  if amounts.last() is some(amount) {
    item = amounts.size - 1
    others = amounts[..item]
    plan_is_within_total(others, supplies, jobs)
    sum_scaled(jobs, amount, job => need(job, item), job => amount * need(job, item))
    prove every job in jobs {
      amount_for(amounts, job) == amount_for(others, job) + amount * need(job, item)
    }

    prove demand(jobs, item) <= supply_of(supplies, item)
    prove jobs.sum(job => amount_for(amounts, job))
      == jobs.sum(job => amount_for(others, job)) + amount * demand(jobs, item)
    prove exact_amount(amounts, supplies)
      == exact_amount(others, supplies) + amount * supply_of(supplies, item)
  }
}
