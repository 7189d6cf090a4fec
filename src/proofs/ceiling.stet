part of ceiling

// By induction: take the last job out of the plan, and its three items out of the total.
proof fn plan_is_within_total(amounts: [u32], jobs: [Job]) {
  require shares_nothing(jobs), every job in jobs { job.left != job.right }
  decreases jobs.size
  claim jobs.sum(job => amount_for(amounts, job)) <= amounts.sum()

  if jobs.last() is some(last) {
    others = jobs[..jobs.size - 1]
    [ticket, left, right] = items_of(last)
    rest = cleared(cleared(cleared(amounts, ticket), left), right)
    plan_is_within_total(rest, others)
    prove every job in others { amount_for(rest, job) == amount_for(amounts, job) }
    sum_same(others, job => amount_for(rest, job), job => amount_for(amounts, job))
  }
}

spec fn cleared(amounts: [u32], item: Int) -> [u32] {
  claim result.size == amounts.size
  claim result.sum() == amounts.sum() - (amounts.get(item) else 0)

  if 0 <= item < amounts.size { amounts.with_item_at(item, 0) } else { amounts }
}
