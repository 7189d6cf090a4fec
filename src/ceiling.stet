// Shows that no plan can have more than a certain number of jobs.
//
// Put any price on each item. A plan takes no item twice, so it can't cost more than all the items
// together, and each of its jobs costs at least as much as the cheapest option. Dividing the one by
// the other gives a ceiling. Well-chosen prices give a low one, and no prices give a false one.
part proofs/ceiling

import ./packing { allows_at_most, is_plan_from, items_of }
import ./shop { Job, shares_nothing }

// An item past the end of the list is free.
pub data Prices { items: List<u32> }

fn amount_at(amounts: [u32], item: Int) -> Int { Int(amounts.get(item) else 0) }

fn amount_for(amounts: [u32], job: Job) -> Int {
  [ticket, left, right] = items_of(job)
  amount_at(amounts, ticket) + amount_at(amounts, left) + amount_at(amounts, right)
}

// Returns none if some option is free, since the prices then show nothing.
pub fn Prices.ceiling(self, options: [Job]) -> Int? {
  claim if result is some(count) { allows_at_most(options, count) }

  cheapest = options.map(job => amount_for(@items, job)).min() else return 0
  if cheapest == 0 { return none }

  total = @items.sum(price => Int(price))
  prove every jobs: List<Job> {
    if is_plan_from(options, jobs) { jobs.size <= total / cheapest }
  } by {
    plan_is_within_total(@items, jobs)
    sum_bounds(jobs, job => amount_for(@items, job), cheapest, 1 << 34)
  }

  total / cheapest
}
