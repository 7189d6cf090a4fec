// Shows that no plan can have more than a certain number of jobs.
//
// Put any price on each item. A plan stays within the supplies, so it can't cost more than they
// all do, and each of its jobs costs at least as much as the cheapest option. Dividing the one by
// the other gives a ceiling. Well-chosen prices give a low one, and no prices give a false one.
//
// Prices on items can't show that five soles make only two pairs, so groups can have prices too.
part proofs/ceiling

import ./packing { allows_at_most, demand, for_each_item, is_plan_from, is_within, need, supply_of }
import ./shop { Job }

// Some tickets and soles, with a mark of 1 for each member and 0 for any other item. A job that
// takes two members uses up one of the group's pairs, and an odd member out is of no use.
pub data Group { marks: List<u32> } where every mark in marks { mark <= 1 }

pub fn Group.pair_count(self, supplies: [Size]) -> i128 {
  claim result == exact_amount(@marks, supplies) / 2

  var members = i128(0)
  for item, mark in @marks { members += Int(mark) * supply_of(supplies, item) }
  members / 2
}

pub fn Group.pairs_used_by(self, job: Job) -> Int { amount_for(@marks, job) / 2 }

pub data PricedGroup { group: Group, price_per_pair: u32 }

// An item past the end of a list has no price, or no mark.
pub data Prices { items: List<u32>, groups: List<PricedGroup> = [] }

fn amount_at(amounts: [u32], item: Int) -> Int { Int(amounts.get(item) else 0) }

fn amount_for(amounts: [u32], job: Job) -> Int {
  var total = 0
  for_each_item(job, item => { total += amount_at(amounts, item) })
  total
}

fn Prices.cost(self, job: Job) -> i128 {
  claim result == exact_cost(self, job)

  amount_for(@items, job)
    + @groups.sum(priced => i128(priced.price_per_pair) * priced.group.pairs_used_by(job))
}

// Returns none if the total is too large for an i128.
fn Prices.total(self, supplies: [Size]) -> i128? {
  claim if result is some(total) { total == exact_total(self, supplies) }

  var total = i128(0)
  for item, price in @items {
    total = try total.checked_add(i128(price) * supply_of(supplies, item))
  }

  for priced in @groups {
    pair_count = priced.group.pair_count(supplies)
    total = try total.checked_add(try pair_count.checked_mul(priced.price_per_pair))
  }

  total
}

// Returns none if the prices show nothing, as when some option is free.
pub fn Prices.ceiling(self, supplies: [Size], options: [Job]) -> Int? {
  claim if result is some(count) { allows_at_most(supplies, options, count) }
  claim never panics

  cheapest = options.map(job => @cost(job)).min() else return 0
  if cheapest <= 0 { return none }

  total = try @total(supplies)
  prove every jobs: List<Job> {
    if is_plan_from(supplies, options, jobs) { jobs.size <= total / cheapest }
  } by {
    plan_is_affordable(self, supplies, jobs)
    prove cheapest * jobs.size <= jobs.sum(job => exact_cost(self, job))
  }

  Int.of(total / cheapest)
}
