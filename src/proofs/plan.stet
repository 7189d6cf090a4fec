part of plan

spec fn are_supplies_of(shop: Shop, supplies: [Size]) -> Bool {
  supply_of(supplies, allowance) == shop.tickets.size
    and (every ticket in 0..shop.tickets.size { supply_of(supplies, ticket_item(ticket)) == 1 })
    and every line, stocked in shop.stock {
      supply_of(supplies, line_item(line)) == min(stocked.quantity, 2 * shop.tickets.size)
    }
}

proof fn demand_for(jobs: [Job], at: Size) {
  claim demand(jobs, ticket_item(at)) == jobs.count(job => job.ticket == at)
  claim demand(jobs, line_item(at)) == promised(jobs, at)
}

// A plan has at most a job for each ticket, so the soles that the search isn't told of are no loss.
proof fn valid_is_within(shop: Shop, supplies: [Size], jobs: [Job]) {
  require are_supplies_of(shop, supplies), is_valid_plan(shop, jobs)
  claim is_within(supplies, jobs) and jobs.size <= shop.tickets.size

  pigeonhole_in_range(jobs, job => job.ticket, 0, shop.tickets.size)
  prove every item: Item { demand(jobs, item) <= supply_of(supplies, item) } by {
    at = position_of(item)
    if item != allowance and at < max(shop.tickets.size, shop.stock.size) { demand_for(jobs, at) }
  }
}

proof fn within_is_valid(shop: Shop, supplies: [Size], jobs: [Job]) {
  require are_supplies_of(shop, supplies), is_within(supplies, jobs)
  require every job in jobs { is_valid_job(shop, job) }
  claim is_valid_plan(shop, jobs)

  prove every job in jobs { jobs.count(other => other.ticket == job.ticket) <= 1 } by {
    demand_for(jobs, job.ticket)
  }
}

// Swapping a job's soles takes the same items, so nothing is lost by listing a pair only once.
proof fn either_way_around(
  shop: Shop,
  supplies: [Size],
  options: [Job],
  jobs: List<Job>,
  best: [Job],
) {
  require allows_at_most(supplies, options, best.size)
  require search.needs_substitutes(supplies, options, best.size, substitutes(best))
  require rush.allows_rush(shop, supplies, options, best, rush_jobs(shop, best))
  require is_within(supplies, jobs), jobs.size <= 1 << 48
  require every job in jobs { lists_pair(options, job) }
  claim not beats(shop, jobs, best)

  listed = jobs.map(job => if options.has(job) {
    job
  } else {
    Job { ..job, left: job.right, right: job.left }
  })

  prove every item: Item { demand(listed, item) == demand(jobs, item) }
  prove rush_jobs(shop, listed) == rush_jobs(shop, jobs)
}

// A spare pair for a ticket that's left over would make a larger plan.
proof fn no_pair_is_spare(shop: Shop, jobs: List<Job>, ticket: Size) {
  require is_valid_plan(shop, jobs), is_unbeaten(shop, jobs), ticket < shop.tickets.size <= 1 << 48
  require every job in jobs { job.ticket != ticket }
  claim leftover.take_every_pair(shop, jobs, ticket)

  prove every wanted: Job {
    if wanted.ticket == ticket and is_valid_job(shop, wanted) {
      not leaves_soles_for(shop, jobs, wanted)
    }
  } by {
    larger = jobs + [wanted]
    if leaves_soles_for(shop, jobs, wanted) {
      prove is_valid_plan(shop, larger)  // It has one more job, so `jobs` would be beaten.
      pigeonhole_in_range(larger, job => job.ticket, 0, shop.tickets.size)
    }
  }
}
