part of plan

// Swapping a job's soles takes the same items, so nothing is lost by listing a pair only once.
proof fn either_way_around(supplies: [Size], options: [Job], jobs: List<Job>, count: Int) {
  require allows_at_most(supplies, options, count),
    packing.is_within(supplies, jobs),
    jobs.size <= 1 << 48
  require every job in jobs { offers(options, job) and job.left != job.right }
  claim jobs.size <= count

  listed = jobs.map(job => if options.has(job) {
    job
  } else {
    Job { ticket: job.ticket, left: job.right, right: job.left }
  })

  prove is_plan_from(supplies, options, listed)
}

// A spare pair for a ticket that's left over would make a larger plan.
proof fn no_pair_is_spare(shop: Shop, jobs: List<Job>, ticket: Size) {
  require is_valid_plan(shop, jobs), is_unbeaten(shop, jobs), ticket < shop.tickets.size <= 1 << 48
  require every job in jobs { job.ticket != ticket }
  claim leftover.take_every_pair(shop, jobs, ticket)

  prove every wanted: Job {
    if wanted.ticket == ticket and is_valid_job(shop, wanted) {
      not leaves_soles_for(shop, jobs, wanted)
    }
  } by {
    larger = jobs + [wanted]
    if leaves_soles_for(shop, jobs, wanted) {
      prove is_valid_plan(shop, larger)  // It has one more job, so `jobs` would be beaten.
      pigeonhole_in_range(larger, job => job.ticket, 0, shop.tickets.size)
    }
  }
}
