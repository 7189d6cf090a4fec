part of plan

// Swapping a job's soles takes the same items, so nothing is lost by listing a pair only once.
proof fn either_way_around(options: [Job], jobs: List<Job>, count: Int) {
  require allows_at_most(options, count), shop.shares_nothing(jobs), jobs.size <= 1 << 48
  require every job in jobs { offers(options, job) and job.left != job.right }
  claim jobs.size <= count

  listed = jobs.map(job => if options.has(job) {
    job
  } else {
    Job { ticket: job.ticket, left: job.right, right: job.left }
  })

  prove is_plan_from(options, listed)
}
