part of rush

// True if there's one of each ticket, no option is made up, and the jobs are a largest plan.
pub spec fn is_start(shop: Shop, supplies: [Size], options: [Job], jobs: [Job]) -> Bool {
  has_single_tickets(shop, supplies)
    and (every job in options { is_real(shop, job) })
    and is_plan_from(supplies, options, jobs)
    and allows_at_most(supplies, options, jobs.size)
}

spec fn has_single_tickets(shop: Shop, supplies: [Size]) -> Bool {
  every ticket in 0..shop.tickets.size { supply_of(supplies, ticket_item(ticket)) == 1 }
}

spec fn is_real(shop: Shop, job: Job) -> Bool {
  job.ticket < shop.tickets.size and job.left < shop.stock.size and job.right < shop.stock.size
}

spec fn is_wait(shop: Shop, job: Job) -> Bool {
  job.ticket < shop.tickets.size
    and not is_rush_job(shop, job)
    and job.left == shop.stock.size
    and job.right == shop.stock.size
    and not job.is_substitute
}

spec fn are_choices(shop: Shop, options: [Job], choices: [Job]) -> Bool {
  every job: Job { choices.has(job) == (options.has(job) or is_wait(shop, job)) }
}

spec fn is_limited(
  shop: Shop,
  supplies: [Size],
  limited: [Size],
  allowed: Int,
  waiting: Int,
) -> Bool {
  every item: Item {
    supply_of(limited, item)
      == if item == allowance {
        allowed
      } else if item == line_item(shop.stock.size) {
        2 * waiting
      } else {
        supply_of(supplies, item)
      }
  }
}

spec fn ticket_count(shop: Shop, is_rush: Bool) -> Int {
  shop.tickets.count(ticket => ticket.is_rush == is_rush)
}

spec fn job_count(shop: Shop, jobs: [Job], is_rush: Bool) -> Int {
  if is_rush { rush_jobs(shop, jobs) } else { jobs.size - rush_jobs(shop, jobs) }
}

// By induction: a ticket has at most one job, so there are fewer jobs just when a ticket has none.
proof fn count_below(shop: Shop, jobs: [Job], is_rush: Bool, end: Size) {
  require end <= shop.tickets.size
  require every ticket in 0..end { demand(jobs, ticket_item(ticket)) <= 1 }
  decreases end
  claim jobs.count(job => job.ticket < end and is_rush_job(shop, job) == is_rush)
    <= shop.tickets[..end].count(ticket => ticket.is_rush == is_rush)
  claim jobs.count(job => job.ticket < end and is_rush_job(shop, job) == is_rush)
      == shop.tickets[..end].count(ticket => ticket.is_rush == is_rush)
    or any ticket in 0..end {
      shop.tickets[ticket].is_rush == is_rush and demand(jobs, ticket_item(ticket)) == 0
    }

  if end > 0 {
    last = end - 1
    count_below(shop, jobs, is_rush, last)
    prove demand(jobs, ticket_item(last)) == jobs.count(job => job.ticket == last)
    prove jobs.count(job => job.ticket < end and is_rush_job(shop, job) == is_rush)
      == jobs.count(job => job.ticket < last and is_rush_job(shop, job) == is_rush)
        + if shop.tickets[last].is_rush == is_rush {
          jobs.count(job => job.ticket == last)
        } else {
          0
        }
  }
}

proof fn one_for_each_ticket(shop: Shop, supplies: [Size], jobs: [Job], is_rush: Bool) {
  require has_single_tickets(shop, supplies), is_within(supplies, jobs)
  require every job in jobs { job.ticket < shop.tickets.size }
  claim job_count(shop, jobs, is_rush) <= ticket_count(shop, is_rush)
  claim job_count(shop, jobs, is_rush) == ticket_count(shop, is_rush)
    or any ticket in 0..shop.tickets.size {
      shop.tickets[ticket].is_rush == is_rush and demand(jobs, ticket_item(ticket)) == 0
    }

  count_below(shop, jobs, is_rush, shop.tickets.size)
}

proof fn one_for_each_rush_ticket(shop: Shop, supplies: [Size], options: [Job], jobs: [Job]) {
  require is_start(shop, supplies, options, jobs)
  claim allows_rush(shop, supplies, options, jobs, min(jobs.size, ticket_count(shop, true)))

  prove every other: List<Job> {
    if is_as_good(supplies, options, other, jobs) {
      rush_jobs(shop, other) <= ticket_count(shop, true)
    }
  } by {
    one_for_each_ticket(shop, supplies, other, true)
  }
}

// No plan has more real jobs, so all of the made-up line went to tickets that wait.
proof fn without_waits(
  shop: Shop,
  supplies: [Size],
  options: [Job],
  jobs: [Job],
  limited: [Size],
  choices: [Job],
  waiting: Int,
  found: [Job],
) {
  require is_start(shop, supplies, options, jobs), are_choices(shop, options, choices)
  require is_limited(shop, supplies, limited, substitutes(jobs), waiting)
  require is_plan_from(limited, choices, found), found.size >= jobs.size + waiting
  claim is_as_good(supplies, options, found.filter(job => job.left != shop.stock.size), jobs)
  claim rush_jobs(shop, found.filter(job => job.left != shop.stock.size))
    >= jobs.size + waiting - ticket_count(shop, false)

  real = found.filter(job => job.left != shop.stock.size)
  prove every job in found {
    if job.left == shop.stock.size {
      is_wait(shop, job)
    } else {
      options.has(job) and is_real(shop, job)
    }
  }

  prove demand(found, line_item(shop.stock.size)) == 2 * (found.size - real.size)
  prove demand(real, line_item(shop.stock.size)) == 0
  prove demand(jobs, allowance) == substitutes(jobs)
  prove demand(real, allowance) == substitutes(real)
  prove every item: Item { demand(real, item) <= demand(found, item) }
  prove is_plan_from(supplies, options, real)
  one_for_each_ticket(shop, limited, found, false)
}

// A plan that left this many ordinary tickets over would have been found, with their waits.
proof fn too_few_can_wait(
  shop: Shop,
  supplies: [Size],
  options: [Job],
  jobs: [Job],
  limited: [Size],
  choices: [Job],
  waiting: Size,
) {
  require is_start(shop, supplies, options, jobs), are_choices(shop, options, choices)
  require is_limited(shop, supplies, limited, substitutes(jobs), waiting)
  require allows_at_most(limited, choices, jobs.size + waiting - 1)
  claim allows_rush(
    shop,
    supplies,
    options,
    jobs,
    jobs.size + waiting - ticket_count(shop, false) - 1,
  )

  prove every other: List<Job> {
    if is_as_good(supplies, options, other, jobs) {
      job_count(shop, other, false) + waiting > ticket_count(shop, false)
    }
  } by {
    // It's within the limited supplies too, and leaves all of the made-up line.
    prove demand(other, allowance) == substitutes(other)
    prove demand(other, line_item(shop.stock.size)) == 0  // So there's room for the waits.
    if job_count(shop, other, false) + waiting <= ticket_count(shop, false) {
      add_waits(shop, limited, choices, other, waiting, jobs.size + waiting - 1)
    }
  }
}

// By induction: while an ordinary ticket has no job, its wait makes a larger plan.
proof fn add_waits(
  shop: Shop,
  limited: [Size],
  choices: [Job],
  jobs: List<Job>,
  more: Size,
  most: Int,
) {
  require has_single_tickets(shop, limited), is_plan_from(limited, choices, jobs)
  require every job in jobs { job.ticket < shop.tickets.size }
  require every job: Job {
    if is_wait(shop, job) { choices.has(job) }
  }

  require allows_at_most(limited, choices, most)
  require job_count(shop, jobs, false) + more <= ticket_count(shop, false)
  require demand(jobs, line_item(shop.stock.size)) + 2 * more
    <= supply_of(limited, line_item(shop.stock.size))
  decreases more
  claim jobs.size + more <= most

  if more > 0 {
    one_for_each_ticket(shop, limited, jobs, false)
    one_for_each_ticket(shop, limited, jobs, true)
    prove every ticket in 0..shop.tickets.size {
      if not shop.tickets[ticket].is_rush and demand(jobs, ticket_item(ticket)) == 0 {
        jobs.size + more <= most
      }
    } by {
      wait = Job { ticket, left: shop.stock.size, right: shop.stock.size }
      add_waits(shop, limited, choices, jobs + [wait], more - 1, most)
    }
  }
}
