// Plans a shop's work.
part proofs/plan

import ./packing { allows_at_most, is_plan_from }
import ./search
import ./shop { Job, Shop, is_valid_job, is_valid_plan, offers }

pub fn best_jobs(shop: Shop) -> List<Job> {
  claim is_valid_plan(shop, result)
  claim every other: List<Job> {
    if is_valid_plan(shop, other) { other.size <= result.size }
  }

  options = all_options(shop)
  jobs = search.largest_plan(options)
  prove every other: List<Job> {
    if is_valid_plan(shop, other) { other.size <= jobs.size }
  } by {
    either_way_around(options, other, jobs.size)
  }

  jobs
}

fn all_options(shop: Shop) -> List<Job> {
  claim every job in result { is_valid_job(shop, job) }
  claim every job: Job {
    if is_valid_job(shop, job) { offers(result, job) }
  }

  var options = List<Job>()
  for ticket in 0..shop.tickets.size {
    invariant every job: Job {
      if job.ticket < ticket and is_valid_job(shop, job) { offers(options, job) }
    }

    options.append(shop.options_for(ticket))
  }

  options
}
