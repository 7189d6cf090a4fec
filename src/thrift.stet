// Breaks ties between plans, so that a large sole isn't cut down while a smaller one would do.
import ./packing { clash }
import ./shop { Job, Outline, Shop, is_valid_plan }

// Gives each job the smallest pair that the other jobs leave for it.
pub fn trade_down(shop: Shop, edit jobs: List<Job>) {
  proved require is_valid_plan(shop, jobs)
  claim is_valid_plan(shop, jobs) and jobs.size == old jobs.size

  // A trade frees soles that an earlier job may want. It also lowers the total area, so this ends.
  var is_settled = false
  while not is_settled {
    is_settled = true
    for at in 0..jobs.size {
      for option in shop.options_for(jobs[at].ticket) {
        if pair_area(shop, option) < pair_area(shop, jobs[at]) and can_replace(jobs, at, option) {
          jobs[at] = option
          is_settled = false
        }
      }
    }
  }
}

fn can_replace(jobs: [Job], at: Size, option: Job) -> Bool {
  claim result == every i, job in jobs { i == at or not clash(job, option) }

  for i, job in jobs {
    if i != at and clash(job, option) { return false }
  }

  true
}

fn pair_area(shop: Shop, job: Job) -> i128 {
  area(shop.soles[job.left].outline) + area(shop.soles[job.right].outline)
}

fn area(outline: Outline) -> i128 { i128(outline.length.units) * outline.width.units }
