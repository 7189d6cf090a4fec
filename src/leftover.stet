// Says why a ticket isn't in the plan, and what its customer could have instead.
import ./shop {
  Job, Measure, Outline, Shop, has_margin, is_fitting_pair, is_valid_job, leaves_soles_for,
  lists_pair, serves_none_twice, share_a_line,
}

pub data Leftover { ticket: Size, reason: Reason, could_offer: List<Offer> = [] }
pub data Offer { material: Text, thickness: Measure }

Offer is Ordered

pub type Reason =
  | neither_shoe_fits
  | left_does_not_fit
  | right_does_not_fit
  | no_matching_pair
  | no_accepted_pair
  // There are pairs that would do, but each has a sole that went to one of these jobs.
  | soles_taken(rivals: List<Job>)

pub spec fn is_true(shop: Shop, jobs: [Job], leftover: Leftover) -> Bool {
  ticket = shop.tickets.get(leftover.ticket) else return false
  left_fits = has_sole_for(shop, ticket.left)
  right_fits = has_sole_for(shop, ticket.right)
  match leftover.reason {
    :neither_shoe_fits => not left_fits and not right_fits
    :left_does_not_fit => not left_fits and right_fits
    :right_does_not_fit => left_fits and not right_fits
    :no_matching_pair => left_fits and right_fits and not has_pair_for(shop, leftover.ticket)
    :no_accepted_pair =>
      has_pair_for(shop, leftover.ticket) and not has_accepted_pair_for(shop, leftover.ticket)
    :soles_taken(rivals) => has_accepted_pair_for(shop, leftover.ticket)
      and are_the_rivals(shop, jobs, rivals, leftover.ticket)
      and take_every_pair(shop, rivals, leftover.ticket)
  }
}

// The offers are just those that the shelf can meet, each once, by material and then thickness.
pub spec fn has_true_offers(shop: Shop, jobs: [Job], leftover: Leftover) -> Bool {
  listed = leftover.could_offer
  (every offer: Offer {
    listed.has(offer) == can_meet(shop, jobs, leftover.ticket, offer)
  }) and every at in 1..listed.size { listed[at - 1] < listed[at] }
}

spec fn can_meet(shop: Shop, jobs: [Job], ticket: Size, offer: Offer) -> Bool {
  any pair: Job {
    pair.ticket == ticket
      and is_fitting_pair(shop, pair)
      and leaves_soles_for(shop, jobs, pair)
      and is_as_offered(shop, pair.left, offer)
  }
}

spec fn is_as_offered(shop: Shop, line: Size, offer: Offer) -> Bool {
  stocked = shop.stock.get(line) else return false
  stocked.material == offer.material and stocked.thickness == offer.thickness
}

spec fn has_sole_for(shop: Shop, shoe: Outline) -> Bool {
  any stocked in shop.stock { has_margin(stocked.outline, shoe, shop.margin) }
}

spec fn has_pair_for(shop: Shop, ticket: Size) -> Bool {
  any job: Job { job.ticket == ticket and is_fitting_pair(shop, job) }
}

spec fn has_accepted_pair_for(shop: Shop, ticket: Size) -> Bool {
  any job: Job { job.ticket == ticket and is_valid_job(shop, job) }
}

// The rivals are just the jobs that took a sole from a pair that would do for the ticket. None is
// listed twice, since the report may count them.
spec fn are_the_rivals(shop: Shop, jobs: [Job], rivals: [Job], ticket: Size) -> Bool {
  (every rival in rivals { jobs.has(rival) and takes_some_pair(shop, rival, ticket) })
    and (every job in jobs { rivals.has(job) or not takes_some_pair(shop, job, ticket) })
    and serves_none_twice(rivals)
}

// A line's soles are all alike, so if one of them is in such a pair, each of them is in one.
spec fn takes_some_pair(shop: Shop, job: Job, ticket: Size) -> Bool {
  any wanted: Job {
    wanted.ticket == ticket and is_valid_job(shop, wanted) and share_a_line(job, wanted)
  }
}

pub spec fn take_every_pair(shop: Shop, jobs: [Job], ticket: Size) -> Bool {
  every wanted: Job {
    if wanted.ticket == ticket and is_valid_job(shop, wanted) {
      not leaves_soles_for(shop, jobs, wanted)
    }
  }
}

pub fn explain(shop: Shop, jobs: [Job], ticket: Size) -> Leftover {
  require ticket < shop.tickets.size
  proved require serves_none_twice(jobs), every job in jobs { job.ticket != ticket }
  proved require take_every_pair(shop, jobs, ticket)
  claim result.ticket == ticket and is_true(shop, jobs, result)
  claim has_true_offers(shop, jobs, result)

  left_fits = shop.stock.any(stocked => shop.fits(stocked, shop.tickets[ticket].left))
  right_fits = shop.stock.any(stocked => shop.fits(stocked, shop.tickets[ticket].right))
  pairs = shop.fitting_pairs(ticket)
  options = pairs.filter(pair => shop.is_accepted(pair))
  reason: Reason = match (left_fits, right_fits) {
    (false, false) => :neither_shoe_fits
    (false, true) => :left_does_not_fit
    (true, false) => :right_does_not_fit
    (true, true) if pairs.is_empty() => :no_matching_pair
    (true, true) if options.is_empty() => :no_accepted_pair
    (true, true) => :soles_taken(rivals_for(shop, jobs, ticket, options))
  }

  Leftover { ticket, reason, could_offer: offers_for(shop, jobs, ticket, pairs) }
}

fn rivals_for(shop: Shop, jobs: [Job], ticket: Size, options: [Job]) -> List<Job> {
  proved require serves_none_twice(jobs), take_every_pair(shop, jobs, ticket)
  proved require every job in options { job.ticket == ticket and is_valid_job(shop, job) }
  proved require every job: Job {
    if job.ticket == ticket and is_valid_job(shop, job) { lists_pair(options, job) }
  }

  claim are_the_rivals(shop, jobs, result, ticket) and take_every_pair(shop, result, ticket)

  jobs.filter(job => options.any(option => compete(job, option)))
}

fn offers_for(shop: Shop, jobs: [Job], ticket: Size, pairs: [Job]) -> List<Offer> {
  proved require take_every_pair(shop, jobs, ticket)
  proved require every job in pairs { job.ticket == ticket and is_fitting_pair(shop, job) }
  proved require every job: Job {
    if job.ticket == ticket and is_fitting_pair(shop, job) { lists_pair(pairs, job) }
  }

  claim every offer: Offer { result.has(offer) == can_meet(shop, jobs, ticket, offer) }
  claim every at in 1..result.size { result[at - 1] < result[at] }

  // No pair that the ticket accepts is spare, so those are skipped without counting their soles.
  spare = pairs.filter(pair => not shop.is_accepted(pair) and shop.has_soles_for(jobs, pair))
  prove every pair: Job {
    if pair.ticket == ticket
        and is_fitting_pair(shop, pair)
        and leaves_soles_for(shop, jobs, pair) {
      lists_pair(spare, pair)
    }
  } by {
    prove leaves_soles_for(shop, jobs, Job { ..pair, left: pair.right, right: pair.left })
    prove not is_valid_job(shop, pair)
  }

  var kinds = spare.map(pair => {
    stocked = shop.stock[pair.left]
    Offer { material: stocked.material, thickness: stocked.thickness }
  })

  prove every offer in kinds { can_meet(shop, jobs, ticket, offer) }
  prove every offer: Offer {
    if can_meet(shop, jobs, ticket, offer) { kinds.has(offer) }
  }

  kinds.sort()
  kinds.dedup()
  kinds
}

fn compete(a: Job, b: Job) -> Bool {
  claim result == share_a_line(a, b)

  [a.left, a.right].any(line => line == b.left or line == b.right)
}
