// Guesses that guide the search, which checks each one before it relies on it.
import ./ceiling { Prices }
import ./packing { Split, item_count, items_of, rank, takes }
import ./relaxation { Relaxation, Share }
import ./shop { Job }

// A share above this is a whole job, apart from rounding.
const nearly_whole = 0.999

// What a job's worth of prices comes to in whole numbers.
const price_scale = 100_000_000.0

pub data Advice {
  wanted: List<Job>,  // The jobs to try, with the most promising first.
  prices: Prices,
  split: Split?,  // This is none if no two options clash.
}

// Doesn't look for a plan if it seems that none has more jobs than `to_beat`.
pub fn study(options: [Job], to_beat: Size) -> Advice {
  relaxed = Relaxation(options)
  Advice {
    wanted: if relaxed.ceiling() > to_beat { round_off(relaxed) } else { [] },
    prices: Prices { items: relaxed.prices.map(whole_price) },
    split: split_shares(relaxed.shares()) else first_clash(options),
  }
}

// Makes whole jobs of the shares, by committing to the largest and solving the rest again.
fn round_off(take relaxed: Relaxation) -> List<Job> {
  var jobs = List<Job>()
  loop {
    open = relaxed.shares().filter(share => not jobs.has(share.job))
    if open.is_empty() { return jobs }
    chosen = open.first_items(max(1, open.count(share => share.amount > nearly_whole)))
      .map(share => share.job)

    relaxed.commit_to(chosen)
    jobs.extend(chosen)
  }
}

// This rounds up, so that no option comes out free.
fn whole_price(price: F64) -> u32 {
  u32((price * price_scale).to_int_clamped(0, u32.max_value() - 1) + 1)
}

// Splits on the item whose second largest share is the largest, so that both halves of the search
// have to give up as much of this solution as they can.
fn split_shares(shares: [Share]) -> Split? {
  for at, share in shares {
    for item in items_of(share.job) {
      if shares[..at].first_where(other => takes(other.job, item)) is some(other) {
        return between(item, share.job, other.job)
      }
    }
  }

  none
}

fn first_clash(options: [Job]) -> Split? {
  var takers = List<Job?>.filled(item_count(options), none)
  for job in options {
    for item in items_of(job) {
      if takers[item] is some(other) { return between(item, job, other) }
      takers[item] = job
    }
  }

  none
}

// Each half of this split loses one of the two jobs, so the search always comes to an end.
fn between(item: packing.Item, a: Job, b: Job) -> Split {
  Split { item, pivot: if rank(a) < rank(b) { b } else { a } }
}
