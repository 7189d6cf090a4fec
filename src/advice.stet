// Guesses that guide the search, which checks each one before it relies on it.
import ./ceiling { Group, PricedGroup, Prices }
import ./kind_split
import ./odd_group
import ./packing { Split, is_single, rank, takes, takes_only_singles, ticket_and_soles }
import ./relaxation { Relaxation, Share }
import ./shop { Job }

// A share above this is a whole job, apart from rounding.
const nearly_whole = 0.999

// What a job's worth of prices comes to in whole numbers.
const price_scale = 100_000_000.0

// Each round is more patient with groups than the last. The first often does, and finds none.
const rounds = 4

// Rounding could make each new group seem to help. Stopping early only makes for poorer advice.
const most_groups_per_item = 200

pub data Advice {
  wanted: List<Job>,  // The jobs to try, with the most promising first.
  prices: Prices,
  groups: List<Group> = [],  // The groups found so far, for the advice on each half to start from.
  split: Split?,             // This is none if no two shares clash.
  doubtful: Job? = none,     // A job to try with and without, where there's no split.
}

// Doesn't look for a plan if it seems that none has more jobs than `to_beat`.
pub fn study(supplies: [Size], options: [Job], to_beat: Int, known: [Group]) -> Advice {
  var relaxed = Relaxation(supplies, options), wanted = List<Job>()
  for round in 0..rounds {
    most = max(to_beat, wanted.size)
    tighten(edit relaxed, known, most, patience: 20 * round)
    if relaxed.ceiling() <= most { break }
    jobs = round_off(copy relaxed, most, patience: round)
    if jobs.size > wanted.size { wanted = jobs }
  }

  // Choosing between kinds takes work, which is wasted if the search is about to end.
  is_settled = relaxed.ceiling() <= max(to_beat, wanted.size)
  by_kind = if is_settled { none } else { kind_split.find(relaxed) }
  split = by_kind else split_shares(supplies, relaxed.shares())
  Advice {
    wanted,
    prices: whole_prices(relaxed),
    groups: relaxed.groups + known.filter(group => not relaxed.groups.has(group)),
    split,
    doubtful: if split is none { part_done(supplies, relaxed.shares()) } else { none },
  }
}

// Adds groups until the ceiling is down to `goal`, or `patience` new ones in a row don't lower it.
// Any known group that's overdrawn goes in first.
fn tighten(edit relaxed: Relaxation, known: [Group], goal: Int, patience: Int) {
  var idle = 0
  for _ in 0..most_groups_per_item * relaxed.item_count {
    if relaxed.ceiling() <= goal { return }
    if odd_group.most_overdrawn(known, relaxed) is some(group) {
      relaxed.add_group(group)
      continue
    }

    if idle >= patience { return }
    group = odd_group.find(relaxed) else return
    before = relaxed.value()
    relaxed.add_group(group)
    idle = if relaxed.value() < before - 1e-3 { 0 } else { idle + 1 }
  }
}

fn whole_prices(relaxed: Relaxation) -> Prices {
  var groups = List<PricedGroup>()
  for at, group in relaxed.groups {
    price_per_pair = whole_price(relaxed.prices[relaxed.item_count + at])
    if price_per_pair > 1 { groups.push(PricedGroup { group, price_per_pair }) }
  }

  Prices { items: relaxed.prices[..relaxed.item_count].map(whole_price), groups }
}

// Makes whole jobs of the shares, by committing to the largest and solving the rest again. Each
// commitment can leave new odd groups, and finding them keeps the next from stranding a sole.
// It gives up, with the jobs so far, once they can't lead to more than `to_beat`.
fn round_off(take relaxed: Relaxation, to_beat: Int, patience: Int) -> List<Job> {
  var jobs = List<Job>()

  // Each pass commits to a job, and there are fewer of those than items.
  for _ in 0..relaxed.item_count {
    open = relaxed.shares().filter(share => not jobs.has(share.job))
    if open.is_empty() or relaxed.ceiling() <= to_beat { break }
    chosen = open.first_items(max(1, open.count(share => share.amount > nearly_whole)))
      .map(share => share.job)

    jobs.extend(chosen)
    relaxed.commit_to(jobs)
    tighten(edit relaxed, [], to_beat, patience)
  }

  jobs
}

// This rounds up, so that no option comes out free.
fn whole_price(price: F64) -> u32 {
  u32((price * price_scale).to_int_clamped(0, u32.max_value() - 1) + 1)
}

// Splits on the single item whose second largest share is the largest, so that both halves of the
// search have to give up as much of this solution as they can.
fn split_shares(supplies: [Size], shares: [Share]) -> Split? {
  for at, share in shares {
    for item in ticket_and_soles(share.job) {
      if not is_single(supplies, item) { continue }
      if shares[..at].first_where(other => takes(other.job, item)) is some(other) {
        return between(item, share.job, other.job)
      }
    }
  }

  none
}

// A job can be held to a part share without a clash, if it competes for a sole that isn't single.
fn part_done(supplies: [Size], shares: [Share]) -> Job? {
  shares.first_where(
    share => share.amount <= nearly_whole and not takes_only_singles(supplies, share.job)
  )?.job
}

// Each half of this split loses one of the two jobs.
fn between(item: packing.Item, a: Job, b: Job) -> Split {
  Split { item, pivot: if rank(a) < rank(b) { b } else { a } }
}
