// The search's view of a shop. Each option takes three items, which are a ticket and two soles. A
// substitute also takes one of a fourth, the allowance, whose supply limits how many there may be.
// A plan is a choice of options that takes no more of an item than there is.
import ./shop { Job }

// ## The numbering of items

// After the allowance, tickets and lines of stock take turns, so that one list can describe them
// all. Only this section does arithmetic on an item.
pub type Item = Int where it >= 0

pub const allowance: Item = 0

pub fn ticket_item(ticket: Size) -> Item { 2 * ticket + 1 }
pub fn line_item(line: Size) -> Item { 2 * line + 2 }

// The position of the ticket or the line that an item stands for, unless it's the allowance.
pub spec fn position_of(item: Item) -> Int { (item - 1) / 2 }

// How many items there are with this many tickets and as many lines, and the other way around.
pub fn items_for_lines(lines: Int) -> Int { 2 * lines + 1 }
pub fn lines_for_items(items: Size) -> Size { items / 2 }

// True if a list of this size has a place for each of the job's items.
pub spec fn has_places(job: Job, count: Int) -> Bool {
  ticket_item(job.ticket) < count and line_item(job.left) < count and line_item(job.right) < count
}

// Returns the size of a list that has a place for each item of the options.
pub fn item_count(options: [Job]) -> Int {
  claim result > allowance and every job in options { has_places(job, result) }

  var lines = 0
  for job in options {
    lines = max(lines, max(job.ticket, max(job.left, job.right)) + 1)
  }

  items_for_lines(lines)
}

// ## What a job takes

// Visits each item that the job takes, and twice if both of its soles come from one line. Code that
// charges a job for what it takes should go through this, and needn't know about the allowance.
pub fn for_each_item(job: Job, visit: fn(Item)) {
  for item in ticket_and_soles(job) { visit(item) }
  if job.is_substitute { visit(allowance) }
}

// This and `takes` are for clashes, splits and groups, which are never about the allowance.
pub fn ticket_and_soles(job: Job) -> [Item; 3] {
  [ticket_item(job.ticket), line_item(job.left), line_item(job.right)]
}

pub fn takes(job: Job, item: Item) -> Bool {
  item == ticket_item(job.ticket) or item == line_item(job.left) or item == line_item(job.right)
}

// A list of supplies says how many there are of each item. There's none of one past its end.
pub fn supply_of(supplies: [Size], item: Item) -> Size { supplies.get(item) else 0 }

// This is 2 if both of the job's soles are that item.
pub fn need(job: Job, item: Item) -> Int {
  Int(item == ticket_item(job.ticket))
    + Int(item == line_item(job.left))
    + Int(item == line_item(job.right))
    + Int(item == allowance and job.is_substitute)
}

// The search asks this of every option at every step, so it's written out for speed. Going through
// `for_each_item` added up to 5% to the work of a whole run.
pub fn has_room(supplies: [Size], job: Job) -> Bool {
  claim result == every item: Item { need(job, item) <= supply_of(supplies, item) }

  [ticket, left, right] = ticket_and_soles(job)
  supply_of(supplies, ticket) > 0
    and supply_of(supplies, left) > 0
    and supply_of(supplies, right) > Int(left == right)
    and supply_of(supplies, allowance) >= Int(job.is_substitute)
}

pub fn use_up(edit supplies: [Size], job: Job) {
  proved require has_room(supplies, job)
  claim supplies.size == old supplies.size
  claim supplies.sum() == old supplies.sum() - 3 - Int(job.is_substitute)
  claim every item: Item {
    supply_of(supplies, item) == supply_of(old supplies, item) - need(job, item)
  }

  for_each_item(job, item => { supplies[item] -= 1 })
}

// Adds up the weights of the items that the job takes. This is the relaxation's innermost loop, so
// it's written out too. Going through `for_each_item` added about 1% to a hard shop's work.
pub fn weigh_items(weights: [F64], job: Job) -> F64 {
  [ticket, left, right] = ticket_and_soles(job)
  total = weights[ticket] + weights[left] + weights[right]
  if job.is_substitute { total + weights[allowance] } else { total }
}

// True if no two jobs can both take the item.
pub fn is_single(supplies: [Size], item: Item) -> Bool { supply_of(supplies, item) <= 1 }

pub fn takes_only_singles(supplies: [Size], job: Job) -> Bool {
  not job.is_substitute and ticket_and_soles(job).all(item => is_single(supplies, item))
}

// ## Plans

pub spec fn demand(jobs: [Job], item: Item) -> Int { jobs.sum(job => need(job, item)) }

pub spec fn is_within(supplies: [Size], jobs: [Job]) -> Bool {
  every item: Item { demand(jobs, item) <= supply_of(supplies, item) }
}

pub spec fn is_plan_from(supplies: [Size], options: [Job], jobs: [Job]) -> Bool {
  is_within(supplies, jobs) and every job in jobs { options.has(job) }
}

// True if no plan from the options has more jobs than `count`.
pub spec fn allows_at_most(supplies: [Size], options: [Job], count: Int) -> Bool {
  every jobs: List<Job> {
    if is_plan_from(supplies, options, jobs) { jobs.size <= count }
  }
}

pub fn clash(supplies: [Size], a: Job, b: Job) -> Bool {
  ticket_and_soles(a).any(item => takes(b, item) and is_single(supplies, item))
}

// False if the option can't be in a plan that has this job.
fn leaves_room(supplies: [Size], job: Job, option: Job) -> Bool {
  job == option or not clash(supplies, job, option)
}

// Makes a plan by taking each wanted job that's an option, if those taken before it leave room.
pub fn first_fit(supplies: [Size], options: [Job], wanted: [Job]) -> List<Job> {
  claim is_plan_from(supplies, options, result)
  claim every job in wanted {
    if options.has(job) { result.has(job) or not is_within(supplies, result + [job]) }
  }

  var jobs = List<Job>(), unused = copy supplies
  for at, job in wanted {
    invariant every item: Item {
      demand(jobs, item) + supply_of(unused, item) == supply_of(supplies, item)
    }

    invariant every seen in wanted[..at] {
      if options.has(seen) { jobs.has(seen) or not has_room(unused, seen) }
    }

    if has_room(unused, job) and options.has(job) {
      use_up(edit unused, job)
      jobs.push(job)
    }
  }

  jobs
}

// ## Dividing the options

// Divides a search in two. The options that take the item are early if they come before the pivot,
// and late if they don't. A plan takes a single item at most once, so it can do without one kind.
pub data Split { item: Item, pivot: Job }

pub fn Split.is_early(self, job: Job) -> Bool { takes(job, @item) and rank(job) < rank(@pivot) }
pub fn Split.is_late(self, job: Job) -> Bool { takes(job, @item) and rank(job) >= rank(@pivot) }

// Returns the options without the late ones, and the options without the early ones.
pub fn Split.apply(self, options: [Job]) -> (List<Job>, List<Job>) {
  claim every supplies: List<Size> {
    if is_single(supplies, @item) { divides(supplies, options, result.0, result.1) }
  }

  (options.filter(job => not @is_late(job)), options.filter(job => not @is_early(job)))
}

// True if the halves add no option, and every plan can be made from one of them.
spec fn divides(supplies: [Size], options: [Job], first: [Job], second: [Job]) -> Bool {
  (every job in first { options.has(job) })
    and (every job in second { options.has(job) })
    and every jobs: List<Job> {
      if is_plan_from(supplies, options, jobs) {
        is_plan_from(supplies, first, jobs) or is_plan_from(supplies, second, jobs)
      }
    }
}

// Divides the options into two smaller lists, or returns none if no two of them clash. If the
// suggested split won't do that, the halves are the plans with a contested job and those without.
pub fn divide(supplies: [Size], options: [Job], suggested: Split?) -> (List<Job>, List<Job>)? {
  claim match result {
    some((first, second)) =>
      divides(supplies, options, first, second) and max(first.size, second.size) < options.size
    none => have_no_clash(supplies, options)
  }

  if suggested is some(split) and is_single(supplies, split.item) {
    (early, late) = split.apply(options)
    if max(early.size, late.size) < options.size { return (early, late) }
  }

  contested =
    try options.first_where(job => options.any(other => not leaves_room(supplies, job, other)))

  beside = options.filter(job => leaves_room(supplies, contested, job))
  prove every jobs: List<Job> {
    if is_within(supplies, jobs) and jobs.has(contested) {
      every job in jobs { leaves_room(supplies, contested, job) }
    }
  }

  (beside, options.filter(job => job != contested))
}

spec fn have_no_clash(supplies: [Size], options: [Job]) -> Bool {
  every job in options {
    every other in options { leaves_room(supplies, job, other) }
  }
}

// The order of options, which is the one that a shop lists them in.
pub fn rank(job: Job) -> (Size, Size, Size) {
  (job.ticket, max(job.left, job.right), min(job.left, job.right))
}
