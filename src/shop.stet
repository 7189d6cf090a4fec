// What a shop has on hand, and the rules that a plan has to keep.

// Millimeters. They're exact, so a sole that just fits is never lost to rounding.
pub type Mm = Decimal(3)
pub type Measure = Mm where it > 0, "must be more than 0"
pub type Margin = Mm where it >= 0, "can't be negative"

// A line of the file that has none left isn't part of the shop.
pub type Quantity = Int where it > 0

pub data Outline { length: Measure, width: Measure }

pub data Ticket {
  id: Text,
  left: Outline,
  right: Outline,
  request: Request = Request {},
  is_rush: Bool = false,
}

// What a customer accepts. The materials are best first, and if there are none, any will do.
pub data Request { materials: List<Text> = [], thickness: Thicknesses? = none }
pub data Thicknesses { least: Measure, most: Measure } where least <= most

// One or more identical soles.
pub data StockLine {
  id: Text,
  outline: Outline,
  material: Text,
  thickness: Measure,
  quantity: Quantity = 1,
}

pub data Shop { tickets: List<Ticket>, stock: List<StockLine>, margin: Margin }

// A ticket and the soles for its left and right shoes, as positions in the shop's lists. Both
// soles may come from one line. A substitute's material is on its ticket's list, but not first.
pub data Job { ticket: Size, left: Size, right: Size, is_substitute: Bool = false }

// The margin is needed at the heel and the toe, and on both sides.
pub spec fn has_margin(sole: Outline, shoe: Outline, margin: Margin) -> Bool {
  sole.length.units >= shoe.length.units + 2 * margin.units
    and sole.width.units >= shoe.width.units + 2 * margin.units
}

// True if the job's soles match and fit, and it's rightly marked as a substitute or not. Its ticket
// may not accept them.
pub spec fn is_fitting_pair(shop: Shop, job: Job) -> Bool {
  ticket = shop.tickets.get(job.ticket) else return false
  left = shop.stock.get(job.left) else return false
  right = shop.stock.get(job.right) else return false

  (job.left != job.right or left.quantity >= 2)
    and has_margin(left.outline, ticket.left, shop.margin)
    and has_margin(right.outline, ticket.right, shop.margin)
    and left.material == right.material
    and left.thickness == right.thickness
    and job.is_substitute == is_later_choice(left.material, ticket.request)
}

pub spec fn is_later_choice(material: Text, request: Request) -> Bool {
  request.materials.has(material) and request.materials[0] != material
}

pub spec fn is_as_asked(stocked: StockLine, request: Request) -> Bool {
  (request.materials.size == 0 or any name in request.materials { name == stocked.material })
    and match request.thickness {
      some(range) => range.least.units <= stocked.thickness.units <= range.most.units
      none => true
    }
}

pub spec fn is_valid_job(shop: Shop, job: Job) -> Bool {
  ticket = shop.tickets.get(job.ticket) else return false
  left = shop.stock.get(job.left) else return false
  right = shop.stock.get(job.right) else return false

  is_fitting_pair(shop, job)
    and is_as_asked(left, ticket.request)
    and is_as_asked(right, ticket.request)
}

pub spec fn share_a_line(a: Job, b: Job) -> Bool {
  a.left == b.left or a.left == b.right or a.right == b.left or a.right == b.right
}

pub spec fn serves_none_twice(jobs: [Job]) -> Bool { jobs.all_distinct(job => job.ticket) }

// How many soles the jobs take from a line, for left shoes and right ones together.
pub spec fn promised(jobs: [Job], line: Int) -> Int {
  jobs.count(job => job.left == line) + jobs.count(job => job.right == line)
}

pub spec fn substitutes(jobs: [Job]) -> Int { jobs.count(job => job.is_substitute) }

pub spec fn is_rush_job(shop: Shop, job: Job) -> Bool {
  ticket = shop.tickets.get(job.ticket) else return false
  ticket.is_rush
}

pub spec fn rush_jobs(shop: Shop, jobs: [Job]) -> Int { jobs.count(job => is_rush_job(shop, job)) }

pub spec fn is_valid_plan(shop: Shop, jobs: [Job]) -> Bool {
  serves_none_twice(jobs)
    and (every job in jobs { is_valid_job(shop, job) })
    and every line, stocked in shop.stock { promised(jobs, line) <= stocked.quantity }
}

pub spec fn leaves_soles_for(shop: Shop, jobs: [Job], wanted: Job) -> Bool {
  left = shop.stock.get(wanted.left) else return false
  right = shop.stock.get(wanted.right) else return false
  promised(jobs + [wanted], wanted.left) <= left.quantity
    and promised(jobs + [wanted], wanted.right) <= right.quantity
}

// This only subtracts, so that no measurement is too large for it.
fn spans(sole: Measure, shoe: Measure, margin: Margin) -> Bool {
  sole >= shoe and sole - shoe - margin >= margin
}

pub fn Shop.fits(self, stocked: StockLine, shoe: Outline) -> Bool {
  claim result == has_margin(stocked.outline, shoe, @margin)
  claim never panics

  spans(stocked.outline.length, shoe.length, @margin)
    and spans(stocked.outline.width, shoe.width, @margin)
}

pub fn StockLine.matches(self, other: StockLine) -> Bool {
  @thickness == other.thickness and @material == other.material
}

pub fn Request.asks_for_something(self) -> Bool { self != Request {} }

fn Request.accepts(self, stocked: StockLine) -> Bool {
  claim result == is_as_asked(stocked, self)

  if @thickness is some(range) and not (range.least <= stocked.thickness <= range.most) {
    return false
  }

  @materials.is_empty() or @materials.has(stocked.material)
}

// This is 0 for the first choice, and for any material if the ticket has no list.
pub fn Request.place_of(self, material: Text) -> Size { @materials.find(material) else 0 }

// A pair's soles match, so the left one stands for both.
pub fn Shop.is_accepted(self, pair: Job) -> Bool {
  @tickets[pair.ticket].request.accepts(@stock[pair.left])
}

// True if the jobs leave enough of both of the wanted job's soles.
pub fn Shop.has_soles_for(self, jobs: [Job], wanted: Job) -> Bool {
  require wanted.left < @stock.size, wanted.right < @stock.size
  claim result == leaves_soles_for(self, jobs, wanted)

  needed = if wanted.left == wanted.right { 2 } else { 1 }
  [wanted.left, wanted.right].all(line => {
    jobs.sum(job => Int(job.left == line) + Int(job.right == line))
      <= @stock[line].quantity - needed
  })
}

// True if the options have this job, whichever way around its two soles go.
pub spec fn lists_pair(options: [Job], job: Job) -> Bool {
  options.has(job) or options.has(Job { ..job, left: job.right, right: job.left })
}

// Fills in whether the job is a substitute.
fn Shop.marked(self, job: Job) -> Job {
  require job.ticket < @tickets.size, job.left < @stock.size
  claim never panics

  Job { ..job, is_substitute: @tickets[job.ticket].request.place_of(@stock[job.left].material) > 0 }
}

// True if the job's two soles match and fit. Its ticket may still refuse them.
fn Shop.pair_fits(self, job: Job) -> Bool {
  require job.ticket < @tickets.size, job.left < @stock.size, job.right < @stock.size
  claim result == is_fitting_pair(self, @marked(job))

  (job.left != job.right or @stock[job.left].quantity >= 2)
    and @fits(@stock[job.left], @tickets[job.ticket].left)
    and @fits(@stock[job.right], @tickets[job.ticket].right)
    and @stock[job.left].matches(@stock[job.right])
}

// Returns a job for each pair of soles that fits a ticket, and that it accepts.
pub fn Shop.options_for(self, ticket: Size) -> List<Job> {
  require ticket < @tickets.size
  claim every job in result { job.ticket == ticket and is_valid_job(self, job) }
  claim every job: Job {
    if job.ticket == ticket and is_valid_job(self, job) { lists_pair(result, job) }
  }

  var options = @fitting_pairs(ticket)
  options.retain(pair => @is_accepted(pair))
  options
}

// A pair that works either way around is listed once.
pub fn Shop.fitting_pairs(self, ticket: Size) -> List<Job> {
  require ticket < @tickets.size
  claim every job in result { job.ticket == ticket and is_fitting_pair(self, job) }
  claim every job: Job {
    if job.ticket == ticket and is_fitting_pair(self, job) { lists_pair(result, job) }
  }

  var options = List<Job>()
  for second in 0..@stock.size {
    for first in 0..second + 1 {
      invariant every job: Job {
        is_done = max(job.left, job.right) < second
          or (max(job.left, job.right) == second and min(job.left, job.right) < first)
        if job.ticket == ticket and is_fitting_pair(self, job) and is_done {
          lists_pair(options, job)
        }
      }

      straight = Job { ticket, left: first, right: second }
      crossed = Job { ticket, left: second, right: first }
      if @pair_fits(straight) {
        options.push(@marked(straight))
      } else if @pair_fits(crossed) {
        options.push(@marked(crossed))
      }
    }
  }

  options
}
