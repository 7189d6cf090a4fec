// Checks a printed plan against the shop, as a careful cobbler would. It calls none of the
// program's functions. Only the choice of jobs is taken from the print, and all else must follow.
import ./drawn { plain }
import ./model { choice, is_allowed_job, leaves_margin, pair_fits }
import ./shop { Job, Outline, Request, Shop, StockLine, Ticket }

type Row = List<Text>

// It goes by the same rules as if each sole had a line of its own.
pub fn check_report(stocked: Shop, printed: Str) {
  shop = model.one_per_line(stocked)
  rows = printed.lines().map(cells_of)
  var jobs = List<Job>(), taken = List<Size>()
  for row in rows {
    if job_in(shop, row, edit taken) is some(job) { jobs.push(job) }
  }

  check_jobs(shop, jobs)
  expect rows == expected_rows(shop, jobs)
}

// Columns are at least two spaces apart.
fn cells_of(line: Str) -> Row {
  line.split_text("  ").filter(cell => not cell.is_blank()).map(cell => "{cell.trim()}")
}

fn job_in(shop: Shop, row: Row, edit taken: List<Size>) -> Job? {
  [id, left, right, _, _] = row else return none
  Job {
    ticket: try shop.tickets.find_where(ticket => first_cell(ticket) == id),
    left: try take_sole(shop, left, edit taken),
    right: try take_sole(shop, right, edit taken),
  }
}

// Finds a sole with the cell's id that's still on the shelf.
fn take_sole(shop: Shop, cell: Str, edit taken: List<Size>) -> Size? {
  for at, sole in shop.stock {
    if sole.id == cell.cut(' ').0 and not taken.has(at) {
      taken.push(at)
      return at
    }
  }

  none
}

fn check_jobs(shop: Shop, jobs: [Job]) {
  rush_count = jobs.count(job => shop.tickets[job.ticket].is_rush)
  expect (jobs.size, jobs.count(job => place(shop, job) > 1), rush_count) == model.best_counts(shop)
  for job in jobs {
    expect is_allowed_job(shop, job.ticket, job.left, job.right)
    expect jobs.count(other => other.ticket == job.ticket or overlap(job, other)) == 1
    for pair in pairs_for(shop, job.ticket) {
      is_free = jobs.all(other => other == job or not overlap(pair, other))
      expect not is_free
        or (place(shop, pair), area(shop, pair)) >= (place(shop, job), area(shop, job))
    }
  }
}

fn place(shop: Shop, job: Job) -> Int {
  choice(shop, job.ticket, job.right) else panic("the ticket accepts it")
}

fn pairs_for(shop: Shop, ticket: Size) -> List<Job> {
  fitting_pairs(shop, ticket).filter(pair => is_allowed_job(shop, ticket, pair.left, pair.right))
}

fn fitting_pairs(shop: Shop, ticket: Size) -> List<Job> {
  var pairs = List<Job>()
  for left in 0..shop.stock.size {
    for right in 0..shop.stock.size {
      if pair_fits(shop, ticket, left, right) { pairs.push(Job { ticket, left, right }) }
    }
  }

  pairs
}

fn overlap(a: Job, b: Job) -> Bool { [a.left, a.right].any(sole => [b.left, b.right].has(sole)) }

fn area(shop: Shop, job: Job) -> Int {
  outlines = [shop.stock[job.left].outline, shop.stock[job.right].outline]
  outlines.sum(outline => outline.length.units * outline.width.units)
}

fn expected_rows(shop: Shop, jobs: [Job]) -> List<Row> {
  var done = List<Row>(), left_over = List<Row>()
  for at, ticket in shop.tickets {
    if jobs.first_where(job => job.ticket == at) is some(job) {
      left = shop.stock[job.left]
      right = shop.stock[job.right]
      thickness = "{plain(right.thickness)} mm"
      var material = copy right.material
      if place(shop, job) > 1 { material += " (instead of {ticket.request.materials[0]})" }
      done.push([first_cell(ticket), label(left), label(right), material, thickness])
    } else {
      left_over.push([first_cell(ticket), reason(shop, jobs, at) + offers(shop, jobs, at)])
    }
  }

  tickets = if shop.tickets.size == 1 { "1 ticket" } else { "{shop.tickets.size} tickets" }
  summary = "{done.size} of {tickets} can be finished with a {plain(shop.margin)} mm margin."
  var rows: List<Row> = [[summary]]
  add_table(edit rows, ["Job", "Left sole", "Right sole", "Material", "Thickness"], done)
  add_table(edit rows, ["Left over", "Why"], left_over)
  rows
}

fn add_table(edit rows: List<Row>, heading: Row, body: [Row]) {
  if body.is_empty() { return }
  rows.push([])
  rows.push(heading)
  rows.extend(body)
}

fn reason(shop: Shop, jobs: [Job], at: Size) -> Text {
  ticket = shop.tickets[at]
  left_fits = shop.stock.any(sole => leaves_margin(shop, sole.outline, ticket.left))
  right_fits = shop.stock.any(sole => leaves_margin(shop, sole.outline, ticket.right))
  if not left_fits and not right_fits {
    return "no sole leaves the margin on either shoe ({size(ticket.left)}, {size(ticket.right)})"
  }

  if not left_fits {
    return "no sole leaves the margin on the left shoe ({size(ticket.left)})"
  }

  if not right_fits {
    return "no sole leaves the margin on the right shoe ({size(ticket.right)})"
  }

  if fitting_pairs(shop, at).is_empty() {
    return "a sole fits each shoe, but no two of one material and thickness fit both"
  }

  pairs = pairs_for(shop, at)
  asked = request_words(ticket.request)
  if pairs.is_empty() { return "no pair that fits is {asked}" }

  rivals = jobs.filter(job => pairs.any(pair => overlap(job, pair)))
  expect pairs.all(pair => rivals.any(rival => overlap(rival, pair)))

  // A drawn shop has at most five jobs, so they're all named. test/busy_shop.py has more.
  names = either(rivals.map(rival => shop.tickets[rival.ticket].id))
  if asked == "" { return "each pair that fits has a sole that went to {names}" }
  "each pair that fits as asked has a sole that went to {names}"
}

fn either(names: [Text]) -> Text {
  var text = ""
  for nth, name in names {
    text += if nth == 0 { "" } else if nth == names.size - 1 { " or " } else { ", " }
    text += name
  }

  text
}

fn request_words(request: Request) -> Text {
  var text = either(request.materials)
  range = request.thickness else return text
  if text != "" { text += ", " }
  if range.least < range.most { text += "{plain(range.least)} to " }
  "{text}{plain(range.most)} mm"
}

fn offers(shop: Shop, jobs: [Job], at: Size) -> Text {
  spare = fitting_pairs(shop, at).filter(pair => jobs.all(job => not overlap(job, pair)))
  soles = spare.map(pair => shop.stock[pair.right])
  var kinds = List<Text>()
  for sole in soles.sorted_by(sole => (sole.material[..], sole.thickness)) {
    kinds.push_unique("{sole.material} {plain(sole.thickness)} mm")
  }

  if kinds.is_empty() { "" } else { "; could offer {kinds.join(", ")}" }
}

fn first_cell(ticket: Ticket) -> Text {
  ticket.id + if ticket.is_rush { " (rush)" } else { "" }
}

fn label(sole: StockLine) -> Text { "{sole.id} ({size(sole.outline)})" }
fn size(outline: Outline) -> Text { "{plain(outline.length)} x {plain(outline.width)}" }
