// Writes a plan out for the cobbler.
import unicode
import ./leftover { Leftover }
import ./plan { Plan }
import ./shop { Job, Mm, Outline, Request, Shop, StockLine, Ticket }

const most_rivals_named = 5

pub fn write(shop: Shop, planned: Plan) -> Text {
  tickets = if shop.tickets.size == 1 { "ticket" } else { "tickets" }
  var text = "{planned.jobs.size} of {shop.tickets.size} {tickets} "
    + "can be finished with a {mm(shop.margin)} mm margin.\n"

  if not planned.jobs.is_empty() {
    rows = planned.jobs.sorted_by(job => job.ticket).map(job => job_row(shop, job))
    text += section(["Job", "Left sole", "Right sole", "Material", "Thickness"], rows)
  }

  if not planned.leftovers.is_empty() {
    rows = planned.leftovers.map(left_over => leftover_row(shop, left_over))
    text += section(["Left over", "Why"], rows)
  }

  text
}

// The table also replaces any control characters that came from the files.
fn section(take heading: List<Text>, take rows: List<List<Text>>) -> Text {
  rows.insert(0, heading)
  "\n" + unicode.format_table(rows, [])
}

fn job_row(shop: Shop, job: Job) -> List<Text> {
  left = shop.stock[job.left]
  right = shop.stock[job.right]
  ticket = shop.tickets[job.ticket]
  instead = if job.is_substitute { " (instead of {ticket.request.materials[0]})" } else { "" }
  [title(ticket), label(left), label(right), left.material + instead, "{mm(left.thickness)} mm"]
}

fn leftover_row(shop: Shop, left_over: Leftover) -> List<Text> {
  ticket = shop.tickets[left_over.ticket]
  left = size(ticket.left)
  right = size(ticket.right)
  why = match left_over.reason {
    :neither_shoe_fits => "no sole leaves the margin on either shoe ({left}, {right})"
    :left_does_not_fit => "no sole leaves the margin on the left shoe ({left})"
    :right_does_not_fit => "no sole leaves the margin on the right shoe ({right})"
    :no_matching_pair => "a sole fits each shoe, but no two of one material and thickness fit both"
    :no_accepted_pair => "no pair that fits is {describe(ticket.request)}"
    :soles_taken(rivals) => {
      fits = if ticket.request.asks_for_something() { "fits as asked" } else { "fits" }
      "each pair that {fits} has a sole that went to {names(shop, rivals)}"
    }
  }

  offers = left_over.could_offer.map(offer => "{offer.material} {mm(offer.thickness)} mm")
  [title(ticket), if offers.is_empty() { why } else { "{why}; could offer {offers.join(", ")}" }]
}

fn names(shop: Shop, jobs: [Job]) -> Text {
  if jobs.size > most_rivals_named { return "one of {jobs.size} other jobs" }
  one_of(jobs.sorted_by(job => job.ticket).map(job => shop.tickets[job.ticket].id))
}

fn describe(request: Request) -> Text {
  var parts = List<Text>()
  if not request.materials.is_empty() { parts.push(one_of(request.materials)) }
  if request.thickness is some(range) {
    up_to = if range.least == range.most { "" } else { " to {mm(range.most)}" }
    parts.push("{mm(range.least)}{up_to} mm")
  }

  parts.join(", ")
}

fn one_of(take words: List<Text>) -> Text {
  last = words.pop() else panic("there's something to name")
  if words.is_empty() { last } else { "{words.join(", ")} or {last}" }
}

fn title(ticket: Ticket) -> Text {
  if ticket.is_rush { "{ticket.id} (rush)" } else { ticket.id }
}

fn label(stocked: StockLine) -> Text { "{stocked.id} ({size(stocked.outline)})" }
fn size(outline: Outline) -> Text { "{mm(outline.length)} x {mm(outline.width)}" }
fn mm(amount: Mm) -> Text { amount.text().without_trailing_zeros() }
