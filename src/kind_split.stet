// Finds a split that settles which kinds of sole a ticket may get, where a kind is a run of lines
// that only pair up with each other.
//
// A split within a kind achieves little, since either half can switch to a sole that's nearly the
// same, and then has the same problem to solve again.
import ./packing { Split, lines_for_items, ticket_item }
import ./relaxation { Relaxation, Share }
import ./shop { Job }

// Trying a split means solving both of its halves, so only the most even few are tried.
const most_tried = 16

// A half that loses nothing counts as losing this, so that the other half's loss still matters.
const least_loss = 1e-4

// Returns none if no ticket has shares in two kinds.
pub fn find(relaxed: Relaxation) -> Split? {
  shares = relaxed.shares()
  starts = kind_starts(relaxed)
  var splits = List<Split>()
  for share in shares {
    start = starts.last_where(line => line <= share.job.left) else continue
    pivot = Job { ticket: share.job.ticket, left: start, right: 0 }
    splits.push_unique(Split { item: ticket_item(pivot.ticket), pivot })
  }

  splits.retain(split => smaller_side(shares, split) > 0.0)
  splits.sort_by(split => -smaller_side(shares, split))
  splits.truncate(most_tried)
  splits.max_by(split => {
    loss(relaxed, job => split.is_early(job)) * loss(relaxed, job => split.is_late(job))
  })
}

// Returns the first line of each kind.
fn kind_starts(relaxed: Relaxation) -> List<Size> {
  var starts = List<Size>()
  for line in 0..lines_for_items(relaxed.item_count) {
    if relaxed.options.all(job => (job.left < line) == (job.right < line)) { starts.push(line) }
  }

  starts
}

// Returns how much of the ticket's shares each half has to give up, at the least.
fn smaller_side(shares: [Share], split: Split) -> F64 {
  var early = 0.0, late = 0.0
  for share in shares {
    if split.is_early(share.job) { early += share.amount }
    if split.is_late(share.job) { late += share.amount }
  }

  min(early, late)
}

// Returns how far the relaxation's count of jobs falls without these options.
fn loss(relaxed: Relaxation, is_out: fn(Job) -> Bool) -> F64 {
  var rest = copy relaxed
  rest.rule_out(is_out)
  max(relaxed.value() - rest.value(), least_loss)
}
